// Decides what families are told. Gifts are first cut down to tributes, which have no amount and no
// anonymous donor's name, and notices are made from those alone.
import unicode
import ./gifts { Addressee, Gift, GiftId }
import ./money { Money }

// All that a family may learn from one gift. `giver` is none for an anonymous donor.
pub data Tribute { gift: GiftId, honoree: Text, family: Addressee, giver: Text? }

pub data Notice { honoree: Text, family: Addressee, givers: List<Text>, has_anonymous: Bool }

// Who is told about whom, whatever capitals the donors used.
pub data Audience { honoree: Text, name: Text, address: Text }

pub data Told { gift: GiftId, audience: Audience }

// `export` is every row, since a donor may have asked for anonymity on any of them.
pub fn tributes(appeal: [Gift], export: [Gift]) -> List<Tribute> {
  // A tribute names only its own gift's donor, and only if none of their rows is anonymous.
  claim every tribute in result {
    if tribute.giver is some(name) {
      any gift in appeal {
        gift.id == tribute.gift and gift.addressee.name == name and every row in export {
          if row.donor == gift.donor { not row.is_anonymous }
        }
      }
    }
  }

  anonymous = Set.of(export.filter(row => row.is_anonymous).map(row => row.donor))
  appeal.filter_map(gift => tribute_for(gift, anonymous.has(gift.donor)))
}

fn tribute_for(gift: Gift, is_anonymous: Bool) -> Tribute? {
  if not gift.stands() { return none }
  memorial = try gift.memorial
  Tribute {
    gift: gift.id,
    honoree: memorial.honoree,
    family: try memorial.family,
    giver: if is_anonymous { none } else { some(gift.addressee.name) },
  }
}

// A gift's tribute is the same whatever was given.
pub proof fn amounts_are_hidden(gift: Gift, other: Money, is_anonymous: Bool) {
  require gift.amount > 0 and other > 0
  claim tribute_for(gift, is_anonymous) == tribute_for(Gift { ..gift, amount: other }, is_anonymous)
}

// An anonymous gift's tribute is the same whoever gave it.
pub proof fn anonymous_donors_are_hidden(one: Gift, other: Gift) {
  require one.id == other.id and one.memorial == other.memorial and one.stands() == other.stands()
  claim tribute_for(one, true) == tribute_for(other, true)
}

// Returns one notice for each family that has news, and adds that news to `told`.
pub fn take_notices(all: [Tribute], edit told: Set<Told>) -> List<Notice> {
  // A notice has no names but those on the tributes.
  claim every notice in result {
    every name in notice.givers {
      any tribute in all { tribute.giver == name }
    }
  }

  var news = Map<Audience, List<Tribute>>()
  for tribute in all {
    invariant every _, group in news {
      every each in group { all.has(each) }
    }

    audience = audience_of(tribute)
    if told.add(Told { gift: tribute.gift, audience }) {
      news.get_or_insert(audience, []).push(tribute)
    }
  }

  news.values().map(group => notice_for(group))
}

fn notice_for(group: [Tribute]) -> Notice {
  claim every name in result.givers {
    any tribute in group { tribute.giver == name }
  }

  Notice {
    honoree: group[0].honoree,
    family: group[0].family,
    givers: Set.of(group.filter_map(tribute => tribute.giver)).keys(),
    has_anonymous: group.any(tribute => tribute.giver is none),
  }
}

fn audience_of(tribute: Tribute) -> Audience {
  Audience {
    honoree: unicode.name_key(tribute.honoree),
    name: unicode.name_key(tribute.family.name),
    address: unicode.name_key(tribute.family.address),
  }
}

// The standing memorial gifts that nobody can be told about.
pub fn without_family(appeal: [Gift]) -> List<GiftId> {
  unsent = appeal.filter(
    gift => gift.stands() and gift.memorial is some(memorial) and memorial.family is none
  )
  unsent.map(gift => gift.id)
}
