// Decides what families are told. Gifts are first cut down to tributes, which have no amount and no
// anonymous donor's name, and notices are made from those alone.
import unicode
import ./gifts { Addressee, DonorId, Gift, GiftId, Memorial }
import ./links { Links }

// All that a family may learn from one gift. `giver` is none for an anonymous donor.
pub data Tribute { gift: GiftId, honoree: Text, family: Addressee, giver: Text? }

pub data MemorialNotice {
  honoree: Text,
  family: Addressee,
  givers: List<Text>,
  has_anonymous: Bool,
}

// Who is told about whom, whatever capitals the donors used.
pub data Audience { honoree: Text, name: Text, address: Text }

pub data Told { gift: GiftId, audience: Audience }

// `for_good` is the donors who asked for anonymity by a mark that has since been lost.
pub spec fn is_unnamed(
  donor: DonorId,
  export: [Gift],
  for_good: Set<DonorId>,
  links: Links,
) -> Bool {
  (any other in for_good { links.joins(other, donor) })
    or any row in export { links.joins(row.donor, donor) and row.anonymous == :yes }
}

// What a family may learn from a gift in this export, or none if there's nothing to tell them.
pub spec fn tribute_in(
  export: [Gift],
  for_good: Set<DonorId>,
  links: Links,
  gift: Gift,
) -> Tribute? {
  if gift.status != :paid or gift.amount <= 0 { return none }
  some(Memorial { honoree, family: some(family) }) = gift.memorial else return none
  giver = if is_unnamed(gift.donor, export, for_good, links) {
    none
  } else {
    some(gift.addressee.name)
  }

  Tribute { gift: gift.id, honoree, family, giver }
}

// Only claims use this, to check `audience_of`. It's optional because a proof can't tell that
// `name_key` returns.
fn fold_names(honoree: Str, family: Addressee) -> Audience? {
  Audience {
    honoree: unicode.name_key(honoree),
    name: unicode.name_key(family.name),
    address: unicode.name_key(family.address),
  }
}

// It's opaque so that proofs don't get lost inside `name_key`.
spec fn readers(honoree: Text, family: Addressee) -> Audience? {
  opaque
  fold_names(honoree, family)
}

// The notice is about the tribute's honoree, and goes to its family at their address.
pub spec fn MemorialNotice.is_for(self, tribute: Tribute) -> Bool {
  readers(@honoree, @family) is some(audience)
    and readers(tribute.honoree, tribute.family) == audience
}

pub spec fn Told.is_of(self, tribute: Tribute) -> Bool {
  @gift == tribute.gift and readers(tribute.honoree, tribute.family) == @audience
}

pub spec fn Tribute.is_in(self, told: Set<Told>) -> Bool {
  readers(@honoree, @family) is some(audience) and told.has(Told { gift: @gift, audience })
}

pub spec fn MemorialNotice.tells_of(self, tribute: Tribute) -> Bool {
  @is_for(tribute) and if tribute.giver is some(name) { @givers.has(name) } else { @has_anonymous }
}

// `export` is every row, since a donor may have asked for anonymity on any of them.
pub fn tributes(
  appeal: [Gift],
  export: [Gift],
  for_good: Set<DonorId>,
  links: Links,
) -> List<Tribute> {
  // The tributes are those of the standing gifts that have a family to notify, in order.
  claim result == appeal.filter_map(gift => tribute_in(export, for_good, links, gift))

  asked = for_good.keys() + export.filter(row => row.anonymous == :yes).map(row => row.donor)
  anonymous = Set.of(asked.map(donor => links.person(donor)))
  prove every gift in appeal {
    anonymous.has(links.person(gift.donor)) == is_unnamed(gift.donor, export, for_good, links)
  }

  prove every gift in appeal {
    tribute_for(gift, anonymous.has(links.person(gift.donor)))
      == tribute_in(export, for_good, links, gift)
  }

  appeal.filter_map(gift => tribute_for(gift, anonymous.has(links.person(gift.donor))))
}

fn tribute_for(gift: Gift, is_anonymous: Bool) -> Tribute? {
  if not gift.stands() { return none }
  memorial = try gift.memorial
  Tribute {
    gift: gift.id,
    honoree: memorial.honoree,
    family: try memorial.family,
    giver: if is_anonymous { none } else { some(gift.addressee.name) },
  }
}

// An anonymous gift's tribute is the same whoever gave it, and whenever. That's more than
// `notices_hide_amounts_and_anonymous_donors` says, since it only compares gifts of the same date.
pub proof fn anonymous_donors_are_hidden(one: Gift, other: Gift) {
  require one.id == other.id and one.memorial == other.memorial and one.stands() == other.stands()
  claim tribute_for(one, true) == tribute_for(other, true)
}

// Returns one notice for each family that has news, and adds that news to `told`.
pub fn take_notices(all: [Tribute], edit told: Set<Told>) -> List<MemorialNotice> {
  // A notice has no names but those on its own family's tributes.
  claim every notice in result {
    every name in notice.givers {
      any tribute in all { tribute.giver == name and notice.is_for(tribute) }
    }
  }

  // Each tribute that's news is in a notice, and each notice has some news.
  claim if has_one_for_each_gift(all) {
    every tribute in all {
      tribute.is_in(old told) or any notice in result { notice.tells_of(tribute) }
    }
  }

  claim every notice in result {
    any tribute in all { notice.tells_of(tribute) and not tribute.is_in(old told) }
  }

  // Just those tributes are added to what has been told.
  claim every item: Told {
    told.has(item) == ((old told).has(item) or any tribute in all { item.is_of(tribute) })
  }

  var news = Map<Audience, List<Tribute>>()
  for at, tribute in all {
    invariant every key, group in news {
      group.size > 0 and every each in group {
        all.has(each) and readers(each.honoree, each.family) == key and not each.is_in(old told)
      }
    }

    invariant every item: Told {
      told.has(item) == ((old told).has(item) or any each in all[..at] { item.is_of(each) })
    }

    invariant if has_one_for_each_gift(all) {
      every each in all[..at] {
        each.is_in(old told)
          or (readers(each.honoree, each.family) is some(key)
            and news.get(key) is some(group)
            and group.has(each))
      }
    }

    audience = audience_of(tribute)
    if told.add(Told { gift: tribute.gift, audience }) {
      news.get_or_insert(audience, []).push(tribute)
    }
  }

  var notices = List<MemorialNotice>()
  for _, group in news {
    invariant every done, listed in news {
      every each in listed {
        _rest.has(done) or any notice in notices { notice.tells_of(each) }
      }
    }

    notices.push(notice_for(group))
  }

  notices
}

// The notices that `take_notices` would return. A claim can't call that, since it edits `told`.
pub fn notices_owed(all: [Tribute], told: Set<Told>) -> List<MemorialNotice> {
  var scratch = copy told
  take_notices(all, edit scratch)
}

pub spec fn has_one_for_each_gift(all: [Tribute]) -> Bool {
  every one in all {
    every other in all {
      if one.gift == other.gift { one == other }
    }
  }
}

fn notice_for(group: [Tribute]) -> MemorialNotice {
  require group.size > 0
  claim result.honoree == group[0].honoree and result.family == group[0].family
  claim every tribute in group {
    if tribute.giver is some(name) { result.givers.has(name) } else { result.has_anonymous }
  }

  claim every name in result.givers {
    any tribute in group { tribute.giver == name }
  }

  MemorialNotice {
    honoree: group[0].honoree,
    family: group[0].family,
    givers: Set.of(group.filter_map(tribute => tribute.giver)).keys(),
    has_anonymous: group.any(tribute => tribute.giver is none),
  }
}

fn audience_of(tribute: Tribute) -> Audience {
  claim readers(tribute.honoree, tribute.family) == result

  Audience {
    honoree: unicode.name_key(tribute.honoree),
    name: unicode.name_key(tribute.family.name),
    address: unicode.name_key(tribute.family.address),
  }
}

// The standing memorial gifts that nobody can be told about.
pub fn without_family(appeal: [Gift]) -> List<GiftId> {
  unsent = appeal.filter(
    gift => gift.stands() and gift.memorial is some(memorial) and memorial.family is none
  )
  unsent.map(gift => gift.id)
}
