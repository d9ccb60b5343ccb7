// A gift, as one row of the export describes it.
import time { Date }
import unicode
import ./money { Money }

pub type GiftId = Text
pub type DonorId = Text

pub type Status = paid | pending | bounced | refunded | void

// A name, and an address that may be empty or have several lines.
pub data Addressee { name: Text, address: Text = "" }

// Capitals don't count.
pub fn Addressee.has_same_name(self, other: Addressee) -> Bool {
  unicode.name_key(@name) == unicode.name_key(other.name)
}

// `family` is none if the donor gave nobody to notify.
pub data Memorial { honoree: Text, family: Addressee? }

// A blank cell is a `no`. That can correct an earlier `yes`, which a missing column can't.
pub type AnonymousCell = yes | no | no_column

pub data Gift {
  id: GiftId,
  date: Date,
  amount: Money,
  status: Status = :paid,
  donor: DonorId,
  addressee: Addressee,
  phone: Text = "",
  anonymous: AnonymousCell = :no,
  wants_no_mail: Bool = false,
  memorial: Memorial? = none,
}

// A gift stands if the charity has the money. Most claims spell out "paid and above zero" instead
// of calling this, because the code calls it, and a slip here would then change both.
pub fn Gift.stands(self) -> Bool { @status == :paid and @amount > 0 }

pub fn total(gifts: [Gift]) -> Money { gifts.sum(gift => gift.amount) }

pub spec fn asks_for_no_mail(donor: DonorId, gifts: [Gift]) -> Bool {
  any gift in gifts { gift.donor == donor and gift.wants_no_mail }
}

pub spec fn has_distinct_ids(gifts: [Gift]) -> Bool {
  every id: GiftId { times_listed(id, gifts) <= 1 }
}

pub proof fn id_picks_one(gifts: [Gift]) {
  require has_distinct_ids(gifts)
  claim every one in gifts {
    every other in gifts {
      if one.id == other.id { one == other }
    }
  }

  prove every i in 0..gifts.size {
    every j in 0..i { gifts[i].id != gifts[j].id }
  } by {
    prove times_listed(gifts[j].id, gifts[..i]) >= 1
  }
}

// How many of the gifts have this id.
pub spec fn times_listed(id: GiftId, gifts: [Gift]) -> Int { gifts.count(gift => gift.id == id) }

pub spec fn times_grouped(id: GiftId, groups: [List<Gift>]) -> Int {
  groups.sum(group => times_listed(id, group))
}

// Splits gifts into groups in order of date. A group takes in every gift that was made up to `days`
// after its first, so a steady trickle of gifts can't keep one open forever.
pub fn close_together(gifts: [Gift], days: Size) -> List<List<Gift>> {
  // No group is empty, or spans more than `days`.
  claim every group in result {
    group.size > 0 and every gift in group { is_close(group[0].date, gift.date, days) }
  }

  // The groups are in order of date.
  claim every at, group in result {
    every before in 0..at { result[before][0].date <= group[0].date }
  }

  // No gift is lost, repeated or made up.
  claim every id: GiftId { times_grouped(id, result) == times_listed(id, gifts) }
  claim every group in result {
    every gift in group { gifts.has(gift) }
  }

  var groups = List<List<Gift>>()
  in_order = gifts.sorted_by(each => each.date)
  for at, gift in in_order {
    invariant every id: GiftId {
      times_grouped(id, groups) == times_listed(id, in_order[..at])
    }

    invariant every group in groups {
      group.size > 0 and every next in at..in_order.size { group[0].date <= in_order[next].date }
    }

    if edit groups.last() is some(group) and is_close(group[0].date, gift.date, days) {
      group.push(gift)
    } else {
      groups.push([gift])
    }
  }

  groups
}

fn is_close(first: Date, later: Date, days: Size) -> Bool {
  0 <= time.days_between(first, later) <= days
}
