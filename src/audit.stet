// Checks a run's receipts before any of them is saved. It's written apart from the code that issues
// them, so that one slip can't fool both. The claims say plainly what the quick checks establish.
import time { Date }
import ./gifts { DonorId, Gift, GiftId }
import ./money { Money }
import ./receipts { Line, Number, Receipt }

// A gift as a receipt records it.
data Entry { gift: GiftId, donor: DonorId, name: Text, date: Date, amount: Money }

fn entry_for(gift: Gift) -> Entry {
  Entry {
    gift: gift.id,
    donor: gift.donor,
    name: gift.addressee.name,
    date: gift.date,
    amount: gift.amount,
  }
}

fn entry_on(receipt: Receipt, line: Line) -> Entry {
  Entry {
    gift: line.gift,
    donor: receipt.donor,
    name: receipt.addressee.name,
    date: line.date,
    amount: line.amount,
  }
}

spec fn records(receipt: Receipt, line: Line, gift: Gift) -> Bool {
  line.gift == gift.id
    and line.amount == gift.amount
    and line.date == gift.date
    and receipt.donor == gift.donor
    and receipt.addressee.name == gift.addressee.name
}

// A line is true while it records a gift that stands.
pub spec fn is_true(receipt: Receipt, line: Line, gifts: [Gift]) -> Bool {
  any gift in gifts {
    gift.status == :paid and gift.amount > 0 and records(receipt, line, gift)
  }
}

pub spec fn times_receipted(gift: Gift, all: [Receipt]) -> Int {
  all.sum(receipt => if receipt.cancelled is none {
    times_on(gift, receipt, receipt.lines)
  } else {
    0
  })
}

spec fn times_on(gift: Gift, receipt: Receipt, lines: [Line]) -> Int {
  lines.count(line => records(receipt, line, gift))
}

fn covers_once(all: [Receipt], gifts: [Gift]) -> Bool {
  // Every standing gift is on exactly one valid receipt, to the cent and in its donor's name.
  claim if result {
    every gift in gifts {
      if gift.status == :paid and gift.amount > 0 { times_receipted(gift, all) == 1 }
    }
  }

  times = tally(valid_entries(all))
  gifts.all(gift => not gift.stands() or times.get(entry_for(gift)) == 1)
}

fn is_valid_just_if_true(before: [Receipt], after: [Receipt], gifts: [Gift]) -> Bool {
  // A valid receipt lists at least one gift, and only gifts that stand.
  claim if result {
    every receipt in after {
      if receipt.cancelled is none {
        receipt.lines.size > 0 and every line in receipt.lines { is_true(receipt, line, gifts) }
      }
    }
  }

  // A receipt that's still true isn't cancelled, and none is issued already cancelled.
  claim if result {
    every at, receipt in after {
      if receipt.cancelled is not none {
        at < before.size
          and (before[at].cancelled is not none
            or any line in receipt.lines { not is_true(receipt, line, gifts) })
      }
    }
  }

  standing = standing_entries(gifts)
  for at, receipt in after {
    if receipt.is_valid() {
      if receipt.lines.is_empty() or not lists_only(standing, receipt) { return false }
    } else {
      was = before.get(at) else return false
      if was.is_valid() and lists_only(standing, receipt) { return false }
    }
  }

  true
}

fn standing_entries(gifts: [Gift]) -> Set<Entry> {
  claim every receipt: Receipt {
    every line: Line {
      result.has(entry_on(receipt, line)) == is_true(receipt, line, gifts)
    }
  }

  Set.of(gifts.filter(gift => gift.stands()).map(gift => entry_for(gift)))
}

fn lists_only(entries: Set<Entry>, receipt: Receipt) -> Bool {
  receipt.lines.all(line => entries.has(entry_on(receipt, line)))
}

fn valid_entries(all: [Receipt]) -> List<Entry> {
  claim every gift: Gift {
    result.count(entry => entry == entry_for(gift)) == times_receipted(gift, all)
  }

  var entries = List<Entry>()
  for at, receipt in all {
    invariant every gift: Gift {
      entries.count(entry => entry == entry_for(gift)) == times_receipted(gift, all[..at])
    }

    if receipt.is_valid() {
      entries.append(receipt.lines.map(line => entry_on(receipt, line)))
    }
  }

  entries
}

pub fn tally<T: Key + Copy>(entries: [T]) -> Map<T, Int> {
  claim every wanted: T {
    (result.get(wanted) else 0) == entries.count(entry => entry == wanted)
  }

  var times = Map<T, Int>()
  for next in entries { times.increment(next) }

  times
}

pub fn is_numbered_in_order(all: [Receipt]) -> Bool {
  every at, receipt in all { receipt.number == at + 1 }
}

fn keeps_history(before: [Receipt], after: [Receipt]) -> Bool {
  // Receipts are numbered from 1, with no gap and no repeat.
  claim if result {
    every at, receipt in after { receipt.number == at + 1 }
  }

  // No receipt is lost or altered, except that a valid one may be cancelled.
  claim if result {
    before.size <= after.size and every at, was in before {
      after[at] == was
        or (was.cancelled is none and Receipt { ..after[at], cancelled: none } == was)
    }
  }

  if after.size < before.size or not is_numbered_in_order(after) { return false }
  for at, receipt in after {
    if before.get(at) is some(was) and not is_same_or_cancelled(was, receipt) { return false }
  }

  true
}

fn is_same_or_cancelled(was: Receipt, now: Receipt) -> Bool {
  now == was or Receipt { ..now, cancelled: none } == was
}

// `earlier` is the receipts from before this run, and `new` is those that it issued.
pub fn names_what_it_replaces(earlier: [Receipt], new: [Receipt]) -> Bool {
  // A new receipt names the valid receipt that each of its gifts was on, if there was one.
  claim if result {
    every was in earlier {
      every receipt in new {
        if was.cancelled is none and share_a_gift(was, receipt) { receipt.replaces == was.number }
      }
    }
  }

  var holders = Map<GiftId, Number>()
  for at, was in earlier {
    if not was.is_valid() { continue }
    for done, line in was.lines {
      invariant has_holders(holders, earlier[..at])
      invariant every seen in was.lines[..done] { holders.get(seen.gift) == was.number }

      if holders.has(line.gift) { return false }
      holders[line.gift] = was.number
    }
  }

  new.all(receipt => {
    receipt.lines.all(
      line => not holders.has(line.gift) or receipt.replaces == holders.get(line.gift)
    )
  })
}

spec fn has_holders(holders: Map<GiftId, Number>, all: [Receipt]) -> Bool {
  every receipt in all {
    every line in receipt.lines {
      if receipt.cancelled is none { holders.get(line.gift) == receipt.number }
    }
  }
}

spec fn share_a_gift(one: Receipt, other: Receipt) -> Bool {
  any line in one.lines {
    any other_line in other.lines { line.gift == other_line.gift }
  }
}

fn replaces_only_cancelled(all: [Receipt]) -> Bool {
  // Whatever a receipt says that it replaces came before it, and has been cancelled.
  claim if result {
    every at, receipt in all {
      if receipt.replaces is some(number) { number <= at and all[number - 1].cancelled is not none }
    }
  }

  for at, receipt in all {
    number = receipt.replaces else continue
    if number > at or all[number - 1].is_valid() { return false }
  }

  true
}

fn replaces_only_its_own(earlier: [Receipt], new: [Receipt]) -> Bool {
  // A replacement has no gifts but those of the receipt that it names.
  claim if result {
    every receipt in new {
      every line in receipt.lines {
        if receipt.replaces is some(number) {
          any was in earlier {
            was.number == number and any old_line in was.lines { old_line.gift == line.gift }
          }
        }
      }
    }
  }

  named = Set.of(new.filter_map(receipt => receipt.replaces))
  replaced = earlier.filter(was => named.has(was.number))
  listed = Set.of(replaced.flat_map(was => was.lines.map(line => (was.number, line.gift))))
  new.all(receipt => {
    number = receipt.replaces else return true
    receipt.lines.all(line => listed.has((number, line.gift)))
  })
}

pub fn passes(before: [Receipt], after: [Receipt], gifts: [Gift]) -> Bool {
  claim if result {
    keeps_history(before, after)
      and covers_once(after, gifts)
      and is_valid_just_if_true(before, after, gifts)
      and names_what_it_replaces(before, after[before.size..])
      and replaces_only_cancelled(after)
      and replaces_only_its_own(before, after[before.size..])
  }

  keeps_history(before, after)
    and covers_once(after, gifts)
    and is_valid_just_if_true(before, after, gifts)
    and names_what_it_replaces(before, after[before.size..])
    and replaces_only_cancelled(after)
    and replaces_only_its_own(before, after[before.size..])
}
