// Checks a run's statements before any of them is saved, as audit.stet does its receipts. It's
// written apart from the code that issues them, so that one slip can't fool both.
import time { Date, Year }
import ./audit
import ./gifts { DonorId, Gift, GiftId }
import ./money { Money }
import ./receipts { Number, Receipt }
import ./statements { Line, Statement }

// A gift as a statement records it.
data Entry { gift: GiftId, donor: DonorId, year: Year, date: Date, amount: Money }

fn entry_for(gift: Gift) -> Entry {
  Entry {
    gift: gift.id,
    donor: gift.donor,
    year: gift.date.year,
    date: gift.date,
    amount: gift.amount,
  }
}

fn entry_on(statement: Statement, line: Line) -> Entry {
  Entry {
    gift: line.gift,
    donor: statement.donor,
    year: statement.year,
    date: line.date,
    amount: line.amount,
  }
}

spec fn records(statement: Statement, line: Line, gift: Gift) -> Bool {
  line.gift == gift.id
    and line.amount == gift.amount
    and line.date == gift.date
    and statement.donor == gift.donor
    and statement.year == gift.date.year
}

// A line is true while it records a gift that stands.
pub spec fn is_true(statement: Statement, line: Line, gifts: [Gift]) -> Bool {
  any gift in gifts {
    gift.status == :paid and gift.amount > 0 and records(statement, line, gift)
  }
}

pub spec fn times_stated(gift: Gift, all: [Statement]) -> Int {
  all.sum(statement => if statement.cancelled is none {
    times_on(gift, statement, statement.lines)
  } else {
    0
  })
}

spec fn times_on(gift: Gift, statement: Statement, lines: [Line]) -> Int {
  lines.count(line => records(statement, line, gift))
}

// The receipt of that number is valid, and has that gift.
pub spec fn is_valid_for(number: Number, gift: GiftId, receipts: [Receipt]) -> Bool {
  any receipt in receipts {
    receipt.number == number
      and receipt.cancelled is none
      and any line in receipt.lines { line.gift == gift }
  }
}

fn covers_once(all: [Statement], years: Set<Year>, gifts: [Gift]) -> Bool {
  // Every standing gift of an open year is on exactly one valid statement, its donor's for that
  // year, to the cent.
  claim if result {
    every gift in gifts {
      if gift.status == :paid and gift.amount > 0 and years.has(gift.date.year) {
        times_stated(gift, all) == 1
      }
    }
  }

  times = audit.tally(valid_entries(all))
  gifts.all(gift => not is_due(gift, years) or times.get(entry_for(gift)) == 1)
}

fn is_due(gift: Gift, years: Set<Year>) -> Bool { gift.stands() and years.has(gift.date.year) }

fn valid_entries(all: [Statement]) -> List<Entry> {
  claim every gift: Gift {
    result.count(entry => entry == entry_for(gift)) == times_stated(gift, all)
  }

  var entries = List<Entry>()
  for at, statement in all {
    invariant every gift: Gift {
      entries.count(entry => entry == entry_for(gift)) == times_stated(gift, all[..at])
    }

    if statement.is_valid() {
      entries.append(statement.lines.map(line => entry_on(statement, line)))
    }
  }

  entries
}

fn lists_nothing_else(all: [Statement], years: Set<Year>, gifts: [Gift]) -> Bool {
  // A valid statement is for an open year, and lists at least one gift, and only gifts that stand.
  claim if result {
    every statement in all {
      if statement.cancelled is none {
        years.has(statement.year)
          and statement.lines.size > 0
          and every line in statement.lines { is_true(statement, line, gifts) }
      }
    }
  }

  due = Set.of(gifts.filter(gift => is_due(gift, years)).map(gift => entry_for(gift)))
  all.all(statement => {
    if not statement.is_valid() { return true }
    years.has(statement.year)
      and not statement.lines.is_empty()
      and statement.lines.all(line => due.has(entry_on(statement, line)))
  })
}

fn has_one_for_each_donor(all: [Statement]) -> Bool {
  // No donor has two valid statements for one year.
  claim if result {
    every at, one in all {
      every other in all[..at] {
        if one.cancelled is none and other.cancelled is none {
          one.year != other.year or one.donor != other.donor
        }
      }
    }
  }

  var seen = Set<(Year, DonorId)>()
  for statement in all {
    if statement.is_valid() and not seen.add((statement.year, statement.donor)) { return false }
  }

  true
}

fn cites_only_valid(all: [Statement], receipts: [Receipt]) -> Bool {
  // Any receipt that a valid statement cites is valid, and has that line's gift.
  claim if result {
    every statement in all {
      every line in statement.lines {
        if statement.cancelled is none and line.receipt is some(number) {
          is_valid_for(number, line.gift, receipts)
        }
      }
    }
  }

  // This spares an office that has no statements the work of listing its receipts.
  if all.is_empty() { return true }

  valid = receipts.filter(receipt => receipt.is_valid())
  listed = Set.of(valid.flat_map(each => each.lines.map(line => (each.number, line.gift))))
  all.all(statement => {
    not statement.is_valid() or statement.lines.all(line => {
      number = line.receipt else return true
      listed.has((number, line.gift))
    })
  })
}

pub fn is_numbered_in_order(all: [Statement]) -> Bool {
  every at, statement in all { statement.number == at + 1 }
}

fn keeps_history(before: [Statement], after: [Statement]) -> Bool {
  // Statements are numbered from 1, with no gap and no repeat.
  claim if result {
    every at, statement in after { statement.number == at + 1 }
  }

  // No statement is lost or altered, except that a valid one may be cancelled.
  claim if result {
    before.size <= after.size and every at, was in before {
      after[at] == was
        or (was.cancelled is none and Statement { ..after[at], cancelled: none } == was)
    }
  }

  // None is issued already cancelled.
  claim if result {
    every statement in after[before.size..] { statement.cancelled is none }
  }

  if after.size < before.size or not is_numbered_in_order(after) { return false }
  for at, statement in after {
    if before.get(at) is some(was) and not is_same_or_cancelled(was, statement) { return false }
  }

  after[before.size..].all(statement => statement.is_valid())
}

fn is_same_or_cancelled(was: Statement, now: Statement) -> Bool {
  now == was or Statement { ..now, cancelled: none } == was
}

fn replaces_only_cancelled(all: [Statement]) -> Bool {
  // Whatever a statement says that it replaces came before it, is of its year, and is cancelled.
  claim if result {
    every at, statement in all {
      every number in statement.replaces {
        number <= at
          and all[number - 1].year == statement.year
          and all[number - 1].cancelled is not none
      }
    }
  }

  for at, statement in all {
    for number in statement.replaces {
      if number > at { return false }
      was = all[number - 1]
      if was.year != statement.year or was.is_valid() { return false }
    }
  }

  true
}

// `gifts` is the whole export, and `receipts` is as the run leaves it.
pub fn passes(
  before: [Statement],
  after: [Statement],
  years: Set<Year>,
  gifts: [Gift],
  receipts: [Receipt],
) -> Bool {
  claim if result {
    keeps_history(before, after)
      and covers_once(after, years, gifts)
      and lists_nothing_else(after, years, gifts)
      and has_one_for_each_donor(after)
      and cites_only_valid(after, receipts)
      and replaces_only_cancelled(after)
  }

  keeps_history(before, after)
    and covers_once(after, years, gifts)
    and lists_nothing_else(after, years, gifts)
    and has_one_for_each_donor(after)
    and cites_only_valid(after, receipts)
    and replaces_only_cancelled(after)
}
