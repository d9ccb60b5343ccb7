// Follows generated appeals through the ledger, beside a slow and obvious account of the rules.
import time { Date }
import ./charity { Charity }
import ./gifts { Gift }
import ./ledger { Day, Ledger }
import ./letters { Kind }
import ./samples { date, day, gift }
import ./story { Event }

// Ann is new, Bob has lapsed, and Cat gave last year.
fn before_the_appeal() -> List<Gift> {
  [
    Gift { ..gift("old1", "bob", 1, 5), date: date("2020-01-01") },
    Gift { ..gift("old2", "cat", 1, 5), date: date("2025-12-20") },
  ]
}

fn shelter() -> Charity { Charity { name: "Shelter", appeal_start: day(1) } }

type Model { thanked: List<Text> = [], greeted: Set<Text> = Set(), last_rows: List<Gift> = [] }

fn Model.letters(edit self, rows: [Gift], today: Date) -> List<(Text, Kind, List<Text>)> {
  greeted = copy @greeted
  for at, was in @last_rows {
    if greeted.has(was.donor) { _ = @greeted.add(rows[at].donor) }
  }

  @last_rows = rows
  var found = List<(Text, Kind, List<Text>)>()
  loop {
    open = rows.filter(row => row.status == :paid and not @thanked.has(row.id))
    first = open.min_by(row => row.date) else break
    if time.days_between(first.date, today) < 4 { break }
    group =
      open.filter(row => row.donor == first.donor and time.days_between(first.date, row.date) < 4)

    kind: Kind = if group.sum(row => row.amount.units) >= 100_000 {
      :call
    } else if first.donor == "cat" or @greeted.has(first.donor) {
      :thank_you
    } else if first.donor == "bob" {
      :welcome_back
    } else {
      :welcome
    }

    for row in group { @thanked.push(row.id) }
    _ = @greeted.add(first.donor)
    found.push((first.donor, kind, group.map(row => row.id).sorted()))
  }

  found
}

test "the letters are those of a plain model" (events: List<Event>) {
  var ledger = Ledger(), model = Model {}
  for export in story.exports(events) {
    today = day(export.day)
    outcome = ledger.advance(before_the_appeal() + export.rows, shelter(), Day { today })
    ledger = outcome.ledger
    written = outcome.work.letters.map(
      letter => (letter.donor, letter.kind, letter.gifts.map(row => row.id).sorted())
    )
    expect written.sorted_by(each => each.2)
      == model.letters(export.rows, today).sorted_by(each => each.2)
  }
}

test "the mail alone tells each donor what they have given, and thanks them once" (
  events: List<Event>,
) {
  var ledger = Ledger()
  var held = Map<Int, (Text, Int)>()
  var thanked = List<Text>()
  var greeted = Set<Text>()
  exports = story.exports(events)
  for at, export in exports {
    run = Day { today: day(export.day), may_wait: at < exports.size - 1 }
    outcome = ledger.advance(export.rows, shelter(), run)
    ledger = outcome.ledger

    for notice in outcome.work.cancellations { _ = held.swap_remove(notice.number) }
    for receipt in outcome.work.receipts {
      if receipt.replaces is some(number) and held.get(number)?.0 == receipt.donor {
        _ = held.swap_remove(number)
      }

      held[receipt.number] = (receipt.donor, receipt.total().units)
    }

    for donor in story.Donor.all {
      given = export.rows.filter(row => row.donor == donor.name and row.status == :paid)
      expect held.values().filter(each => each.0 == donor.name).sum(each => each.1)
        == given.sum(row => row.amount.units)
    }

    for letter in outcome.work.letters {
      was_thanked = export.rows.any(row => row.donor == letter.donor and thanked.has(row.id))
      is_first = greeted.add(letter.donor) and not was_thanked
      expect is_first or letter.kind != :welcome
      for row in letter.gifts { thanked.push(row.id) }
    }

    for row in export.rows {
      times = thanked.count(id => id == row.id)
      expect times <= 1 and (times == 1 or run.may_wait or row.status != :paid)
    }

    expect ledger.advance(export.rows, shelter(), run).ledger == ledger
  }
}
