// Follows generated appeals through the ledger, beside a slow and obvious account of the rules.
import time { Date }
import ./charity { Charity }
import ./gifts { Gift }
import ./ledger { Day, Ledger }
import ./letters { Kind }
import ./receipts { Receipt }
import ./samples { day }
import ./story { Event, Settings, before_the_appeal }

fn is_paid(row: Gift) -> Bool { row.status == :paid and row.amount.units > 0 }

type Model {
  charity: Charity,
  receipted: List<Text> = [],
  thanked: List<Text> = [],
  greeted: List<(Text, Date)> = [],  // A donor, and the date of a gift that they were thanked for.
  seen: List<Gift> = [],
}

// Returns the standing gifts that are in the appeal.
fn Model.take_in(edit self, rows: [Gift]) -> List<Gift> {
  start = @charity.appeal_start else panic("every story's appeal has a start")
  standing = rows.filter(row => is_paid(row) and (row.date >= start or @receipted.has(row.id)))
  for row in standing { @receipted.push(row.id) }
  standing
}

fn Model.follow_merges(edit self, rows: [Gift]) {
  greeted = copy @greeted
  for row in rows {
    owner = @seen.last_where(was => was.id == row.id)?.donor
    for (donor, date) in greeted {
      if owner == donor { @greeted.push_unique((row.donor, date)) }
    }
  }

  @seen.extend(rows)
}

fn has_lapsed(last: Date, date: Date, months: Int) -> Bool {
  away = (date.year - last.year) * 12 + date.month - last.month
  away > months or (away == months and (date.day >= last.day or date.plus_days(1)?.day == 1))
}

fn Model.kind_for(self, group: [Gift], first: Gift, rows: [Gift]) -> Kind {
  if group.sum(row => row.amount.units) >= @charity.call_from.units { return :call }
  history =
    rows.filter(row => row.donor == first.donor and is_paid(row) and not @receipted.has(row.id))
  dates = history.map(row => row.date)
    + @greeted.filter(each => each.0 == first.donor).map(each => each.1)
  last = dates.max() else return :welcome
  if has_lapsed(last, first.date, @charity.lapsed_months) { :welcome_back } else { :thank_you }
}

fn Model.letters(edit self, rows: [Gift], today: Date) -> List<(Text, Kind, List<Text>)> {
  standing = @take_in(rows)
  @follow_merges(rows)

  days = @charity.combine_days
  var found = List<(Text, Kind, List<Text>)>()
  loop {
    open = standing.filter(row => not @thanked.has(row.id))
    first = open.min_by(row => row.date) else break
    if time.days_between(first.date, today) <= days { break }
    group = open.filter(
      row => row.donor == first.donor and time.days_between(first.date, row.date) <= days
    )

    found.push((first.donor, @kind_for(group, first, rows), group.map(row => row.id).sorted()))
    for row in group {
      @thanked.push(row.id)
      @greeted.push((row.donor, row.date))
    }
  }

  found
}

test "the letters are those of a plain model" (settings: Settings, events: List<Event>) {
  shelter = settings.charity()
  var ledger = Ledger(), model = Model { charity: shelter }
  for export in story.exports(events) {
    today = day(export.day)
    rows = before_the_appeal() + export.rows
    outcome = ledger.advance(rows, shelter, Day { today, missing_are_void: true })
    ledger = outcome.ledger
    written = outcome.work.letters.map(
      letter => (letter.donor, letter.kind, letter.gifts.map(row => row.id).sorted())
    )
    expect written.sorted_by(each => each.2) == model.letters(rows, today).sorted_by(each => each.2)
  }
}

// The address on the donor's latest standing gift that has one, or else on any of their rows.
fn address_of(donor: Str, rows: [Gift]) -> Text? {
  own = rows.filter(row => row.donor == donor and row.addressee.address != "").reversed()
  latest = own.filter(row => is_paid(row)).max_by(row => row.date) else own.max_by(row => row.date)
  latest?.addressee.address
}

fn holders_address(held: Receipt, rows: [Gift]) -> Text {
  address_of(held.donor, rows) else held.addressee.address
}

fn reaches_holder(new: Receipt, held: Receipt, rows: [Gift]) -> Bool {
  home = holders_address(held, rows).lower_ascii()
  new.donor == held.donor or (home != "" and new.addressee.address.lower_ascii() == home)
}

test "the mail alone tells each donor what they have given, and thanks them once" (
  settings: Settings,
  events: List<Event>,
) {
  shelter = Charity { ..settings.charity(), appeal_start: none }
  var ledger = Ledger()
  var held = Map<Int, Receipt>()
  var thanked = List<Text>()
  var greeted = Set<Text>()
  exports = story.exports(events)
  for at, export in exports {
    run = Day { today: day(export.day), may_wait: at < exports.size - 1, missing_are_void: true }
    outcome = ledger.advance(export.rows, shelter, run)
    ledger = outcome.ledger

    for notice in outcome.work.cancellations { _ = held.swap_remove(notice.number) }
    for receipt in outcome.work.receipts {
      if receipt.replaces is some(number)
          and held.get(number) is some(was)
          and reaches_holder(receipt, was, export.rows) {
        _ = held.swap_remove(number)
      }

      held[receipt.number] = receipt
    }

    for donor in story.Donor.all {
      given = export.rows.filter(row => row.donor == donor.name and row.status == :paid)
      expect held.values().filter(each => each.donor == donor.name).sum(each => each.total().units)
        == given.sum(row => row.amount.units)
    }

    for letter in outcome.work.letters {
      was_thanked = export.rows.any(row => row.donor == letter.donor and thanked.has(row.id))
      is_first = greeted.add(letter.donor) and not was_thanked
      expect is_first or letter.kind != :welcome
      for row in letter.gifts { thanked.push(row.id) }
    }

    for row in export.rows {
      times = thanked.count(id => id == row.id)
      expect times <= 1 and (times == 1 or run.may_wait or not is_paid(row))
    }

    expect ledger.advance(export.rows, shelter, run).ledger == ledger
  }
}
