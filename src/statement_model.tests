// Follows generated appeals through the ledger, beside a slow and obvious account of statements.
// A year is open from the first run on, so that most events have a statement to disturb.
import time { Date, Year }
import ./batch
import ./cancellations { Cancellation }
import ./gifts { Addressee, Gift }
import ./ledger { Ledger, Work }
import ./model { address_of, is_paid, is_passed_by, wants_no_mail }
import ./playback { play }
import ./receipts { Receipt }
import ./statements { Line, Statement }
import ./story { Donor, Event, Opening, Settings, before_the_appeal }

fn gifts_of(donor: Str, year: Year, rows: [Gift]) -> List<Gift> {
  own = rows.filter(row => row.donor == donor and row.date.year == year and is_paid(row))
  own.sorted_by(row => "{row.date} {row.id}")
}

fn lines_for(given: [Gift], receipts: [Receipt]) -> List<Line> {
  given.map(row => {
    receipt = receipts.first_where(
      each => each.cancelled is none and each.lines.any(line => line.gift == row.id)
    )
    Line { gift: row.id, date: row.date, amount: row.amount, receipt: receipt?.number }
  })
}

type Model { years: List<Year> = [], all: List<Statement> = [] }

// Returns the statements that are cancelled.
fn Model.cancel(edit self, rows: [Gift], receipts: [Receipt], today: Date) -> List<Statement> {
  var cancelled = List<Statement>()
  for edit held in @all {
    given = gifts_of(held.donor, held.year, rows)
    is_same = held.lines == lines_for(given, receipts)
      and given.last()?.addressee.name == held.addressee.name
    if held.cancelled is none and not is_same {
      held.cancelled = today
      cancelled.push(held)
    }
  }

  cancelled
}

// Returns the new statements.
fn Model.issue(
  edit self,
  rows: [Gift],
  receipts: [Receipt],
  cancelled: [Statement],
  today: Date,
) -> List<Statement> {
  var new = List<Statement>()
  for year in @years.sorted() {
    for donor in Donor.all.map(each => each.name).sorted() {
      given = gifts_of(donor, year, rows)
      last = given.last() else continue
      own = @all.filter(held => held.donor == donor and held.year == year)
      if own.any(held => held.cancelled is none) { continue }

      replaced = @all.filter(held => {
        had_a_gift = held.lines.any(line => given.any(row => row.id == line.gift))
        own.last() == held or (held.year == year and cancelled.has(held) and had_a_gift)
      })

      new.push(Statement {
        number: @all.size + new.size + 1,
        year,
        issued: today,
        donor,
        addressee: Addressee {
          name: last.addressee.name,
          address: address_of(donor, rows) else "",
        },
        lines: lines_for(given, receipts),
        replaces: replaced.map(held => held.number),
        is_kept: wants_no_mail(donor, rows),
      })
    }
  }

  // Whoever was mailed a statement has to hear that it's cancelled, even if they want no mail.
  for held in cancelled {
    if held.is_kept { continue }
    if new.any(each => tells(each, held, rows) and not wants_no_mail(each.donor, rows)) { continue }
    for edit each in new {
      if tells(each, held, rows) { each.is_kept = false }
    }
  }

  @all.extend(new)
  new
}

fn tells(new: Statement, held: Statement, rows: [Gift]) -> Bool {
  home = address_of(held.donor, rows) else held.addressee.address
  is_to_them = new.addressee.name.lower_ascii() == held.addressee.name.lower_ascii()
  is_to_home = home != "" and new.addressee.address.lower_ascii() == home.lower_ascii()
  new.replaces.has(held.number) and (new.donor == held.donor or (is_to_them and is_to_home))
}

fn notices_for(held: Statement, new: [Statement], rows: [Gift]) -> List<Cancellation> {
  printed = held.addressee.address
  home = address_of(held.donor, rows) else printed
  successors = new.filter(each => each.replaces.has(held.number))
  replaced_by = successors.map(each => each.number)
  if successors.any(each => tells(each, held, rows)) {
    mailed = successors.filter(each => not each.is_kept).map(each => (each.donor, each.addressee))
    if held.is_kept or not is_passed_by(held.donor, held.addressee, mailed) { return [] }
    only = Cancellation {
      form: :statement(held.year),
      number: held.number,
      to: held.addressee,
      replaced_by,
      kind: :replaced_elsewhere,
    }

    return [only]
  }

  notice = Cancellation {
    form: :statement(held.year),
    number: held.number,
    to: Addressee { name: held.addressee.name, address: home },
    replaced_by,
    is_kept: held.is_kept,
  }

  var notices: List<Cancellation> = [notice]
  if printed != "" and home.lower_ascii() != printed.lower_ascii() {
    notices.push(Cancellation { ..notice, to: held.addressee, kind: :copy_to_printed })
  }

  notices
}

test "the statements and their cancellations are those of a plain model" (
  settings: Settings,
  events: List<Event>,
) {
  shelter = settings.charity()
  var plain = Model {}
  for step in play(story.runs(events, :starting_with(2026), before_the_appeal()), shelter) {
    for year in step.day.years_to_open { plain.years.push_unique(year) }
    cancelled = plain.cancel(step.rows, step.after.receipts, step.day.today)
    new = plain.issue(step.rows, step.after.receipts, cancelled, step.day.today)
    expect step.after.statements == plain.all and step.work.statements == new
    expect step.work.statement_cancellations
      == cancelled.flat_map(held => notices_for(held, new, step.rows))

    again = step.after.advance(step.rows, shelter, step.day)
    expect again.ledger == step.after and again.work.statement_cancellations.is_empty()
  }
}

test "a donor who follows their mail holds one statement for each year, of all that they gave" (
  settings: Settings,
  events: List<Event>,
) {
  var held = List<Statement>()
  for step in play(
    story.runs(events, :starting_with(2026), before_the_appeal()),
    settings.charity(),
  ) {
    for sent in step.work.statement_cancellations {
      held.retain(each => each.number != sent.number)
    }

    for new in step.work.statements {
      held.retain(each => not (new.replaces.has(each.number) and may_be_seen_by(each, new)))
      held.push(new)
    }

    for year in step.after.open_years {
      for donor in Donor.all {
        given = gifts_of(donor.name, year, step.rows).sum(row => row.amount.units)
        theirs = held.filter(each => each.donor == donor.name and each.year == year)
        expect theirs.map(each => each.total().units) == if given > 0 { [given] } else { [] }
      }
    }
  }
}

fn may_be_seen_by(holder: Statement, new: Statement) -> Bool {
  new.donor == holder.donor or new.addressee.has_same_name(holder.addressee)
}

test "opening a year changes no other mail, and nothing else that's remembered" (
  settings: Settings,
  first: Opening,
  events: List<Event>,
) {
  shelter = settings.charity()
  opened = play(story.runs(events, :starting_with(first.year), before_the_appeal()), shelter)
  never_opened = play(story.runs(events, :unopened, before_the_appeal()), shelter)
  for at, one in opened {
    other = never_opened[at]
    expect Ledger { ..one.after, open_years: Set(), statements: [] } == other.after
    others = Work { ..one.work, statements: [], statement_cancellations: [] }
    expect batch.prepare(others, shelter, one.day.today)
      == batch.prepare(other.work, shelter, one.day.today)
  }
}
