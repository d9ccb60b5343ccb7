// Follows generated appeals through the ledger, beside a slow and obvious account of the rules.
import time { Date }
import ./batch
import ./cancellations { Cancellation }
import ./charity { Charity }
import ./gifts { Addressee, Gift }
import ./letters { Kind }
import ./playback { play }
import ./receipts { Line, Receipt }
import ./story { Event, Settings, before_the_appeal }

pub fn is_paid(row: Gift) -> Bool { row.status == :paid and row.amount.units > 0 }

// Every row that a run has seen. Two records are one donor's if a gift has been under both.
pub data Merges { seen: List<(Text, Text)> = [] }

pub fn Merges.watch(edit self, rows: [Gift]) {
  for row in rows { @seen.push_unique((row.id, row.donor)) }
}

pub fn Merges.records_of(self, donor: Str) -> List<Text> {
  var records: List<Text> = [donor], done = 0
  while done < records.size {
    for (id, other) in @seen {
      if @seen.has((id, records[done])) { records.push_unique(other) }
    }

    done += 1
  }

  records
}

type Model {
  charity: Charity,
  receipted: List<Text> = [],
  once_pending: List<Text> = [],
  thanked: List<Text> = [],
  greeted: List<(Text, Date)> = [],  // A donor, and the date of a gift that they were thanked for.
  seen: List<Gift> = [],
  told: List<(Text, Text)> = [],  // A gift, and the family that has heard of it.
  never_named: List<Text> = [],
  merges: Merges = Merges {},
}

// Returns the standing gifts that are in the appeal.
fn Model.take_in(edit self, rows: [Gift]) -> List<Gift> {
  start = @charity.appeal_start else panic("every story's appeal has a start")
  for row in rows {
    if row.status == :pending { @once_pending.push(row.id) }
  }

  standing = rows.filter(row => {
    is_paid(row) and (row.date >= start or @receipted.has(row.id) or @once_pending.has(row.id))
  })

  for row in standing { @receipted.push(row.id) }
  standing
}

fn has_lapsed(last: Date, date: Date, months: Int) -> Bool {
  away = (date.year - last.year) * 12 + date.month - last.month
  away > months or (away == months and (date.day >= last.day or date.plus_days(1)?.day == 1))
}

// The dates that today's export gives for the donor's gifts that need no more thanks.
fn Model.given_before(self, donor: Str, rows: [Gift]) -> List<Date> {
  records = @merges.records_of(donor)
  own = rows.filter(row => records.has(row.donor) and is_paid(row))
  own.filter(row => @thanked.has(row.id) or not @receipted.has(row.id)).map(row => row.date)
}

fn Model.kind_for(self, group: [Gift], first: Gift, rows: [Gift]) -> Kind {
  if group.sum(row => row.amount.units) >= @charity.call_from.units { return :call }
  records = @merges.records_of(first.donor)
  dates = @given_before(first.donor, rows)
    + @greeted.filter(each => records.has(each.0)).map(each => each.1)
  last = dates.max() else return :welcome
  if has_lapsed(last, first.date, @charity.lapsed_months) { :welcome_back } else { :thank_you }
}

fn Model.letters(edit self, rows: [Gift], today: Date) -> List<(Text, Kind, List<Text>, Date?)> {
  standing = @take_in(rows)
  @merges.watch(rows)
  in_line = standing.filter(row => not @thanked.has(row.id)).map(row => row.donor)

  days = @charity.combine_days
  var found = List<(Text, Kind, List<Text>, Date?)>()
  loop {
    open = standing.filter(row => not @thanked.has(row.id))
    first = open.min_by(row => (row.date, in_line.find(row.donor) else panic("it was unthanked")))
      else break
    if time.days_between(first.date, today) <= days { break }
    group = open.filter(
      row => row.donor == first.donor and time.days_between(first.date, row.date) <= days
    )

    ids = group.map(row => row.id).sorted()
    previous = @given_before(first.donor, rows).max()
    found.push((first.donor, @kind_for(group, first, rows), ids, previous))
    for row in group {
      @thanked.push(row.id)
      @greeted.push((row.donor, row.date))
    }
  }

  found
}

test "the letters are those of a plain model" (settings: Settings, events: List<Event>) {
  shelter = settings.charity()
  var model = Model { charity: shelter }
  for step in play(story.runs(events, :unopened, before_the_appeal()), shelter) {
    written = step.work.letters.map(
      letter => (
        letter.donor,
        letter.kind,
        letter.gifts.map(row => row.id).sorted(),
        letter.previous,
      )
    )
    expect written.sorted_by(each => each.2)
      == model.letters(step.rows, step.day.today).sorted_by(each => each.2)
  }
}

// The address on the donor's latest payment that has one, or else on any of their rows.
pub fn address_of(donor: Str, rows: [Gift]) -> Text? {
  own = rows.filter(row => row.donor == donor and row.addressee.address != "").reversed()
  payments = own.filter(row => is_paid(row) or row.status == :bounced or row.status == :refunded)
  latest = payments.max_by(row => row.date) else own.max_by(row => row.date)
  latest?.addressee.address
}

pub fn wants_no_mail(donor: Str, rows: [Gift]) -> Bool {
  rows.any(row => row.donor == donor and row.wants_no_mail)
}

fn holders_address(held: Receipt, rows: [Gift]) -> Text {
  address_of(held.donor, rows) else held.addressee.address
}

fn reaches_holder(new: Receipt, held: Receipt, rows: [Gift]) -> Bool {
  home = holders_address(held, rows).lower_ascii()
  is_to_them = new.addressee.name.lower_ascii() == held.addressee.name.lower_ascii()
  new.donor == held.donor
    or (is_to_them and home != "" and new.addressee.address.lower_ascii() == home)
}

fn tells(new: Receipt, held: Receipt, rows: [Gift]) -> Bool {
  new.replaces == held.number and reaches_holder(new, held, rows)
}

fn line_for(row: Gift) -> Line { Line { gift: row.id, date: row.date, amount: row.amount } }

fn is_on(receipt: Receipt, row: Gift) -> Bool {
  receipt.donor == row.donor
    and receipt.addressee.name == row.addressee.name
    and receipt.lines.has(line_for(row))
}

fn is_true(receipt: Receipt, standing: [Gift]) -> Bool {
  standing.count(row => is_on(receipt, row)) == receipt.lines.size
}

fn last_number(row: Gift, before: [Receipt]) -> receipts.Number? {
  before.last_where(receipt => receipt.lines.any(line => line.gift == row.id))?.number
}

// The rules don't say what order receipts come in, so these all have the number 1.
fn Model.new_receipts(edit self, before: [Receipt], rows: [Gift], today: Date) -> List<Receipt> {
  standing = @take_in(rows)
  kept = before.filter(receipt => receipt.cancelled is none and is_true(receipt, standing))
  var owed = standing.filter(row => not kept.any(receipt => is_on(receipt, row)))
  owed.sort_by(row => row.date)

  var found = List<Receipt>()
  while owed.size > 0 {
    first = copy owed[0]
    group = owed.filter(row => {
      row.donor == first.donor
        and row.addressee.name == first.addressee.name
        and row.date.year == first.date.year
        and last_number(row, before) == last_number(first, before)
        and time.days_between(first.date, row.date) <= @charity.combine_days
    })

    owed.retain(row => not group.has(row))
    found.push(Receipt {
      number: 1,
      issued: today,
      donor: first.donor,
      addressee: Addressee {
        name: first.addressee.name,
        address: address_of(first.donor, rows) else "",
      },
      lines: group.map(row => line_for(row)),
      replaces: last_number(first, before),
      is_kept: wants_no_mail(first.donor, rows),
    })
  }

  // Whoever was mailed a receipt has to hear that it's cancelled, even if they want no mail.
  for held in before {
    if held.cancelled is not none or held.is_kept { continue }
    if found.any(new => tells(new, held, rows) and not new.is_kept) { continue }
    for edit new in found {
      if tells(new, held, rows) { new.is_kept = false }
    }
  }

  found
}

// The paper has an address, and nothing that's mailed to its donor or its name goes there.
pub fn is_passed_by(donor: Str, printed: Addressee, mailed: [(Text, Addressee)]) -> Bool {
  theirs =
    mailed.filter(((id, to)) => id == donor or to.name.lower_ascii() == printed.name.lower_ascii())
  printed.address != ""
    and theirs.all(((_, to)) => to.address.lower_ascii() != printed.address.lower_ascii())
}

fn cancellations_for(before: [Receipt], new: [Receipt], rows: [Gift]) -> List<Cancellation> {
  standing = rows.filter(row => is_paid(row))
  var found = List<Cancellation>()
  for held in before {
    if held.cancelled is not none or is_true(held, standing) { continue }
    successors = new.filter(receipt => receipt.replaces == held.number)
    if successors.any(receipt => reaches_holder(receipt, held, rows)) {
      mailed = successors.filter(each => not each.is_kept).map(each => (each.donor, each.addressee))
      if not held.is_kept and is_passed_by(held.donor, held.addressee, mailed) {
        found.push(Cancellation {
          form: :receipt,
          number: held.number,
          to: held.addressee,
          replaced_by: successors.map(receipt => receipt.number),
          kind: :replaced_elsewhere,
        })
      }

      continue
    }

    home = holders_address(held, rows)
    notice = Cancellation {
      form: :receipt,
      number: held.number,
      to: Addressee { name: held.addressee.name, address: home },
      replaced_by: successors.map(receipt => receipt.number),
      is_kept: held.is_kept,
    }

    found.push(notice)
    printed = held.addressee.address
    if home != "" and printed != "" and home.lower_ascii() != printed.lower_ascii() {
      found.push(Cancellation { ..notice, to: held.addressee, kind: :copy_to_printed })
    }
  }

  found
}

test "the receipts and cancellations are those of a plain model" (
  settings: Settings,
  events: List<Event>,
) {
  shelter = settings.charity()
  var model = Model { charity: shelter }
  for step in play(story.runs(events, :unopened, before_the_appeal()), shelter) {
    new = step.work.receipts
    expect new
        .map(receipt => Receipt { ..receipt, number: 1 })
        .sorted_by(each => each.lines[0].gift[..])
      == model.new_receipts(step.before.receipts, step.rows, step.day.today)
        .sorted_by(each => each.lines[0].gift[..])
    expect step.work.cancellations == cancellations_for(step.before.receipts, new, step.rows)
  }
}

// What the summary should say of a thanked gift that has changed since it last stood.
fn check_line(was: Gift, now: Gift, shelter: Charity) -> Text? {
  is_someone_else =
    was.donor != now.donor and was.addressee.name.lower_ascii() != now.addressee.name.lower_ascii()
  if not is_someone_else and not (was.amount < shelter.call_from <= now.amount) { return none }
  before = "{was.addressee.name}, {shelter.show(was.amount)}"
  after = "{now.addressee.name}, {shelter.show(now.amount)}"
  "Check the thanks for {now.id}: was {before}; now {after}"
}

test "the staff hear once of each correction that may leave a donor unthanked, and of no other" (
  settings: Settings,
  events: List<Event>,
) {
  shelter = settings.charity()
  var last_stood = Map<Text, Gift>(), thanked = Set<Text>()
  for step in play(story.runs(events, :unopened), shelter) {
    order = step.work.receipts.flat_map(receipt => receipt.lines.map(line => line.gift))
    standing = step.rows.filter(row => is_paid(row))
    expected = standing
      .filter(row => thanked.has(row.id))
      .sorted_by(row => order.find(row.id) else -1)
      .filter_map(row => check_line(try last_stood.get(row.id), row, shelter))

    mail = batch.prepare(step.work, shelter, step.day.today)
    notes = mail.summary.lines()[mail.documents.size..].map(line => "{line}")
    expect notes.first_items(expected.size) == expected
    expect notes.count(line => line.starts_with("Check")) == expected.size

    for row in standing { last_stood[row.id] = row }
    for letter in step.work.letters { thanked.extend(letter.gifts.map(row => row.id)) }
  }
}

fn heading(honoree: Str, family: Addressee) -> Text {
  "{family.name} at {family.address} on {honoree}".lower_ascii()
}

// A wish lasts for good if its row leaves, or is unmarked as it moves to another donor.
fn Model.follow_wishes(edit self, rows: [Gift]) {
  for was in Map.of(@seen, row => (row.id, row)).values() {
    is_answered =
      rows.any(row => row.id == was.id and (row.donor == was.donor or row.anonymous == :yes))
    if was.anonymous == :yes and not is_answered { @never_named.push(was.donor) }
  }

  @seen.extend(rows)
  @merges.watch(rows)
}

// For each family that has news, the givers, with "?" for any who are anonymous.
fn Model.memorial_notices(edit self, rows: [Gift]) -> List<(Text, List<Text>)> {
  @follow_wishes(rows)
  var givers = Map<Text, List<Text>>()
  for row in @take_in(rows) {
    memorial = row.memorial else continue
    family = memorial.family else continue
    to = heading(memorial.honoree, family)
    if @told.has((row.id, to)) { continue }
    @told.push((row.id, to))
    is_anonymous = @merges.records_of(row.donor).any(record => {
      @never_named.has(record) or rows.any(each => each.donor == record and each.anonymous == :yes)
    })

    givers.get_or_insert(to, []).push_unique(if is_anonymous { "?" } else { row.addressee.name })
  }

  givers.map((to, names) => (to, names.sorted()))
}

test "the memorial notices are those of a plain model" (settings: Settings, events: List<Event>) {
  shelter = settings.charity()
  var model = Model { charity: shelter }
  for step in play(story.runs(events, :unopened, before_the_appeal()), shelter) {
    written = step.work.memorial_notices.map(notice => {
      var givers = copy notice.givers
      if notice.has_anonymous { givers.push("?") }
      (heading(notice.honoree, notice.family), givers.sorted())
    })

    expect written.sorted() == model.memorial_notices(step.rows).sorted()
  }
}

test "the mail alone tells each donor what they have given, and thanks them once" (
  settings: Settings,
  events: List<Event>,
) {
  shelter = Charity { ..settings.charity(), appeal_start: none }
  var runs = story.runs(events, :unopened)
  runs[runs.size - 1].day.may_wait = false

  var held = Map<Int, Receipt>()
  var thanked = List<Text>()
  var greeted = Set<Text>()
  for step in play(runs, shelter) {
    for notice in step.work.cancellations { _ = held.swap_remove(notice.number) }
    for receipt in step.work.receipts {
      if receipt.replaces is some(number)
          and held.get(number) is some(was)
          and reaches_holder(receipt, was, step.rows) {
        _ = held.swap_remove(number)
      }

      held[receipt.number] = receipt
    }

    for donor in story.Donor.all {
      given = step.rows.filter(row => row.donor == donor.name and row.status == :paid)
      expect held.values().filter(each => each.donor == donor.name).sum(each => each.total().units)
        == given.sum(row => row.amount.units)
    }

    for letter in step.work.letters {
      was_thanked = step.rows.any(row => row.donor == letter.donor and thanked.has(row.id))
      is_first = greeted.add(letter.donor) and not was_thanked
      expect is_first or letter.kind != :welcome
      for row in letter.gifts { thanked.push(row.id) }
    }

    for row in step.rows {
      times = thanked.count(id => id == row.id)
      expect times <= 1 and (times == 1 or step.day.may_wait or not is_paid(row))
    }

    expect step.after.advance(step.rows, shelter, step.day).ledger == step.after
  }
}
