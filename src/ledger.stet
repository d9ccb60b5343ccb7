// All that's remembered between runs, and the day's step from one ledger to the next.
import json { Json }
import time { Date, Year }
import ./anonymity { Anonymity, Mark }
import ./audit
import ./cancellations { Cancellation }
import ./charity { Charity }
import ./contacts { Contacts }
import ./corrections { Correction }
import ./gifts {
  DonorId, Gift, GiftId, asks_for_no_mail, has_distinct_ids, id_picks_one, times_grouped,
  times_listed,
}
import ./letters { Letter, Memory, Rows, times_in }
import ./links { Links }
import ./memorials { MemorialNotice, Told, Tribute }
import ./no_mail
import ./receipts { Receipt }
import ./statement_audit
import ./statements { Statement }

part ledger/rules, ledger/two_runs

pub data Ledger {
  batches: Size = 0,  // How many folders of mail have been written.
  receipts: List<Receipt> = [],
  letters: Memory,
  families_told: Set<Told> = Set(),
  anonymity: Anonymity = Anonymity {},
  seen_pending: Set<GiftId> = Set(),  // The gifts that were pending on any earlier run.
  open_years: Set<Year> = Set(),      // The years whose statements are kept true.
  statements: List<Statement> = [],
  links: Links = Links(),
}

pub Ledger is Json { is_saved = true }

pub fn Ledger.new() -> Ledger { Ledger { letters: Memory() } }

// No receipt or statement was issued or cancelled after that day.
pub spec fn Ledger.has_no_paper_after(self, day: Date) -> Bool {
  (every receipt in @receipts {
    receipt.issued <= day and if receipt.cancelled is some(date) { date <= day }
  })
    and every statement in @statements {
      statement.issued <= day and if statement.cancelled is some(date) { date <= day }
    }
}

// The latest day on which a receipt or statement was issued or cancelled.
pub fn Ledger.latest_day(self) -> Date? {
  claim every day: Date {
    @has_no_paper_after(day) == not (result is some(latest) and day < latest)
  }

  issued = @receipts.map(each => each.issued) + @statements.map(each => each.issued)
  cancelled =
    @receipts.filter_map(each => each.cancelled) + @statements.filter_map(each => each.cancelled)
  (issued + cancelled).max()
}

pub data Day {
  today: Date,
  may_wait: Bool = true,
  missing_are_void: Bool = false,
  years_to_open: List<Year> = [],
}

// What a run has to send, and what it has to tell the staff.
pub data Work {
  receipts: List<Receipt>,
  cancellations: List<Cancellation>,
  letters: List<Letter>,
  waiting: List<List<Gift>>,
  memorial_notices: List<MemorialNotice>,
  statements: List<Statement>,
  statement_cancellations: List<Cancellation>,
  thanks_to_check: List<Correction>,
  memorials_without_family: List<GiftId>,
  gifts_before_appeal: Size,
  contacts: Contacts,
}

pub data Outcome { ledger: Ledger, work: Work }

// The gifts that an export has lost. One that's on a receipt and a statement is only `receipted`.
pub data Missing { receipted: List<GiftId> = [], stated: List<GiftId> = [] }

fn Missing.is_empty(self) -> Bool { @receipted.is_empty() and @stated.is_empty() }

pub type Refusal = missing_gifts(Missing) | failed_audit | failed_statement_audit

// One day's run. Most rules of NOTES.md are claimed here, since this is what main calls, and
// ledger/rules.stet spells them out.
pub fn Ledger.advance(self, export: [Gift], charity: Charity, day: Day) -> Outcome {
  claim if succeeds and not day.missing_are_void { has_lost_no_gift(self, export) }
  claim if succeeds { receipt_rules_hold(self, export, charity, result) }
  claim if succeeds { remembers_pending_gifts(self, export, result.ledger) }
  claim if succeeds { merge_rules_hold(self, export, result.ledger) }
  claim if succeeds { welcome_rules_hold(self, export, charity, result) }
  claim if succeeds { thanks_rules_hold(self, export, charity, day, result) }
  claim if succeeds { privacy_rules_hold(self, export, charity, result) }
  claim if succeeds { memorial_rules_hold(self, export, charity, result) }
  claim if succeeds { statement_rules_hold(self, export, day, result) }
  claim if succeeds { no_mail_rules_hold(export, result.work) }

  // Receipts are looked up by number, so a ledger that has had one cut out can't be used.
  if not audit.is_numbered_in_order(@receipts) { fail Refusal.failed_audit }

  missing = @missing_from(export)
  if not missing.is_empty() and not day.missing_are_void { fail Refusal.missing_gifts(missing) }

  contacts = Contacts(export)
  rows = @split(export, charity)
  all_receipts = audited_receipts(@receipts, rows.appeal, contacts, charity.combine_days, day.today)

  var memory = @letters
  linked = memory.follow_merges(export, @links)
  thanks = memory.take_owed(rows, linked, charity, day.today, day.may_wait)

  var families_told = @families_told
  wishes = @anonymity.after(export)
  tributes = memorials.tributes(rows.appeal, export, wishes.for_good, linked)
  memorial_notices = memorials.take_notices(tributes, edit families_told)

  open_years = @open_years.union(Set.of(day.years_to_open))
  all_statements =
    audited_statements(@statements, open_years, export, all_receipts, contacts, day.today)

  ledger = Ledger {
    ..self,
    receipts: all_receipts,
    letters: memory,
    families_told,
    anonymity: wishes,
    seen_pending: @seen_pending.union(pending_ids(export)),
    open_years,
    statements: all_statements,
    links: linked,
  }

  new_receipts = ledger.receipts[@receipts.size..]
  work = Work {
    receipts: copy new_receipts,
    cancellations: cancellations.owed(@receipts, ledger.receipts, contacts),
    letters: thanks.letters,
    waiting: thanks.waiting,
    memorial_notices,
    statements: copy ledger.statements[@statements.size..],
    statement_cancellations: cancellations.owed(@statements, ledger.statements, contacts),
    thanks_to_check: corrections.to_check(
      @receipts,
      new_receipts,
      @letters.thanked_ids(),
      charity.call_from,
    ),
    memorials_without_family: memorials.without_family(rows.appeal),
    gifts_before_appeal: rows.earlier.size,
    contacts,
  }

  proof standing_gifts_count_once(self, export, charity, rows.appeal)
  proof tributes_come_from_export(self, export, charity, ledger)
  prove identical(tributes[..], @tributes(export, charity, ledger))

  Outcome { ledger, work }
}

fn audited_receipts(
  earlier: [Receipt],
  appeal: [Gift],
  contacts: Contacts,
  combine_days: Size,
  today: Date,
) -> List<Receipt> {
  claim if succeeds { audit.passes(earlier, result, appeal) }

  claim if succeeds {
    every new in result[earlier.size..] {
      if new.is_kept { contacts.wants_no_mail(new.donor) }
    }
  }

  var all = receipts.reconcile(earlier, appeal, contacts, combine_days, today)
  no_mail.keep_papers(earlier, edit all, contacts)
  if not audit.passes(earlier, all, appeal) { fail Refusal.failed_audit }

  all
}

fn audited_statements(
  earlier: [Statement],
  open_years: Set<Year>,
  export: [Gift],
  all_receipts: [Receipt],
  contacts: Contacts,
  today: Date,
) -> List<Statement> {
  claim if succeeds {
    statement_audit.passes(earlier, result, open_years, export, all_receipts)
  }

  claim if succeeds {
    every new in result[earlier.size..] {
      if new.is_kept { contacts.wants_no_mail(new.donor) }
    }
  }

  // Statements are looked up by number too.
  if not statement_audit.is_numbered_in_order(earlier) { fail Refusal.failed_statement_audit }

  var all = statements.reconcile(earlier, open_years, export, all_receipts, contacts, today)
  no_mail.keep_papers(earlier, edit all, contacts)
  if not statement_audit.passes(earlier, all, open_years, export, all_receipts) {
    fail Refusal.failed_statement_audit
  }

  all
}

fn pending_ids(export: [Gift]) -> Set<GiftId> {
  claim every id: GiftId {
    result.has(id) == any gift in export { gift.id == id and gift.status == :pending }
  }

  Set.of(export.filter(gift => gift.status == :pending).map(gift => gift.id))
}

// The gifts that are on a valid receipt or statement, but not in the export.
fn Ledger.missing_from(self, export: [Gift]) -> Missing {
  claim result.receipted.is_empty() == every receipt in @receipts {
    every line in receipt.lines {
      if receipt.cancelled is none {
        any gift in export { gift.id == line.gift }
      }
    }
  }

  claim if result.receipted.is_empty() {
    result.stated.is_empty() == every statement in @statements {
      every line in statement.lines {
        if statement.cancelled is none {
          any gift in export { gift.id == line.gift }
        }
      }
    }
  }

  listed = Set.of(export.map(gift => gift.id))
  var receipted = List<GiftId>()
  for receipt in @receipts {
    if not receipt.is_valid() { continue }
    for line in receipt.lines {
      if not listed.has(line.gift) { receipted.push(line.gift) }
    }
  }

  named = Set.of(receipted)
  var stated = List<GiftId>()
  for statement in @statements {
    if not statement.is_valid() { continue }
    for line in statement.lines {
      if not listed.has(line.gift) and not named.has(line.gift) { stated.push(line.gift) }
    }
  }

  Missing { receipted, stated }
}

fn Ledger.split(self, export: [Gift], charity: Charity) -> Rows {
  claim result.appeal == export.filter(gift => @is_in_appeal(gift, charity))
  claim result.earlier == export.filter(gift => not @is_in_appeal(gift, charity))
  claim every gift in export { (result.appeal + result.earlier).has(gift) }
  claim every row in result.appeal + result.earlier { export.has(row) }

  receipted = receipts.latest_numbers(@receipts)
  var split = Rows { appeal: [], earlier: [] }
  for gift in export {
    ignores_date = gift.status == :pending or @seen_pending.has(gift.id) or receipted.has(gift.id)
    is_earlier = charity.appeal_start is some(start) and gift.date < start and not ignores_date
    if is_earlier { split.earlier.push(gift) } else { split.appeal.push(gift) }
  }

  split
}
