// All that's remembered between runs, and the day's step from one ledger to the next.
import json { Json }
import time { Date, Year }
import ./anonymity { Anonymity, Mark }
import ./audit
import ./cancellations { Cancellation }
import ./charity { Charity }
import ./contacts { Contacts }
import ./corrections { Correction }
import ./gifts {
  DonorId, Gift, GiftId, asks_for_no_mail, has_distinct_ids, id_picks_one, times_grouped,
  times_listed,
}
import ./letters { Letter, Memory, Rows, times_in }
import ./links { Links }
import ./memorials { Notice, Told, Tribute }
import ./no_mail
import ./receipts { Receipt }
import ./statement_audit
import ./statements { Statement }

part ledger/two_runs

pub data Ledger {
  batches: Size = 0,  // How many folders of mail have been written.
  receipts: List<Receipt> = [],
  letters: Memory,
  families_told: Set<Told> = Set(),
  anonymity: Anonymity = Anonymity {},
  seen_pending: Set<GiftId> = Set(),  // The gifts that were pending on any earlier run.
  open_years: Set<Year> = Set(),      // The years whose statements are kept true.
  statements: List<Statement> = [],
  links: Links = Links(),
}

pub Ledger is Json { is_saved = true }

pub fn Ledger.new() -> Ledger { Ledger { letters: Memory() } }

// No receipt or statement was issued or cancelled after that day.
pub spec fn Ledger.has_no_paper_after(self, day: Date) -> Bool {
  (every receipt in @receipts {
    receipt.issued <= day and if receipt.cancelled is some(date) { date <= day }
  })
    and every statement in @statements {
      statement.issued <= day and if statement.cancelled is some(date) { date <= day }
    }
}

// The latest day on which a receipt or statement was issued or cancelled.
pub fn Ledger.latest_day(self) -> Date? {
  claim every day: Date {
    @has_no_paper_after(day) == not (result is some(latest) and day < latest)
  }

  issued = @receipts.map(each => each.issued) + @statements.map(each => each.issued)
  cancelled =
    @receipts.filter_map(each => each.cancelled) + @statements.filter_map(each => each.cancelled)
  (issued + cancelled).max()
}

pub data Day {
  today: Date,
  may_wait: Bool = true,
  missing_are_void: Bool = false,
  years_to_open: List<Year> = [],
}

// What a run has to send, and what it has to tell the staff.
pub data Work {
  receipts: List<Receipt>,
  cancellations: List<Cancellation>,
  letters: List<Letter>,
  waiting: List<List<Gift>>,
  notices: List<Notice>,
  statements: List<Statement>,
  statement_cancellations: List<Cancellation>,
  thanks_to_check: List<Correction>,
  memorials_without_family: List<GiftId>,
  gifts_before_appeal: Size,
  contacts: Contacts,
}

pub data Outcome { ledger: Ledger, work: Work }

// The gifts that an export has lost. One that's on a receipt and a statement is only `receipted`.
pub data Missing { receipted: List<GiftId> = [], stated: List<GiftId> = [] }

fn Missing.is_empty(self) -> Bool { @receipted.is_empty() and @stated.is_empty() }

pub type Refusal = missing_gifts(Missing) | failed_audit | failed_statement_audit

// Most rules of NOTES.md are claimed here, since this is what main calls. The claims cover the
// receipts, the links, the welcomes, the thanks, the memorial notices, the statements and no_mail,
// in that order.
pub fn Ledger.advance(self, export: [Gift], charity: Charity, day: Day) -> Outcome {
  // Receipts that fail the audit never leave this function.
  claim if succeeds {
    audit.passes(@receipts, result.ledger.receipts, @split(export, charity).appeal)
  }

  // Every standing gift in the appeal is on exactly one valid receipt, and nothing else is on one.
  claim if succeeds {
    every gift in export {
      if gift.status == :paid and gift.amount > 0 and @is_in_appeal(gift, charity) {
        audit.times_receipted(gift, result.ledger.receipts) == 1
      }
    }
  }

  claim if succeeds {
    every receipt in result.ledger.receipts {
      if receipt.cancelled is none {
        receipt.lines.size > 0
          and every line in receipt.lines { audit.is_true(receipt, line, export) }
      }
    }
  }

  // The receipts to print are the new ones that were audited, and the holders of those that were
  // cancelled are told.
  claim if succeeds {
    result.work.receipts == result.ledger.receipts[@receipts.size..]
      and result.work.cancellations
        == cancellations.owed(@receipts, result.ledger.receipts, Contacts(export))
  }

  // An export that has lost a receipted gift is refused, unless the user says that it's void.
  claim if succeeds and not day.missing_are_void {
    every receipt in @receipts {
      every line in receipt.lines {
        if receipt.cancelled is none {
          any gift in export { gift.id == line.gift }
        }
      }
    }
  }

  // The new ledger adds just today's pending gifts to those that were seen pending, and forgets
  // none.
  claim if succeeds {
    every id: GiftId {
      result.ledger.seen_pending.has(id)
        == (@seen_pending.has(id)
          or any gift in export { gift.id == id and gift.status == :pending })
    }
  }

  // A gift that has moved links its two records, and no link is ever undone.
  claim if succeeds {
    every gift in export {
      if @letters.owner_of(gift.id) is some(owner) { result.ledger.links.joins(owner, gift.donor) }
    }
  }

  claim if succeeds { result.ledger.links.includes(@links) }

  // No welcome goes to a donor who, under any of their records, was known, has a gift that was a
  // known donor's, gave before the appeal, or has a letter for earlier gifts in this run.
  claim if succeeds {
    letters.welcomes_come_first(result.work.letters, result.ledger.links)
  }

  claim if succeeds {
    every letter in result.work.letters {
      if letter.kind == :welcome {
        (every record: DonorId {
          if @letters.knows(record) { not result.ledger.links.joins(record, letter.donor) }
        })
          and every gift in export {
            if result.ledger.links.joins(gift.donor, letter.donor) {
              not @letters.knows_owner_of(gift.id)
                and (@is_in_appeal(gift, charity) or gift.status != :paid or gift.amount <= 0)
            }
          }
      }
    }
  }

  // The new ledger knows everyone who was known or got a letter.
  claim if succeeds {
    (every donor: DonorId {
      if @letters.knows(donor) { result.ledger.letters.knows(donor) }
    }) and every letter in result.work.letters { result.ledger.letters.knows(letter.donor) }
  }

  // It has the donor of every gift, even one that has left the export, so as to see later merges.
  claim if succeeds and has_distinct_ids(export) {
    every gift in export { result.ledger.letters.owner_of(gift.id) == gift.donor }
  }

  claim if succeeds {
    every id: GiftId {
      (any gift in export { gift.id == id })
        or result.ledger.letters.owner_of(id) == @letters.owner_of(id)
    }
  }

  // A standing gift in the appeal that hasn't been thanked is in one letter, or else is waiting.
  claim if succeeds and has_distinct_ids(export) {
    every gift in export {
      if @is_in_appeal(gift, charity) and @letters.is_unthanked(gift) {
        times_in(gift.id, result.work.letters) + times_grouped(gift.id, result.work.waiting) == 1
      }
    }
  }

  // It only waits while it's recent.
  claim if succeeds {
    every group in result.work.waiting {
      day.may_wait and every gift in group {
        time.days_between(gift.date, day.today) <= charity.combine_days
      }
    }
  }

  // A letter thanks a donor only for their own standing, unthanked gifts in the appeal.
  claim if succeeds {
    every letter in result.work.letters {
      letter.gifts.size > 0 and every gift in letter.gifts {
        export.has(gift)
          and @is_in_appeal(gift, charity)
          and gift.donor == letter.donor
          and @letters.is_unthanked(gift)
      }
    }
  }

  // The new ledger adds just those gifts to the ones that have been thanked.
  claim if succeeds {
    every id: GiftId {
      result.ledger.letters.times_thanked(id)
        == @letters.times_thanked(id) + times_in(id, result.work.letters)
    }
  }

  // The new ledger remembers who has asked not to be named.
  claim if succeeds { result.ledger.anonymity == @anonymity.after(export) }

  // A notice names only donors who gave for its own family, and aren't anonymous.
  claim if succeeds {
    every notice in result.work.notices {
      every name in notice.givers {
        any gift in export {
          gift.addressee.name == name
            and not result.ledger.is_unnamed(gift.donor, export)
            and result.ledger.tribute_in(export, gift) is some(tribute)
            and notice.is_for(tribute)
        }
      }
    }
  }

  // The notices are made from the tributes alone, which have no amounts.
  claim if succeeds {
    memorials.notices_owed(@tributes(export, charity, result.ledger), @families_told) returns _
      and result.work.notices
        == memorials.notices_owed(@tributes(export, charity, result.ledger), @families_told)
  }

  // A family is told of each gift that's news to them, and gets no notice without some news.
  claim if succeeds and has_distinct_ids(export) {
    every tribute in @tributes(export, charity, result.ledger) {
      tribute.is_in(@families_told)
        or any notice in result.work.notices { notice.tells_of(tribute) }
    }
  }

  claim if succeeds {
    every notice in result.work.notices {
      any tribute in @tributes(export, charity, result.ledger) {
        notice.tells_of(tribute) and not tribute.is_in(@families_told)
      }
    }
  }

  // The new ledger adds just those gifts to what families have been told.
  claim if succeeds {
    every told: Told {
      result.ledger.families_told.has(told)
        == (@families_told.has(told)
          or any tribute in @tributes(export, charity, result.ledger) { told.is_of(tribute) })
    }
  }

  // An open year stays open, and only those that were asked for are opened.
  claim if succeeds {
    every year: Year {
      result.ledger.open_years.has(year) == (@open_years.has(year) or day.years_to_open.has(year))
    }
  }

  // Statements that fail their audit never leave this function.
  claim if succeeds {
    statement_audit.passes(
      @statements, result.ledger.statements, result.ledger.open_years, export,
      result.ledger.receipts,
    )
  }

  // Every standing gift of an open year is on exactly one valid statement, in the appeal or not.
  claim if succeeds {
    every gift in export {
      if gift.status == :paid and gift.amount > 0 and result.ledger.open_years.has(gift.date.year) {
        statement_audit.times_stated(gift, result.ledger.statements) == 1
      }
    }
  }

  // A valid statement lists nothing else, and cites only receipts that are valid after this run.
  claim if succeeds {
    every statement in result.ledger.statements {
      every line in statement.lines {
        if statement.cancelled is none {
          statement_audit.is_true(statement, line, export)
            and if line.receipt is some(number) {
              statement_audit.is_valid_for(number, line.gift, result.ledger.receipts)
            }
        }
      }
    }
  }

  // The statements to print are the new ones that were audited, and the holders of those that were
  // cancelled are told.
  claim if succeeds {
    result.work.statements == result.ledger.statements[@statements.size..]
      and result.work.statement_cancellations
        == cancellations.owed(@statements, result.ledger.statements, Contacts(export))
  }

  // An export that has lost a gift on a valid statement is refused, just as for a receipt.
  claim if succeeds and not day.missing_are_void {
    every statement in @statements {
      every line in statement.lines {
        if statement.cancelled is none {
          any gift in export { gift.id == line.gift }
        }
      }
    }
  }

  // The work says who wants no mail today, and nobody else's receipt or statement is kept.
  claim if succeeds {
    (every donor: DonorId {
      result.work.contacts.wants_no_mail(donor) == asks_for_no_mail(donor, export)
    })
      and (every new in result.work.receipts {
        if new.is_kept { asks_for_no_mail(new.donor, export) }
      })
      and every new in result.work.statements {
        if new.is_kept { asks_for_no_mail(new.donor, export) }
      }
  }

  // Receipts are looked up by number, so a ledger that has had one cut out can't be used.
  if not audit.keeps_history([], @receipts) { fail Refusal.failed_audit }

  missing = @missing_from(export)
  if not missing.is_empty() and not day.missing_are_void { fail Refusal.missing_gifts(missing) }

  contacts = Contacts(export)
  gifts = @split(export, charity)
  var all = receipts.reconcile(@receipts, gifts.appeal, contacts, charity.combine_days, day.today)
  no_mail.keep_papers(@receipts, edit all, contacts)
  if not audit.passes(@receipts, all, gifts.appeal) { fail Refusal.failed_audit }

  var memory = @letters, families_told = @families_told
  linked = memory.follow_merges(export, @links)
  owed = memory.take_owed(gifts, linked, charity, day.today, day.may_wait)
  wishes = @anonymity.after(export)
  tributes = memorials.tributes(gifts.appeal, export, wishes.for_good, linked)
  prove identical(
    tributes[..],
    export
      .filter(gift => @is_in_appeal(gift, charity))
      .filter_map(gift => memorials.tribute_in(export, wishes.for_good, linked, gift)),
  )

  prove every tribute in tributes {
    any gift in export {
      memorials.tribute_in(export, wishes.for_good, linked, gift) == tribute
    }
  }

  prove if has_distinct_ids(export) { memorials.has_one_for_each_gift(tributes) } by {
    id_picks_one(export)
  }

  notices = memorials.take_notices(tributes, edit families_told)

  prove if has_distinct_ids(export) {
    every gift in export { memory.owner_of(gift.id) == gift.donor }
  }

  prove every gift in export {
    if has_distinct_ids(export) and @is_in_appeal(gift, charity) and gift.stands() {
      letters.times_standing(gift.id, gifts.appeal) == 1
    }
  } by {
    prove letters.times_standing(gift.id, gifts.appeal) <= times_listed(gift.id, export)
  }

  open_years = @open_years.union(Set.of(day.years_to_open))
  stated = audited_statements(@statements, open_years, export, all, contacts, day.today)

  new = all[@receipts.size..]
  work = Work {
    receipts: copy new,
    cancellations: cancellations.owed(@receipts, all, contacts),
    letters: owed.letters,
    waiting: owed.waiting,
    notices,
    statements: copy stated[@statements.size..],
    statement_cancellations: cancellations.owed(@statements, stated, contacts),
    thanks_to_check: corrections.to_check(
      @receipts,
      new,
      @letters.thanked_ids(),
      charity.call_from,
    ),
    memorials_without_family: memorials.without_family(gifts.appeal),
    gifts_before_appeal: gifts.earlier.size,
    contacts,
  }

  pending = export.filter(gift => gift.status == :pending).map(gift => gift.id)
  Outcome {
    ledger: Ledger {
      ..self,
      receipts: all,
      letters: memory,
      families_told,
      anonymity: wishes,
      seen_pending: @seen_pending.union(Set.of(pending)),
      open_years,
      statements: stated,
      links: linked,
    },
    work,
  }
}

fn audited_statements(
  earlier: [Statement],
  open_years: Set<Year>,
  export: [Gift],
  all_receipts: [Receipt],
  contacts: Contacts,
  today: Date,
) -> List<Statement> {
  claim if succeeds {
    statement_audit.passes(earlier, result, open_years, export, all_receipts)
  }

  claim if succeeds {
    every new in result[earlier.size..] {
      if new.is_kept { contacts.wants_no_mail(new.donor) }
    }
  }

  // Statements are looked up by number too.
  if not statement_audit.keeps_history(earlier, earlier) { fail Refusal.failed_statement_audit }

  var all = statements.reconcile(earlier, open_years, export, all_receipts, contacts, today)
  no_mail.keep_papers(earlier, edit all, contacts)
  if not statement_audit.passes(earlier, all, open_years, export, all_receipts) {
    fail Refusal.failed_statement_audit
  }

  all
}

// The gifts that are on a valid receipt or statement, but not in the export.
fn Ledger.missing_from(self, export: [Gift]) -> Missing {
  claim result.receipted.is_empty() == every receipt in @receipts {
    every line in receipt.lines {
      if receipt.cancelled is none {
        any gift in export { gift.id == line.gift }
      }
    }
  }

  claim if result.receipted.is_empty() {
    result.stated.is_empty() == every statement in @statements {
      every line in statement.lines {
        if statement.cancelled is none {
          any gift in export { gift.id == line.gift }
        }
      }
    }
  }

  listed = Set.of(export.map(gift => gift.id))
  var receipted = List<GiftId>()
  for receipt in @receipts {
    if not receipt.is_valid() { continue }
    for line in receipt.lines {
      if not listed.has(line.gift) { receipted.push(line.gift) }
    }
  }

  named = Set.of(receipted)
  var stated = List<GiftId>()
  for statement in @statements {
    if not statement.is_valid() { continue }
    for line in statement.lines {
      if not listed.has(line.gift) and not named.has(line.gift) { stated.push(line.gift) }
    }
  }

  Missing { receipted, stated }
}

// A gift that's pending, has been pending or has had a receipt is in the appeal, whatever its date.
spec fn Ledger.is_in_appeal(self, gift: Gift, charity: Charity) -> Bool {
  start = charity.appeal_start else return true
  gift.date >= start
    or gift.status == :pending
    or @seen_pending.has(gift.id)
    or receipts.ever_lists(@receipts, gift.id)
}

// This and `tribute_in` are asked of the ledger that came of the export.
spec fn Ledger.is_unnamed(self, donor: DonorId, export: [Gift]) -> Bool {
  memorials.is_unnamed(donor, export, @anonymity.for_good, @links)
}

spec fn Ledger.tribute_in(self, export: [Gift], gift: Gift) -> Tribute? {
  memorials.tribute_in(export, @anonymity.for_good, @links, gift)
}

spec fn Ledger.tributes(self, export: [Gift], charity: Charity, after: Ledger) -> [Tribute] {
  export
    .filter(gift => @is_in_appeal(gift, charity))
    .filter_map(gift => after.tribute_in(export, gift))
}

fn Ledger.split(self, export: [Gift], charity: Charity) -> Rows {
  claim result.appeal == export.filter(gift => @is_in_appeal(gift, charity))
  claim result.earlier == export.filter(gift => not @is_in_appeal(gift, charity))
  claim every gift in export { (result.appeal + result.earlier).has(gift) }
  claim every row in result.appeal + result.earlier { export.has(row) }

  receipted = receipts.latest_numbers(@receipts)
  var split = Rows { appeal: [], earlier: [] }
  for gift in export {
    is_kept = gift.status == :pending or @seen_pending.has(gift.id) or receipted.has(gift.id)
    is_earlier = charity.appeal_start is some(start) and gift.date < start and not is_kept
    if is_earlier { split.earlier.push(gift) } else { split.appeal.push(gift) }
  }

  split
}
