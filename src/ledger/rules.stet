// The rules that `Ledger.advance` claims of every run that succeeds. Nothing here is ever run.
// `before` is the ledger that the run began with, and `after` is the one that it leaves.
// The rules don't call `Gift.stands`, so that they also check it.
part of ledger

// The export still lists every gift that's on a valid receipt or statement.
spec fn has_lost_no_gift(before: Ledger, export: [Gift]) -> Bool {
  lists_receipted = every receipt in before.receipts {
    every line in receipt.lines {
      if receipt.cancelled is none {
        any gift in export { gift.id == line.gift }
      }
    }
  }

  lists_stated = every statement in before.statements {
    every line in statement.lines {
      if statement.cancelled is none {
        any gift in export { gift.id == line.gift }
      }
    }
  }

  lists_receipted and lists_stated
}

spec fn receipt_rules_hold(
  before: Ledger,
  export: [Gift],
  charity: Charity,
  outcome: Outcome,
) -> Bool {
  Outcome { ledger: after, work } = outcome

  // Receipts that fail the audit are never handed on.
  are_audited = audit.passes(before.receipts, after.receipts, before.split(export, charity).appeal)

  // Every standing gift in the appeal is on exactly one valid receipt, and nothing else is on one.
  cover_each_gift = every gift in export {
    if gift.status == :paid and gift.amount > 0 and before.is_in_appeal(gift, charity) {
      audit.times_receipted(gift, after.receipts) == 1
    }
  }

  list_nothing_else = every receipt in after.receipts {
    if receipt.cancelled is none {
      receipt.lines.size > 0
        and every line in receipt.lines { audit.is_true(receipt, line, export) }
    }
  }

  // The receipts to print are the new ones that were audited, and the holders of those that were
  // cancelled are told.
  are_handed_on = before.receipts.size <= after.receipts.size
    and work.receipts == after.receipts[before.receipts.size..]
    and work.cancellations == cancellations.owed(before.receipts, after.receipts, Contacts(export))

  are_audited and cover_each_gift and list_nothing_else and are_handed_on
}

// The new ledger adds just today's pending gifts to those that were seen pending, and forgets none.
spec fn remembers_pending_gifts(before: Ledger, export: [Gift], after: Ledger) -> Bool {
  every id: GiftId {
    after.seen_pending.has(id)
      == (before.seen_pending.has(id)
        or any gift in export { gift.id == id and gift.status == :pending })
  }
}

spec fn merge_rules_hold(before: Ledger, export: [Gift], after: Ledger) -> Bool {
  // A gift that has moved links its two records, and no link is ever undone.
  moves_make_links = every gift in export {
    if before.letters.owner_of(gift.id) is some(owner) { after.links.joins(owner, gift.donor) }
  }

  links_last = after.links.includes(before.links)

  // Every gift's donor is noted, even once it has left the export, so as to see later merges.
  owners_are_noted = if has_distinct_ids(export) {
    every gift in export { after.letters.owner_of(gift.id) == gift.donor }
  }

  absent_owners_last = every id: GiftId {
    (any gift in export { gift.id == id })
      or after.letters.owner_of(id) == before.letters.owner_of(id)
  }

  moves_make_links and links_last and owners_are_noted and absent_owners_last
}

spec fn welcome_rules_hold(
  before: Ledger,
  export: [Gift],
  charity: Charity,
  outcome: Outcome,
) -> Bool {
  Outcome { ledger: after, work } = outcome

  // No welcome goes to a donor who, under any of their records, was known, has a gift that was a
  // known donor's, gave before the appeal, or has a letter for earlier gifts in this run.
  come_first = letters.welcomes_come_first(work.letters, after.links)

  go_to_new_donors = every letter in work.letters {
    if letter.kind == :welcome {
      (every record: DonorId {
        if before.letters.knows(record) { not after.links.joins(record, letter.donor) }
      })
        and every gift in export {
          if after.links.joins(gift.donor, letter.donor) {
            not before.letters.knows_owner_of(gift.id)
              and (before.is_in_appeal(gift, charity) or gift.status != :paid or gift.amount <= 0)
          }
        }
    }
  }

  // The new ledger knows everyone who was known or got a letter.
  donors_stay_known = (every donor: DonorId {
    if before.letters.knows(donor) { after.letters.knows(donor) }
  }) and every letter in work.letters { after.letters.knows(letter.donor) }

  come_first and go_to_new_donors and donors_stay_known
}

spec fn thanks_rules_hold(
  before: Ledger,
  export: [Gift],
  charity: Charity,
  day: Day,
  outcome: Outcome,
) -> Bool {
  Outcome { ledger: after, work } = outcome

  // A standing gift in the appeal that hasn't been thanked is in one letter, or else is waiting.
  cover_each_gift = if has_distinct_ids(export) {
    every gift in export {
      if before.is_in_appeal(gift, charity) and before.letters.is_unthanked(gift) {
        times_in(gift.id, work.letters) + times_grouped(gift.id, work.waiting) == 1
      }
    }
  }

  // It only waits while it's recent.
  wait_briefly = every group in work.waiting {
    day.may_wait and every gift in group {
      time.days_between(gift.date, day.today) <= charity.combine_days
    }
  }

  // A letter thanks a donor only for their own standing, unthanked gifts in the appeal.
  are_for_own_gifts = every letter in work.letters {
    letter.gifts.size > 0 and every gift in letter.gifts {
      export.has(gift)
        and before.is_in_appeal(gift, charity)
        and gift.donor == letter.donor
        and before.letters.is_unthanked(gift)
    }
  }

  // The new ledger adds just those gifts to the ones that have been thanked.
  are_remembered = every id: GiftId {
    after.letters.times_thanked(id) == before.letters.times_thanked(id) + times_in(id, work.letters)
  }

  cover_each_gift and wait_briefly and are_for_own_gifts and are_remembered
}

spec fn privacy_rules_hold(
  before: Ledger,
  export: [Gift],
  charity: Charity,
  outcome: Outcome,
) -> Bool {
  Outcome { ledger: after, work } = outcome
  tributes = before.tributes(export, charity, after)

  // The new ledger remembers who has asked not to be named.
  wishes_are_remembered = after.anonymity == before.anonymity.after(export)

  // A notice names only donors who gave for its own family, and aren't anonymous.
  name_only_the_willing = every notice in work.memorial_notices {
    every name in notice.givers {
      any gift in export {
        gift.addressee.name == name
          and not after.is_unnamed(gift.donor, export)
          and after.tribute_in(export, gift) is some(tribute)
          and notice.is_for(tribute)
      }
    }
  }

  // The notices are made from the tributes alone, which have no amounts.
  come_from_tributes = memorials.notices_owed(tributes, before.families_told) returns _
    and work.memorial_notices == memorials.notices_owed(tributes, before.families_told)

  wishes_are_remembered and name_only_the_willing and come_from_tributes
}

spec fn memorial_rules_hold(
  before: Ledger,
  export: [Gift],
  charity: Charity,
  outcome: Outcome,
) -> Bool {
  Outcome { ledger: after, work } = outcome
  tributes = before.tributes(export, charity, after)

  // A family is told of each gift that's news to them, and gets no notice without some news.
  tell_all_news = if has_distinct_ids(export) {
    every tribute in tributes {
      tribute.is_in(before.families_told)
        or any notice in work.memorial_notices { notice.tells_of(tribute) }
    }
  }

  each_has_news = every notice in work.memorial_notices {
    any tribute in tributes {
      notice.tells_of(tribute) and not tribute.is_in(before.families_told)
    }
  }

  // The new ledger adds just those gifts to what families have been told.
  are_remembered = every told: Told {
    after.families_told.has(told)
      == (before.families_told.has(told) or any tribute in tributes { told.is_of(tribute) })
  }

  tell_all_news and each_has_news and are_remembered
}

spec fn statement_rules_hold(before: Ledger, export: [Gift], day: Day, outcome: Outcome) -> Bool {
  Outcome { ledger: after, work } = outcome

  // An open year stays open, and only those that were asked for are opened.
  years_stay_open = every year: Year {
    after.open_years.has(year) == (before.open_years.has(year) or day.years_to_open.has(year))
  }

  // Statements that fail their audit are never handed on.
  are_audited = statement_audit.passes(
    before.statements, after.statements, after.open_years, export, after.receipts,
  )

  // Every standing gift of an open year is on exactly one valid statement, in the appeal or not.
  cover_each_gift = every gift in export {
    if gift.status == :paid and gift.amount > 0 and after.open_years.has(gift.date.year) {
      statement_audit.times_stated(gift, after.statements) == 1
    }
  }

  // A valid statement lists nothing else, and cites only receipts that are valid after this run.
  list_nothing_else = every statement in after.statements {
    every line in statement.lines {
      if statement.cancelled is none {
        statement_audit.is_true(statement, line, export)
          and if line.receipt is some(number) {
            statement_audit.is_valid_for(number, line.gift, after.receipts)
          }
      }
    }
  }

  // The statements to print are the new ones that were audited, and the holders of those that were
  // cancelled are told.
  are_handed_on = before.statements.size <= after.statements.size
    and work.statements == after.statements[before.statements.size..]
    and work.statement_cancellations
      == cancellations.owed(before.statements, after.statements, Contacts(export))

  years_stay_open and are_audited and cover_each_gift and list_nothing_else and are_handed_on
}

// The work says who wants no mail today, and nobody else's receipt or statement is kept.
spec fn no_mail_rules_hold(export: [Gift], work: Work) -> Bool {
  knows_who_asked = every donor: DonorId {
    work.contacts.wants_no_mail(donor) == asks_for_no_mail(donor, export)
  }

  mails_other_receipts = every new in work.receipts {
    if new.is_kept { asks_for_no_mail(new.donor, export) }
  }

  mails_other_statements = every new in work.statements {
    if new.is_kept { asks_for_no_mail(new.donor, export) }
  }

  knows_who_asked and mails_other_receipts and mails_other_statements
}

// A gift that's pending, has been pending or has had a receipt is in the appeal, whatever its date.
spec fn Ledger.is_in_appeal(self, gift: Gift, charity: Charity) -> Bool {
  start = charity.appeal_start else return true
  gift.date >= start
    or gift.status == :pending
    or @seen_pending.has(gift.id)
    or receipts.ever_lists(@receipts, gift.id)
}

// This and `tribute_in` are asked of the ledger that came of the export.
spec fn Ledger.is_unnamed(self, donor: DonorId, export: [Gift]) -> Bool {
  memorials.is_unnamed(donor, export, @anonymity.for_good, @links)
}

spec fn Ledger.tribute_in(self, export: [Gift], gift: Gift) -> Tribute? {
  memorials.tribute_in(export, @anonymity.for_good, @links, gift)
}

spec fn Ledger.tributes(self, export: [Gift], charity: Charity, after: Ledger) -> [Tribute] {
  export
    .filter(gift => @is_in_appeal(gift, charity))
    .filter_map(gift => after.tribute_in(export, gift))
}

// This and the next are steps in the proof of `Ledger.advance`.
proof fn standing_gifts_count_once(
  before: Ledger,
  export: [Gift],
  charity: Charity,
  appeal: [Gift],
) {
  require appeal == export.filter(gift => before.is_in_appeal(gift, charity))

  claim every gift in export {
    if has_distinct_ids(export) and before.is_in_appeal(gift, charity) and gift.stands() {
      letters.times_standing(gift.id, appeal) == 1
    }
  } by {
    prove letters.times_standing(gift.id, appeal) <= times_listed(gift.id, export)
  }
}

proof fn tributes_come_from_export(
  before: Ledger,
  export: [Gift],
  charity: Charity,
  after: Ledger,
) {
  spec tributes = before.tributes(export, charity, after)

  claim every tribute in tributes {
    any gift in export { after.tribute_in(export, gift) == tribute }
  }

  claim if has_distinct_ids(export) { memorials.has_one_for_each_gift(tributes) } by {
    id_picks_one(export)
  }
}
