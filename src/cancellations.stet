// Makes sure that whoever holds a cancelled receipt or statement hears of it.
import time { Year }
import unicode
import ./contacts { Contacts }
import ./gifts { Addressee, DonorId }
import ./receipts { Number, Receipt }
import ./statements { Statement }

// Why a notice goes to the address that it does.
pub type Kind =
  | to_holder           // No replacement tells the holder, so this goes to where they are now.
  | copy_to_printed     // It repeats that notice, for the different address on the paper.
  | replaced_elsewhere  // The holder's own replacement doesn't go to the address on the paper.

// A notice that a paper is cancelled. It doesn't name the donor on a replacement, who may be a
// stranger to this one.
pub data Cancellation {
  kind: Kind = :to_holder,
  number: Number,
  to: Addressee,
  replaced_by: List<Number>,
  is_kept: Bool = false,  // It's for the files, and isn't to be mailed.
}

pub data StatementCancellation { year: Year, notice: Cancellation }

// As much of a receipt or a statement as it takes to tell its holder.
data Paper { number: Number, donor: DonorId, addressee: Addressee, is_kept: Bool }

fn Paper.of_receipt(receipt: Receipt) -> Paper {
  Paper {
    number: receipt.number,
    donor: receipt.donor,
    addressee: receipt.addressee,
    is_kept: receipt.is_kept,
  }
}

fn Paper.of_statement(statement: Statement) -> Paper {
  Paper {
    number: statement.number,
    donor: statement.donor,
    addressee: statement.addressee,
    is_kept: statement.is_kept,
  }
}

pub fn owed(before: [Receipt], after: [Receipt], contacts: Contacts) -> List<Cancellation> {
  // The holder of each receipt that this run cancelled gets a notice, or a replacement. If the
  // receipt was mailed, so is that.
  claim every at, was in before {
    if was.cancelled is none and after[at].cancelled is not none {
      (any notice in result {
        notice.number == was.number
          and is_for_holder(notice, Paper.of_receipt(was), contacts)
          and (was.is_kept or not notice.is_kept)
      })
        or any new in after[before.size..] {
          new.replaces == was.number
            and reaches_holder(Paper.of_receipt(new), Paper.of_receipt(was), contacts)
            and (was.is_kept or not new.is_kept)
        }
    }
  }

  // If it was mailed to an address, then a page that says it's cancelled is mailed there.
  claim every at, was in before {
    if was.cancelled is none
        and after[at].cancelled is not none
        and not was.is_kept
        and was.addressee.address != "" {
      (any notice in result {
        notice.number == was.number and not notice.is_kept and notice.goes_to(was.addressee.address)
      })
        or any new in after[before.size..] {
          new.replaces == was.number
            and not new.is_kept
            and is_same_place(new.addressee.address, was.addressee.address)
        }
    }
  }

  // Wherever else a notice goes, one goes to the address that its receipt was sent to.
  claim every sent in result {
    any was in before {
      was.number == sent.number
        and (was.addressee.address == "" or any notice in result {
          notice.number == was.number
            and notice.to.name == was.addressee.name
            and notice.goes_to(was.addressee.address)
        })
    }
  }

  // Nobody is told to stop using any other receipt. A notice is kept just if its receipt was.
  claim every notice in result {
    any at, was in before {
      notice.number == was.number
        and was.cancelled is none
        and after[at].cancelled is not none
        and notice.is_kept == was.is_kept
    }
  }

  replacements = after[before.size..].group_by(receipt => receipt.replaces)
  var notices = List<Cancellation>()
  for at, was in before {
    if not was.is_valid() or after[at].is_valid() { continue }
    successors = (replacements.get(was.number) else []).map(new => Paper.of_receipt(new))
    prove every paper in successors {
      any new in after[before.size..] {
        new.replaces == was.number and paper == Paper.of_receipt(new)
      }
    }

    notices.append(notices_for(Paper.of_receipt(was), successors, contacts))
  }

  notices
}

pub fn owed_for_statements(
  before: [Statement],
  after: [Statement],
  contacts: Contacts,
) -> List<StatementCancellation> {
  // The holder of each statement that this run cancelled gets a notice, or a replacement. If the
  // statement was mailed, so is that.
  claim every at, was in before {
    if was.cancelled is none and after[at].cancelled is not none {
      (any sent in result {
        sent.notice.number == was.number
          and sent.year == was.year
          and is_for_holder(sent.notice, Paper.of_statement(was), contacts)
          and (was.is_kept or not sent.notice.is_kept)
      })
        or any new in after[before.size..] {
          new.replaces.has(was.number)
            and reaches_holder(Paper.of_statement(new), Paper.of_statement(was), contacts)
            and (was.is_kept or not new.is_kept)
        }
    }
  }

  // If it was mailed to an address, then a page that says it's cancelled is mailed there.
  claim every at, was in before {
    if was.cancelled is none
        and after[at].cancelled is not none
        and not was.is_kept
        and was.addressee.address != "" {
      (any sent in result {
        sent.notice.number == was.number
          and not sent.notice.is_kept
          and sent.notice.goes_to(was.addressee.address)
      })
        or any new in after[before.size..] {
          new.replaces.has(was.number)
            and not new.is_kept
            and is_same_place(new.addressee.address, was.addressee.address)
        }
    }
  }

  // Wherever else a notice goes, one goes to the address that its statement was sent to.
  claim every sent in result {
    any was in before {
      was.number == sent.notice.number
        and (was.addressee.address == "" or any other in result {
          other.notice.number == was.number
            and other.notice.to.name == was.addressee.name
            and other.notice.goes_to(was.addressee.address)
        })
    }
  }

  // Nobody is told to stop using any other statement. A notice is kept just if its statement was.
  claim every sent in result {
    any at, was in before {
      sent.notice.number == was.number
        and was.cancelled is none
        and after[at].cancelled is not none
        and sent.notice.is_kept == was.is_kept
    }
  }

  replacements = by_replaced(after[before.size..])
  var owing = List<StatementCancellation>()
  for at, was in before {
    if not was.is_valid() or after[at].is_valid() { continue }
    notices = notices_for(Paper.of_statement(was), replacements.get(was.number) else [], contacts)
    owing.append(notices.map(notice => StatementCancellation { year: was.year, notice }))
    prove every notice in notices { owing.has(StatementCancellation { year: was.year, notice }) }
  }

  owing
}

// The new receipts that have to be mailed in spite of a mark, to tell the holder of an old one.
pub fn receipts_needed(before: [Receipt], after: [Receipt], contacts: Contacts) -> Set<Number> {
  replacements =
    after[before.size..].filter(new => new.replaces is not none).group_by(new => new.replaces)

  var needed = Set<Number>()
  for at, was in before {
    if not was.is_valid() or after[at].is_valid() { continue }
    successors = (replacements.get(was.number) else []).map(new => Paper.of_receipt(new))
    needed.extend(needed_to_tell(Paper.of_receipt(was), successors, contacts))
  }

  needed
}

pub fn statements_needed(
  before: [Statement],
  after: [Statement],
  contacts: Contacts,
) -> Set<Number> {
  replacements = by_replaced(after[before.size..])
  var needed = Set<Number>()
  for at, was in before {
    if not was.is_valid() or after[at].is_valid() { continue }
    successors = replacements.get(was.number) else []
    needed.extend(needed_to_tell(Paper.of_statement(was), successors, contacts))
  }

  needed
}

// For each statement that's replaced, those that replace it.
fn by_replaced(new: [Statement]) -> Map<Number, List<Paper>> {
  claim every number: Number {
    every paper in result.get(number) else [] {
      any statement in new {
        statement.replaces.has(number) and paper == Paper.of_statement(statement)
      }
    }
  }

  var replacements = Map<Number, List<Paper>>()
  for statement in new {
    for number in statement.replaces {
      replacements.get_or_insert(number, []).push(Paper.of_statement(statement))
    }
  }

  replacements
}

// The replacements that would tell a holder, if marks would otherwise hold them all back.
fn needed_to_tell(was: Paper, successors: [Paper], contacts: Contacts) -> List<Number> {
  if was.is_kept { return [] }
  theirs = successors.filter(new => is_to_holder(new, was, contacts))
  if theirs.any(new => not contacts.wants_no_mail(new.donor)) { return [] }
  theirs.map(new => new.number)
}

// A replacement says what it cancels, so a holder who's getting one needs no separate notice,
// unless that would leave the address on their paper without word.
fn notices_for(was: Paper, successors: [Paper], contacts: Contacts) -> List<Cancellation> {
  claim every notice in result {
    notice.number == was.number and notice.is_kept == was.is_kept
  }

  claim (any notice in result { is_for_holder(notice, was, contacts) }) or any new in successors {
    reaches_holder(new, was, contacts) and (was.is_kept or not new.is_kept)
  }

  claim if was.addressee.address != "" and result.size > 0 {
    any notice in result {
      notice.to.name == was.addressee.name and notice.goes_to(was.addressee.address)
    }
  }

  claim if was.addressee.address != "" and result.size == 0 and not was.is_kept {
    any new in successors {
      not new.is_kept and is_same_place(new.addressee.address, was.addressee.address)
    }
  }

  var notices = List<Cancellation>()
  if not successors.any(new => tells_holder(new, was, contacts)) {
    holder = holder_of(was, contacts)
    notices.push(notice_of(was, successors, :to_holder, holder))

    // The export can't say which of two addresses is the right one.
    if has_other_address(was, holder) {
      notices.push(notice_of(was, successors, :copy_to_printed, was.addressee))
    }
  } else if is_passed_by(was, successors) {
    notices.push(notice_of(was, successors, :replaced_elsewhere, was.addressee))
  }

  notices
}

fn notice_of(was: Paper, successors: [Paper], kind: Kind, take to: Addressee) -> Cancellation {
  Cancellation {
    kind,
    number: was.number,
    to,
    replaced_by: successors.map(new => new.number),
    is_kept: was.is_kept,
  }
}

// A kept replacement is only enough for a paper that was kept too.
fn tells_holder(new: Paper, was: Paper, contacts: Contacts) -> Bool {
  is_to_holder(new, was, contacts) and (was.is_kept or not new.is_kept)
}

fn has_other_address(was: Paper, holder: Addressee) -> Bool {
  not was.addressee.address.is_empty() and not is_same_place(holder.address, was.addressee.address)
}

// The paper was mailed to an address, and none of its holder's replacements is mailed there.
fn is_passed_by(was: Paper, successors: [Paper]) -> Bool {
  not was.is_kept
    and not was.addressee.address.is_empty()
    and not successors.any(new => reaches_printed_address(new, was))
}

// The `==` is for a notice that takes its address straight from the paper. The code doesn't compare
// those two, and a proof can't tell that `is_same_place` would return if it did.
spec fn Cancellation.goes_to(self, address: Text) -> Bool {
  @to.address == address or is_same_place(@to.address, address)
}

spec fn is_for_holder(notice: Cancellation, was: Paper, contacts: Contacts) -> Bool {
  notice.to.name == was.addressee.name and notice.to.address == holders_address(was, contacts)
}

// It goes to the holder's own record, or to their name and address.
spec fn reaches_holder(new: Paper, was: Paper, contacts: Contacts) -> Bool {
  new.donor == was.donor
    or (unicode.name_key(new.addressee.name) == unicode.name_key(was.addressee.name)
      and is_same_place(new.addressee.address, holders_address(was, contacts)))
}

fn is_to_holder(new: Paper, was: Paper, contacts: Contacts) -> Bool {
  new.donor == was.donor or is_same_person(new.addressee, holder_of(was, contacts))
}

// A housemate's replacement goes there too, but the holder doesn't open it.
fn reaches_printed_address(new: Paper, was: Paper) -> Bool {
  not new.is_kept
    and is_same_place(new.addressee.address, was.addressee.address)
    and (new.donor == was.donor or new.addressee.has_same_name(was.addressee))
}

fn holder_of(paper: Paper, contacts: Contacts) -> Addressee {
  Addressee { name: paper.addressee.name, address: holders_address(paper, contacts) }
}

// The export may no longer have the donor, or the gift that gave their address.
fn holders_address(paper: Paper, contacts: Contacts) -> Text {
  current = contacts.get(paper.donor)?.addressee.address else ""
  if current.is_empty() { paper.addressee.address } else { current }
}

fn is_same_person(one: Addressee, other: Addressee) -> Bool {
  one.has_same_name(other) and is_same_place(one.address, other.address)
}

fn is_same_place(one: Str, other: Str) -> Bool {
  // An address that's missing could be anywhere.
  claim if result { one != "" }

  not one.is_empty() and unicode.name_key(one) == unicode.name_key(other)
}
