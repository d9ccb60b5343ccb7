// Makes sure that whoever holds a cancelled receipt or statement hears of it.
import unicode
import ./contacts { Contacts }
import ./gifts { Addressee }
import ./papers { Form, Header, Paper }
import ./receipts { Number }

// Why a notice goes to the address that it does.
pub type Kind =
  | to_holder           // No replacement tells the holder, so this goes to where they are now.
  | copy_to_printed     // It repeats that notice, for the different address on the paper.
  | replaced_elsewhere  // The holder's own replacement doesn't go to the address on the paper.

// A notice that a paper is cancelled. It doesn't name the donor on a replacement, who may be a
// stranger to this one.
pub data Cancellation {
  kind: Kind = :to_holder,
  form: Form,
  number: Number,
  to: Addressee,
  replaced_by: List<Number>,
  is_kept: Bool = false,  // It's for the files, and isn't to be mailed.
}

// `after` is `before` as today's run leaves it, followed by the new papers.
pub fn owed<P: Paper>(before: [P], after: [P], contacts: Contacts) -> List<Cancellation> {
  // The holder of each paper that this run cancelled gets a notice, or a replacement. If the paper
  // was mailed, so is that.
  claim every at, paper in before {
    was = paper.header()
    if not paper.is_cancelled() and after[at].is_cancelled() {
      (any notice in result {
        notice.number == was.number
          and notice.form == was.form
          and is_for_holder(notice, was, contacts)
          and (was.is_kept or not notice.is_kept)
      })
        or any new in after[before.size..] {
          new.numbers_replaced().has(was.number)
            and reaches_holder(new.header(), was, contacts)
            and (was.is_kept or not new.header().is_kept)
        }
    }
  }

  // If it was mailed to an address, then a page that says it's cancelled is mailed there.
  claim every at, paper in before {
    was = paper.header()
    if not paper.is_cancelled()
        and after[at].is_cancelled()
        and not was.is_kept
        and was.addressee.address != "" {
      (any notice in result {
        notice.number == was.number and not notice.is_kept and notice.goes_to(was.addressee.address)
      })
        or any new in after[before.size..] {
          new.numbers_replaced().has(was.number)
            and not new.header().is_kept
            and is_same_place(new.header().addressee.address, was.addressee.address)
        }
    }
  }

  // Wherever else a notice goes, one goes to the address that its paper was sent to.
  claim every sent in result {
    any paper in before {
      was = paper.header()
      was.number == sent.number
        and (was.addressee.address == "" or any notice in result {
          notice.number == was.number
            and notice.to.name == was.addressee.name
            and notice.goes_to(was.addressee.address)
        })
    }
  }

  // Nobody is told to stop using any other paper. A notice is kept just if its paper was.
  claim every notice in result {
    any at, paper in before {
      notice.number == paper.header().number
        and not paper.is_cancelled()
        and after[at].is_cancelled()
        and notice.is_kept == paper.header().is_kept
    }
  }

  replacements = by_replaced(after[before.size..])
  var notices = List<Cancellation>()
  for at, paper in before {
    if not is_just_cancelled(paper, after[at]) { continue }
    was = paper.header()
    notices.append(notices_for(was, replacements.get(was.number) else [], contacts))
  }

  notices
}

// The new papers that have to be mailed in spite of a mark, to tell the holder of an old one.
pub fn must_be_mailed<P: Paper>(before: [P], after: [P], contacts: Contacts) -> Set<Number> {
  replacements = by_replaced(after[before.size..])
  var needed = Set<Number>()
  for at, paper in before {
    if not is_just_cancelled(paper, after[at]) { continue }
    was = paper.header()
    needed.extend(needed_to_tell(was, replacements.get(was.number) else [], contacts))
  }

  needed
}

fn is_just_cancelled<P: Paper>(was: P, now: P) -> Bool {
  not was.is_cancelled() and now.is_cancelled()
}

// For each paper that's replaced, those that replace it.
fn by_replaced<P: Paper>(new: [P]) -> Map<Number, List<Header>> {
  claim every number: Number {
    every successor in result.get(number) else [] {
      any paper in new {
        paper.numbers_replaced().has(number) and successor == paper.header()
      }
    }
  }

  var replacements = Map<Number, List<Header>>()
  for paper in new {
    for number in paper.numbers_replaced() {
      replacements.get_or_insert(number, []).push(paper.header())
    }
  }

  replacements
}

// The replacements that would tell a holder, if marks would otherwise hold them all back.
fn needed_to_tell(was: Header, successors: [Header], contacts: Contacts) -> List<Number> {
  if was.is_kept { return [] }
  theirs = successors.filter(new => is_to_holder(new, was, contacts))
  if theirs.any(new => not contacts.wants_no_mail(new.donor)) { return [] }
  theirs.map(new => new.number)
}

// A replacement says what it cancels, so a holder who's getting one needs no separate notice,
// unless that would leave the address on their paper without word.
fn notices_for(was: Header, successors: [Header], contacts: Contacts) -> List<Cancellation> {
  claim every notice in result {
    notice.form == was.form and notice.number == was.number and notice.is_kept == was.is_kept
  }

  claim (any notice in result { is_for_holder(notice, was, contacts) }) or any new in successors {
    reaches_holder(new, was, contacts) and (was.is_kept or not new.is_kept)
  }

  claim if was.addressee.address != "" and result.size > 0 {
    any notice in result {
      notice.to.name == was.addressee.name and notice.goes_to(was.addressee.address)
    }
  }

  claim if was.addressee.address != "" and result.size == 0 and not was.is_kept {
    any new in successors {
      not new.is_kept and is_same_place(new.addressee.address, was.addressee.address)
    }
  }

  var notices = List<Cancellation>()
  if not successors.any(new => tells_holder(new, was, contacts)) {
    holder = holder_of(was, contacts)
    notices.push(notice_of(was, successors, :to_holder, holder))

    // The export can't say which of two addresses is the right one.
    if has_other_address(was, holder) {
      notices.push(notice_of(was, successors, :copy_to_printed, was.addressee))
    }
  } else if is_passed_by(was, successors) {
    notices.push(notice_of(was, successors, :replaced_elsewhere, was.addressee))
  }

  notices
}

fn notice_of(was: Header, successors: [Header], kind: Kind, take to: Addressee) -> Cancellation {
  Cancellation {
    kind,
    form: was.form,
    number: was.number,
    to,
    replaced_by: successors.map(new => new.number),
    is_kept: was.is_kept,
  }
}

// A kept replacement is only enough for a paper that was kept too.
fn tells_holder(new: Header, was: Header, contacts: Contacts) -> Bool {
  is_to_holder(new, was, contacts) and (was.is_kept or not new.is_kept)
}

fn has_other_address(was: Header, holder: Addressee) -> Bool {
  not was.addressee.address.is_empty() and not is_same_place(holder.address, was.addressee.address)
}

// The paper was mailed to an address, and none of its holder's replacements is mailed there.
fn is_passed_by(was: Header, successors: [Header]) -> Bool {
  not was.is_kept
    and not was.addressee.address.is_empty()
    and not successors.any(new => reaches_printed_address(new, was))
}

// The `==` is for a notice that takes its address straight from the paper. The code doesn't compare
// those two, and a proof can't tell that `is_same_place` would return if it did.
spec fn Cancellation.goes_to(self, address: Text) -> Bool {
  @to.address == address or is_same_place(@to.address, address)
}

spec fn is_for_holder(notice: Cancellation, was: Header, contacts: Contacts) -> Bool {
  notice.to.name == was.addressee.name and notice.to.address == holders_address(was, contacts)
}

// It goes to the holder's own record, or to their name and address.
spec fn reaches_holder(new: Header, was: Header, contacts: Contacts) -> Bool {
  new.donor == was.donor
    or (unicode.name_key(new.addressee.name) == unicode.name_key(was.addressee.name)
      and is_same_place(new.addressee.address, holders_address(was, contacts)))
}

fn is_to_holder(new: Header, was: Header, contacts: Contacts) -> Bool {
  new.donor == was.donor or is_same_person(new.addressee, holder_of(was, contacts))
}

// A housemate's replacement goes there too, but the holder doesn't open it.
fn reaches_printed_address(new: Header, was: Header) -> Bool {
  not new.is_kept
    and is_same_place(new.addressee.address, was.addressee.address)
    and (new.donor == was.donor or new.addressee.has_same_name(was.addressee))
}

fn holder_of(paper: Header, contacts: Contacts) -> Addressee {
  Addressee { name: paper.addressee.name, address: holders_address(paper, contacts) }
}

// The export may no longer have the donor, or the gift that gave their address.
fn holders_address(paper: Header, contacts: Contacts) -> Text {
  current = contacts.get(paper.donor)?.addressee.address else ""
  if current.is_empty() { paper.addressee.address } else { current }
}

fn is_same_person(one: Addressee, other: Addressee) -> Bool {
  one.has_same_name(other) and is_same_place(one.address, other.address)
}

fn is_same_place(one: Str, other: Str) -> Bool {
  // An address that's missing could be anywhere.
  claim if result { one != "" }

  not one.is_empty() and unicode.name_key(one) == unicode.name_key(other)
}
