// Makes sure that whoever holds a cancelled receipt hears of it.
import unicode
import ./contacts { Contacts }
import ./gifts { Addressee }
import ./receipts { Number, Receipt }

// It doesn't name the donor on a replacement, who may be a stranger to this one.
pub data Cancellation {
  number: Number,
  to: Addressee,
  replaced_by: List<Number>,
  is_copy: Bool = false,  // It repeats the notice before it, for the address on the receipt.
}

// A replacement says what it cancels, so a holder who's getting one needs no separate notice.
pub fn owed(before: [Receipt], after: [Receipt], contacts: Contacts) -> List<Cancellation> {
  // The holder of each receipt that this run cancelled gets a notice, or a replacement.
  claim every at, was in before {
    if was.cancelled is none and after[at].cancelled is not none {
      (any notice in result {
        notice.number == was.number and is_for_holder(notice, was, contacts)
      })
        or any new in after[before.size..] {
          new.replaces == was.number and reaches_holder(new, was, contacts)
        }
    }
  }

  // Wherever else a notice goes, one goes to the address that its receipt was sent to.
  claim every sent in result {
    any was in before {
      was.number == sent.number
        and (was.addressee.address == "" or any notice in result {
          notice.number == was.number
            and notice.to.name == was.addressee.name
            and is_same_place(notice.to.address, was.addressee.address)
        })
    }
  }

  // Nobody is told to stop using any other receipt.
  claim every notice in result {
    any at, was in before {
      notice.number == was.number and was.cancelled is none and after[at].cancelled is not none
    }
  }

  replacements = after[before.size..].group_by(receipt => receipt.replaces)
  var notices = List<Cancellation>()
  for at, was in before {
    if not was.is_valid() or after[at].is_valid() { continue }
    holder = Addressee { name: was.addressee.name, address: holders_address(was, contacts) }
    successors = replacements.get(was.number) else []
    if successors.any(new => new.donor == was.donor or is_same_person(new.addressee, holder)) {
      continue
    }

    notice = Cancellation {
      number: was.number,
      to: holder,
      replaced_by: successors.map(new => new.number),
    }

    notices.push(notice)

    // The export can't say which of two addresses is the right one.
    printed = was.addressee.address
    if not printed.is_empty() and not is_same_place(holder.address, printed) {
      notices.push(Cancellation { ..notice, to: was.addressee, is_copy: true })
    }
  }

  notices
}

spec fn is_for_holder(notice: Cancellation, was: Receipt, contacts: Contacts) -> Bool {
  notice.to.name == was.addressee.name and notice.to.address == holders_address(was, contacts)
}

// It goes to the holder's own record, or to their name and address.
spec fn reaches_holder(new: Receipt, was: Receipt, contacts: Contacts) -> Bool {
  new.donor == was.donor
    or (unicode.name_key(new.addressee.name) == unicode.name_key(was.addressee.name)
      and is_same_place(new.addressee.address, holders_address(was, contacts)))
}

// The export may no longer have the donor, or the gift that gave their address.
fn holders_address(receipt: Receipt, contacts: Contacts) -> Text {
  current = contacts.get(receipt.donor)?.addressee.address else ""
  if current.is_empty() { receipt.addressee.address } else { current }
}

fn is_same_person(one: Addressee, other: Addressee) -> Bool {
  one.has_same_name(other) and is_same_place(one.address, other.address)
}

fn is_same_place(one: Str, other: Str) -> Bool {
  // An address that's missing could be anywhere.
  claim if result { one != "" }

  not one.is_empty() and unicode.name_key(one) == unicode.name_key(other)
}
