// Makes sure that whoever holds a cancelled receipt hears of it.
import unicode
import ./contacts { Contacts }
import ./gifts { Addressee }
import ./receipts { Number, Receipt }

// It doesn't name the donor on a replacement, who may be a stranger to this one.
pub data Cancellation { number: Number, to: Addressee, replaced_by: List<Number> }

// A replacement says what it cancels, so a holder who's getting one needs no separate notice.
pub fn owed(before: [Receipt], after: [Receipt], contacts: Contacts) -> List<Cancellation> {
  replacements = after[before.size..].group_by(receipt => receipt.replaces)
  var notices = List<Cancellation>()
  for at, was in before {
    if not was.is_valid() or after[at].is_valid() { continue }
    address = holders_address(was, contacts)
    successors = replacements.get(was.number) else []
    if successors.any(
      new => new.donor == was.donor or is_same_place(new.addressee.address, address)
    ) {
      continue
    }

    notices.push(Cancellation {
      number: was.number,
      to: Addressee { name: was.addressee.name, address },
      replaced_by: successors.map(new => new.number),
    })
  }

  notices
}

// The export may no longer have the donor, or the gift that gave their address.
fn holders_address(receipt: Receipt, contacts: Contacts) -> Text {
  current = contacts.get(receipt.donor)?.addressee.address else ""
  if current.is_empty() { receipt.addressee.address } else { current }
}

fn is_same_place(one: Str, other: Str) -> Bool {
  not one.is_empty() and unicode.name_key(one) == unicode.name_key(other)
}
