// Brings the numbered receipts into line with the export. A receipt is never edited: if any of it
// is no longer true, it's cancelled, and its gifts that still stand go on new ones.
import time { Date }
import ./contacts { Contacts }
import ./gifts { Addressee, DonorId, Gift, GiftId, close_together }
import ./money { Money }

// A receipt's position in the list of all receipts, counting from 1.
pub type Number = Int where it >= 1

pub data Line { gift: GiftId, date: Date, amount: Money }

pub data Receipt {
  number: Number,
  issued: Date,
  donor: DonorId,
  addressee: Addressee,
  lines: List<Line>,
  replaces: Number? = none,
  cancelled: Date? = none,
  is_kept: Bool = false,  // It went in the files and not the mail, so nobody holds it.
}

pub fn Receipt.is_valid(self) -> Bool { @cancelled is none }

pub fn Receipt.total(self) -> Money { @lines.sum(line => line.amount) }

// Returns every receipt, old and new, as it should be after today's run.
pub fn reconcile(
  earlier: [Receipt],
  gifts: [Gift],
  contacts: Contacts,
  combine_days: Size,
  today: Date,
) -> List<Receipt> {
  standing = gifts.filter(gift => gift.stands())
  by_id = Map.of(standing, gift => (gift.id, gift))

  var receipts = copy earlier
  for edit receipt in receipts {
    if receipt.is_valid() and not receipt.is_true_of(by_id) { receipt.cancelled = today }
  }

  latest = latest_numbers(receipts)
  owed = standing.filter(gift => {
    not (latest.get(gift.id) is some(number) and receipts[number - 1].is_valid())
  })

  for heading, alike in owed.group_by(gift => heading_for(gift, latest)) {
    for group in close_together(alike, combine_days) {
      receipts.push(Receipt {
        number: receipts.size + 1,
        issued: today,
        donor: heading.donor,
        addressee: Addressee { ..contacts.of_giver(group[0]).addressee, name: heading.name },
        lines: group.map(gift => Line { gift: gift.id, date: gift.date, amount: gift.amount }),
        replaces: heading.replaces,
      })
    }
  }

  receipts
}

pub spec fn ever_lists(receipts: [Receipt], id: GiftId) -> Bool {
  any receipt in receipts {
    any line in receipt.lines { line.gift == id }
  }
}

// For each gift that has ever been on a receipt, the last one that it was on.
pub fn latest_numbers(receipts: [Receipt]) -> Map<GiftId, Number> {
  claim every id: GiftId { result.has(id) == ever_lists(receipts, id) }

  var latest = Map<GiftId, Number>()
  for receipt in receipts {
    for line in receipt.lines { latest[line.gift] = receipt.number }
  }

  latest
}

// A new address doesn't make a receipt untrue.
fn Receipt.is_true_of(self, standing: Map<GiftId, Gift>) -> Bool {
  @lines.all(line => {
    standing.get(line.gift) is some(gift)
      and gift.amount == line.amount
      and gift.date == line.date
      and gift.donor == @donor
      and gift.addressee.name == @addressee.name
  })
}

// What gifts must have in common to share a receipt. The year matters for the donor's tax return.
data Heading { donor: DonorId, name: Text, year: Int, replaces: Number? }

fn heading_for(gift: Gift, latest: Map<GiftId, Number>) -> Heading {
  Heading {
    donor: gift.donor,
    name: gift.addressee.name,
    year: gift.date.year,
    replaces: latest.get(gift.id),
  }
}
