// Finds the corrections that may have left a donor unthanked. One can look just like a merge, so
// nothing more is sent, and the staff are asked to check.
import ./gifts { Addressee, DonorId, GiftId }
import ./money { Money }
import ./receipts { Line, Number, Receipt }

// Who a receipt says gave one gift, and how much.
pub data Credit { donor: DonorId, addressee: Addressee, amount: Money }

pub data Correction { gift: GiftId, was: Credit, now: Credit }

// `earlier` and `thanked` are from before this run, and `new` is the receipts that it issued.
pub fn to_check(
  earlier: [Receipt],
  new: [Receipt],
  thanked: Set<GiftId>,
  call_from: Money,
) -> List<Correction> {
  replaced = Set.of(new.filter_map(receipt => receipt.replaces))
  var cancelled = Map<(Number, GiftId), Credit>()
  for receipt in earlier {
    if not replaced.has(receipt.number) { continue }
    for line in receipt.lines {
      cancelled[(receipt.number, line.gift)] = credit_on(receipt, line)
    }
  }

  var found = List<Correction>()
  for receipt in new {
    number = receipt.replaces else continue
    for line in receipt.lines {
      was = cancelled.get((number, line.gift))
        else panic("a replacement has no gifts but those of the receipt that it names")
      now = credit_on(receipt, line)
      if thanked.has(line.gift) and may_need_other_thanks(was, now, call_from) {
        found.push(Correction { gift: line.gift, was, now })
      }
    }
  }

  found
}

fn credit_on(receipt: Receipt, line: Line) -> Credit {
  Credit { donor: receipt.donor, addressee: receipt.addressee, amount: line.amount }
}

fn may_need_other_thanks(was: Credit, now: Credit, call_from: Money) -> Bool {
  is_someone_else = was.donor != now.donor and not was.addressee.has_same_name(now.addressee)
  is_someone_else or was.amount < call_from <= now.amount
}
