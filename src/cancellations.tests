// The tests of receipts come first, and then those of statements.
import time { Year }
import ./gifts { Gift }
import ./playback { last_work }
import ./samples { bounced, day, gift, readdressed }
import ./statements

fn anns() -> Gift { gift("a", "ann", 1, 10) }

fn told_to_ann(replaced_by: List<receipts.Number>) -> List<Cancellation> {
  [Cancellation { form: :receipt, number: 1, to: anns().addressee, replaced_by }]
}

test "the holder is told once of a receipt that has no replacement" {
  expect last_work([[anns()], [bounced(anns())]]).cancellations == told_to_ann([])
  expect last_work([[anns()], [bounced(anns())], [bounced(anns())]]).cancellations.is_empty()
}

test "the holder is told of a replacement that goes to someone else" {
  expect last_work([[anns()], [gift("a", "bob", 1, 10)]]).cancellations == told_to_ann([2])
}

test "a housemate's replacement isn't notice to the holder" {
  housemates = readdressed(gift("a", "bob", 1, 10), "Home of ann")
  expect last_work([[anns()], [housemates]]).cancellations == told_to_ann([2])
}

test "nor is a namesake's, at another address or at none" {
  (held_at, sent_to) = each(("Elm St", "Oak Ave"), ("", ""))
  given = readdressed(anns(), held_at)
  work = last_work([[given], [Gift { ..readdressed(anns(), sent_to), donor: "ann2" }]])
  expect work.cancellations.map(notice => notice.to) == [given.addressee]
}

test "two donors with no address aren't taken to live together" {
  work = last_work([[readdressed(anns(), "")], [readdressed(gift("a", "bob", 1, 10), "")]])
  expect work.cancellations == [
    Cancellation {
      form: :receipt,
      number: 1,
      to: Addressee { name: "Name of ann" },
      replaced_by: [2],
    },
  ]
}

test "a holder who has moved is told at their new address, and at the receipt's" {
  later = readdressed(gift("b", "ann", 2, 10), "New Road")
  given_by_next_tenant = readdressed(gift("a", "bob", 1, 10), "Home of ann")
  work = last_work([[anns()], [each(bounced(anns()), given_by_next_tenant), later]])
  expect work.cancellations.map(notice => notice.to) == [later.addressee, anns().addressee]
}

test "a notice has no copy if the receipt's address is blank, or differs only in capitals" {
  given = readdressed(anns(), each("", "NEW ROAD"))
  later = readdressed(gift("b", "ann", 2, 10), "New Road")
  work = last_work([[given], [Gift { ..given, status: :void }, later]])
  expect work.cancellations.map(notice => notice.to) == [later.addressee]
}

test "a holder whose payment fails isn't told at an address that they had left" {
  long_ago = readdressed(gift("b", "ann", -2000, 10), "Old Road")
  failed = Gift { ..anns(), status: each(gifts.Status.bounced, gifts.Status.refunded) }
  expect last_work([[long_ago, anns()], [long_ago, failed]]).cancellations == told_to_ann([])
}

test "a holder whose remaining gifts have no address is told at the receipt's" {
  unaddressed = readdressed(gift("b", "ann", 9, 10), "")
  work = last_work([[anns(), unaddressed], [gift("a", "bob", 1, 10), unaddressed]])
  expect work.cancellations == told_to_ann([3])
}

test "a replacement that reaches the holder is notice enough" {
  merged = Gift {
    ..anns(),
    donor: "ann2",
    addressee: Addressee { name: "NAME OF ANN", address: "HOME OF ANN" },
  }

  work = last_work([[anns()], [each(merged, gift("a", "ann", 1, 11))]])
  expect work.cancellations.is_empty() and work.receipts.size == 1
}

test "a replacement at the receipt's address is word enough only if it's mailed, and to the holder" {
  stays = readdressed(gift("b", "ann", 1, 5), "")
  (moved, is_told) = each(
    (Gift { ..anns(), donor: "ann2" }, false),
    (Gift { ..anns(), donor: "ann2", wants_no_mail: true }, true),
    (readdressed(gift("a", "bob", 1, 10), "Home of ann"), true),
  )

  work = last_work([[anns(), stays], [moved, readdressed(stays, "New Road")]])
  notice = Cancellation { ..told_to_ann([2, 3])[0], kind: :replaced_elsewhere }
  expect work.cancellations == if is_told { [notice] } else { [] }
}

// Says who is told of a statement when the second export follows the first. 2026 and 2027 are open.
fn told(first: [Gift], second: [Gift]) -> List<Text> {
  years: Set<Year> = Set.of([2026, 2027])
  before = statements.reconcile([], years, first, [], Contacts(first), day(400))
  after = statements.reconcile(before, years, second, [], Contacts(second), day(401))
  expect owed(after, after, Contacts(second)).is_empty()

  owed(before, after, Contacts(second)).map(sent => {
    :statement(year) = sent.form else panic("only statements were issued")
    to = sent.to
    suffix = if sent.kind == :copy_to_printed { " (copy)" } else { "" }
    "{sent.number} of {year}: {to.name}, {to.address}{suffix}"
  })
}

fn at_elm() -> Gift { readdressed(gift("a", "d1", 1, 10), "Elm St", name: "Ann") }

test "the holder of a statement is told if no replacement reaches them" {
  changed = each(
    bounced(at_elm()),
    Gift { ..at_elm(), date: day(32) },  // The statement for 2027 doesn't replace it.
    readdressed(gift("a", "d2", 1, 10), "Elm St", name: "Bob"),
    readdressed(gift("a", "d2", 1, 10), "Oak Ave", name: "Ann"),
  )

  expect told([at_elm()], [changed]) == ["1 of 2026: Ann, Elm St"]
}

test "a replacement to their address, for their record or in their name, is notice enough" {
  changed = each(
    readdressed(gift("a", "d1", 1, 10), "Elm St", name: "Ann Roy"),
    readdressed(gift("a", "d2", 1, 10), "ELM ST", name: "ANN"),
  )
  expect told([at_elm()], [changed]).is_empty()
}

test "a blank address matches none" {
  expect told(
    [readdressed(gift("a", "d1", 1, 10), "", name: "Ann")],
    [readdressed(gift("a", "d2", 1, 10), "", name: "Ann")],
  ) == ["1 of 2026: Ann, "]
}

test "a holder who has moved is told at both addresses" {
  expect told([at_elm()], [readdressed(gift("b", "d1", 32, 10), "New Road", name: "Ann Roy")])
    == ["1 of 2026: Ann, New Road", "1 of 2026: Ann, Elm St (copy)"]
}

test "a statement that replaces two spares only the holder whom it reaches" {
  expect told(
    [at_elm(), readdressed(gift("b", "d2", 1, 10), "Oak Ave", name: "Bob")],
    [at_elm(), Gift { ..at_elm(), id: "b" }],
  ) == ["2 of 2026: Bob, Oak Ave"]
}

test "a replacement to another address, or to none, brings one notice to the statement's" {
  expect told(
    [at_elm()],
    [readdressed(gift("a", "d1", 1, 10), each("Oak Ave", ""), name: "Ann Roy")],
  ) == ["1 of 2026: Ann, Elm St"]
}
