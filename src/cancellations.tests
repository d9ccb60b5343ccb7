// These are for statements. ledger.tests has the same rules for receipts.
import time { Year }
import ./gifts { Gift }
import ./samples { bounced, day, gift, readdressed }
import ./statements

// Says who is told when the second export follows the first, with 2026 and 2027 open.
fn told(first: [Gift], second: [Gift]) -> List<Text> {
  years: Set<Year> = Set.of([2026, 2027])
  before = statements.reconcile([], years, first, [], Contacts(first), day(400))
  after = statements.reconcile(before, years, second, [], Contacts(second), day(401))
  expect owed(after, after, Contacts(second)).is_empty()

  owed(before, after, Contacts(second)).map(sent => {
    :statement(year) = sent.form else panic("only statements were issued")
    to = sent.to
    suffix = if sent.kind == :copy_to_printed { " (copy)" } else { "" }
    "{sent.number} of {year}: {to.name}, {to.address}{suffix}"
  })
}

fn anns() -> Gift { readdressed(gift("a", "d1", 1, 10), "Elm St", name: "Ann") }

test "the holder of a statement is told if no replacement reaches them" {
  changed = each(
    bounced(anns()),
    Gift { ..anns(), date: day(32) },  // The statement for 2027 doesn't replace it.
    readdressed(gift("a", "d2", 1, 10), "Elm St", name: "Bob"),
    readdressed(gift("a", "d2", 1, 10), "Oak Ave", name: "Ann"),
  )

  expect told([anns()], [changed]) == ["1 of 2026: Ann, Elm St"]
}

test "a replacement to their address, for their record or in their name, is notice enough" {
  changed = each(
    readdressed(gift("a", "d1", 1, 10), "Elm St", name: "Ann Roy"),
    readdressed(gift("a", "d2", 1, 10), "ELM ST", name: "ANN"),
  )
  expect told([anns()], [changed]).is_empty()
}

test "a blank address matches none" {
  expect told(
    [readdressed(gift("a", "d1", 1, 10), "", name: "Ann")],
    [readdressed(gift("a", "d2", 1, 10), "", name: "Ann")],
  ) == ["1 of 2026: Ann, "]
}

test "a holder who has moved is told at both addresses" {
  expect told([anns()], [readdressed(gift("b", "d1", 32, 10), "New Road", name: "Ann Roy")])
    == ["1 of 2026: Ann, New Road", "1 of 2026: Ann, Elm St (copy)"]
}

test "a statement that replaces two spares only the holder whom it reaches" {
  expect told(
    [anns(), readdressed(gift("b", "d2", 1, 10), "Oak Ave", name: "Bob")],
    [anns(), Gift { ..anns(), id: "b" }],
  ) == ["2 of 2026: Bob, Oak Ave"]
}

test "a replacement to another address, or to none, brings one notice to the statement's" {
  expect told([anns()], [readdressed(gift("a", "d1", 1, 10), each("Oak Ave", ""), name: "Ann Roy")])
    == ["1 of 2026: Ann, Elm St"]
}
