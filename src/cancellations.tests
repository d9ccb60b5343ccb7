// These are for statements. ledger.tests has the same rules for receipts.
import time { Year }
import ./gifts { Gift }
import ./samples { day, gift }
import ./statements

// Says who is told when the second export follows the first, with 2026 and 2027 open.
fn told(first: [Gift], second: [Gift]) -> List<Text> {
  years: Set<Year> = Set.of([2026, 2027])
  before = statements.reconcile([], years, first, [], Contacts(first), day(400))
  after = statements.reconcile(before, years, second, [], Contacts(second), day(401))
  expect owed(after, after, Contacts(second)).is_empty()

  owed(before, after, Contacts(second)).map(sent => {
    :statement(year) = sent.form else panic("only statements were issued")
    to = sent.to
    suffix = if sent.kind == :copy_to_printed { " (copy)" } else { "" }
    "{sent.number} of {year}: {to.name}, {to.address}{suffix}"
  })
}

fn given(id: Str, donor: Str, name: Str, address: Str, on: Int = 1) -> Gift {
  Gift { ..gift(id, donor, on, 10), addressee: Addressee { name, address } }
}

fn anns() -> Gift { given("a", "d1", "Ann", "Elm St") }

test "the holder of a statement is told if no replacement reaches them" {
  changed = each(
    Gift { ..anns(), status: :bounced },
    Gift { ..anns(), date: day(32) },  // The statement for 2027 doesn't replace it.
    given("a", "d2", "Bob", "Elm St"),
    given("a", "d2", "Ann", "Oak Ave"),
  )

  expect told([anns()], [changed]) == ["1 of 2026: Ann, Elm St"]
}

test "a replacement to their address, for their record or in their name, is notice enough" {
  changed = each(given("a", "d1", "Ann Roy", "Elm St"), given("a", "d2", "ANN", "ELM ST"))
  expect told([anns()], [changed]).is_empty()
}

test "a blank address matches none" {
  expect told([given("a", "d1", "Ann", "")], [given("a", "d2", "Ann", "")]) == ["1 of 2026: Ann, "]
}

test "a holder who has moved is told at both addresses" {
  expect told([anns()], [given("b", "d1", "Ann Roy", "New Road", on: 32)])
    == ["1 of 2026: Ann, New Road", "1 of 2026: Ann, Elm St (copy)"]
}

test "a statement that replaces two spares only the holder whom it reaches" {
  expect told([anns(), given("b", "d2", "Bob", "Oak Ave")], [anns(), Gift { ..anns(), id: "b" }])
    == ["2 of 2026: Bob, Oak Ave"]
}

test "a replacement to another address, or to none, brings one notice to the statement's" {
  expect told([anns()], [given("a", "d1", "Ann Roy", each("Oak Ave", ""))])
    == ["1 of 2026: Ann, Elm St"]
}
