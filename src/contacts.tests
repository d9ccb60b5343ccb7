import ./samples { gift }
import ./story { Event }

fn from(name: Str, address: Str, on: Int) -> Gift {
  Gift { ..gift("g{on}", "ann", on, 5), addressee: Addressee { name, address } }
}

test "mail goes to the latest address that came with a standing gift" {
  rows = [
    from("Ann B. Lee", "", 3),
    from("Ann Lee", "New Road", 2),
    from("A. Lee", "Old Road", 1),
    Gift { ..from("Oops", "Wrong Road", 4), status: :void },
  ]

  expect Contacts(rows).of_giver(rows[2]).addressee
    == Addressee { name: "Ann B. Lee", address: "New Road" }
}

test "a call goes to the latest phone number that was given" {
  rows = [
    Gift { ..from("Ann", "", 2), phone: "555-0102" },
    from("Ann", "", 3),
    Gift { ..from("Ann", "", 1), phone: "555-0101" },
  ]

  expect Contacts(rows).of_giver(rows[1]).phone == "555-0102"
}

test "a bounce or a refund doesn't change where anyone is reached" (events: List<Event>) {
  status = each(gifts.Status.bounced, gifts.Status.refunded)
  for export in story.exports(events) {
    for at, row in export.rows {
      if not row.stands() { continue }
      var after = copy export.rows
      after[at].status = status
      expect Contacts(after).of_giver(row) == Contacts(export.rows).of_giver(row)
    }
  }
}

test "any one row asks for no mail, and only for its own donor" {
  asked = Gift {
    ..from("Ann", "Elm St", each(-2000, 9)),
    status: each(gifts.Status.all),
    wants_no_mail: true,
  }

  contacts =
    Contacts([from("Ann", "Elm St", 1), asked, Gift { ..from("Ann", "Elm St", 2), donor: "bob" }])
  expect contacts.wants_no_mail("ann")
  expect not contacts.wants_no_mail("bob") and not contacts.wants_no_mail("cat")
}
