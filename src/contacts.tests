import ./samples { gift, readdressed }
import ./story { Event }

test "mail goes to the latest address that came with a standing gift" {
  rows = [
    readdressed(gift("g3", "ann", 3, 5), "", name: "Ann B. Lee"),
    readdressed(gift("g2", "ann", 2, 5), "New Road", name: "Ann Lee"),
    readdressed(gift("g1", "ann", 1, 5), "Old Road", name: "A. Lee"),
    Gift { ..readdressed(gift("g4", "ann", 4, 5), "Wrong Road", name: "Oops"), status: :void },
  ]

  expect Contacts(rows).of_giver(rows[2]).addressee
    == Addressee { name: "Ann B. Lee", address: "New Road" }
}

test "a call goes to the latest phone number that was given" {
  rows = [
    Gift { ..readdressed(gift("g2", "ann", 2, 5), "", name: "Ann"), phone: "555-0102" },
    readdressed(gift("g3", "ann", 3, 5), "", name: "Ann"),
    Gift { ..readdressed(gift("g1", "ann", 1, 5), "", name: "Ann"), phone: "555-0101" },
  ]

  expect Contacts(rows).of_giver(rows[1]).phone == "555-0102"
}

test "a bounce or a refund doesn't change where anyone is reached" (events: List<Event>) {
  status = each(gifts.Status.bounced, gifts.Status.refunded)
  for export in story.exports(events) {
    for at, row in export.rows {
      if not row.stands() { continue }
      var after = copy export.rows
      after[at].status = status
      expect Contacts(after).of_giver(row) == Contacts(export.rows).of_giver(row)
    }
  }
}

test "any one row asks for no mail, and only for its own donor" {
  on = each(-2000, 9)
  asked = Gift {
    ..readdressed(gift("g{on}", "ann", on, 5), "Elm St", name: "Ann"),
    status: each(gifts.Status.all),
    wants_no_mail: true,
  }

  contacts = Contacts([
    readdressed(gift("g1", "ann", 1, 5), "Elm St", name: "Ann"),
    asked,
    Gift { ..readdressed(gift("g2", "ann", 2, 5), "Elm St", name: "Ann"), donor: "bob" },
  ])
  expect contacts.wants_no_mail("ann")
  expect not contacts.wants_no_mail("bob") and not contacts.wants_no_mail("cat")
}
