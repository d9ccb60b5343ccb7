import ./samples { gift }

fn from(name: Str, address: Str, on: Int) -> Gift {
  Gift { ..gift("g{on}", "ann", on, 5), addressee: Addressee { name, address } }
}

test "mail goes to the latest address that came with a standing gift" {
  rows = [
    from("Ann B. Lee", "", 3),
    from("Ann Lee", "New Road", 2),
    from("A. Lee", "Old Road", 1),
    Gift { ..from("Oops", "Wrong Road", 4), status: :void },
  ]

  expect Contacts(rows).of_giver(rows[2]).addressee
    == Addressee { name: "Ann B. Lee", address: "New Road" }
}
