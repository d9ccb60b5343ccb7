import ./gifts { Memorial }
import ./samples { gift, in_memory }

fn news(rows: [Gift], edit told: Set<Told>) -> List<Text> {
  take_notices(tributes(rows, rows, Set(), Links()), edit told).map(notice => {
    others = if notice.has_anonymous { "+?" } else { "" }
    "{notice.family.name} on {notice.honoree}: {notice.givers.join("+")}{others}"
  })
}

test "a family gets one notice for a run's gifts, and hears of each gift once" {
  var told = Set<Told>()
  var rows: List<Gift> = [
    in_memory("Joe", gift("a", "ann", 1, 10)),
    in_memory("JOE", gift("b", "bob", 1, 10), family: "sue"),
    in_memory("Joe", gift("c", "ann", 2, 10)),
    in_memory("Joe", gift("d", "cat", 2, 10), family: "Tom"),
    gift("e", "dan", 2, 10),
  ]

  expect news(rows, edit told) == ["Sue on Joe: Name of ann+Name of bob", "Tom on Joe: Name of cat"]
  rows[0] = in_memory("Joe", gift("a", "ann2", 1, 99))
  expect news(rows, edit told).is_empty()
  rows[4] = in_memory("Joe", rows[4])
  expect news(rows, edit told) == ["Sue on Joe: Name of dan"]
}

fn for_sue_at(address: Str, plain: Gift) -> Gift {
  Gift {
    ..plain,
    memorial: Memorial { honoree: "Joe", family: Addressee { name: "Sue", address } },
  }
}

test "two families of one name each get their own notice" {
  var told = Set<Told>()
  rows = [
    for_sue_at("Elm St", gift("a", "ann", 1, 10)),
    for_sue_at("Oak Ave", gift("b", "bob", 1, 10)),
  ]

  notices = take_notices(tributes(rows, rows, Set(), Links()), edit told)
  expect notices.map(notice => "{notice.family.address}: {notice.givers.join("+")}")
    == ["Elm St: Name of ann", "Oak Ave: Name of bob"]
}

test "a correction is told again, unless only its capitals differ" {
  var told = Set<Told>()
  plain = gift("a", "ann", 1, 10)
  expect news([for_sue_at("Elm St", plain)], edit told).size == 1
  expect news([for_sue_at("ELM ST", plain)], edit told).is_empty()

  corrected =
    each(for_sue_at("Oak Ave", plain), in_memory("Jo", plain), in_memory("Joe", plain, "Susan"))
  expect news([corrected], edit told).size == 1
}

test "a family isn't told of a gift until it stands" {
  var told = Set<Told>()
  paid = in_memory("Joe", gift("a", "ann", 1, 10))
  expect news([Gift { ..paid, status: :pending }], edit told).is_empty()
  expect news([paid], edit told) == ["Sue on Joe: Name of ann"]
}

test "a donor who is anonymous on any row isn't named" {
  var told = Set<Told>()
  rows = [
    in_memory("Joe", gift("a", "ann", 1, 10)),
    in_memory("Joe", gift("b", "bob", 1, 10)),
    Gift { ..gift("c", "ann", 1, 10), anonymous: :yes, status: :bounced },
  ]

  expect news(rows, edit told) == ["Sue on Joe: Name of bob+?"]
}
