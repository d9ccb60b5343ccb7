import ./samples { gift, in_memory }

fn news(rows: [Gift], edit told: Set<Told>) -> List<Text> {
  take_notices(tributes(rows, rows), edit told).map(notice => {
    others = if notice.has_anonymous { "+?" } else { "" }
    "{notice.family.name} on {notice.honoree}: {notice.givers.join("+")}{others}"
  })
}

test "a family gets one notice for a run's gifts, and hears of each gift once" {
  var told = Set<Told>()
  var rows: List<Gift> = [
    in_memory("Joe", gift("a", "ann", 1, 10)),
    in_memory("JOE", gift("b", "bob", 1, 10), family: "sue"),
    in_memory("Joe", gift("c", "ann", 2, 10)),
    in_memory("Joe", gift("d", "cat", 2, 10), family: "Tom"),
    gift("e", "dan", 2, 10),
  ]

  expect news(rows, edit told) == ["Sue on Joe: Name of ann+Name of bob", "Tom on Joe: Name of cat"]
  rows[0] = in_memory("Joe", gift("a", "ann2", 1, 99))
  expect news(rows, edit told).is_empty()
  rows[4] = in_memory("Joe", rows[4])
  expect news(rows, edit told) == ["Sue on Joe: Name of dan"]
}

test "a family isn't told of a gift until it stands" {
  var told = Set<Told>()
  paid = in_memory("Joe", gift("a", "ann", 1, 10))
  expect news([Gift { ..paid, status: :pending }], edit told).is_empty()
  expect news([paid], edit told) == ["Sue on Joe: Name of ann"]
}

test "a donor who is anonymous on any row isn't named" {
  var told = Set<Told>()
  rows = [
    in_memory("Joe", gift("a", "ann", 1, 10)),
    in_memory("Joe", gift("b", "bob", 1, 10)),
    Gift { ..gift("c", "ann", 1, 10), is_anonymous: true, status: :bounced },
  ]

  expect news(rows, edit told) == ["Sue on Joe: Name of bob+?"]
}
