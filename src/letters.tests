import ./samples { bounced, date, day, gift }

data Remembered { memory: Memory = Memory(), links: Links = Links() }

// Runs on a day, and describes the letters that are due.
fn Remembered.run(edit self, on: Int, appeal: List<Gift>, earlier: List<Gift> = []) -> List<Text> {
  @links = @memory.follow_merges(appeal + earlier, @links)
  owed = @memory.take_owed(
    Rows { appeal, earlier },
    @links,
    Charity { name: "Shelter" },
    day(on),
    may_wait: true,
  )
  owed.letters.map(
    letter => "{letter.kind.label} {letter.donor} {letter.gifts.map(each => each.id).join("+")}"
  )
}

fn long_ago(donor: Str, on: Str) -> Gift {
  Gift { ..gift("old {donor}", donor, 1, 5), date: date(on) }
}

test "a letter waits for gifts that may follow, and is sent once" {
  var memory = Remembered {}
  rows: List<Gift> = [gift("a", "ann", 1, 10), gift("b", "ann", 4, 10), gift("c", "ann", 5, 10)]
  expect memory.run(1, copy rows[..1]).is_empty()
  expect memory.run(4, copy rows[..2]).is_empty()
  expect memory.run(5, rows) == ["welcome ann a+b"]
  expect memory.run(8, rows).is_empty()
  expect memory.run(9, rows) == ["thank-you ann c"]
  expect memory.run(20, rows).is_empty()
}

test "a donor is welcomed back once, after 18 months away" {
  var memory = Remembered {}
  earlier: List<Gift> = [long_ago("ann", "2025-06-02"), long_ago("bob", "2025-06-03")]
  var rows: List<Gift> = [gift("a", "ann", 2, 10), gift("b", "bob", 2, 10)]
  expect memory.run(9, rows, earlier) == ["welcome-back ann a", "thank-you bob b"]

  rows.push(gift("entered late", "ann", 1, 10))
  expect memory.run(10, rows, earlier) == ["thank-you ann entered late"]
}

test "time away is counted from the last of the gifts that shared a letter" {
  var memory = Remembered {}
  var rows: List<Gift> = [
    Gift { ..gift("a", "ann", 1, 10), date: date("2025-06-01") },
    Gift { ..gift("b", "ann", 1, 10), date: date("2025-06-03") },
  ]

  expect memory.run(1, rows) == ["welcome ann a+b"]
  rows.push(gift("c", "ann", 2, 10))
  expect memory.run(9, rows) == ["thank-you ann c"]
}

test "a donor isn't welcomed back on the strength of a date that has been corrected" {
  var memory = Remembered {}
  expect memory.run(5, [Gift { ..gift("a", "ann", 1, 10), date: date("2016-12-01") }])
    == ["welcome ann a"]
  expect memory.run(20, [gift("a", "ann", 1, 10), gift("b", "ann", 10, 10)]) == ["thank-you ann b"]
}

test "gifts that together reach the threshold get a call, which takes the welcome's place" {
  rows: List<Gift> = [gift("a", "ann", 1, 600), gift("b", "ann", 2, 400), gift("c", "ann", 9, 999)]
  expect Remembered {}.run(20, rows) == ["call ann a+b", "thank-you ann c"]
}

test "a payment that never stood is neither thanked nor counted as history" {
  rows: List<Gift> = [bounced(gift("a", "ann", 1, 10)), gift("b", "ann", 2, 10)]
  expect Remembered {}.run(9, rows, [Gift { ..long_ago("ann", "2026-01-01"), status: :refunded }])
    == ["welcome ann b"]
}

test "a merge brings no second welcome, whichever record survives" {
  var memory = Remembered {}
  expect memory.run(9, [gift("a", "ann", 5, 10)]) == ["welcome ann a"]
  survivor = each("ann", "ann2")
  merged = Gift { ..gift("a", survivor, 5, 10), status: each(gifts.Status.all) }
  expect memory.run(10, [merged, gift("b", survivor, 1, 10)]) == ["thank-you {survivor} b"]
}

test "a welcome is remembered through merges after its gift has left the export" {
  var memory = Remembered {}
  expect memory.run(9, [gift("a", "ann", 1, 10), gift("b", "ann", 9, 10)]) == ["welcome ann a"]
  expect memory.run(10, [gift("b", "ann2", 9, 10)]).is_empty()
  expect memory.run(20, [gift("b", "ann3", 9, 10)]) == ["thank-you ann3 b"]
}
