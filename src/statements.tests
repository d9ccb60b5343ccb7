import ./samples { bounced, day, gift, readdressed }

// Runs on each export in turn with 2026 and 2027 open. Gifts from before December get no receipt.
fn issued_after(exports: [List<Gift>]) -> List<Statement> {
  var receipted = List<Receipt>(), all = List<Statement>()
  for rows in exports {
    appeal = rows.filter(row => row.date >= day(1))
    receipted = receipts.reconcile(receipted, appeal, Contacts(rows), 3, day(400))
    all = reconcile(all, Set.of([2027, 2026]), rows, receipted, Contacts(rows), day(400))
  }

  all
}

fn after(exports: [List<Gift>]) -> List<Text> {
  issued_after(exports).map(statement => {
    ids = statement.lines.map(line => line.gift).join("+")
    var text = "{statement.number} {statement.year} {statement.donor} {ids} {statement.total()}"
    if not statement.replaces.is_empty() { text += " replaces {statement.replaces}" }
    if not statement.is_valid() { text += " cancelled" }
    text
  })
}

fn a() -> Gift { gift("a", "ann", 1, 10) }
fn b() -> Gift { gift("b", "ann", 2, 20) }

test "statements go by year and donor, their lines by date and gift, and ids are text" {
  rows: List<Gift> = [
    gift("next", "d1", 32, 1),
    gift("g2", "d2", 31, 2),
    gift("g10", "d2", 31, 4),
    gift("g3", "d2", -333, 8),
    gift("g4", "d10", 31, 16),
  ]

  expect after([rows, rows.reversed()])
    == ["1 2026 d10 g4 16.00", "2 2026 d2 g3+g10+g2 14.00", "3 2027 d1 next 1.00"]
}

test "only standing gifts of open years are stated" {
  unstated = each(
    bounced(b()),
    Gift { ..b(), status: :pending },
    gift("b", "ann", 2, 0),
    gift("b", "ann", -334, 20),
  )

  expect after([[unstated]]).is_empty()
  expect after([[a()], [a(), unstated]]) == ["1 2026 ann a 10.00"]
}

test "a line cites its gift's valid receipt, if it has one" {
  history = gift("h", "ann", 0, 5)
  all = issued_after([[history, a()], [history, gift("a", "ann", 1, 11)]])
  expect all.map(statement => statement.lines.map(line => line.receipt))
    == [[none, some(1)], [none, some(2)]]
}

test "a statement is replaced if only a receipt that it cites has changed" {
  expect after([[a(), b()], [readdressed(a(), "", name: "Annie"), b()]])
    == ["1 2026 ann a+b 30.00 cancelled", "2 2026 ann a+b 30.00 replaces [1]"]
}

test "it has its last line's name, and the donor's latest address" {
  rows = [
    readdressed(b(), "", name: "Ann Roy"),
    readdressed(a(), "Old Road", name: "Ann Lee"),
    readdressed(gift("c", "ann", 40, 5), "New Road", name: "A. Roy"),
  ]

  expect issued_after([rows])[0].addressee == Addressee { name: "Ann Roy", address: "New Road" }
}

test "a new name on its last line replaces it, but not one on another line, or a new address" {
  first = gift("a", "ann", -9, 10)
  last = gift("b", "ann", -8, 20)
  moved = readdressed(last, "New Road", name: "Name of ann")
  expect after([[first, last], [readdressed(first, "", name: "Annie"), moved]])
    == ["1 2026 ann a+b 30.00"]
  expect after([[first, last], [first, readdressed(last, "", name: "NAME OF ANN")]])
    == ["1 2026 ann a+b 30.00 cancelled", "2 2026 ann a+b 30.00 replaces [1]"]
}

test "a new statement replaces its donor's latest, even one that was cancelled earlier" {
  expect after([[a()], [a(), b()], [], [b()]]) == [
    "1 2026 ann a 10.00 cancelled",
    "2 2026 ann a+b 30.00 replaces [1] cancelled",
    "3 2026 ann b 20.00 replaces [2]",
  ]
}

test "after a merge, one statement replaces both" {
  expect after([[a(), gift("c", "bob", 1, 5)], [a(), gift("c", "ann", 1, 5)]])[2..]
    == ["3 2026 ann a+c 15.00 replaces [1, 2]"]
}

test "after a split, both statements replace the one" {
  expect after([[a(), b()], [a(), gift("b", "bob", 2, 20)]])[1..]
    == ["2 2026 ann a 10.00 replaces [1]", "3 2026 bob b 20.00 replaces [1]"]
}

test "it doesn't replace another year's, or another donor's that was cancelled earlier" {
  expect after([[a()], [gift("a", "ann", 32, 10)]])
    == ["1 2026 ann a 10.00 cancelled", "2 2027 ann a 10.00"]
  expect after([[a()], [bounced(a())], [gift("a", "bob", 1, 10)]])
    == ["1 2026 ann a 10.00 cancelled", "2 2026 bob a 10.00"]
}
