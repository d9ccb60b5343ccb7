import ./samples { bounced, day, gift, readdressed }

// Runs on each export in turn, and describes every receipt at the end.
fn after(exports: [List<Gift>]) -> List<Text> {
  var receipts = List<Receipt>()
  for rows in exports {
    receipts = reconcile(receipts, rows, Contacts(rows), 3, day(40))
  }

  receipts.map(receipt => {
    ids = receipt.lines.map(line => line.gift).join("+")
    var text = "{receipt.number} {receipt.donor} {ids} {receipt.total()}"
    if receipt.replaces is some(number) { text += " replaces {number}" }
    if not receipt.is_valid() { text += " cancelled" }
    text
  })
}

fn a() -> Gift { gift("a", "ann", 1, 10) }
fn b() -> Gift { gift("b", "ann", 2, 20) }

test "a donor's close gifts share a receipt, and a second run adds nothing" {
  rows: List<Gift> = [a(), gift("c", "bob", 1, 5), b(), gift("d", "ann", 9, 7)]
  expect after([rows, rows]) == ["1 ann a+b 30.00", "2 ann d 7.00", "3 bob c 5.00"]
}

test "a later gift leaves an earlier receipt alone" {
  expect after([[a()], [a(), b()]]) == ["1 ann a 10.00", "2 ann b 20.00"]
}

test "a receipt never spans two tax years" {
  expect after([[gift("a", "ann", 31, 10), gift("b", "ann", 32, 20)]])
    == ["1 ann a 10.00", "2 ann b 20.00"]
}

test "a bounce cancels a receipt, and the other gifts get a replacement" {
  expect after([[a(), b()], [bounced(a()), b()]])
    == ["1 ann a+b 30.00 cancelled", "2 ann b 20.00 replaces 1"]
  expect after([[bounced(a())]]).is_empty()
}

test "a payment that clears after bouncing names its cancelled receipt" {
  expect after([[a()], [bounced(a())], [a()]])
    == ["1 ann a 10.00 cancelled", "2 ann a 10.00 replaces 1"]
}

test "a change of one cent replaces a receipt, as do changes that leave its total alone" {
  expect after([[a()], [Gift { ..a(), amount: 10.01 }]])
    == ["1 ann a 10.00 cancelled", "2 ann a 10.01 replaces 1"]
  expect after([[a(), b()], [Gift { ..a(), amount: 20 }, Gift { ..b(), amount: 10 }]])
    == ["1 ann a+b 30.00 cancelled", "2 ann a+b 30.00 replaces 1"]
}

test "a receipt whose gifts part ways gets a replacement for each donor" {
  expect after([[a(), b()], [a(), gift("b", "bob", 2, 20)]])
    == ["1 ann a+b 30.00 cancelled", "2 ann a 10.00 replaces 1", "3 bob b 20.00 replaces 1"]
}

test "a corrected name or date replaces a receipt, and a new address doesn't" {
  renamed = Gift { ..a(), addressee: Addressee { ..a().addressee, name: "Anne" } }
  moved = readdressed(a(), "Elsewhere")
  expect after([[a()], [each(renamed, Gift { ..a(), date: day(2) })]])
    == ["1 ann a 10.00 cancelled", "2 ann a 10.00 replaces 1"]
  expect after([[a()], [moved]]) == ["1 ann a 10.00"]
}
