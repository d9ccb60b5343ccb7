import ./playback { last_work }
import ./samples { day, gift, in_memory, shelter }

fn anns() -> Gift { gift("a", "ann", 1, 10) }

test "an export that has lost a gift is refused, unless the gift is declared void" {
  expect last_work([[anns()], []]) fails :missing_gifts(Missing { receipted: ["a"], stated: [] })
  expect last_work([[anns()], []], missing_are_void: true).cancellations
    == [Cancellation { form: :receipt, number: 1, to: anns().addressee, replaced_by: [] }]
  expect last_work([[anns()], [Gift { ..anns(), status: :void }], []]).cancellations.is_empty()
}

test "a gift from before the appeal gets no receipt, unless it has had one" {
  backdated = gift("a", "ann", 0, 10)
  expect last_work([[backdated]]).receipts.is_empty()
  expect last_work([[backdated]]).gifts_before_appeal == 1
  expect last_work([[anns()], [backdated]]).receipts.map(receipt => receipt.replaces) == [some(1)]
}

test "a check that clears during the appeal is receipted, thanked and told, under its own date" {
  check = in_memory("Joe", gift("a", "ann", -1, 75))
  work = last_work([[Gift { ..check, status: :pending }], [check]])
  expect work.receipts.map(receipt => receipt.lines.map(line => line.date)) == [[day(-1)]]
  expect work.letters.map(letter => (letter.kind, letter.gifts))
    == [(letters.Kind.welcome, [check])]
  expect work.memorial_notices.map(notice => notice.givers) == [["Name of ann"]]
  expect work.gifts_before_appeal == 0
}

test "a ledger that fails the audit stops the run" {
  var ledger = Ledger().advance([anns()], shelter(), Day { today: day(1) }).ledger
  ledger.receipts.push(Receipt { ..ledger.receipts[0], number: 2 })
  expect ledger.advance([anns()], shelter(), Day { today: day(2) }) fails :failed_audit
}

test "a ledger that has lost a receipt stops the run" {
  rows = [anns(), gift("b", "bob", 1, 20)]
  var ledger = Ledger().advance(rows, shelter(), Day { today: day(1) }).ledger
  _ = ledger.receipts.remove(0)
  expect ledger.advance(rows, shelter(), Day { today: day(2) }) fails :failed_audit
}

fn opening_2026() -> Day { Day { today: day(40), years_to_open: [2026] } }

test "an open year stays open, even if it had no gifts when it was opened" {
  opened = Ledger().advance([], shelter(), opening_2026()).ledger
  work = opened.advance([anns()], shelter(), Day { today: day(41) }).work
  expect work.statements.map(statement => statement.lines)
    == [[statements.Line { gift: "a", date: day(1), amount: 10, receipt: 1 }]]
}

test "an export that has lost a gift on a valid statement is refused, and names each gift once" {
  history = gift("h", "ann", 0, 5)
  ledger = Ledger().advance([history, anns()], shelter(), opening_2026()).ledger
  later = Day { today: day(41) }
  expect ledger.advance([anns()], shelter(), later) fails :missing_gifts(Missing {
    receipted: [],
    stated: ["h"],
  })

  expect ledger.advance([], shelter(), later) fails :missing_gifts(Missing {
    receipted: ["a"],
    stated: ["h"],
  })

  // Once it's only on a cancelled statement, the gift may stay away.
  voided = ledger.advance([anns()], shelter(), Day { ..later, missing_are_void: true }).ledger
  expect voided.statements.map(statement => statement.is_valid()) == [false, true]
  expect voided.advance([anns()], shelter(), later).ledger == voided
}

test "a ledger that has lost a statement, or has one twice, stops the run" {
  rows = [anns(), gift("b", "bob", 1, 20)]
  var ledger = Ledger().advance(rows, shelter(), opening_2026()).ledger
  if each(true, false) {
    _ = ledger.statements.remove(0)
  } else {
    ledger.statements.push(Statement { ..ledger.statements[0], number: 3 })
  }

  expect ledger.advance(rows, shelter(), opening_2026()) fails :failed_statement_audit
}

fn anonymous_bounce() -> Gift { Gift { ..anns(), status: :bounced, anonymous: :yes } }

fn names_told(exports: [List<Gift>]) -> List<List<Text>> {
  last_work(exports).memorial_notices.map(notice => notice.givers)
}

test "a donor isn't named once their anonymous row has left the export" {
  for_joe = in_memory("Joe", gift("b", "ann", 2, 10))
  corrected = in_memory("Joseph", for_joe)
  expect names_told([[anonymous_bounce(), for_joe], [corrected]]) == [[]]

  // Their record is merged into another, on the day that the row leaves or on a later one.
  merged = Gift { ..corrected, donor: "ann2" }
  expect names_told([[anonymous_bounce(), for_joe], [merged]]) == [[]]
  expect names_told([[anonymous_bounce(), for_joe], [for_joe], [merged]]) == [[]]
}

test "a row that was marked anonymous by mistake can be corrected while it's listed" {
  unmarked = Gift { ..anonymous_bounce(), anonymous: :no }
  for_joe = in_memory("Joe", gift("b", "ann", 2, 10))
  expect names_told([[anonymous_bounce()], [unmarked], [for_joe]]) == [["Name of ann"]]
}

test "a mark that survives a merge can be corrected later, for both records" {
  moved = Gift { ..anonymous_bounce(), donor: "ann2" }
  for_joe = in_memory("Joe", gift("b", each("ann", "ann2"), 2, 10))
  expect names_told([[anonymous_bounce()], [moved], [Gift { ..moved, anonymous: :no }, for_joe]])
    == [[for_joe.addressee.name]]
}

fn kinds_sent(exports: [List<Gift>]) -> List<Text> {
  last_work(exports).letters.map(letter => "{letter.kind.label} {letter.donor}")
}

test "a past donor isn't welcomed when a merge leaves her earlier gift behind" {
  (on, kind) = each((-270, "thank-you"), (-2000, "welcome-back"))
  earlier = gift("c0", "d4", on, 40)
  expect kinds_sent([[earlier, gift("c1", "d4", 9, 60)], [earlier, gift("c1", "d5", 9, 60)]])
    == ["{kind} d5"]
}

test "a call sheet gives the earlier gift that a merge left behind" {
  earlier = gift("c0", "d4", -270, 40)
  work = last_work([[earlier, gift("c1", "d4", 9, 5000)], [earlier, gift("c1", "d5", 9, 5000)]])
  expect work.letters.map(letter => (letter.is_new, letter.previous)) == [(false, some(day(-270)))]
}

test "a donor isn't welcomed again under a record that was merged away" {
  merged = gift("a", "d2", 9, 50)
  expect kinds_sent([[gift("a", "d1", 9, 50)], [merged], [merged, gift("b", "d1", 21, 15)]])
    == ["thank-you d1"]
}

test "a merge that's half done brings one welcome, for the earlier gift" {
  on = each(7, 8, 9)
  stays = gift("a", "d1", 8, 50)
  sent = kinds_sent([[stays, gift("b", "d1", on, 15)], [stays, gift("b", "d2", on, 15)]])
  expect sent.join(", ")
    == if on < 8 { "thank-you d1, welcome d2" } else { "welcome d1, thank-you d2" }
}

test "a ledger from before anonymity, pending gifts or statements were remembered is still read" {
  saved =
    `{"batches":0,"receipts":[],"letters":{"sent":[],"known":{},"owners":{}},"families_told":[]}`
  expect json.decode_saved<Ledger>(saved) == Ledger()
}

test "a ledger from before links still knows who was welcomed, and who asked not to be named" {
  // Ann was welcomed under d1, lost her mark, and was merged into d2. Bob's row is still marked.
  saved = `{"batches":2,"receipts":[],"families_told":[],`
    + `"letters":{"sent":[{"date":"2026-12-09","kind":"welcome","donor":"d1","gifts":["a2"]}],`
    + `"known":{"d1":"2026-12-01","d2":"2026-12-01"},"owners":{"a1":"d1","a2":"d2","b1":"d3"}},`
    + `"anonymity":{"marks":[{"gift":"b1","donor":"d3"}],"for_good":["d1","d2"]}}`

  rows = ["d1", "d2", "d3", "d4"].map(id => in_memory("Joe", gift("from {id}", id, 10, 5)))
  work = json.decode_saved<Ledger>(saved).advance(rows, shelter(), Day { today: day(20) }).work
  expect work.letters.filter(letter => letter.kind == :welcome).map(letter => letter.donor)
    == ["d3", "d4"]
  expect work.memorial_notices.map(notice => notice.givers) == [["Name of d4"]]
}
