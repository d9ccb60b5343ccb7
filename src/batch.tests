import ./gifts { Addressee, Gift, Memorial }
import ./ledger { Day, Ledger }
import ./money { Money }
import ./playback { play }
import ./samples { bounced, day, gift, in_memory, readdressed }
import ./story { Donor, Event, Settings }

fn first_batch(rows: [Gift]) -> Batch {
  shelter = samples.shelter()
  prepare(Ledger().advance(rows, shelter, Day { today: day(9) }).work, shelter, day(9))
}

// The mail that a changed export brings, once the gifts of the first have been thanked.
fn second_batch(first: [Gift], second: [Gift]) -> Batch {
  shelter = samples.shelter()
  ledger = Ledger().advance(first, shelter, Day { today: day(9) }).ledger
  prepare(ledger.advance(second, shelter, Day { today: day(10) }).work, shelter, day(10))
}

fn memorial_pages(batch: Batch) -> List<Document> {
  batch.documents.filter(document => document.file_name.starts_with("memorial"))
}

test "memorial gifts bring a notice for the family, and thanks that name the honoree" {
  batch = first_batch([
    in_memory("Joe", gift("a", "ann", 1, 10)),
    in_memory("Joe", gift("b", "bob", 8, 20)),
    Gift { ..gift("c", "cat", 8, 30), memorial: Memorial { honoree: "Kim", family: none } },
    Gift { ..in_memory("Joe", gift("d", "bob", 0, 40)), anonymous: :yes },
  ])

  expect batch.summary == """
    receipt-000001.txt: Name of ann, $10.00
    receipt-000002.txt: Name of bob, $20.00
    receipt-000003.txt: Name of cat, $30.00
    thanks-000001-welcome.txt: Name of ann, $10.00
    memorial-001.txt: Sue, in memory of Joe
    Waiting for more gifts: Name of bob, $20.00 since 2026-12-08
    Waiting for more gifts: Name of cat, $30.00 since 2026-12-08
    Memorial gifts with no family to notify: c
    Counted only as history: 1 gift from before the appeal

    """
  expect batch.documents[3].text.replace("\n", " ").contains("2026 in memory of Joe.")
  expect batch.documents[4].text == """
    Shelter

    December 9, 2026

    Sue
    Elm St

    Dear Sue,

    We are writing to let you know that Joe has been remembered with a gift
    to Shelter from:

      Name of ann
      One or more friends who asked not to be named

    We are honored to be a part of this tribute. Our thoughts are with you.

    Sincerely,
    Shelter

    """
}

test "each family's notice is a file of its own, with just its own givers" {
  notices = memorial_pages(first_batch([
    in_memory("Joe", gift("a", "ann", 1, 10)),
    Gift { ..in_memory("Kim", gift("b", "bob", 1, 20), family: "Tom"), anonymous: :yes },
  ]))

  expect notices.map(notice => notice.file_name) == ["memorial-001.txt", "memorial-002.txt"]
  expect notices[0].text.contains("Dear Sue,")
    and notices[0].text.contains("from:\n\n  Name of ann\n\n")
  expect notices[1].text.contains("Dear Tom,")
  expect notices[1].text.contains("from:\n\n  One or more friends who asked not to be named\n\n")
}

test "a letter goes to the latest name and address, and a call sheet has the donor's history" {
  batch = first_batch([
    gift("a", "ann", 1, 10),
    readdressed(gift("b", "ann", 7, 20), "New Road", name: "Ann Roy"),
    readdressed(gift("c", "ann", 8, 30), "", name: "Ann Roy"),
    gift("d", "bob", 0, 5),
    gift("e", "bob", 1, 1000),
    Gift {
      ..gift("f", "cat", 1, 5),
      status: :pending,
      memorial: Memorial { honoree: "Kim", family: none },
    },
  ])

  [.., welcome, call] = batch.documents else panic("the thanks come last")
  expect welcome.text.contains("Ann Roy\nNew Road\n\nDear Ann Roy,\n\nWelcome")
  expect call.text.contains("Donor bob") and call.text.contains("recently on November 30, 2026")
  expect batch.summary.ends_with("""
    Waiting for more gifts: Ann Roy, $50.00 since 2026-12-07
    Counted only as history: 1 gift from before the appeal

    """)
}

test "a new donor's call sheet asks for a welcome" {
  [.., call] = first_batch([gift("a", "ann", 1, 1000)]).documents else panic("the thanks come last")
  expect call.text.contains("They are a new donor")
}

test "a call sheet doesn't count a bounced payment as a gift" {
  shelter = Charity { name: "Shelter" }
  check = gift("a", "ann", 1, 5000)
  called = Ledger().advance([check], shelter, Day { today: day(5) }).ledger
  rows = [bounced(check), gift("b", "ann", 10, 5000)]
  batch = prepare(called.advance(rows, shelter, Day { today: day(20) }).work, shelter, day(20))

  [.., call] = batch.documents else panic("the thanks come last")
  expect call.text.ends_with(
    "\n\nThey have no earlier gift that stands, but don't need a welcome.\n"
  )
}

test "a cancellation goes to the receipt's address too, if the export now has another" {
  long_ago = readdressed(gift("old", "ann", -2000, 20), "Old Road")

  given = gift("a", "ann", 1, 500)
  batch = second_batch([long_ago, given], [long_ago, Gift { ..given, status: :void }])
  expect batch.summary == """
    cancelled-000001.txt: Name of ann
    cancelled-000001-copy.txt: Name of ann
    Counted only as history: 1 gift from before the appeal

    """
  expect batch.documents[0].text.contains("Name of ann\nOld Road\n")
  expect batch.documents[1].text == batch.documents[0].text.replace("Old Road", "Home of ann")
}

test "a holder is told at the receipt's address, if the replacement goes to another" {
  at_home = gift("a", "bob", 1, 100)
  others: List<Gift> = [
    readdressed(gift("old", "bob", -2000, 10), "Old Road", name: "Bob"),
    readdressed(gift("b", "bob", 1, 25), ""),
  ]

  voided = Gift { ..at_home, status: :void, wants_no_mail: each(false, true) }
  batch = second_batch(others + [at_home], others + [voided])
  expect batch.summary == """
    receipt-000002.txt: Name of bob, $25.00, replaces 000001
    cancelled-000001.txt: Name of bob
    Counted only as history: 1 gift from before the appeal

    """
  expect batch.documents[0].text.contains("Name of bob\nOld Road\n")

  notice = batch.documents[1].text.replace("\n", " ")
  expect notice.contains("Name of bob Home of bob") and notice.contains("000002 in its place")
  expect not notice.contains("who gave")
}

test "the staff are asked to check the thanks for a gift that was moved, or now needs a call" {
  first: List<Gift> = [
    gift("a", "ann", 1, 10),
    gift("b", "ann", 2, 20),
    gift("c", "ann", 3, 30),
    gift("d", "bob", 1, 40),
    gift("e", "cat", 9, 50),
  ]

  corrected: List<Gift> = [
    gift("d", "flo", 1, 4000),
    gift("c", "ann", 3, 1000),
    Gift { ..first[1], amount: 999.99 },
    gift("a", "dan", 1, 10),
    gift("e", "eve", 9, 5000),  // It's still waiting for its thanks.
  ]

  expect second_batch(first, corrected).summary == """
    receipt-000004.txt: Name of flo, $4,000.00, replaces 000002
    receipt-000005.txt: Name of ann, $1,999.99, replaces 000001
    receipt-000006.txt: Name of dan, $10.00, replaces 000001
    receipt-000007.txt: Name of eve, $5,000.00, replaces 000003
    cancelled-000002.txt: Name of bob
    cancelled-000003.txt: Name of cat
    Check the thanks for d: was Name of bob, $40.00; now Name of flo, $4,000.00
    Check the thanks for c: was Name of ann, $30.00; now Name of ann, $1,000.00
    Check the thanks for a: was Name of ann, $10.00; now Name of dan, $10.00
    Waiting for more gifts: Name of eve, $5,000.00 since 2026-12-09

    """
}

test "a merge, a corrected name or a change to a call-sized gift needs no check" {
  given = gift("a", "ann", 1, 1000)
  changed = each(
    Gift {
      ..given,
      donor: "ann2",
      addressee: Addressee { ..given.addressee, name: "NAME OF ANN" },
    },
    Gift { ..given, addressee: Addressee { ..given.addressee, name: "Ann Roy" } },
    Gift { ..given, amount: 5000 },
    Gift { ..given, amount: 10 },
  )

  summary = second_batch([given], [changed]).summary
  expect summary.starts_with("receipt-000002.txt") and summary.lines().size == 1
}

test "statements and their cancellations follow the memorial notices, and precede the notes" {
  shelter = samples.shelter()
  first = [gift("a", "ann", 1, 10), gift("b", "bob", 0, 20)]
  ledger = Ledger().advance(first, shelter, Day { today: day(40), years_to_open: [2026] }).ledger
  second = [in_memory("Joe", gift("a", "cat", 1, 10)), gift("b", "bob", 0, 25)]
  batch = prepare(ledger.advance(second, shelter, Day { today: day(41) }).work, shelter, day(41))
  expect batch.summary == """
    receipt-000002.txt: Name of cat, $10.00, replaces 000001
    cancelled-000001.txt: Name of ann
    memorial-001.txt: Sue, in memory of Joe
    statement-S000003.txt: Name of bob, 2026, $25.00, replaces S000002
    statement-S000004.txt: Name of cat, 2026, $10.00, replaces S000001
    cancelled-S000001.txt: Name of ann
    Check the thanks for a: was Name of ann, $10.00; now Name of cat, $10.00
    Counted only as history: 1 gift from before the appeal

    """
  expect batch.documents[4].text.contains("STATEMENT S000004")
  expect batch.documents[5].text.contains("cancelled statement S000001 for 2026")
}

test "every kind of letter is kept, but not a call sheet or a memorial notice" {
  rows = [
    in_memory("Joe", gift("a", "ann", 1, 10)),
    gift("b", "ann", 5, 20),
    gift("c", "bob", -2000, 30),
    gift("d", "bob", 1, 40),
    gift("e", "cat", 1, 1000),
  ]

  batch = first_batch(rows.map(row => Gift { ..row, wants_no_mail: true }))
  expect batch.summary.ends_with("""
    keep/thanks-000001-welcome.txt: Name of ann, $10.00
    keep/thanks-000002-thank-you.txt: Name of ann, $20.00
    keep/thanks-000003-welcome-back.txt: Name of bob, $40.00
    thanks-000004-call.txt: Name of cat, $1,000.00
    memorial-001.txt: Sue, in memory of Joe
    Counted only as history: 1 gift from before the appeal

    """)
  expect memorial_pages(batch)[0].text.contains("Name of ann")
}

// Every address in a story is one of these, in some capitals.
fn shows_an_address(page: Str) -> Bool {
  ["home of", "elm st", "oak ave"].any(address => page.lower_ascii().contains(address))
}

test "the summary marks just the pages that are to be mailed, and show no address" (
  settings: Settings,
  events: List<Event>,
) {
  shelter = settings.charity()
  for step in play(story.runs(events, :as_told), shelter) {
    batch = prepare(step.work, shelter, step.day.today)
    for at, line in batch.summary.lines() {
      is_stuck = batch.documents.get(at) is some(page)
        and not line.starts_with("keep/")
        and not page.text.contains("don't mail this")
        and not shows_an_address(page.text)
      expect line.ends_with(" (no address)") == is_stuck
    }
  }
}

type Cents = Int where 1 <= it <= 150_000

data Row { donor: Donor, is_anonymous: Bool, is_memorial: Bool, cents: Cents, other_cents: Cents }

test "the printed notices don't depend on amounts, or on who the anonymous donors are" (
  rows: List<Row>,
) {
  var one = List<Gift>(), other = List<Gift>()
  for at, row in rows {
    plain = Gift {
      ..gift("g{at}", row.donor.name, 1, 0),
      amount: Money.units(row.cents),
      anonymous: if row.is_anonymous { :yes } else { :no },
    }

    var given = if row.is_memorial { in_memory("Joe", plain) } else { plain }
    one.push(given)

    given.amount = Money.units(row.other_cents)
    if rows.any(each => each.donor == row.donor and each.is_anonymous) {
      given.donor = "secret {row.donor}"
      given.addressee = Addressee { name: "Someone else" }
    }

    other.push(given)
  }

  notices = memorial_pages(first_batch(one))
  expect notices == memorial_pages(first_batch(other))
  expect notices.size == Int(rows.any(row => row.is_memorial))
}
