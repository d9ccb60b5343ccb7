import ./contacts { Contacts }
import ./samples { bounced, day, gift }
import ./story { Event }

fn open_years() -> Set<Year> { Set.of([2026, 2027]) }

data Books { receipts: List<Receipt> = [], statements: List<Statement> = [] }

fn issue(before: Books, rows: [Gift]) -> Books {
  contacts = Contacts(rows)
  receipted = receipts.reconcile(before.receipts, rows, contacts, 3, day(400))
  stated =
    statements.reconcile(before.statements, open_years(), rows, receipted, contacts, day(400))
  Books { receipts: receipted, statements: stated }
}

test "the audit passes every honest run, and a second run changes nothing" (events: List<Event>) {
  var before = Books {}
  for export in story.exports(events) {
    after = issue(before, export.rows)
    expect passes(before.statements, after.statements, open_years(), export.rows, after.receipts)
    expect issue(after, export.rows) == after
    before = after
  }
}

type Slip =
  | cent_out
  | wrong_donor
  | wrong_year
  | left_off
  | listed_twice
  | split_in_two
  | not_cancelled
  | has_no_gifts
  | lists_a_bounce
  | states_a_closed_year
  | cites_a_cancelled_receipt
  | cites_anothers_receipt
  | skips_a_number
  | rewrites_the_past
  | forgets_the_past
  | issues_a_cancelled_one
  | replaces_a_valid_one
  | replaces_a_later_one
  | replaces_another_years

test "the audit catches each kind of slip" {
  before = issue(Books {}, [gift("a", "ann", 1, 10), gift("b", "bob", 1, 20)])
  rows = [
    gift("a", "ann", 1, 15),
    gift("b", "bob", 1, 20),
    gift("c", "cat", 32, 30),
    gift("d", "cat", 33, 40),
    bounced(gift("e", "cat", 34, 50)),
    gift("f", "cat", -400, 60),
  ]

  honest = issue(before, rows)
  var after = copy honest.statements
  expect passes(before.statements, after, open_years(), rows, honest.receipts)

  // Ann's first statement and Bob's are followed by her second, and by Cat's for 2027.
  extra = Statement { ..after[3], number: 5 }
  match each(Slip.all) {
    :cent_out => after[3].lines[0].amount = 29.99
    :wrong_donor => after[3].donor = "dan"
    :wrong_year => after[3].year = 2026
    :left_off => after[3].lines.truncate(1)
    :listed_twice => after[3].lines.push(extra.lines[0])
    :split_in_two => {
      lines = after[3].lines.split_off(1)
      after.push(Statement { ..extra, lines })
    }
    :not_cancelled => after[0].cancelled = none
    :has_no_gifts => after.push(Statement { ..extra, donor: "dan", lines: [] })
    :lists_a_bounce => after[3].lines.push(Line { gift: "e", date: day(34), amount: 50 })
    :states_a_closed_year => after.push(Statement {
      ..extra,
      year: 2025,
      lines: [Line { gift: "f", date: day(-400), amount: 60 }],
    })
    :cites_a_cancelled_receipt => after[2].lines[0].receipt = 1
    :cites_anothers_receipt => after[2].lines[0].receipt = 2
    :skips_a_number => after[3].number = 5
    :rewrites_the_past => after[0].lines[0].amount = 15
    :forgets_the_past => after.truncate(1)
    :issues_a_cancelled_one => after.push(Statement { ..extra, cancelled: day(400) })
    :replaces_a_valid_one => after[2].replaces = [1, 2]
    :replaces_a_later_one => after[2].replaces = [1, 9]
    :replaces_another_years => after[3].replaces = [1]
  }

  expect not passes(before.statements, after, open_years(), rows, honest.receipts)
}
