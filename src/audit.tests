import ./contacts { Contacts }
import ./samples { day, gift }
import ./story { Days, Event }

fn issue(before: [Receipt], rows: [Gift], combine_days: Size = 3) -> List<Receipt> {
  receipts.reconcile(before, rows, Contacts(rows), combine_days, day(5))
}

test "the audit passes every honest run, and a second run changes nothing" (
  combine_days: Days,
  events: List<Event>,
) {
  var before = List<Receipt>()
  for export in story.exports(events) {
    after = issue(before, export.rows, combine_days)
    expect passes(before, after, export.rows)
    expect issue(after, export.rows, combine_days) == after
    before = after
  }
}

type Slip =
  | cent_out
  | wrong_donor
  | left_off
  | listed_twice
  | not_cancelled
  | unnamed
  | names_another
  | names_a_valid_one
  | skips_a_number
  | rewrites_the_past
  | forgets_the_past
  | has_no_gifts
  | lists_a_gift_of_nothing
  | reissues_a_true_one
  | issues_a_cancelled_one
  | names_a_strangers

test "the audit catches each kind of slip" {
  before = issue([], [gift("a", "ann", 1, 10), gift("b", "bob", 1, 20)])
  rows = [
    gift("a", "ann", 1, 15),
    gift("b", "bob", 1, 20),
    gift("c", "cat", 1, 30),
    gift("d", "cat", 1, 0),
  ]
  var after = issue(before, rows)
  expect after[2].replaces == 1 and passes(before, after, rows)

  match each(Slip.all) {
    :cent_out => after[3].lines[0].amount = 29.99
    :wrong_donor => after[3].donor = "bob"
    :left_off => after.truncate(3)
    :listed_twice => after.push(Receipt { ..after[3], number: 5 })
    :not_cancelled => after[0].cancelled = none
    :unnamed => after[2].replaces = none
    :names_another => after[2].replaces = 2
    :names_a_valid_one => after[3].replaces = 2
    :skips_a_number => after[3].number = 5
    :rewrites_the_past => after[0].lines[0].amount = 15
    :forgets_the_past => after.truncate(1)
    :has_no_gifts => after.push(Receipt { ..after[3], number: 5, lines: [] })
    :lists_a_gift_of_nothing => after[3].lines.push(Line { gift: "d", date: day(1), amount: 0 })
    :reissues_a_true_one => {
      after.push(Receipt { ..after[1], number: 5, replaces: 2 })
      after[1].cancelled = day(5)
    }
    :issues_a_cancelled_one => after.push(Receipt { ..after[3], number: 5, cancelled: day(5) })
    :names_a_strangers => after[3].replaces = 1
  }

  expect not passes(before, after, rows)
}

test "the audit refuses a ledger that had a gift on two valid receipts" {
  first = issue([], [gift("a", "ann", 1, 10)])[0]
  before = [first, Receipt { ..first, number: 2 }]
  rows = [gift("a", "ann", 1, 15)]
  expect not passes(before, issue(before, rows), rows)
}
