// Generated stories of an appeal. There are few donors and gifts, so that events often overlap.
import ./gifts { Gift, Status }
import ./money { Money }
import ./samples { day, gift }

pub type Donor = ann | bob | cat
pub type Pick = Int where 0 <= it < 6
pub type Days = Int where 0 <= it < 6
pub type Cents = Int where 1 <= it <= 150_000

pub type Event =
  | give(Donor, Cents, days_ago: Days)
  | set_status(Pick, Status)
  | set_amount(Pick, Cents)
  | set_date(Pick, days_ago: Days)
  | move_gift(Pick, to: Donor)
  | merge(Donor, into: Donor)
  | run_after(Days)

pub data Export { day: Int, rows: List<Gift> }

// The export on each day that the command is run. The story begins just before the year's end.
pub fn exports(events: [Event]) -> List<Export> {
  var today = 28, rows: List<Gift> = [gift("g0", "ann", 27, 10), gift("g1", "bob", 28, 20)]
  var found: List<Export> = [Export { day: today, rows }]
  for event in events {
    match event {
      :give(donor, cents, days_ago) => {
        new = gift("g{rows.size}", donor.name, today - days_ago, 0)
        rows.push(Gift { ..new, amount: Money.units(cents) })
      }
      :set_status(pick, status) => rows[pick % rows.size].status = status
      :set_amount(pick, cents) => rows[pick % rows.size].amount = Money.units(cents)
      :set_date(pick, days_ago) => rows[pick % rows.size].date = day(today - days_ago)
      :move_gift(pick, to) => hand_over(edit rows[pick % rows.size], to)
      :merge(from, into) => for edit row in rows {
        if row.donor == from.name { hand_over(edit row, into) }
      }
      :run_after(days) => {
        today += days
        found.push(Export { day: today, rows })
      }
    }
  }

  found.push(Export { day: today, rows })
  found
}

fn hand_over(edit row: Gift, to: Donor) {
  row.donor = to.name
  row.addressee = gift("", to.name, 1, 0).addressee
}
