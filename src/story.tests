// Generated stories of an appeal. There are few donors and gifts, so that events often overlap.
import time { Year }
import ./charity { Charity }
import ./gifts { Addressee, Gift, Memorial, Status }
import ./ledger { Day }
import ./money { Money }
import ./playback { Run }
import ./samples { date, day, gift, in_memory }

pub type Donor = ann | bob | cat
pub type Pick = Int where 0 <= it < 6
pub type Days = Int where 0 <= it < 6
pub type Cents = Int where 0 <= it <= 150_000

pub table Address | text: Str {
  blank           | ""
  elm             | "Elm St"
  loud_elm        | "ELM ST"
  oak             | "Oak Ave"
}

pub table Dedication | honoree: Str | family: Str {
  joe                | "Joe"        | "Sue"
  loud_joe           | "JOE"        | "SUE"
  kim                | "Kim"        | "Sue"
  toms_joe           | "Joe"        | "Tom"
}

// Only main asks that a year be over, so the ledger's tests may open the story's own.
pub table Opening | year: Year {
  mistyped        | 2016
  last_year       | 2025
  this_year       | 2026
  next_year       | 2027
}

pub type Event =
  | give(Donor, Cents, days_ago: Days)
  | set_status(Pick, Status)
  | set_amount(Pick, Cents)
  | set_date(Pick, days_ago: Days)
  | move_gift(Pick, to: Donor)
  | merge(Donor, into: Donor)
  | run_after(Days)
  | correct_name(Pick)
  | set_address(Pick, Address)
  | dedicate(Pick, Dedication, family_at: Address?)
  | toggle_anonymous(Pick)
  | vanish_or_return(Pick)
  | mistype_year(Pick)
  | send_early_check(Donor, Cents)
  | clear_checks
  | refile(Pick, under: Donor)
  | retype_in_capitals(Pick)
  | open_year(Opening)
  | toggle_no_mail(Pick)

pub table Lapse | months: Size {
  usual         | 18
  at_once       | 0
  year          | 12
  ten_years     | 120
}

pub table Call | dollars: Int {
  usual        | 1000
  small        | 20
}

pub data Settings { combine_days: Days, lapse: Lapse, call: Call, starts_late: Bool }

// An appeal that starts late has gifts that are dated into it and out of it.
pub fn Settings.charity(self) -> Charity {
  Charity {
    name: "Shelter",
    appeal_start: day(if @starts_late { 27 } else { 1 }),
    combine_days: @combine_days,
    lapsed_months: @lapse.months,
    call_from: Money.units(@call.dollars * 100),
  }
}

// Ann is new, Bob gave long ago, and Cat gave just a year before the story begins.
pub fn before_the_appeal() -> List<Gift> {
  [
    Gift { ..gift("old1", "bob", 1, 5), date: date("2020-01-01") },
    Gift { ..gift("old2", "cat", 1, 5), date: date("2025-12-28") },
  ]
}

pub data Export { day: Int, rows: List<Gift>, opens: List<Year> = [] }

// The export on each day that the command is run. The story begins just before the year's end.
pub fn exports(events: [Event]) -> List<Export> {
  var today = 28, vanished = Set<Text>(), opens = List<Year>()
  var rows: List<Gift> = [in_memory("Joe", gift("g0", "ann", 27, 10)), gift("g1", "bob", 28, 20)]
  var found: List<Export> = [Export { day: today, rows }]
  for event in events + [Event.run_after(0)] {
    match event {
      :give(donor, cents, days_ago) => {
        new = gift("g{rows.size}", donor.name, today - days_ago, 0)
        rows.push(Gift { ..new, amount: Money.units(cents) })
      }
      :send_early_check(donor, cents) => {
        new = gift("g{rows.size}", donor.name, 0, 0)
        rows.push(Gift { ..new, amount: Money.units(cents), status: :pending })
      }
      :clear_checks => for edit row in rows {
        if row.status == :pending { row.status = :paid }
      }
      :set_status(pick, status) => rows[pick % rows.size].status = status
      :set_amount(pick, cents) => rows[pick % rows.size].amount = Money.units(cents)
      :set_date(pick, days_ago) => rows[pick % rows.size].date = day(today - days_ago)
      :mistype_year(pick) => rows[pick % rows.size].date = date("2016-12-28")
      :move_gift(pick, to) => hand_over(edit rows[pick % rows.size], to)
      :refile(pick, under) => rows[pick % rows.size].donor = under.name
      :merge(from, into) => for edit row in rows {
        if row.donor == from.name { hand_over(edit row, into) }
      }
      :run_after(days) => {
        today += days
        listed = rows.filter(row => not vanished.has(row.id))
        found.push(Export { day: today, rows: listed, opens: replace(edit opens, []) })
      }
      :open_year(opening) => opens.push(opening.year)
      :correct_name(pick) => rows[pick % rows.size].addressee.name += " Jr"
      :retype_in_capitals(pick) => {
        edit to = rows[pick % rows.size].addressee
        to = Addressee { name: to.name.upper_ascii(), address: to.address.upper_ascii() }
      }
      :set_address(pick, address) => rows[pick % rows.size].addressee.address = address.text
      :dedicate(pick, to, family_at) => rows[pick % rows.size].memorial = Memorial {
        honoree: to.honoree,
        family: family_at.map(address => Addressee { name: to.family, address: address.text }),
      }
      :toggle_anonymous(pick) => {
        edit row = rows[pick % rows.size]
        row.anonymous = if row.anonymous == :yes { :no } else { :yes }
      }
      :toggle_no_mail(pick) => {
        edit row = rows[pick % rows.size]
        row.wants_no_mail = not row.wants_no_mail
      }
      :vanish_or_return(pick) => {
        id = rows[pick % rows.size].id
        if not vanished.add(id) { _ = vanished.swap_remove(id) }
      }
    }
  }

  found
}

// The years that a story's runs open.
pub type Years =
  | unopened
  | as_told              // Those that its events open.
  | starting_with(Year)  // Those, and this one on the first run.
  | just(Year)           // This one, on every run.

// A run for each of the story's exports, which all begin with the rows of `history`.
pub fn runs(events: [Event], years: Years, history: [Gift] = []) -> List<Run> {
  var found = List<Run>()
  for at, export in exports(events) {
    years_to_open: List<Year> = match years {
      :unopened => []
      :starting_with(year) if at == 0 => [year]
      :as_told | :starting_with(_) => export.opens
      :just(year) => [year]
    }

    found.push(Run {
      rows: history + export.rows,
      day: Day { today: day(export.day), missing_are_void: true, years_to_open },
    })
  }

  found
}

// A row that had an address of its own keeps it, so two donors may share one, or both have none.
fn hand_over(edit row: Gift, to: Donor) {
  usual = gift("", to.name, 1, 0).addressee
  row.donor = to.name
  row.addressee.name = usual.name
  if row.addressee.address.starts_with("Home of") { row.addressee.address = usual.address }
}
