// Draws appeals that are mostly merges, whole or partial, and looks at them from the donors' side.
import ./charity { Charity }
import ./export
import ./gifts { Gift }
import ./ledger { Day, Ledger }
import ./model { Merges }
import ./samples { day, gift, in_memory }
import ./story { Pick }

type Record = d1 | d2 | d3 | d4 | d5

type Change =
  | give(Record, is_marked: Bool)
  | move_gift(Pick, to: Record)
  | merge(Record, into: Record)
  | toggle_mark(Pick)
  | vanish_or_return(Pick)

type Changes = List<Change> where it.size <= 3

// Some changes are made, and the list is exported with or without its `anonymous` column.
data Turn { changes: Changes, drops_column: Bool }

data Row { donor: Record, is_marked: Bool = false, is_listed: Bool = true }

// `cells` is what each gift's `anonymous` cell says, if it has one.
data Listing { gifts: List<Gift>, cells: Map<Text, Bool> }

fn listing(rows: [Row], drops_column: Bool) -> Listing {
  last_heading = if drops_column { "notes" } else { "anonymous" }
  var text = "gift_id,date,amount,status,donor_id,name,{last_heading}\n", cells = Map<Text, Bool>()
  for at, row in rows {
    if not row.is_listed { continue }
    text += "g{at},2026-12-01,10,paid,{row.donor},Name of {row.donor},{row.is_marked}\n"
    if not drops_column { cells["g{at}"] = row.is_marked }
  }

  Listing { gifts: export.parse(text, "$", day(1)), cells }
}

fn listings(turns: [Turn]) -> List<Listing> {
  var rows: List<Row> = [
    Row { donor: :d1, is_marked: true },
    Row { donor: :d1 },
    Row { donor: :d2 },
  ]
  var found: List<Listing> = [listing(rows, drops_column: false)]
  for turn in turns {
    for change in turn.changes {
      match change {
        :give(donor, is_marked) => rows.push(Row { donor, is_marked })
        :move_gift(pick, to) => rows[pick % rows.size].donor = to
        :merge(from, into) => for edit row in rows {
          if row.donor == from { row.donor = into }
        }
        :toggle_mark(pick) => {
          edit row = rows[pick % rows.size]
          row.is_marked = not row.is_marked
        }
        :vanish_or_return(pick) => {
          edit row = rows[pick % rows.size]
          row.is_listed = not row.is_listed
        }
      }
    }

    found.push(listing(rows, turn.drops_column))
  }

  found
}

test "whoever has asked not to be named, and hasn't taken it back, is named under no record" (
  turns: List<Turn>,
) {
  shelter = Charity { name: "Shelter" }
  run = Day { today: day(9), missing_are_void: true }
  from_everyone = Record.all.map(each => in_memory("Joe", gift("for Joe {each}", each.name, 1, 5)))

  var ledger = Ledger(), merges = Merges {}, last = Listing { gifts: [], cells: Map() }
  var wishes = List<Text>()  // The record under which each mark was first made.
  var asked_under = Map<Text, Text>()
  for now in listings(turns) {
    merges.watch(now.gifts)
    for row in now.gifts {
      was_marked = last.cells.get(row.id) == true
      has_stayed = last.gifts.any(was => was.id == row.id and was.donor == row.donor)
      if now.cells.get(row.id) == true and not was_marked {
        asked_under[row.id] = row.donor
        wishes.push(row.donor)
      } else if now.cells.get(row.id) == false and was_marked and has_stayed {
        _ = wishes.remove(wishes.find(asked_under[row.id]) else panic("each mark has its wish"))
      }
    }

    notices = ledger.advance(now.gifts + from_everyone, shelter, run).work.memorial_notices
    willing =
      from_everyone.filter(row => not merges.records_of(row.donor).any(id => wishes.has(id)))
    expect notices.map(notice => notice.givers) == [willing.map(row => row.addressee.name)]

    ledger = ledger.advance(now.gifts, shelter, run).ledger
    last = now
  }
}

test "a donor's first letters have one welcome, and no later ones do, under any record" (
  turns: List<Turn>,
  runs_waited: Pick,
) {
  var ledger = Ledger(), merges = Merges {}, written_to = List<Text>()
  for at, now in listings(turns) {
    merges.watch(now.gifts)
    run = Day { today: day(1), may_wait: at < runs_waited, missing_are_void: true }
    outcome = ledger.advance(now.gifts, Charity { name: "Shelter" }, run)
    ledger = outcome.ledger

    sent = outcome.work.letters
    for letter in sent {
      records = merges.records_of(letter.donor)
      expect sent.count(each => each.kind == :welcome and records.has(each.donor))
        == if records.any(id => written_to.has(id)) { 0 } else { 1 }
    }

    written_to.extend(sent.map(letter => letter.donor))
  }
}
