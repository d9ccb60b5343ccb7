import ./batch { Document }
import ./charity { Charity }
import ./gifts { Addressee, Gift }
import ./ledger { Day, Work }
import ./model { wants_no_mail }
import ./playback { Run, Step, play }
import ./register
import ./samples { bounced, day, gift, readdressed }
import ./story { Donor, Event, Settings }

// Runs on each export in turn, and returns where the last run puts each page that isn't a letter.
// 2026 is open, and the appeal begins with 2027. So a gift of December gets only a statement, and
// one of January only a receipt.
fn last_paths(exports: [List<Gift>]) -> List<Text> {
  shelter = Charity { name: "Shelter", appeal_start: day(32) }
  runs = exports.map(rows => Run { rows, day: Day { today: day(40), years_to_open: [2026] } })
  last = play(runs, shelter)[runs.size - 1]
  paths = batch.prepare(last.work, shelter, day(40)).documents.map(page => page.path())
  paths.filter(path => not path.contains("thanks-"))
}

fn anns(dollars: Int = 10) -> Gift { gift("a", "ann", 32, dollars) }

fn marked(row: Gift) -> Gift { Gift { ..row, wants_no_mail: true } }

test "a receipt that was kept is replaced or cancelled in the files" {
  expect last_paths([[marked(anns())]]) == ["keep/receipt-000001.txt"]
  expect last_paths([[marked(anns())], [marked(anns(15))]]) == ["keep/receipt-000002.txt"]
  expect last_paths([[marked(anns())], [marked(bounced(anns()))]]) == ["keep/cancelled-000001.txt"]
}

test "the notice for a kept paper is kept, even if its record has gone or its mark is off" {
  (on, number) = each((32, "000001"), (1, "S000001"))
  given = gift("a", "ann", on, 10)
  changed = each(marked(gift("a", "ann2", on, 10)), bounced(given))
  expect last_paths([[marked(given)], [changed]]).filter(path => path.contains("cancelled"))
    == ["keep/cancelled-{number}.txt"]
}

test "the mark is read on the day, and changing it sends nothing" {
  expect last_paths([[marked(anns())], [anns()]]).is_empty()
  expect last_paths([[anns()], [marked(anns())]]).is_empty()
  expect last_paths([[marked(anns())], [anns(15)]]) == ["receipt-000002.txt"]
}

test "a donor who was mailed a receipt before they asked still hears that it's cancelled" {
  expect last_paths([[anns()], [marked(bounced(anns()))]]) == ["cancelled-000001.txt"]
  expect last_paths([[anns()], [marked(anns(15))]]) == ["receipt-000002.txt"]
  expect last_paths([[anns()], [marked(anns(15))], [marked(anns(20))]]) == ["receipt-000003.txt"]
}

test "once they've been told, a later replacement is kept" {
  expect last_paths([[anns()], [marked(bounced(anns()))], [marked(anns())]])
    == ["keep/receipt-000002.txt"]
}

test "a notice's copy goes where the notice does" {
  moved = readdressed(marked(bounced(anns())), "Oak", name: "Ann")
  expect last_paths([[anns()], [moved]]) == ["cancelled-000001.txt", "cancelled-000001-copy.txt"]
  expect last_paths([[marked(anns())], [moved]])
    == ["keep/cancelled-000001.txt", "keep/cancelled-000001-copy.txt"]
}

test "a replacement to another address brings a notice only if the receipt was mailed" {
  moved = readdressed(marked(anns(15)), "Oak", name: "Ann")
  expect last_paths([[anns()], [moved]]) == ["receipt-000002.txt", "cancelled-000001.txt"]
  expect last_paths([[marked(anns())], [moved]]) == ["keep/receipt-000002.txt"]
}

test "when a gift moves to someone else, each donor's page goes by their own mark" {
  bobs = gift("a", "bob", 32, 10)
  asks = marked(gift("b", "ann", 9, 0))
  expect last_paths([[anns()], [marked(bobs)]])
    == ["keep/receipt-000002.txt", "cancelled-000001.txt"]
  expect last_paths([[anns(), asks], [bobs, asks]])
    == ["receipt-000002.txt", "keep/cancelled-000001.txt"]
}

test "a merge into a marked record doesn't hold back the holder's only word of it" {
  merged = marked(Gift { ..anns(), donor: "ann2" })
  expect last_paths([[anns()], [merged]]) == ["receipt-000002.txt"]

  other = gift("b", "ann", 32, 20)
  expect last_paths([[anns(), other], [merged, other]])
    == ["keep/receipt-000002.txt", "receipt-000003.txt"]
}

test "statements are kept, or mailed to their holders, just as receipts are" {
  given = gift("a", "ann", 1, 10)
  more = gift("b", "ann", 2, 20)
  expect last_paths([[marked(given)]]) == ["keep/statement-S000001.txt"]
  expect last_paths([[marked(given)], [given]]).is_empty()
  expect last_paths([[marked(given)], [marked(given), more]]) == ["keep/statement-S000002.txt"]
  expect last_paths([[marked(given)], [marked(bounced(given))]]) == ["keep/cancelled-S000001.txt"]

  expect last_paths([[given], [marked(given)]]).is_empty()
  expect last_paths([[given], [marked(given), more]]) == ["statement-S000002.txt"]
  expect last_paths([[given], [marked(bounced(given))]]) == ["cancelled-S000001.txt"]
  expect last_paths([[given], [marked(bounced(given))], [marked(given)]])
    == ["keep/statement-S000002.txt"]
}

test "a statement that also replaces someone else's is kept, and its holder gets a notice" {
  own = marked(gift("a", "ann", 1, 10))
  expect last_paths([[own, gift("b", "bob", 1, 20)], [own, gift("b", "ann", 1, 20)]])
    == ["keep/statement-S000003.txt", "cancelled-S000002.txt"]
}

// Something happens, and the command is run with these donors marked.
data Turn { event: Event, asking: List<Donor> }

fn marked_runs(turns: [Turn]) -> List<Run> {
  events = turns.filter(turn => turn.event is not :run_after(_))
  var runs = story.runs(events.flat_map(turn => [turn.event, Event.run_after(2)]), :just(2026))
  for at, edit run in runs {
    asking = (events.get(at)?.asking else []).map(donor => "{donor.name}")
    for edit row in run.rows { row.wants_no_mail = asking.has(row.donor) }
  }

  runs
}

// Leaves out the notices to addresses that replacements miss, since those depend on what's mailed.
fn usual_pages(take work: Work, shelter: Charity, run: Day) -> List<Document> {
  work.cancellations.retain(notice => notice.kind != :replaced_elsewhere)
  work.statement_cancellations.retain(notice => notice.kind != :replaced_elsewhere)
  batch.prepare(work, shelter, run.today).documents
}

test "marks change only where pages go, and only those of the donors who asked" (
  settings: Settings,
  turns: List<Turn>,
) {
  shelter = settings.charity()
  never_marked = play(marked_runs(turns.map(turn => Turn { ..turn, asking: [] })), shelter)
  var kept = Set<Text>()
  for at, one in play(marked_runs(turns), shelter) {
    other = never_marked[at]
    expect usual_pages(one.work, shelter, one.day).map(page => Document { ..page, is_kept: false })
      == usual_pages(other.work, shelter, one.day)
    expect register.receipts_csv(one.after.receipts) == register.receipts_csv(other.after.receipts)
    expect register.statements_csv(one.after.statements)
      == register.statements_csv(other.after.statements)

    for page in batch.prepare(one.work, shelter, one.day.today).documents {
      asked = donor_of(page, one) is some(donor) and wants_no_mail(donor, one.rows)
      [kind, number, ..] =
        page.file_name.trim_suffix(".txt").split('-').list() else panic("every page has a number")
      match kind {
        "cancelled" => expect page.is_kept == kept.has(number)
        "thanks" => expect page.is_kept == asked
        else => {
          expect asked or not page.is_kept
          if page.is_kept { _ = kept.add(number) }
        }
      }
    }
  }
}

// Returns none for a page that isn't to a donor.
fn donor_of(page: Document, step: Step) -> Text? {
  if page.file_name.ends_with("-call.txt") { return none }
  parts = page.file_name.trim_suffix(".txt").split('-').list()
  number = parts[1].trim_prefix("S").to_int() else panic("every page has a number")
  match parts[0] {
    "memorial" => none
    "thanks" => step.work.letters.first_where(letter => letter.number == number)?.donor
    _ if parts[1].starts_with("S") => step.after.statements[number - 1].donor
    else => step.after.receipts[number - 1].donor
  }
}

test "whoever reads only what's mailed never trusts a cancelled paper, or is written to needlessly" (
  settings: Settings,
  turns: List<Turn>,
) {
  shelter = settings.charity()
  var trusted = Set<Text>()
  for step in play(marked_runs(turns), shelter) {
    held = trusted.keys()
    for page in batch.prepare(step.work, shelter, step.day.today).documents {
      if page.path().starts_with("keep/") { continue }
      (kind, some(rest)) = page.file_name.trim_suffix(".txt").cut('-') else continue
      number = rest.trim_suffix("-copy")
      replaced = page.label.cut_text(", replaces ").1 else ""
      withdrawn = held.filter(
        each => replaced.split(' ').has(each) or (kind == "cancelled" and each == number)
      )

      if donor_of(page, step) is some(donor) and wants_no_mail(donor, step.rows) {
        expect not withdrawn.is_empty()
      }

      for each in withdrawn { _ = trusted.swap_remove(each) }
      if kind == "receipt" or kind == "statement" { _ = trusted.add(number) }
    }

    for each in trusted {
      at = (each.trim_prefix("S").to_int() else panic("every paper has a number")) - 1
      expect if each.starts_with("S") {
        step.after.statements[at].is_valid()
      } else {
        step.after.receipts[at].is_valid()
      }
    }
  }
}
