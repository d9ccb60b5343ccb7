// These tests run the real main on a simulated machine. They cover an ordinary day, and those in
// command/ cover the rest by subject, with the helpers that are shared here.
import csv
import json
import server/scenarios { CommandResult, read_file, run_command, write_file }
import ./gifts { Gift }
import ./ledger { Ledger }
import ./samples
import ./story { Event, Settings }

pub const header = "gift_id,date,amount,status,donor_id,name\n"
pub const no_mail_header = "gift_id,date,amount,status,donor_id,name,no_mail\n"
pub const first_rows = "g1,2026-12-01,10,paid,d1,Ann\ng2,2026-12-01,20,paid,d2,Bob\n"
pub const second_rows = "g1,2026-12-01,15,paid,d1,Ann\ng2,2026-12-01,20,bounced,d2,Bob\n"
pub const run_first = "run first.csv --today 2026-12-01"
pub const run_second = "run second.csv --today 2026-12-02 --no-wait"
pub const open_first = "run first.csv --today 2027-01-10 --statements 2026"
pub const run_second_in_january = "run second.csv --today 2027-01-11"
pub const from_nobody_named = "from:\n\n  One or more friends who asked not to be named\n\n"

pub fn on_new_machine(scene: fn()) { scenarios.run(main, autostart: false, scene) }

// Runs a test's commands in an office that has just been set up.
pub fn in_new_office(scene: fn()) {
  on_new_machine(() => {
    write_file("first.csv", header + first_rows)
    write_file("second.csv", header + second_rows)
    expect run_command("init Shelter").exit_code == 0
    scene()
  })
}

pub fn text_of(path: Str) -> Text { read_file(path) else panic("there's no {path}") }

pub fn refused(exit_code: Int, message: Str) -> CommandResult {
  CommandResult { exit_code, stderr: "thanks: {message}\n" }
}

test "each run writes only what's new" with scenarios {
  in_new_office(() => {
    expect run_command(run_first).stdout == """
      receipt-000001.txt: Ann, $10.00 (no address)
      receipt-000002.txt: Bob, $20.00 (no address)
      Waiting for more gifts: Ann, $10.00 since 2026-12-01
      Waiting for more gifts: Bob, $20.00 since 2026-12-01
      Wrote 2 documents to outbox/0001

      """
    expect run_command(run_second).stdout == """
      receipt-000003.txt: Ann, $15.00, replaces 000001 (no address)
      cancelled-000002.txt: Bob (no address)
      thanks-000001-welcome.txt: Ann, $15.00 (no address)
      Wrote 3 documents to outbox/0002

      """
    expect run_command(run_second).stdout == "Nothing to send\n"
    expect text_of("office/outbox/0002/receipt-000003.txt").contains("replaces receipt 000001")
  })
}

test "a dry run says what a real one would write, and writes nothing" with scenarios {
  in_new_office(() => {
    before = text_of("office/ledger.json")
    preview = run_command("{run_first} --dry-run").stdout
    expect text_of("office/ledger.json") == before
    expect read_file("office/outbox/0001/summary.txt") is none

    _ = run_command(run_first)
    expect preview == text_of("office/outbox/0001/summary.txt") + "Would write 2 documents\n"
  })
}

test "mail with no address is still written, and is marked in the summary" with scenarios {
  in_new_office(() => {
    misspelled =
      "gift_id,date,amount,status,donor_id,name,adress,anonymous,in_memory_of,family_name\n"
    run = "run gifts.csv --today 2026-12-09"
    write_file(
      "gifts.csv",
      misspelled + """
        g1,2026-12-01,10,paid,d1,Ann,Elm St,,Joe,Sue
        g2,2026-12-01,1000,paid,d2,Bob,Oak St,,,
        """,
    )
    expect run_command(run).stdout == """
      receipt-000001.txt: Ann, $10.00 (no address)
      receipt-000002.txt: Bob, $1,000.00 (no address)
      thanks-000001-welcome.txt: Ann, $10.00 (no address)
      thanks-000002-call.txt: Bob, $1,000.00
      memorial-001.txt: Sue, in memory of Joe (no address)
      Wrote 5 documents to outbox/0001

      """

    write_file("gifts.csv", header + second_rows)
    expect run_command(run).stdout == """
      receipt-000003.txt: Ann, $15.00, replaces 000001 (no address)
      cancelled-000002.txt: Bob (no address)
      Wrote 2 documents to outbox/0002

      """
  })
}

test "the register lists valid and cancelled receipts, and can't run a formula" with scenarios {
  in_new_office(() => {
    _ = run_command(run_first)
    write_file("second.csv", header + second_rows + "g3,2026-12-02,1,paid,d3,=1+1\n")
    _ = run_command(run_second)
    expect run_command("receipts").stdout == """
      receipt,issued,donor_id,name,gift_id,date,amount,replaces,cancelled
      000001,2026-12-01,d1,Ann,g1,2026-12-01,10.00,,2026-12-02
      000002,2026-12-01,d2,Bob,g2,2026-12-01,20.00,,2026-12-02
      000003,2026-12-02,d1,Ann,g1,2026-12-01,15.00,000001,
      "000004","2026-12-02","d3","'=1+1","g3","2026-12-02","1.00","",""

      """
  })
}

test "settings are read on each run, and a misspelled one is refused" with scenarios {
  in_new_office(() => {
    write_file("office/settings.json", `{"name": "Shelter", "curency": "£"}`)
    result = run_command(run_first)
    expect result.exit_code == 2 and result.stderr.contains("curency")
    write_file("office/settings.json", `{"name": "Shelter", "currency": "£"}`)
    write_file("first.csv", header + first_rows.replace(",20,", ",£20,"))
    expect run_command(run_first).stdout.contains("Ann, £10.00")
  })
}

test "the settings decide what's combined, who has lapsed and who is called" with scenarios {
  in_new_office(() => {
    write_file(
      "office/settings.json",
      """
        \{"name": "Shelter", "appeal_start": "2026-12-01",
          "combine_days": 5, "lapsed_months": 2, "call_from": "50.00"}
        """,
    )
    write_file(
      "gifts.csv",
      header + """
        old1,2026-10-01,5,paid,d1,Ann
        old2,2026-10-02,5,paid,d2,Bob
        g1,2026-12-01,10,paid,d1,Ann
        g2,2026-12-06,39.99,paid,d1,Ann
        g3,2026-12-01,10,paid,d2,Bob
        g4,2026-12-07,10,paid,d2,Bob
        g5,2026-12-06,50,paid,d3,Cat
        """,
    )

    expect run_command("run gifts.csv --today 2026-12-12").stdout == """
      receipt-000001.txt: Ann, $49.99 (no address)
      receipt-000002.txt: Bob, $10.00 (no address)
      receipt-000003.txt: Bob, $10.00 (no address)
      receipt-000004.txt: Cat, $50.00 (no address)
      thanks-000001-welcome-back.txt: Ann, $49.99 (no address)
      thanks-000002-thank-you.txt: Bob, $10.00 (no address)
      thanks-000003-call.txt: Cat, $50.00
      Waiting for more gifts: Bob, $10.00 since 2026-12-07
      Counted only as history: 2 gifts from before the appeal
      Wrote 7 documents to outbox/0001

      """
  })
}

test "a bad or incomplete export changes nothing" with scenarios {
  in_new_office(() => {
    _ = run_command(run_first)
    before = text_of("office/ledger.json")
    write_file("second.csv", header + "g1,2026-12-01,ten,paid,d1,Ann\n")
    expect run_command(run_second)
      == refused(1, "line 2: amount must be an amount such as 25.00 or $1,250.00")

    write_file("second.csv", header + "g1,2026-12-01,10,paid,d1,Ann\n")
    result = run_command(run_second)
    expect result.exit_code == 1 and result.stderr.contains("gift g2 has a receipt, but isn't in")
    expect text_of("office/ledger.json") == before
    expect run_command("{run_second} --missing-are-void").stdout.starts_with("cancelled-000002.txt")
  })
}

test "a refusal names every gift that's lost from a receipt or a statement" with scenarios {
  in_new_office(() => {
    write_file("office/settings.json", `{"name": "Shelter", "appeal_start": "2026-12-01"}`)
    write_file("first.csv", header + "g0,2026-01-01,5,paid,d1,Ann\ng1,2026-12-01,10,paid,d1,Ann\n")
    _ = run_command(open_first)
    write_file("second.csv", header)
    expect run_command(run_second_in_january) == CommandResult {
      exit_code: 1,
      stderr: """
        thanks: gift g1 has a receipt, but isn't in the export
        thanks: gift g0 is on a statement, but isn't in the export
        thanks: export the whole list again, or pass --missing-are-void to cancel those receipts and statements

        """,
    }
  })
}

test "a merge that's seen on a day with no mail is remembered" with scenarios {
  in_new_office(() => {
    run = "run gifts.csv --today 2026-12-09"
    write_file("gifts.csv", header + "g1,2026-12-01,10,paid,d1,Ann\n")
    expect run_command(run).stdout.contains("thanks-000001-welcome.txt: Ann")
    write_file("gifts.csv", header + "g1,2026-12-01,10,bounced,d1,Ann\n")
    expect run_command(run).stdout.starts_with("cancelled-000001.txt")

    // The bounced gift is all that shows the merge, and it's then dropped from the list.
    write_file("gifts.csv", header + "g1,2026-12-01,10,bounced,d9,Ann\n")
    expect run_command(run).stdout == "Nothing to send\n"
    write_file("gifts.csv", header + "g2,2026-12-02,10,paid,d9,Ann\n")
    expect run_command(run).stdout.contains("thanks-000002-thank-you.txt: Ann")
  })
}

fn write_check(status: Str) {
  write_file("gifts.csv", header + "g1,2026-10-30,75,{status},d1,Cy\n")
}

test "a check from before the appeal gets its mail, if a real run saw it pending" with scenarios {
  in_new_office(() => {
    write_file("office/settings.json", `{"name": "Shelter", "appeal_start": "2026-11-01"}`)
    run = "run gifts.csv --today 2026-11-10"
    write_check("pending")
    expect run_command("{run} --dry-run").stdout == "Would write 0 documents\n"
    write_check("paid")
    expect run_command(run).stdout
      == "Counted only as history: 1 gift from before the appeal\nNothing to send\n"

    for status in ["pending", "bounced"] {
      write_check(status)
      expect run_command(run).stdout == "Nothing to send\n"
    }

    write_check("paid")
    expect run_command(run).stdout == """
      receipt-000001.txt: Cy, $75.00 (no address)
      thanks-000001-welcome.txt: Cy, $75.00 (no address)
      Wrote 2 documents to outbox/0001

      """
  })
}

fn to_csv(rows: [Gift]) -> Text {
  var out = csv.Writer.for_programs(',')
  out.write_row([
    "gift_id", "date", "amount", "status", "donor_id", "name", "address", "anonymous",
    "in_memory_of", "family_name", "family_address", "no_mail",
  ])
  for row in rows {
    family = row.memorial?.family
    out.write_row([
      row.id,
      "{row.date}",
      row.amount.text(),
      row.status.name,
      row.donor,
      row.addressee.name,
      row.addressee.address,
      "{row.anonymous == :yes}",
      row.memorial?.honoree else "",
      family?.name else "",
      family?.address else "",
      "{row.wants_no_mail}",
    ])
  }

  out.take_text()
}

type ShortStory = List<Event> where it.size <= 12

test "files carry a story from run to run just as memory does" (
  settings: Settings,
  events: ShortStory,
) with scenarios {
  set_time_limit(120s)
  in_new_office(() => {
    shelter = settings.charity()
    write_file("office/settings.json", json.encode(shelter))
    var in_memory = Ledger()
    for listed in story.exports(events) {
      today = samples.day(listed.day)
      write_file("gifts.csv", to_csv(listed.rows))
      years_to_open = listed.opens.filter(year => year < today.year)
      opening = years_to_open.map(year => " --statements {year}").join("")
      printed = run_command("run gifts.csv --today {today} --missing-are-void{opening}").stdout

      run = Day { today, missing_are_void: true, years_to_open }
      outcome = in_memory.advance(listed.rows, shelter, run)
      mail = batch.prepare(outcome.work, shelter, today)
      in_memory = outcome.ledger
      if not mail.documents.is_empty() { in_memory.batches += 1 }

      expect printed.starts_with(mail.summary)
      expect json.decode_saved<Ledger>(text_of("office/ledger.json")) == in_memory
      for document in mail.documents {
        expect text_of("office/outbox/{in_memory.batches.zero_pad(4)}/{document.path()}")
          == document.text
      }
    }
  })
}
