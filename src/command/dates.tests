// The date of a run, and the check that it isn't before the latest paper.
import server/scenarios { run_command, write_file }
import ../main { header, in_new_office, refused, run_first, run_second, text_of }

test "without --today, a run is dated by the clock" with scenarios {
  in_new_office(() => {
    expect run_command("run first.csv").exit_code == 0
    expect text_of("office/outbox/0001/receipt-000001.txt").contains("Issued March 1, 2027")
  })
}

test "a run that's dated before the latest receipt is refused, before anything is touched"
    with scenarios {
  in_new_office(() => {
    _ = run_command("run first.csv --today 2026-12-05")
    before = text_of("office/ledger.json")
    write_file("office/.staging/0002/summary.txt", "left behind")

    // On the second date the gifts are in the future too, but it's the date that's at fault.
    today = each("2026-12-04", "2025-12-05")
    expect run_command("run second.csv --today {today}{each("", " --dry-run")}") == refused(
      2,
      "this run is dated {today}, but a receipt or statement was issued or cancelled on 2026-12-05. Check the date, or pass --allow-earlier-date",
    )
    expect text_of("office/ledger.json") == before
    expect text_of("office/.staging/0002/summary.txt") == "left behind"
    expect run_command("run second.csv --today 2026-12-05").exit_code == 0
  })
}

test "a cancellation or a statement sets the latest day too, but a letter doesn't" with scenarios {
  in_new_office(() => {
    write_file("office/settings.json", `{"name": "Shelter", "appeal_start": "2026-12-01"}`)
    rows = header + "g0,2025-03-01,5,paid,d1,Ann\ng1,2026-12-01,10,paid,d1,Ann\n"
    write_file("first.csv", rows)
    _ = run_command("{run_first} --statements 2025")

    (changed, page, exit_code) = each(
      (rows.replace("10,paid", "10,void"), "cancelled-000001", 2),
      (rows.replace("5,paid", "5,void"), "cancelled-S000001", 2),
      (rows + "g2,2025-03-01,5,paid,d2,Bob\n", "statement-S000002", 2),
      (rows, "thanks-000001", 0),
    )

    write_file("second.csv", changed)
    expect run_command("run second.csv --today 2026-12-09").stdout.contains(page)
    expect run_command("run second.csv --today 2026-12-08").exit_code == exit_code
  })
}

test "--allow-earlier-date lets just its own run through" with scenarios {
  in_new_office(() => {
    _ = run_command("run first.csv --today 2062-12-01")
    expect run_command("{run_second} --allow-earlier-date").exit_code == 0
    expect text_of("office/outbox/0002/receipt-000003.txt").contains("Issued December 2, 2026")

    again = run_command(run_second)
    expect again.exit_code == 2 and again.stderr.contains("2062-12-01")
  })
}
