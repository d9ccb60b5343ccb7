// Opening a year, and listing its statements.
import server/scenarios { run_command, write_file }
import ../main {
  header, in_new_office, open_first, refused, run_first, run_second_in_january, text_of,
}

test "a year that isn't over is refused, before anything is touched" with scenarios {
  in_new_office(() => {
    before = text_of("office/ledger.json")
    write_file("office/.staging/0001/summary.txt", "left behind")
    year = each(2027, 2028, 20266)
    expect run_command("{open_first} --statements={year}")
      == refused(2, "--statements needs a year that's over, and on 2027-01-10, {year} isn't one")
    expect text_of("office/ledger.json") == before
    expect text_of("office/.staging/0001/summary.txt") == "left behind"
  })
}

test "a year under 1000 is refused, before anything is touched" with scenarios {
  in_new_office(() => {
    before = text_of("office/ledger.json")
    write_file("office/.staging/0001/summary.txt", "left behind")
    year = each(26, 999, 0, -1)
    expect run_command("{open_first} --statements={year}")
      == refused(2, "--statements needs four digits, as in 2026, and not {year}")
    expect text_of("office/ledger.json") == before
    expect text_of("office/.staging/0001/summary.txt") == "left behind"
    expect run_command("{open_first} --statements 1000").exit_code == 0
  })
}

test "a dry or refused run opens no year" with scenarios {
  in_new_office(() => {
    _ = run_command("{run_first} --no-wait")
    expect run_command("{open_first} --dry-run").stdout == """
      statement-S000001.txt: Ann, 2026, $10.00 (no address)
      statement-S000002.txt: Bob, 2026, $20.00 (no address)
      Would write 2 documents

      """
    write_file("second.csv", header)
    expect run_command("{run_second_in_january} --statements 2026").exit_code == 1
    expect run_command("run first.csv --today 2027-01-11").stdout == "Nothing to send\n"
  })
}

test "years that are opened on a day with no mail stay open" with scenarios {
  in_new_office(() => {
    write_file("office/settings.json", `{"name": "Shelter", "appeal_start": "2026-12-02"}`)
    write_file("first.csv", header)
    expect run_command("{open_first} --statements 2025").stdout == "Nothing to send\n"
    write_file(
      "second.csv",
      header + "g1,2026-12-01,10,paid,d1,Ann\ng2,2025-12-31,20,paid,d2,Bob\n",
    )
    expect run_command(run_second_in_january).stdout == """
      statement-S000001.txt: Bob, 2025, $20.00 (no address)
      statement-S000002.txt: Ann, 2026, $10.00 (no address)
      Counted only as history: 2 gifts from before the appeal
      Wrote 2 documents to outbox/0001

      """
  })
}

test "the register of statements can't run a formula" with scenarios {
  in_new_office(() => {
    write_file("first.csv", header + "g1,2026-12-01,1,paid,d1,=1+1\n")
    _ = run_command(open_first)
    expect run_command("statements").stdout.contains(`,"'=1+1",`)
  })
}
