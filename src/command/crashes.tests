// A crash, or two commands at once, loses no mail and writes none twice.
import server/scenarios { check_all_or_nothing, check_concurrent, run_command, write_file }
import ../main {
  first_rows, header, in_new_office, no_mail_header, open_first, run_first, run_second,
  run_second_in_january, second_rows, text_of,
}

test "mail that a crash left behind is published only if the ledger counts it" with scenarios {
  in_new_office(() => {
    _ = run_command(run_first)
    expect run_command("--office crashed init Shelter").exit_code == 0
    write_file("crashed/.staging/0001/summary.txt", "left behind")
    was_saved = each(true, false)
    if was_saved {
      write_file("crashed/ledger.json", text_of("office/ledger.json"))
    }

    _ = run_command("--office crashed {run_second} --dry-run")
    expect text_of("crashed/.staging/0001/summary.txt") == "left behind"

    // The export has changed since the crash.
    result = run_command("--office crashed {run_second}")
    expect result.exit_code == 0
    expect result.stdout.starts_with("Finished an interrupted run: see outbox/0001") == was_saved
    expect result.stdout.ends_with(if was_saved { "outbox/0002\n" } else { "outbox/0001\n" })
    expect (text_of("crashed/outbox/0001/summary.txt") == "left behind") == was_saved
  })
}

test "whatever fails in the first run, running again writes the same mail, once" with scenarios {
  in_new_office(() => check_all_or_nothing(run_first, reads: ["receipts"]))
}

test "whatever fails on a day with no mail, running again leaves the same ledger" with scenarios {
  in_new_office(() => {
    _ = run_command(run_first)
    write_file("first.csv", header + first_rows + "g3,2026-12-01,5,pending,d3,Cat\n")
    check_all_or_nothing(run_first, reads: ["receipts"])
  })
}

test "whatever fails, running again writes the same mail, once" with scenarios {
  in_new_office(() => {
    _ = run_command(run_first)
    check_all_or_nothing(run_second, reads: ["receipts"])
  })
}

test "whatever fails as a year is opened, running again writes each statement once" with scenarios {
  set_time_limit(120s)
  in_new_office(() => {
    _ = run_command("{run_first} --no-wait")
    check_all_or_nothing(open_first, reads: ["statements"])
  })
}

test "whatever fails as statements are corrected, running again tells each holder once"
    with scenarios {
  set_time_limit(120s)
  in_new_office(() => {
    _ = run_command(open_first)
    check_all_or_nothing(run_second_in_january, reads: ["receipts", "statements"])
  })
}

test "whatever fails, running again keeps and mails the same pages, once" with scenarios {
  set_time_limit(120s)
  in_new_office(() => {
    _ = run_command(run_first)
    write_file("second.csv", no_mail_header + second_rows.replace("\n", ",yes\n"))
    check_all_or_nothing(run_second, reads: ["receipts"])
  })
}

table Concurrent | arguments: Str {
  first          | run_first
  second         | run_second
  list           | "receipts"
}

test "two commands at once act as if one ran after the other" with scenarios {
  set_time_limit(120s)
  first = each(Concurrent.all)
  second = each(Concurrent.all)
  in_new_office(() => check_concurrent(first.arguments, second.arguments))
}

test "a year is opened once, whatever else runs at the same time" with scenarios {
  set_time_limit(120s)
  other = each(open_first, run_second_in_january, "statements")
  in_new_office(() => check_concurrent(open_first, other))
}
