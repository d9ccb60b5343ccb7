// What the command does with a ledger that's lost, damaged, edited or restored from a backup.
import server/scenarios { main_host, remove_file, run_command, write_file }
import ../main {
  header, in_new_office, open_first, refused, run_first, run_second, run_second_in_january, text_of,
}
import ../story

test "a lost, damaged or outdated ledger never restarts the numbering" with scenarios {
  in_new_office(() => {
    empty = text_of("office/ledger.json")
    _ = run_command(run_first)
    expect run_command("init Shelter") == refused(2, "that office is already set up")

    write_file("office/ledger.json", empty)
    expect run_command(run_first)
      == refused(2, "ledger.json is older than outbox/0001, so restore a later one")
    write_file("office/ledger.json", "\{")
    expect run_command(run_first).stderr.starts_with("thanks: ledger.json is damaged")
    remove_file("office/ledger.json")
    expect run_command(run_first).stderr.starts_with("thanks: the office has no ledger.json")
    expect run_command("init Shelter").exit_code == 2
  })
}

test "a ledger that fails the audit is reported, and nothing is written" with scenarios {
  in_new_office(() => {
    _ = run_command(run_first)
    edited = text_of("office/ledger.json").replace(`"number":2`, `"number":1`)
    write_file("office/ledger.json", edited)
    expect run_command(run_second) == refused(
      2,
      "the receipts failed their audit, so nothing was written. Was ledger.json edited?",
    )
    expect text_of("office/ledger.json") == edited
  })
}

test "statements that fail their audit are reported, and nothing is written" with scenarios {
  in_new_office(() => {
    _ = run_command(open_first)
    edited = text_of("office/ledger.json").replace(`"number":2,"year"`, `"number":1,"year"`)
    write_file("office/ledger.json", edited)
    expect run_command(run_second_in_january) == refused(
      2,
      "the statements failed their audit, so nothing was written. Was ledger.json edited?",
    )
    expect text_of("office/ledger.json") == edited
  })
}

fn clear_outbox() {
  main_host().edit_disk(disk => {
    disk.files.retain((path, _) => not path.contains("office/outbox"))
    disk.folders.retain((path, _) => not path.contains("office/outbox"))
  })
}

test "an outdated ledger is refused even when the later mail has been cleared away" with scenarios {
  in_new_office(() => {
    _ = run_command(run_first)
    backup = text_of("office/ledger.json")
    _ = run_command(run_second)
    clear_outbox()

    write_file("office/ledger.json", backup)
    expect run_command(run_second)
      == refused(2, "ledger.json is older than outbox/0002, so restore a later one")
  })
}

test "an office without its note of the last batch still checks the outbox" with scenarios {
  in_new_office(() => {
    empty = text_of("office/ledger.json")
    _ = run_command(run_first)
    write_file("office/last-batch.txt", each("", "one", "-1"))
    expect run_command(run_first).stderr.starts_with("thanks: last-batch.txt is damaged")

    remove_file("office/last-batch.txt")
    expect run_command(run_first).exit_code == 0
    write_file("office/ledger.json", empty)
    expect run_command(run_first)
      == refused(2, "ledger.json is older than outbox/0001, so restore a later one")
  })
}

test "mail that's filed by year in the outbox isn't taken for a later run's" with scenarios {
  in_new_office(() => {
    _ = run_command(run_first)
    write_file("office/outbox/2026/0001/summary.txt", "posted")
    expect run_command(run_second).exit_code == 0
  })
}

type Chore = take_gift | post_mail | file_away(under: u8) | restore(runs_ago: story.Pick)

type Chores = List<Chore> where it.size <= 8

test "whatever is posted or restored, no receipt number is used twice" (chores: Chores)
    with scenarios {
  in_new_office(() => {
    var rows = copy header, issued = 0, is_current = true
    var backups: List<Text> = [text_of("office/ledger.json")]
    for chore in chores + [Chore.take_gift] {
      match chore {
        :post_mail => clear_outbox()
        :file_away(number) => {
          write_file("office/outbox/{number}/0001/summary.txt", "posted")
          write_file("office/outbox/2026{number}", "a note")
        }
        :restore(runs_ago) => {
          write_file("office/ledger.json", backups[max(issued - runs_ago, 0)])
          is_current = runs_ago == 0 or issued == 0
        }
        :take_gift => {
          row = "g{issued},2026-12-01,10,paid,d1,Ann\n"
          write_file("first.csv", rows + row)
          result = run_command(run_first)
          expect result.exit_code == if is_current { 0 } else { 2 }
          if not is_current { continue }

          rows += row
          issued += 1
          backups.push(text_of("office/ledger.json"))
          expect result.stdout.starts_with("receipt-{issued.zero_pad(6)}.txt")
        }
      }
    }
  })
}
