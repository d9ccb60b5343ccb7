// Donors who ask for no mail, or not to be named.
import server/scenarios { main_host, read_file, run_command, write_file }
import ../main { from_nobody_named, header, in_new_office, no_mail_header, text_of }

fn has_keep_folder(batch_name: Str) -> Bool {
  var found = false
  main_host().edit_disk(disk => {
    found = disk.folders.any((path, _) => path.ends_with("outbox/{batch_name}/keep"))
  })

  found
}

test "a letter that was waiting when its donor asked is kept, in a batch of its own"
    with scenarios {
  in_new_office(() => {
    run = "run gifts.csv --today 2026-12-09"
    write_file("gifts.csv", no_mail_header + "g1,2026-12-08,10,paid,d1,Ann,\n")
    _ = run_command(run)
    expect not has_keep_folder("0001")

    write_file("gifts.csv", no_mail_header + "g1,2026-12-08,10,paid,d1,Ann,yes\n")
    expect run_command("{run} --no-wait").stdout == """
      keep/thanks-000001-welcome.txt: Ann, $10.00
      Wrote 1 document to outbox/0002

      """
    expect has_keep_folder("0002")
    expect text_of("office/outbox/0002/keep/thanks-000001-welcome.txt").contains("Dear Ann,")
    expect read_file("office/outbox/0002/thanks-000001-welcome.txt") is none

    write_file("gifts.csv", no_mail_header + "g1,2026-12-08,10,paid,d1,Ann,no\n")
    expect run_command("{run} --no-wait").stdout == "Nothing to send\n"
  })
}

const memorial_header =
  "gift_id,date,amount,status,donor_id,name,anonymous,in_memory_of,family_name\n"

// Ann's bounced gift, which is the one that she marks.
fn bounce_row(donor: Str, mark: Str) -> Text { "a1,2026-12-01,20,bounced,{donor},Ann,{mark},,\n" }

fn paid_row(donor: Str) -> Text { "a2,2026-12-01,50,paid,{donor},Ann,,,\n" }

fn memorial_row(donor: Str) -> Text { "a3,2026-12-10,30,paid,{donor},Ann,,Joe,Sue\n" }

// Ann asks not to be named under d1, and then come these two exports. The last has the usual
// heading, and this returns its memorial notice.
fn notice_after(next: Str, last_rows: Str) -> Text {
  first = memorial_header + bounce_row("d1", "yes") + paid_row("d1")
  exports: List<Text> = [first, next, memorial_header + last_rows]
  var printed = ""
  for listed in exports {
    write_file("gifts.csv", listed)
    result = run_command("run gifts.csv --today 2026-12-15")
    expect result.exit_code == 0
    printed = result.stdout
  }

  text_of("office/outbox/{printed.trim().last_bytes(4)}/memorial-001.txt")
}

test "a donor isn't named after a merge that leaves her marked row behind" with scenarios {
  in_new_office(() => {
    merged = memorial_header + bounce_row("d1", "yes") + paid_row("d2")
    last = each("", bounce_row("d1", "yes")) + paid_row("d2") + memorial_row("d2")
    expect notice_after(merged, last).contains(from_nobody_named)
  })
}

test "a donor isn't named when she gives under a record that was merged away" with scenarios {
  in_new_office(() => {
    merged = bounce_row("d2", "yes") + paid_row("d2")
    notice = notice_after(memorial_header + merged, merged + memorial_row("d1"))
    expect notice.contains(from_nobody_named)
  })
}

test "a donor isn't named after a merge that blanks her mark" with scenarios {
  in_new_office(() => {
    merged = bounce_row("d2", "") + paid_row("d2")
    notice = notice_after(memorial_header + merged, merged + memorial_row("d2"))
    expect notice.contains(from_nobody_named)
  })
}

test "a donor isn't named after an export without the anonymous column" with scenarios {
  in_new_office(() => {
    narrow = header + "a1,2026-12-01,20,bounced,d1,Ann\na2,2026-12-01,50,paid,d1,Ann\n"
    last = each("", bounce_row("d1", "")) + paid_row("d1") + memorial_row("d1")
    expect notice_after(narrow, last).contains(from_nobody_named)
  })
}
