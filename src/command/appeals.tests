// Whole appeals, followed from day to day, with all that each run prints.
import server/scenarios { CommandResult, run_command, write_file }
import ../main { from_nobody_named, in_new_office, on_new_machine, refused, run_first, text_of }

// Corrects gifts.csv, and runs on it in the office called desk. Options may follow the date.
fn try_at_desk(today: Str, corrections: [(Str, Str)]) -> CommandResult {
  var rows = text_of("gifts.csv")
  for (was, now) in corrections { rows = rows.replace(was, now) }
  write_file("gifts.csv", rows)
  run_command("--office desk run gifts.csv --today {today}")
}

// The same, for a run that has to succeed. Returns what it prints.
fn run_at_desk(today: Str, corrections: [(Str, Str)]) -> Text {
  result = try_at_desk(today, corrections)
  expect result.exit_code == 0
  result.stdout
}

test "a week of corrections is kept in the office that --office names" with scenarios {
  in_new_office(() => {
    _ = run_command(run_first)
    usual_receipts = run_command("receipts")

    expect run_command(`--office desk init "Harbor Shelter" --appeal-start 2026-11-01`)
      == CommandResult {
        stdout: "The office is set up. Look over its settings.json before the first run.\n",
      }

    write_file(
      "gifts.csv",
      """
        gift_id,date,amount,status,donor_id,name,address
        g0,2019-05-01,20,paid,d1,Ann Lee,9 Old Rd
        g1,2026-11-02,500,paid,d1,Ann Lee,1 Elm St
        g2,2026-11-02,300,paid,d2,Bob Roe,2 Oak St
        g3,2026-10-30,75,pending,d3,Cy Poe,3 Ash St
        g4,2026-11-03,10,paid,d4,Di Fox,4 Fir St
        g5,2026-11-03,40,paid,d5,Ed Kim,

        """,
    )

    expect run_at_desk("2026-11-10", []) == """
      receipt-000001.txt: Ann Lee, $500.00
      receipt-000002.txt: Bob Roe, $300.00
      receipt-000003.txt: Di Fox, $10.00
      receipt-000004.txt: Ed Kim, $40.00 (no address)
      thanks-000001-welcome-back.txt: Ann Lee, $500.00
      thanks-000002-welcome.txt: Bob Roe, $300.00
      thanks-000003-welcome.txt: Di Fox, $10.00
      thanks-000004-welcome.txt: Ed Kim, $40.00 (no address)
      Counted only as history: 1 gift from before the appeal
      Wrote 8 documents to outbox/0001

      """
    expect run_at_desk("2026-11-11", [("75,pending", "75,paid")]) == """
      receipt-000005.txt: Cy Poe, $75.00
      thanks-000005-welcome.txt: Cy Poe, $75.00
      Counted only as history: 1 gift from before the appeal
      Wrote 2 documents to outbox/0002

      """
    expect run_at_desk("2026-11-12", [("500,paid", "500,void"), ("40,paid", "40,bounced")]) == """
      cancelled-000001.txt: Ann Lee
      cancelled-000001-copy.txt: Ann Lee
      cancelled-000004.txt: Ed Kim (no address)
      Counted only as history: 1 gift from before the appeal
      Wrote 3 documents to outbox/0003

      """
    expect run_at_desk("2026-11-13", [("d2,Bob Roe", "d6,Flo Roe")]) == """
      receipt-000006.txt: Flo Roe, $300.00, replaces 000002
      cancelled-000002.txt: Bob Roe
      Check the thanks for g2: was Bob Roe, $300.00; now Flo Roe, $300.00
      Counted only as history: 1 gift from before the appeal
      Wrote 2 documents to outbox/0004

      """
    expect run_at_desk("2026-11-14", [
      ("d3,Cy Poe,3 Ash St", "d7,CY POE,3 ASH ST"),
      (",10,paid", ",10000,paid"),
    ]) == """
      receipt-000007.txt: CY POE, $75.00, replaces 000005
      receipt-000008.txt: Di Fox, $10,000.00, replaces 000003
      Check the thanks for g4: was Di Fox, $10.00; now Di Fox, $10,000.00
      Counted only as history: 1 gift from before the appeal
      Wrote 2 documents to outbox/0005

      """
    expect run_at_desk("2026-11-15", []) == """
      Counted only as history: 1 gift from before the appeal
      Nothing to send

      """

    expect run_command("--office desk receipts").stdout == """
      receipt,issued,donor_id,name,gift_id,date,amount,replaces,cancelled
      000001,2026-11-10,d1,Ann Lee,g1,2026-11-02,500.00,,2026-11-12
      000002,2026-11-10,d2,Bob Roe,g2,2026-11-02,300.00,,2026-11-13
      000003,2026-11-10,d4,Di Fox,g4,2026-11-03,10.00,,2026-11-14
      000004,2026-11-10,d5,Ed Kim,g5,2026-11-03,40.00,,2026-11-12
      000005,2026-11-11,d3,Cy Poe,g3,2026-10-30,75.00,,2026-11-14
      000006,2026-11-13,d6,Flo Roe,g2,2026-11-02,300.00,000002,
      000007,2026-11-14,d7,CY POE,g3,2026-10-30,75.00,000005,
      000008,2026-11-14,d4,Di Fox,g4,2026-11-03,10000.00,000003,

      """
    expect run_command("receipts") == usual_receipts
  })
}

test "statements stay true through a January of corrections" with scenarios {
  in_new_office(() => {
    _ = run_command(`--office desk init "Harbor Shelter" --appeal-start 2026-11-01`)
    write_file(
      "gifts.csv",
      """
        gift_id,date,amount,status,donor_id,name,address
        g1,2025-12-20,30,paid,d1,Ann Lee,1 Elm St
        g4,2026-12-02,300,paid,d2,Bob Roe,2 Oak St
        g3,2026-12-01,500,paid,d1,Ann Lee,1 Elm St
        g2,2026-03-05,40,paid,d1,Ann Lee,1 Elm St
        g5,2026-06-01,20,paid,d3,Cy Poe,3 Ash St
        g6,2026-12-03,75.50,paid,d4,CY POE,3 Ash St
        g7,2026-12-30,600,pending,d1,Ann Lee,1 Elm St
        g8,2026-04-01,15,paid,d5,Ed Kim,

        """,
    )

    expect try_at_desk("2026-12-31 --statements 2026", [])
      == refused(2, "--statements needs a year that's over, and on 2026-12-31, 2026 isn't one")
    expect run_at_desk("2027-01-10 --statements 2026", []) == """
      receipt-000001.txt: Bob Roe, $300.00
      receipt-000002.txt: Ann Lee, $500.00
      receipt-000003.txt: CY POE, $75.50
      thanks-000001-welcome.txt: Bob Roe, $300.00
      thanks-000002-thank-you.txt: Ann Lee, $500.00
      thanks-000003-welcome.txt: CY POE, $75.50
      statement-S000001.txt: Ann Lee, 2026, $540.00
      statement-S000002.txt: Bob Roe, 2026, $300.00
      statement-S000003.txt: Cy Poe, 2026, $20.00
      statement-S000004.txt: CY POE, 2026, $75.50
      statement-S000005.txt: Ed Kim, 2026, $15.00 (no address)
      Counted only as history: 4 gifts from before the appeal
      Wrote 11 documents to outbox/0001

      """

    with_roberts = "Ed Kim,\ng9,2027-01-03,25,paid,d2,Robert Roe,8 New Rd\n"
    clear_and_give: List<(Str, Str)> = [("600,pending", "600,paid"), ("Ed Kim,\n", with_roberts)]
    expect run_at_desk("2027-01-11", clear_and_give) == """
      receipt-000004.txt: Ann Lee, $600.00
      receipt-000005.txt: Robert Roe, $25.00
      thanks-000004-thank-you.txt: Ann Lee, $600.00
      thanks-000005-thank-you.txt: Robert Roe, $25.00
      statement-S000006.txt: Ann Lee, 2026, $1,140.00, replaces S000001
      Counted only as history: 4 gifts from before the appeal
      Wrote 5 documents to outbox/0002

      """

    bounce_and_merge = [("300,paid", "300,bounced"), ("d3,Cy Poe", "d4,Cy Poe")]
    expect run_at_desk("2027-01-12", bounce_and_merge) == """
      cancelled-000001.txt: Bob Roe
      cancelled-000001-copy.txt: Bob Roe
      statement-S000007.txt: CY POE, 2026, $95.50, replaces S000003 S000004
      cancelled-S000002.txt: Bob Roe
      cancelled-S000002-copy.txt: Bob Roe
      Counted only as history: 4 gifts from before the appeal
      Wrote 5 documents to outbox/0003

      """

    expect try_at_desk("2027-01-13", [("g8,2026-04-01,15,paid,d5,Ed Kim,\n", "")])
      == CommandResult {
        exit_code: 1,
        stderr: """
          thanks: gift g8 is on a statement, but isn't in the export
          thanks: export the whole list again, or pass --missing-are-void to cancel those statements

          """,
      }

    expect run_at_desk("2027-01-13 --missing-are-void --statements 2025", []) == """
      statement-S000008.txt: Ann Lee, 2025, $30.00
      cancelled-S000005.txt: Ed Kim (no address)
      Counted only as history: 3 gifts from before the appeal
      Wrote 2 documents to outbox/0004

      """

    expect run_command("--office desk statements").stdout == """
      statement,year,issued,donor_id,name,gift_id,date,amount,receipt,replaces,cancelled
      S000001,2026,2027-01-10,d1,Ann Lee,g2,2026-03-05,40.00,,,2027-01-11
      S000001,2026,2027-01-10,d1,Ann Lee,g3,2026-12-01,500.00,000002,,2027-01-11
      S000002,2026,2027-01-10,d2,Bob Roe,g4,2026-12-02,300.00,000001,,2027-01-12
      S000003,2026,2027-01-10,d3,Cy Poe,g5,2026-06-01,20.00,,,2027-01-12
      S000004,2026,2027-01-10,d4,CY POE,g6,2026-12-03,75.50,000003,,2027-01-12
      S000005,2026,2027-01-10,d5,Ed Kim,g8,2026-04-01,15.00,,,2027-01-13
      S000006,2026,2027-01-11,d1,Ann Lee,g2,2026-03-05,40.00,,S000001,
      S000006,2026,2027-01-11,d1,Ann Lee,g3,2026-12-01,500.00,000002,S000001,
      S000006,2026,2027-01-11,d1,Ann Lee,g7,2026-12-30,600.00,000004,S000001,
      S000007,2026,2027-01-12,d4,CY POE,g5,2026-06-01,20.00,,S000003 S000004,
      S000007,2026,2027-01-12,d4,CY POE,g6,2026-12-03,75.50,000003,S000003 S000004,
      S000008,2025,2027-01-13,d1,Ann Lee,g1,2025-12-20,30.00,,,

      """
    expect run_command("statements").stdout.lines().size == 1
  })
}

test "pages are kept or mailed as marks come and go through an appeal" with scenarios {
  in_new_office(() => {
    _ = run_command(`--office desk init "Harbor Shelter" --appeal-start 2026-11-01`)
    write_file(
      "gifts.csv",
      """
        gift_id,date,amount,status,donor_id,name,address,no_mail,anonymous,in_memory_of,family_name,family_address
        g1,2026-12-01,50,paid,d1,Ann Lee,1 Elm St,no,,,,
        g2,2026-12-01,300,paid,d2,Bob Roe,2 Oak St,no,,Joe,Sue Poe,4 Bay Rd
        g3,2026-12-02,2500,paid,d3,Cat Ito,,YES,,,,
        g4,2026-12-02,20,paid,d4,Dee Lee,1 Elm St,,,,,
        g0,2026-03-01,10,void,d2,Bob Roe,2 Oak St,yes,,,,

        """,
    )

    expect run_at_desk("2026-12-02", []) == """
      receipt-000001.txt: Ann Lee, $50.00
      keep/receipt-000002.txt: Bob Roe, $300.00
      keep/receipt-000003.txt: Cat Ito, $2,500.00
      receipt-000004.txt: Dee Lee, $20.00
      memorial-001.txt: Sue Poe, in memory of Joe
      Waiting for more gifts: Ann Lee, $50.00 since 2026-12-01
      Waiting for more gifts: Bob Roe, $300.00 since 2026-12-01
      Waiting for more gifts: Cat Ito, $2,500.00 since 2026-12-02
      Waiting for more gifts: Dee Lee, $20.00 since 2026-12-02
      Counted only as history: 1 gift from before the appeal
      Wrote 5 documents to outbox/0001

      """
    expect try_at_desk("2026-12-08", [("Dee Lee,1 Elm St,", "Dee Lee,1 Elm St,maybe")])
      == refused(1, "line 5: no_mail must be yes or no")

    letters = """
      thanks-000001-welcome.txt: Ann Lee, $50.00
      keep/thanks-000002-welcome.txt: Bob Roe, $300.00
      thanks-000003-call.txt: Cat Ito, $2,500.00
      keep/thanks-000004-welcome.txt: Dee Lee, $20.00
      Counted only as history: 1 gift from before the appeal

      """
    expect run_at_desk("2026-12-08 --dry-run", [("maybe", "yes")])
      == "{letters}Would write 4 documents\n"
    expect run_at_desk("2026-12-08", []) == "{letters}Wrote 4 documents to outbox/0002\n"

    expect run_at_desk("2026-12-15", [
      ("Ann Lee,1 Elm St,no", "Ann Lee,1 Elm St,yes"),
      ("2 Oak St,yes,,,,\n", "2 Oak St,,,,,\ng5,2026-12-10,40,paid,d2,Bob Roe,2 Oak St,,,,,\n"),
    ]) == """
      receipt-000005.txt: Bob Roe, $40.00
      thanks-000005-thank-you.txt: Bob Roe, $40.00
      Counted only as history: 1 gift from before the appeal
      Wrote 2 documents to outbox/0003

      """

    dee_gives_again = "g6,2026-12-16,15,paid,d4,Dee Lee,1 Elm St,no,,,,\n"
    write_file("gifts.csv", text_of("gifts.csv") + dee_gives_again)
    expect run_at_desk("2026-12-21", []) == """
      keep/receipt-000006.txt: Dee Lee, $15.00
      keep/thanks-000006-thank-you.txt: Dee Lee, $15.00
      Counted only as history: 1 gift from before the appeal
      Wrote 2 documents to outbox/0004

      """
    expect run_at_desk("2027-01-06 --statements 2026", []) == """
      keep/statement-S000001.txt: Ann Lee, 2026, $50.00
      statement-S000002.txt: Bob Roe, 2026, $340.00
      keep/statement-S000003.txt: Cat Ito, 2026, $2,500.00
      keep/statement-S000004.txt: Dee Lee, 2026, $35.00
      Counted only as history: 1 gift from before the appeal
      Wrote 4 documents to outbox/0005

      """
  })
}

test "an appeal goes right through partial merges, cancellations and mistyped dates"
    with scenarios {
  in_new_office(() => {
    _ = run_command(`--office desk init "Harbor Shelter" --appeal-start 2026-11-01`)
    write_file(
      "gifts.csv",
      """
        gift_id,date,amount,status,donor_id,name,address,no_mail,anonymous,in_memory_of,family_name,family_address
        a1,2026-12-01,20,bounced,d1,Ann Lee,1 Elm St,,yes,,,
        a2,2026-12-01,50,paid,d1,Ann Lee,1 Elm St,,,,,
        b0,2019-03-01,10,paid,d3,Bob Roe,9 Old Rd,,,,,
        b1,2026-12-01,100,paid,d3,Bob Roe,2 Oak St,,,,,
        b2,2026-12-01,25,paid,d3,Bob Roe,,,,,,
        c0,2026-03-01,40,paid,d4,Cat Ito,3 Ash St,,,,,
        c1,2026-12-01,60,paid,d4,Cat Ito,3 Ash St,,,,,
        e1,2026-12-01,70,paid,d6,Eve Fox,5 Fir St,yes,,,,

        """,
    )

    expect run_at_desk("2026-12-02", []) == """
      receipt-000001.txt: Ann Lee, $50.00
      receipt-000002.txt: Bob Roe, $125.00
      receipt-000003.txt: Cat Ito, $60.00
      keep/receipt-000004.txt: Eve Fox, $70.00
      Waiting for more gifts: Ann Lee, $50.00 since 2026-12-01
      Waiting for more gifts: Bob Roe, $125.00 since 2026-12-01
      Waiting for more gifts: Cat Ito, $60.00 since 2026-12-01
      Waiting for more gifts: Eve Fox, $70.00 since 2026-12-01
      Counted only as history: 2 gifts from before the appeal
      Wrote 4 documents to outbox/0001

      """
    expect run_at_desk("2026-12-05", [
      ("50,paid,d1", "50,paid,d2"),
      ("100,paid", "100,void"),
      ("60,paid,d4", "60,paid,d5"),
      ("d6,Eve Fox", "d7,Eve M. Fox"),
    ]) == """
      receipt-000005.txt: Ann Lee, $50.00, replaces 000001
      receipt-000006.txt: Bob Roe, $25.00, replaces 000002
      receipt-000007.txt: Cat Ito, $60.00, replaces 000003
      keep/receipt-000008.txt: Eve M. Fox, $70.00, replaces 000004
      cancelled-000002.txt: Bob Roe
      keep/cancelled-000004.txt: Eve Fox
      thanks-000001-welcome.txt: Ann Lee, $50.00
      thanks-000002-welcome-back.txt: Bob Roe, $25.00
      thanks-000003-thank-you.txt: Cat Ito, $60.00
      keep/thanks-000004-welcome.txt: Eve M. Fox, $70.00
      Counted only as history: 2 gifts from before the appeal
      Wrote 10 documents to outbox/0002

      """

    too_early = try_at_desk("2026-12-04", [("60,paid", "65,paid")])
    expect too_early.exit_code == 2 and too_early.stdout == ""
    expect too_early.stderr.contains("2026-12-05")

    for_joe = "a3,2026-12-10,30,paid,d2,Ann Lee,1 Elm St,,,Joe,Sue Poe,4 Bay Rd\n"
    write_file("gifts.csv", text_of("gifts.csv") + for_joe)
    expect run_at_desk("2026-12-15", [
      ("65,paid", "60,paid"),
      ("a1,2026-12-01,20,bounced,d1,Ann Lee,1 Elm St,,yes,,,\n", ""),
    ]) == """
      receipt-000009.txt: Ann Lee, $30.00
      thanks-000005-thank-you.txt: Ann Lee, $30.00
      memorial-001.txt: Sue Poe, in memory of Joe
      Counted only as history: 2 gifts from before the appeal
      Wrote 3 documents to outbox/0003

      """
    expect text_of("desk/outbox/0003/memorial-001.txt").contains(from_nobody_named)

    expect try_at_desk("2027-01-06 --statements 26", [])
      == refused(2, "--statements needs four digits, as in 2026, and not 26")
    expect run_at_desk("2072-01-06 --statements 2026", []) == """
      statement-S000001.txt: Ann Lee, 2026, $80.00
      statement-S000002.txt: Bob Roe, 2026, $25.00
      statement-S000003.txt: Cat Ito, 2026, $40.00
      statement-S000004.txt: Cat Ito, 2026, $60.00
      keep/statement-S000005.txt: Eve M. Fox, 2026, $70.00
      Counted only as history: 2 gifts from before the appeal
      Wrote 5 documents to outbox/0004

      """

    for_kim = "a4,2027-01-02,15,paid,d1,Ann Lee,1 Elm St,,,Kim,Tom Day,6 Bay Rd\n"
    write_file("gifts.csv", text_of("gifts.csv") + for_kim)
    expect run_at_desk("2027-01-07 --allow-earlier-date", [
      ("60,paid,d5,Cat Ito,3 Ash St", "60,paid,d5,Cat Ito,8 New Rd"),
      ("40,paid,d4", "40,paid,d5"),
      ("d7,Eve M. Fox", "d8,Evelyn Fox"),
    ]) == """
      keep/receipt-000010.txt: Evelyn Fox, $70.00, replaces 000008
      receipt-000011.txt: Ann Lee, $15.00
      keep/cancelled-000008.txt: Eve M. Fox
      thanks-000006-thank-you.txt: Ann Lee, $15.00
      memorial-001.txt: Tom Day, in memory of Kim
      statement-S000006.txt: Cat Ito, 2026, $100.00, replaces S000003 S000004
      keep/statement-S000007.txt: Evelyn Fox, 2026, $70.00, replaces S000005
      cancelled-S000003.txt: Cat Ito
      cancelled-S000004.txt: Cat Ito
      keep/cancelled-S000005.txt: Eve M. Fox
      Check the thanks for e1: was Eve M. Fox, $70.00; now Evelyn Fox, $70.00
      Counted only as history: 2 gifts from before the appeal
      Wrote 10 documents to outbox/0005

      """
    expect text_of("desk/outbox/0005/memorial-001.txt").contains(from_nobody_named)
  })
}

test "an office with its own settings goes from a refused first run to a split receipt"
    with scenarios {
  on_new_machine(() => {
    rows = """
      Gift ID,Date,Amount,Status,Donor ID,Name,Address,Anonymous,In Memory Of,Fund
      a1,2026-06-30,10,Paid,d1,Ann Lee,1 Elm St,,,roof
      a2,2026-12-30,£199.99,Paid,d1,Ann Lee,1 Elm St,,,roof
      b1,2026-12-31,120,Paid,d2,Bob Roe,2 Oak St,,,
      b2,2027-01-01,80,Paid,d2,Bob Roe,2 Oak St,,,
      c1,2027-01-01,30,Paid,d3,Cat Ito,3 Ash St,,Joe,
      c2,2027-01-02,5,Paid,d3,Cat Ito,3 Ash St,,,

      """
    write_file("gifts.csv", rows)
    run = "run gifts.csv --today 2027-01-02"
    expect run_command(run) == refused(
      2,
      "the office has no ledger.json. Check --office, or start a new one with `thanks init`",
    )

    expect run_command(`init "Harbor Shelter"`) == CommandResult {
      stdout: "The office is set up. Look over its settings.json before the first run.\n",
    }

    write_file(
      "office/settings.json",
      """
        \{"name": "Harbor Shelter", "currency": "£",
          "combine_days": 1, "call_from": 200, "lapsed_months": 6}
        """,
    )
    expect run_command(run).stdout == """
      receipt-000001.txt: Ann Lee, £10.00
      receipt-000002.txt: Ann Lee, £199.99
      receipt-000003.txt: Bob Roe, £120.00
      receipt-000004.txt: Bob Roe, £80.00
      receipt-000005.txt: Cat Ito, £35.00
      thanks-000001-welcome.txt: Ann Lee, £10.00
      thanks-000002-welcome-back.txt: Ann Lee, £199.99
      thanks-000003-call.txt: Bob Roe, £200.00
      Waiting for more gifts: Cat Ito, £35.00 since 2027-01-01
      Memorial gifts with no family to notify: c1
      Wrote 8 documents to outbox/0001

      """

    write_file("gifts.csv", rows + "b1,2026-12-31,120,Bounced,d2,Bob Roe,2 Oak St,,,\n")
    expect run_command("{run} --no-wait") == refused(1, "line 8: gift b1 is already on line 4")

    write_file("gifts.csv", rows.replace("120,Paid", "120,Bounced"))
    expect run_command("{run} --no-wait").stdout == """
      cancelled-000003.txt: Bob Roe
      thanks-000004-welcome.txt: Cat Ito, £35.00
      Memorial gifts with no family to notify: c1
      Wrote 2 documents to outbox/0002

      """

    // Cat has moved, and one of her gifts was from Dan, who still lives at her receipt's address.
    split = rows
      .replace("30,Paid,d3,Cat Ito,3 Ash St", "30,Paid,d3,Cat Ito,8 New Rd")
      .replace("5,Paid,d3,Cat Ito", "5,Paid,d4,Dan Ito")
    write_file("gifts.csv", split)
    expect run_command("run gifts.csv --today 2027-01-05").stdout == """
      receipt-000006.txt: Bob Roe, £120.00, replaces 000003
      receipt-000007.txt: Cat Ito, £30.00, replaces 000005
      receipt-000008.txt: Dan Ito, £5.00, replaces 000005
      cancelled-000005.txt: Cat Ito
      Check the thanks for c2: was Cat Ito, £5.00; now Dan Ito, £5.00
      Memorial gifts with no family to notify: c1
      Wrote 4 documents to outbox/0003

      """
    expect text_of("office/outbox/0003/cancelled-000005.txt").contains("Cat Ito\n3 Ash St\n")

    expect run_command(`init "Another Shelter"`) == refused(2, "that office is already set up")
    expect run_command("receipts").stdout == """
      receipt,issued,donor_id,name,gift_id,date,amount,replaces,cancelled
      000001,2027-01-02,d1,Ann Lee,a1,2026-06-30,10.00,,
      000002,2027-01-02,d1,Ann Lee,a2,2026-12-30,199.99,,
      000003,2027-01-02,d2,Bob Roe,b1,2026-12-31,120.00,,2027-01-02
      000004,2027-01-02,d2,Bob Roe,b2,2027-01-01,80.00,,
      000005,2027-01-02,d3,Cat Ito,c1,2027-01-01,30.00,,2027-01-05
      000005,2027-01-02,d3,Cat Ito,c2,2027-01-02,5.00,,2027-01-05
      000006,2027-01-05,d2,Bob Roe,b1,2026-12-31,120.00,000003,
      000007,2027-01-05,d3,Cat Ito,c1,2027-01-01,30.00,000005,
      000008,2027-01-05,d4,Dan Ito,c2,2027-01-02,5.00,000005,

      """
  })
}
