# thanks

`thanks` is a command for a charity that's running an appeal. Each day you give it your whole gift list, as a CSV
export. It remembers what it has already written, and writes only what's still owed, as text files to print and mail:
- Each paid gift goes on a numbered receipt, which is cancelled or replaced if the gift bounces or is corrected.
- Each donor gets a welcome, a welcome back or a thank-you. For a large gift, the staff get a sheet for a personal call.
- The family of someone who is remembered with a gift gets a memorial notice, with no amounts and no anonymous donors.
- Once a year is over, each donor can get a statement of what they gave in it.

## Try it
Build the program with `stet build -o tmp/thanks`. Then set up an *office*, which is the folder for your settings, your
records and your mail.

    $ tmp/thanks init "Harbor Shelter" --appeal-start 2026-11-01
    The office is set up. Look over its settings.json before the first run.

Run it on the first day's export. Receipts and memorial notices are written at once. A thank-you waits a few days, to
cover any gifts that follow.

    $ tmp/thanks run example/december-02.csv --today 2026-12-02
    receipt-000001.txt: Ann Lee, $75.00
    receipt-000002.txt: Bob Diaz, $60.00
    receipt-000003.txt: Cat Ito, $2,500.00
    memorial-001.txt: Sue Marsh, in memory of Joe Marsh
    Waiting for more gifts: Ann Lee, $75.00 since 2026-12-01
    Waiting for more gifts: Bob Diaz, $60.00 since 2026-12-02
    Waiting for more gifts: Cat Ito, $2,500.00 since 2026-12-02
    Counted only as history: 1 gift from before the appeal
    Wrote 4 documents to outbox/0001

Six days later, one of Ann's payments has bounced and she has paid again. Her receipt is replaced, and the thanks are due.

    $ tmp/thanks run example/december-08.csv --today 2026-12-08
    receipt-000004.txt: Ann Lee, $25.00, replaces 000001
    receipt-000005.txt: Ann Lee, $50.00
    thanks-000001-welcome.txt: Ann Lee, $75.00
    thanks-000002-welcome-back.txt: Bob Diaz, $60.00
    thanks-000003-call.txt: Cat Ito, $2,500.00
    Counted only as history: 1 gift from before the appeal
    Wrote 5 documents to outbox/0002

    $ cat office/outbox/0002/receipt-000004.txt
    Harbor Shelter

    RECEIPT 000004
    Issued December 8, 2026

    This cancels and replaces receipt 000001, which is no longer valid.

    Received with thanks from:
    Ann Lee
    2 Elm St
    Salem, MA

    Date        Gift  Amount
    2026-12-01  g2    $25.00
    Total             $25.00

    No goods or services were provided in return.

In January, ask for the year's statements.

    $ tmp/thanks run example/december-08.csv --today 2027-01-10 --statements 2026
    statement-S000001.txt: Ann Lee, 2026, $75.00
    statement-S000002.txt: Bob Diaz, 2026, $60.00
    statement-S000003.txt: Cat Ito, 2026, $2,500.00
    Counted only as history: 1 gift from before the appeal
    Wrote 3 documents to outbox/0003

## The export
The export is the whole gift list so far, as UTF-8 CSV with a row for each gift. Other columns are ignored.

| Column | |
|-|-|
| `gift_id` | Required. It has to stay the same from day to day |
| `date`, `amount` | Required, as in `2026-12-31`, and `25` or `$1,250.00` |
| `status` | Required: `paid`, `pending`, `bounced`, `refunded` or `void`. A gift *stands* if it's paid and above zero |
| `donor_id`, `name` | Required. To merge two donors, give their gifts the same `donor_id` |
| `address`, `phone` | An address may have several lines |
| `in_memory_of`, `family_name`, `family_address` | For a memorial gift |
| `anonymous` | `yes`, `no` or blank. Required if there's an `in_memory_of` column |
| `no_mail` | `yes`, `no` or blank |

## Settings
Edit office/settings.json by hand. It's read on every run.

| Setting | Default | |
|-|-|-|
| `name`, `address`, `registration`, `signed_by` | | The letterhead and the signature |
| `receipt_statement` | No goods or services were provided in return. | Check what your tax authority asks for |
| `currency` | `$` | The symbol before each amount |
| `appeal_start` | none | Earlier gifts count only as history, and get no mail but a statement. Without it, every gift gets mail |
| `combine_days` | 3 | Gifts up to this many days after the first share a letter, which is due the day after |
| `call_from` | 1000.00 | Combined gifts of at least this much get a call in place of a letter |
| `lapsed_months` | 18 | A donor who's been away at least this long is welcomed back |

A pending gift is in the appeal whatever its date, and stays there once a real run has seen it pending.
So an October check that clears in November gets its mail.

## Each day
Export the list, run `thanks run EXPORT`, and mail what it writes. A run that has something to send adds a *batch* to
the outbox, such as office/outbox/0002, with a summary.txt for the staff. Move or delete a batch once it's mailed.

| Option of `run` | What it does |
|-|-|
| `--dry-run` | It shows what's owed, and changes nothing. |
| `--no-wait` | It writes the waiting thank-yous now, as you'd want at the end of an appeal. |
| `--missing-are-void` | It accepts that gifts on valid receipts or statements have been deleted from the list. Without it, such an export is refused. |
| `--statements YEAR` | It opens a year that's over. Give all four digits. |
| `--today DATE` | It takes the place of the local date. |
| `--allow-earlier-date` | It lets this run go ahead although a receipt or statement was issued or cancelled on a later day. Without it, even a dry run is refused. Use it when that later date was the mistake. |

`thanks receipts` lists every gift on every receipt, as CSV, and `thanks statements` does the same for statements. Every
command uses the folder office/, or the one that `--office DIR` names.

The command exits with 1 if the export has bad rows or has lost a gift, and with 2 for any other problem. After a crash,
just run it again.

### Read the summary before you mail
Most of its lines name a page and who it's for, as in the example. These rarer ones need a look:
- `keep/receipt-000002.txt` is for your files, since its donor wants no mail. Don't mail what's in keep/.
- `(no address)` marks mail that was written without one. If it's on every line, check the export's headings.
- `cancelled-000001-copy.txt` is the same notice for the address on the receipt, when the export now gives
  another. Mail both. `cancelled-S000001-copy.txt` is the same for a statement.
- A `cancelled-000002.txt` beside its holder's own replacement is for the address on the old paper, which that
  replacement doesn't go to. Mail both.
- `Check the thanks for g2: was Bob Roe, $300.00; now Flo Roe, $300.00` means that a gift was thanked,
  and has since moved to someone else or grown large enough for a call. No gift is thanked twice, so any
  further thanks are up to you. It's said only once.

### Back up the ledger
**Keep office/ledger.json, and back it up after every run.** It remembers what was sent, and an older copy would reuse
numbers. To catch that, a run checks it against office/last-batch.txt, so leave that file alone when you restore a ledger.

## Year-end statements
`run EXPORT --statements 2026` does the ordinary run, and opens 2026. Each donor gets one statement, such as
statement-S000001.txt, of all their standing gifts in that year, including those from before the appeal. It
cites each gift's receipt, if it has one, and isn't a receipt itself.

The year stays open, so later runs need no option. When a gift clears, bounces, is corrected or is merged,
they cancel the statement, and send a new one or a notice. Several years may be open, and none can be closed,
so try `--dry-run` first. NOTES.md has the exact rules.

## Donors who want no mail
While any of a donor's rows has `no_mail` set to `yes`, their letters, receipts and statements
are written as usual, but go in the batch's keep/ folder. A kept page counts as done, so taking the mark off
sends nothing again. Call sheets and memorial notices stay where they are.

**A cancellation notice goes where its receipt or statement went.** If that was kept, so is the notice, even if the record has gone or
its mark is off. If a receipt or statement was mailed, its holder has to be told. So the notice or the replacement
that tells them stays with the mail, in spite of the mark. Don't pull it out.

## Merged donors
Once a real run sees a gift move from one `donor_id` to another, the two records are linked for good, both ways and
through further links. Linked records share one history, for welcomes, time away and call sheets, and while any of them
is anonymous, all are. Addresses, `no_mail` and which gifts share a page still go by `donor_id`.

To correct an `anonymous` mark, put a blank or `no` in that gift's own cell, and leave its `donor_id` alone for that run.
**A mark that's lost in any other way lasts for good,** as when its row leaves, a merge blanks it, or an export has no
`anonymous` column.

## Limits
### In the export
- **Ids must keep their leading zeros.** If a spreadsheet turns `007` into `7`, it looks like another gift or donor. The
  run is refused for its lost gifts, and `--missing-are-void` would cancel true receipts and welcome donors again.
- **A gift that no run saw pending still goes by its date,** so a check from before the appeal that's first
  listed as `paid` gets no receipt or letter. Dry runs and refused runs don't count, and nor do those of a release that
  didn't yet remember pending gifts.
- A future date on an unpaid row is believed, and can decide the address. A refunded row that's dated 2062 counts as
  its donor's latest payment.
- A file that's cut off in its last cell is believed, even if that changes a gift that has a receipt.
- If a gift from before the appeal leaves the export, its donor may be welcomed as new.
- Once a year is open, the export has to keep listing its standing gifts. If it leaves them out,
  `--missing-are-void` cancels their statements.
- A misspelled `address` or `family_address` heading reads as blank. The mail is marked `(no address)`, and
  families who had been told are told again.
- A misspelled `no_mail` heading reads as blank too, so nothing is kept.
- If all three memorial headings are misspelled, no family is told, and the summary doesn't say so.

### In merges and corrections
- **Correcting a gift that was entered under the wrong person links two strangers,** since it looks just like a merge.
  One may then miss a welcome, go unnamed because the other is anonymous, or have the other's last gift on a call
  sheet. No link can be undone. To make none, void the gift and enter it again under a new `gift_id`.
- **Merges that earlier releases saw make no links.** The office keeps all that those releases remembered, but a mark or
  a gift that such a merge left behind counts only for its own record.
- A merge that voids the old gifts and enters them again under new ids isn't seen, and brings a second welcome.
- Changing a gift's `donor_id` in one run and its name in another brings no "Check the thanks" line.
- A `no_mail` mark counts only for the `donor_id` that its row has today. So a duplicate record gets mail until
  it's merged, and so does a linked record that has no marked row of its own.

### In memorial notices
- An anonymous donor's duplicate record is named to families until it's merged.
- The honoree and the family are printed as typed, so "Joe ($50 from Ann)" reaches the family.
- A family isn't told when a giver is corrected, so they keep the name that they were first given.

### In the office
- **Copy an office whole, with its hidden .staging folder,** or an interrupted run's mail is lost. `cp -a office/*`
  leaves that folder out.
- A restored ledger isn't noticed if only runs with no mail came after it. Whatever those runs saw, such as a pending
  check, is forgotten.
- A batch that's renamed to a larger number, such as its date, stops runs while it's in the outbox. The message says to
  restore a later ledger, but you only need to move the batch or give it its old name.
- A page that the staff pulled out by hand counts as mailed, so its cancellation is mailed.
- After a run with a mistyped future date has issued or cancelled a receipt or statement, that date stays on it, and
  every run needs `--allow-earlier-date` until the day comes.
- Don't go back to a release without links. It refuses the ledger that this one saves, and calls it damaged.

## What is proved
The proofs cover deciding what to send, and the order in which it's saved. They hold for every export, but they stop
short of the printed page, and a run that's refused or panics breaks none of them. In these rules a "donor" is a
`donor_id`, so one person with two records counts as two donors, except where links are named.

### Rules that are checked on every run
Before anything is saved, an audit checks the receipts. It's proved to pass only if these rules hold:
- Every standing gift in the appeal is on exactly one valid receipt, to the cent and in its donor's
  name. A valid receipt lists at least one gift, and only gifts that stand.
- A new receipt names the valid receipt that its gifts were on. Any receipt that it names is
  cancelled, and had all of its gifts.
- Numbers have no gaps or repeats. An old receipt changes only by being cancelled, and only once
  it's no longer true.

Another audit checks the statements. It's proved to pass only if these rules hold:
- Every standing gift of an open year is on exactly one valid statement, its donor's for that year, to the
  cent. No donor has two for one year.
- A valid statement is for an open year, and lists at least one gift, and nothing but those gifts. Any
  receipt that it cites is valid after the run, and has that gift.
- Numbers have no gaps or repeats, and an old statement changes only by being cancelled. Any that a
  statement says it replaces is earlier, of its own year, and cancelled.

It's also proved that the receipts and statements which are handed on to be printed are just the new ones that passed.

### Rules that are proved outright
- **The export.** Reading it never yields two gifts with one id. An export that has lost a gift on a valid receipt or
  statement is refused, unless you pass `--missing-are-void`.
- **Late checks.** The ledger remembers every pending gift, and never forgets one. Such a gift is "in the appeal" for
  everything on this page, whatever its date.
- **Thanks.** A standing gift in the appeal that hasn't been thanked is in exactly one letter or call sheet, for its own
  donor, or else is waiting. It waits no more than `combine_days` past its date, and not at all with `--no-wait`. Once
  it's thanked, it's never thanked again.
- **Links.** A gift that moves links its two records, both ways and through further links, and no run undoes a link.
- **Welcomes.** None goes to a donor who, under any linked record, has had a letter or a call in an earlier run, or has
  a standing gift from before the appeal that's still in the export. In one run, linked records get at most one, and
  only as the letter with their earliest gift. No run forgets who has had a letter.
- **Memorial notices.** A family is told of each standing gift in the appeal that's new to them, and gets no
  notice without one.
  - A notice is the same whatever the amounts were, and whoever the anonymous donors are. But the honoree and the
    family are printed as typed, so a name or an amount in those cells isn't hidden.
  - It names only donors who gave for its own honoree, family and address, and who have no anonymous row under
    any linked record.
  - If a row was anonymous on the last run, no record that's linked to its donor is named, unless the mark is corrected
    under the same `donor_id`. If the mark goes in any other way, none of them is ever named again.
- **Cancellations.** When a run cancels a receipt or statement, it writes its holder a notice or a replacement.
  If the original was mailed, so is that page.
  - A replacement counts if it goes to the holder's name at their address, which can't be blank. It also counts
    if it goes to the same `donor_id`, even under another name, at another address or at none.
  - If the original was mailed and had an address, a notice or a replacement is mailed to that address.
  - If there's a notice, it or its copy goes to the address on the original, if that has one.
- **No mail.** A donor is "marked" while a row with their `donor_id` has `no_mail` set in today's export.
  - A marked donor's thank-yous, welcomes and welcome backs are kept.
  - Anyone's cancellation notice is kept if the original was, and is mailed otherwise.
  - No other page of an unmarked donor is kept, and nor is any call sheet or memorial notice.
  - The audits apply whatever is marked.
- **Open years.** No run closes a year, or opens one that wasn't asked for, is under 1000 or isn't over by the run's
  date. A run that's refused for its year never opens the office.
- **Dates.** Without `--allow-earlier-date`, no run goes ahead that's dated before a receipt or statement was issued or
  cancelled. One that's refused for that neither saves a run nor finishes an interrupted one.
- **Saving.** A real run that succeeds has saved any change to the ledger, even on a day with no mail. It makes
  the batch's folder first, then saves the ledger, and only then moves the folder to the outbox. A dry run neither
  saves a run nor finishes an interrupted one.
- **`--office`.** No command sets up or opens any office but the one that it names.

## What is only tested
Generated appeals, with varied settings, are compared with plain models of the receipts, the statements, the letters,
the notices and the thanks to check. They're also run through the whole command. Those tests, and written examples, are
all that stand behind the following.
- **Running.** An honest run goes through, with the settings and options that it was given, and `--statements` does open
  its year. No mail is lost or repeated after a crash, or when two commands run at once.
- **The export.** Its cells are read correctly, a repeated gift is refused and not skipped, and a blank `anonymous` cell
  is told apart from a missing column.
- **Receipts.** The right gifts share a receipt, it has the right address, and a payment that clears after bouncing
  names its old receipt.
- **Statements.** They and their lines come in order, with the right names and addresses. A gift with a receipt cites
  it, a new statement replaces the right ones, and a true one is left alone.
- **Letters.** The right gifts share a letter, large ones get a call instead, a new donor does get a welcome, and a
  lapsed one gets a welcome back. A call sheet has the right history, after a merge or otherwise.
- **Links.** No records are linked but those that a gift's moves connect.
- **Cancellations.** The holder's address is found, two addresses are compared correctly, and no needless notice or copy
  is sent. A housemate's replacement isn't taken for word to the holder.
- **No mail.** A marked donor's receipts and statements are kept, and marks change no number and no page's words.
- **The pages.** Every document has the right words and file name, and is in the right folder of its batch. The two CSV
  lists are right, and so are the summary's "Check the thanks" lines and "(no address)" marks.
- **The office.** The ledger reads back as it was saved, and an outdated one is refused. The default office and the
  paths inside an office have the names that this page gives.

On 200,000 gifts, a run took 2 to 9 seconds and up to 480 MB. With their year open and most of them corrected, it took
650 MB.

## Working on it
.ci/run proves the claims and runs all the tests. NOTES.md has the rules that a change has to keep.

| To see | Read, in src/ |
|-|-|
| The command line | main.stet |
| A day's steps, each of which has a module of its own | `Ledger.advance`, in ledger.stet |
| What's proved of one run, and of two | ledger/rules.stet and ledger/two_runs.stet |
| The audits | audit.stet and statement_audit.stet |
| How the mail is worded, named and saved | wording.stet, batch.stet and office.stet |
| The tests of the whole command | main.tests and command/ |
| The plain models | model.tests and statement_model.tests |
| The helpers that tests share | samples.tests, story.tests and playback.tests |
