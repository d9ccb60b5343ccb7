# thanks

Reads a charity's gift list each day, and writes whatever is still owed: numbered receipts and their
replacements, a welcome, a welcome back, a thank-you or a sheet for a personal call, and notices to
the families of people who are remembered with a gift. Once a year is over, it also writes each donor a
statement of what they gave, and keeps it true.

## Try it

    stet build -o tmp/thanks
    tmp/thanks init "Harbor Shelter" --appeal-start 2026-11-01
    tmp/thanks run example/december-02.csv --today 2026-12-02
    tmp/thanks run example/december-08.csv --today 2026-12-08
    tmp/thanks receipts
    tmp/thanks run example/december-08.csv --today 2027-01-10 --statements 2026
    tmp/thanks statements

`init` makes the folder office/, or the one that `--office DIR` names. Each `run` that has something
to send adds a folder of text files, such as office/outbox/0002, with a summary.txt for the staff.
Move or delete those once they're mailed, but **keep and back up office/ledger.json**, which remembers
what was sent. Back it up after every run, since an older copy would reuse numbers. To catch
that, a run checks it against office/last-batch.txt, so leave that file alone when you restore one.
`receipts` lists every gift on every receipt, as CSV, and `statements` does the same for statements.

Read the summary before you mail a batch:
- `keep/receipt-000002.txt` is for your files, since its donor wants no mail. Don't mail what's in keep/.
- `(no address)` marks mail that was written without one. If it's on every line, check the export's headings.
- `cancelled-000001-copy.txt` is the same notice for the address on the receipt, when the export now gives
  another. Mail both. `cancelled-S000001-copy.txt` is the same for a statement.
- A `cancelled-000002.txt` beside its holder's own replacement is for the address on the old paper, which that
  replacement doesn't go to. Mail both.
- `Check the thanks for g2: was Bob Roe, $300.00; now Flo Roe, $300.00` means that a gift was thanked,
  and has since moved to someone else or grown large enough for a call. No gift is thanked twice, so any
  further thanks are up to you. It's said only once.

Receipts and memorial notices are written at once. A thank-you waits a few days, to cover any gifts
that follow. `run` takes:
- `--dry-run`, to see what's owed and change nothing.
- `--no-wait`, to write the waiting thank-yous now, as at the end of an appeal.
- `--missing-are-void`, to accept that gifts on receipts or statements have been deleted from the list.
- `--statements YEAR`, to open a year that's over. Give all four digits.
- `--today DATE`, in place of the local date.
- `--allow-earlier-date`, to run although a receipt or statement was issued or cancelled on a later day. Without
  it, such a run is refused, even a dry one. It's for when that later date was the mistake.

It exits with 1 if the export has bad rows or has lost a gift, and with 2 for any other problem.
After a crash, just run it again.

## Year-end statements
`run EXPORT --statements 2026` does the ordinary run, and opens 2026. Each donor gets one statement, such as
statement-S000001.txt, of all their standing gifts in that year, including those from before the appeal. It
cites each gift's receipt, if it has one, and isn't a receipt itself.

The year stays open, so later runs need no option. When a gift clears, bounces, is corrected or is merged,
they cancel the statement, and send a new one or a notice. Several years may be open, and none can be closed,
so try `--dry-run` first. NOTES.md has the exact rules.

## Donors who want no mail
While any of a donor's rows has `no_mail` set to `yes`, their letters, receipts and statements
are written as usual, but go in the batch's keep/ folder. A kept page counts as done, so taking the mark off
sends nothing again. Call sheets and memorial notices stay where they are.

**A cancellation notice goes where its paper went.** If that was kept, so is the notice, even if the record has gone or
its mark is off. If a receipt or statement was mailed, its holder has to be told. So the notice or the replacement
that tells them stays with the mail, in spite of the mark. Don't pull it out.

## Merged donors
Once a real run sees a gift move from one `donor_id` to another, the two records are linked for good, both ways and
through further links. Linked records share one history, for welcomes, time away and call sheets, and while any of them
is anonymous, all are. Addresses, `no_mail` and which gifts share a page still go by `donor_id`.

To correct an `anonymous` mark, put a blank or `no` in that gift's own cell, and leave its `donor_id` alone for that run.
**A mark that's lost in any other way lasts for good,** as when its row leaves, a merge blanks it, or an export has no
`anonymous` column.

## The export
It's the whole list so far, as UTF-8 CSV with a row for each gift. Other columns are ignored.

| Column | |
|-|-|
| `gift_id` | Required. It has to stay the same from day to day |
| `date`, `amount` | Required, as in `2026-12-31`, and `25` or `$1,250.00` |
| `status` | Required: `paid`, `pending`, `bounced`, `refunded` or `void`. A gift *stands* if it's paid and above zero |
| `donor_id`, `name` | Required. To merge two donors, give their gifts the same `donor_id` |
| `address`, `phone` | An address may have several lines |
| `in_memory_of`, `family_name`, `family_address` | For a memorial gift |
| `anonymous` | `yes`, `no` or blank. Required if there's an `in_memory_of` column |
| `no_mail` | `yes`, `no` or blank |

## office/settings.json
| Setting | Default | |
|-|-|-|
| `name`, `address`, `registration`, `signed_by` | | The letterhead and the signature |
| `receipt_statement` | No goods or services were provided in return. | Check what your tax authority asks for |
| `currency` | `$` | The symbol before each amount |
| `appeal_start` | none | Earlier gifts count only as history, and get no mail but a statement. Without it, every gift gets mail |
| `combine_days` | 3 | Gifts up to this many days after the first share a letter, which is due the day after |
| `call_from` | 1000.00 | Combined gifts of at least this much get a call in place of a letter |
| `lapsed_months` | 18 | A donor who's been away at least this long is welcomed back |

A pending gift is in the appeal whatever its date, and stays there once a real run has seen it pending.
So an October check that clears in November gets its mail.

## Limits
- **A gift that no run saw pending still goes by its date,** so a check from before the appeal that's first
  listed as `paid` gets no receipt or letter. Dry runs and refused runs don't count, and nor do those of a release that
  didn't yet remember pending gifts.
- **Correcting a gift that was entered under the wrong person links two strangers,** since it looks just like a merge.
  One may then miss a welcome, go unnamed because the other is anonymous, or have the other's last gift on a call
  sheet. No link can be undone. To make none, void the gift and enter it again under a new `gift_id`.
- **Merges that earlier releases saw make no links.** The office keeps all that those releases remembered, but a mark or
  a gift that such a merge left behind counts only for its own record.
- A merge that voids the old gifts and enters them again under new ids isn't seen, and brings a second welcome.
- If a gift from before the appeal leaves the export, its donor may be welcomed as new.
- An anonymous donor's duplicate record is named to families until it's merged.
- The honoree and the family are printed as typed, so "Joe ($50 from Ann)" reaches the family.
- A misspelled `address` or `family_address` heading reads as blank. The mail is marked `(no address)`, and
  families who had been told are told again.
- A misspelled `no_mail` heading reads as blank too, so nothing is kept.
- A `no_mail` mark counts only for the `donor_id` that its row has today. So a duplicate record gets mail until
  it's merged, and so does a linked record that has no marked row of its own.
- A page that the staff pulled out by hand counts as mailed, so its cancellation is mailed.
- Don't go back to a release without links. It refuses the ledger that this one saves, and calls it damaged.
- A file that's cut off in its last cell is believed, even if that changes a gift that has a receipt.
- Once a year is open, the export has to keep listing its standing gifts. If it leaves them out,
  `--missing-are-void` cancels their statements.
- After a run with a mistyped future date has issued or cancelled a receipt or statement, that date stays on it, and
  every run needs `--allow-earlier-date` until the day comes.

## How sure it is
The proofs cover deciding what to send, mostly in `Ledger.advance` in src/ledger.stet. Three gaps apply throughout:
- Reading the export, and turning the decisions into pages in the right folders, are only tested.
- A run that's refused or panics breaks no proved rule, so it's only tested that an honest run goes through.
- A "donor" is a `donor_id`. One person with two records counts as two donors, except where links are named.

**Checked on every run,** before anything is saved, by an audit that's proved to pass only if:
- Every standing gift in the appeal is on exactly one valid receipt, to the cent and in its donor's
  name. A valid receipt lists at least one gift, and only gifts that stand.
- A new receipt names the valid receipt that its gifts were on. Any receipt that it names is
  cancelled, and had all of its gifts.
- Numbers have no gaps or repeats. An old receipt changes only by being cancelled, and only once
  it's no longer true.

It's proved that the receipts which are handed on to be printed are just the new ones that passed.
Which gifts share a receipt, its address, and that a payment which clears after bouncing names its
old receipt are only tested.

**Statements are checked on every run too,** by an audit that's proved to pass only if:
- Every standing gift of an open year is on exactly one valid statement, its donor's for that year, to the
  cent. No donor has two for one year.
- A valid statement is for an open year, and lists at least one gift, and nothing but those gifts. Any
  receipt that it cites is valid after the run, and has that gift.
- Numbers have no gaps or repeats, and an old statement changes only by being cancelled. Any that a
  statement says it replaces is earlier, of its own year, and cancelled.

It's proved that those handed on to be printed are just the new ones that passed. Their order, names and
addresses, the order of their lines, that a gift with a receipt cites it, which ones a statement replaces, and
that a true one is left alone are only tested.

**Proved:**
- **The export** never yields two gifts with one id. That a repeat is refused, and not skipped, is only
  tested. An export that has lost a gift on a valid receipt or statement is refused, unless you pass
  `--missing-are-void`.
- **Late checks.** The new ledger remembers every pending gift, and never forgets one. Such a gift is
  "in the appeal" for everything on this page, whatever its date.
- **Open years.** No run closes a year, or opens one that wasn't asked for, is under 1000 or isn't over by the run's
  date. A run that's refused for its year never opens the office. That `--statements` does open its year is only tested.
- **Dates.** Without `--allow-earlier-date`, no run goes ahead that's dated before a receipt or statement was issued or
  cancelled. One that's refused for that neither saves a run nor finishes an interrupted one.
- **Links.** A gift that moves links its two records, both ways and through further links, and no run undoes a link.
  That no other records are linked is only tested.
- **Cancellations.** When a run cancels a receipt or statement, it writes its holder a notice or a replacement.
  If the original was mailed, so is that page.
  - A replacement counts if it goes to the holder's name at their address, which can't be blank. It also counts
    if it goes to the same `donor_id`, even under another name, at another address or at none.
  - If the original was mailed and had an address, a notice or a replacement is mailed to that address. That a
    housemate's replacement isn't taken for that page is only tested.
  - If there's a notice, it or its copy goes to the address on the original, if that has one.
  - Finding the holder's address, comparing two addresses, and sending no needless notice or copy are only tested.
- **No mail.** A donor is "marked" while a row with their `donor_id` has `no_mail` set in today's export.
  - A marked donor's thank-yous, welcomes and welcome backs are kept.
  - Anyone's cancellation notice is kept if the original was, and is mailed otherwise.
  - No other page of an unmarked donor is kept, and nor is any call sheet or memorial notice.
  - The audits apply whatever is marked. That a marked donor's receipts and statements are kept, and that marks
    change no number and no page's words, are only tested.
- **Thanks.** A standing gift in the appeal that hasn't been thanked is in exactly one letter or call
  sheet, for its own donor, or else is waiting. It waits no more than `combine_days` past its date,
  and not at all with `--no-wait`. Once it's thanked, it's never thanked again. Which gifts share a
  letter, and whether they get a call instead, are only tested.
- **Welcomes.** None goes to a donor who, under any linked record, has had a letter or a call in an earlier run, or has
  a standing gift from before the appeal that's still in the export. In one run, linked records get at most one, and
  only as the letter with their earliest gift. No run forgets who has had a letter. A merge that moves no listed gift
  can't be seen. That a new donor does get a welcome is only tested, and so are who gets a welcome back and the history
  on a call sheet, after a merge or otherwise.
- **Memorial notices.** A family is told of each standing gift in the appeal that's new to them, and gets no
  notice without one.
  - A notice is the same whatever the amounts were, and whoever the anonymous donors are. But the honoree and the
    family are printed as typed, so a name or an amount in those cells isn't hidden.
  - It names only donors who gave for its own honoree, family and address, and who have no anonymous row under
    any linked record.
  - If a row was anonymous on the last run, no record that's linked to its donor is named, unless the mark is corrected
    under the same `donor_id`. If the mark goes in any other way, none of them is ever named again. Telling a blank cell
    from a missing column is part of reading the export, so it's only tested.
- **Saving.** A real run that succeeds has saved any change to the ledger, even on a day with no mail. It makes
  the batch's folder first, then saves the ledger, and only then moves the folder to the outbox. That the folder
  has every page is only tested. A dry run neither saves a run nor finishes an interrupted one.
- **`--office`.** No command sets up or opens any office but the one that it names. The default's name,
  and the paths inside an office, are only tested.

**Only tested,** besides what's named above: passing on the settings and the
options, reading the ledger back and refusing an outdated one, the printed words and file name of
every document, the two CSV lists, the summary's "Check the thanks" lines and "(no address)" marks, and surviving crashes and
simultaneous runs. Generated appeals, with varied settings, are compared with plain models of the receipts,
the statements, the letters, the notices and the thanks to check, and are also run through the whole command.

On 200,000 gifts, a run took 2 to 9 seconds and up to 480 MB, or 530 MB with their year open.
