# thanks

Reads a charity's gift list each day, and writes whatever is still owed: numbered receipts and their
replacements, a welcome, a welcome back, a thank-you or a sheet for a personal call, and notices to
the families of people who are remembered with a gift.

## Try it

    stet build -o tmp/thanks
    tmp/thanks init "Harbor Shelter" --appeal-start 2026-11-01
    tmp/thanks run example/december-02.csv --today 2026-12-02
    tmp/thanks run example/december-08.csv --today 2026-12-08
    tmp/thanks receipts

`init` makes the folder office/, or the one that `--office DIR` names. Each `run` that has something
to send adds a folder of text files, such as office/outbox/0002, with a summary.txt for the staff.
Move or delete those once they're mailed, but **keep and back up office/ledger.json**, which remembers
what was sent. `receipts` lists every gift on every receipt, as CSV.

Receipts and memorial notices are written at once. A thank-you waits a few days, to cover any gifts
that follow. `run` takes:
- `--dry-run`, to see what's owed and change nothing.
- `--no-wait`, to write the waiting thank-yous now, as at the end of an appeal.
- `--missing-are-void`, to accept that receipted gifts have been deleted from the list.
- `--today DATE`, in place of the local date.

It exits with 1 if the export has bad rows or has lost a gift, and with 2 for any other problem.
After a crash, just run it again.

## The export
It's the whole list so far, as UTF-8 CSV with a row for each gift. Other columns are ignored.

| Column | |
|-|-|
| `gift_id` | Required. It has to stay the same from day to day |
| `date`, `amount` | Required, as in `2026-12-31`, and `25` or `$1,250.00` |
| `status` | Required: `paid`, `pending`, `bounced`, `refunded` or `void`. A gift *stands* if it's paid and above zero |
| `donor_id`, `name` | Required. To merge two donors, give their gifts the same `donor_id` |
| `address`, `phone` | An address may have several lines |
| `in_memory_of`, `family_name`, `family_address` | For a memorial gift |
| `anonymous` | `yes`, `no` or blank. Required if there's an `in_memory_of` column |

## office/settings.json
| Setting | Default | |
|-|-|-|
| `name`, `address`, `registration`, `signed_by` | | The letterhead and the signature |
| `receipt_statement` | No goods or services were provided in return. | Check what your tax authority asks for |
| `currency` | `$` | The symbol before each amount |
| `appeal_start` | none | Earlier gifts count only as history, and get no mail. Without it, every gift does |
| `combine_days` | 3 | Gifts up to this many days after the first share a letter, which is due the day after |
| `call_from` | 1000.00 | Combined gifts of at least this much get a call in place of a letter |
| `lapsed_months` | 18 | A donor who's been away at least this long is welcomed back |

## How sure it is
**Checked on every run,** before anything is saved, by an audit that's proved to pass only if:
- Every standing gift in the appeal is on exactly one valid receipt, to the cent and in its donor's
  name, and valid receipts list only paid gifts.
- A new receipt names the valid receipt that its gifts were on, and that one is cancelled.
- Numbers have no gaps or repeats, and an old receipt changes only by being cancelled.

**Proved:**
- No welcome is chosen for a donor who is remembered as having had a letter or a call, or who has
  taken over a gift from such a donor. Both are then remembered, and no run forgets anyone.
- What's taken from a standing gift for a memorial notice doesn't depend on its amount, or on who gave
  it if they're anonymous. No donor who has an anonymous row is among the givers that a notice lists.
- A dry run never reaches the code that saves a run or finishes an interrupted one.

**Only tested:** reading the export, carrying the ledger from run to run, which rows are handed to
the proved parts, that honest runs pass the audit, that each gift is thanked once and with the right
kind of letter, that families and holders of cancelled receipts are told, the printed words of every
document, and surviving crashes and simultaneous runs.

On 200,000 gifts, a run took 1 to 6 seconds, and one with nothing to send took 400 MB.
