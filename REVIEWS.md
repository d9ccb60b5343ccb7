# Reviews
Each review describes the commit that it names. Both bugs below have since been fixed, and NOTES.md has today's rules.

## 2027-01-07, of d603d40
One bug was found. Everything below was seen in the built program, in an office made by
`init Harbor --appeal-start 2026-11-01`.

### Bug: an anonymous donor is named to a family, if a merge leaves her marked row behind
Ann's bounced gift carries her mark. Her paid gift is merged into d2, and the bounced row is dropped later.
Run these three exports in turn, each under this heading:

    gift_id,date,amount,status,donor_id,name,address,anonymous,in_memory_of,family_name,family_address

With `--today 2026-12-06`:

    g1,2026-12-01,20,bounced,d1,Ann Lee,1 Elm St,yes,,,
    g2,2026-12-01,50,paid,d1,Ann Lee,1 Elm St,,,,

With `--today 2026-12-07`:

    g1,2026-12-01,20,bounced,d1,Ann Lee,1 Elm St,yes,,,
    g2,2026-12-01,50,paid,d2,Ann Lee,1 Elm St,,,,

With `--today 2026-12-15`:

    g2,2026-12-01,50,paid,d2,Ann Lee,1 Elm St,,,,
    g3,2026-12-10,30,paid,d2,Ann Lee,1 Elm St,,Joe,Sue Poe,4 Bay Rd

**The right answer** is a notice from "One or more friends who asked not to be named". SPEC.md says that notices
never reveal anonymous donors. README.md said that "a donor stays unnamed when that row leaves the export, even
through a merge". NOTES.md calls any change of a gift's `donor_id` a merge, and makes "anyone who takes over one
of their gifts" anonymous for good. Nobody corrected the mark.

**The program** prints "Ann Lee" in outbox/0003/memorial-001.txt, with no warning. It knows of the merge, since the
same run sends her a thank-you and no welcome. Skip the run of December 7, and she isn't named. She's also named if
g1 is still listed under d1 on December 15. If g1 moves to d2 along with g2, she isn't.

### For the owner to decide
These follow the written rules or limits, but could hurt someone. The first seven are new, or wider than was said.

1. **A merge sends mail to a donor who wants none.** Bob Roe (d1) and Robert Roe (d2) share an address, and every
   row is marked `no_mail`, so all their pages were kept. Merge d1 into d2, under Robert's name. The replacements are
   kept, but cancelled-000001.txt and cancelled-S000001.txt are mailed, about papers that he never got.
2. **A replacement can miss the holder, and still spare the notice.** Ann's receipt for g1 (1 Elm St) and g2 (no
   address) went to 1 Elm St. Void g1, and the replacement goes to 9 Old Rd, from her gift of 2019. Nothing goes to
   1 Elm St, and the summary gives no warning. A notice would have had a copy. Statements do the same. If g1 moves
   to someone else and she has no other address, her replacement says `(no address)`. If the name and address
   under her `donor_id` become a stranger's, only the stranger is written to.
3. **A marked donor can go on getting mail,** though the ticket keeps all their pages (the open question in
   NOTES.md). Ann's statement was mailed before she asked. Three corrections then mailed her three more. She was
   also told that a bounced gift's receipt was cancelled, but its replacement was kept when the gift cleared.
4. **A `no_mail` mark is easily lost, with no warning.** A welcome went with the mail when the heading was `No-Mail`
   or ended in a no-break space, when the marked void row left the export, and when it was on a duplicate record.
5. **An export that's cut off in its last cell is believed, even if that row is old.** With `amount` last, cutting
   `250.00` to `25` replaced a true receipt with one for $25.00. With `no_mail` last, it took the mark off.
6. **An export with no `anonymous` or memorial columns counts as taking every anonymous mark off.** When Ann's
   marked row was gone from the next export, she was named to a family.
7. **A restored ledger isn't noticed if only runs with no mail came after it.** One such run had seen an October
   check pending. After the restore it cleared, and got no receipt or letter.

These were known, and still happen:
- A family is given the name on an anonymous donor's unmerged duplicate, or an honoree typed as "Joe ($50 from Ann)".
- Restoring a whole old office gave the number 000002 to a second receipt.
- Running an older export issued a new receipt for a gift that had bounced, even with an earlier `--today`.
- Once last year's gifts leave the export, runs are refused, and `--missing-are-void` cancels their true receipts
  and statements.
- A check from before the appeal that's first listed as paid gets no receipt.
- A merge by voiding and entering again brings a second welcome, a donor whose history leaves the export is
  welcomed as new, and a gift first entered under the wrong person costs its real donor their welcome.
- A misspelled `family_address` heading writes a family's notice again, with no address.

### What else was tried
Nothing went wrong in these:
- The edges of the combining days, the call amount, the 18 months, the appeal's start and the new year.
- Odd amounts, dates, settings, quotes, line endings, encodings and names, an export given twice in one file, and a
  ledger that was cut short or older than the last mail.
- 300 random appeals of 14 runs, with bounces, merges, marks and an open year. The registers matched each export,
  holders were written to, and marks changed no word. A second office wrote just the same files, though 465 of its
  runs were killed and the rest ran two at once.
- 100,000 gifts for one family, from one donor and from 20,000, then merged, split or bounced. No run took 2 seconds.
- An export from a pipe, and an office reached through a link. A ledger or outbox that links out of it is refused.

Two oddities lose nothing. `receipts | run /dev/stdin` sometimes hangs, waiting for the office's lock. And a staff
folder with the next batch's number stops real runs until it's moved, while a dry run says "Would write 0 documents".

## 2027-01-07, of 94dd23c
This second review looked where the first didn't, and found one smaller bug. The code hasn't changed, so the bug above
is still open. Everything was seen in the built program, in an office made as above.

### Bug: a past donor is welcomed as new, if a merge leaves her earlier gift behind
Ann gave in March. Her December gift is merged into d2 while its thank-you is waiting. Run these two exports in turn,
each under this heading:

    gift_id,date,amount,status,donor_id,name,address

With `--today 2026-12-02`:

    g0,2026-03-01,40,paid,d1,Ann Lee,1 Elm St
    g1,2026-12-01,50,paid,d1,Ann Lee,1 Elm St

With `--today 2026-12-05`:

    g0,2026-03-01,40,paid,d1,Ann Lee,1 Elm St
    g1,2026-12-01,50,paid,d2,Ann Lee,1 Elm St

**The right answer** is an ordinary thank-you. NOTES.md says that "a merge is a gift whose `donor_id` has changed, and
the new donor takes on the old one's history". SPEC.md says that merging never triggers another welcome. README.md says
to move all of a donor's gifts, but none of its limits on welcomes fits, since g0 and g1 are both still listed.

**The program** writes outbox/0002/thanks-000001-welcome.txt, with no warning, though the same run replaces her receipt
for the merge. With g0 in 2019, she gets that welcome in place of a welcome back. With g1 at 5000, the call sheet says
"They are a new donor". She gets the thank-you if g1 stays under d1, or if g0 moves too. Nor is d2 welcomed if g1 moves
after its thank-you was written.

### For the owner to decide
These follow the written rules or limits, but could hurt someone.

1. **A merge can name an anonymous donor in three more ways,** each with no warning:
   - Every row of Ann's moves from d1 to d2, marks and all. A new memorial gift then comes in under d1, as from a
     standing order. The family is given her name, and she's mailed a receipt and a letter in spite of her `no_mail`.
   - Her marked row moves to d2, and her unmarked memorial gift stays under d1 and clears.
   - Every row moves to d2, and takes that record's blank `anonymous`. That counts as correcting the mark.
2. **A batch can be lost if the office is copied after a failed run.** A run stopped on a staff folder named
   outbox/0001, which left its mail in the hidden .staging. In a copy made by `cp -a office/*`, the next run said
   "Nothing to send". The register listed receipt 000001, which was never printed. README.md doesn't mention .staging.
3. **A family can be given the wrong donor's name, and nobody is told.** Bob's memorial gift was corrected to Flo a
   day after the notice. Its thank-you was still waiting, so there wasn't even a "Check the thanks" line.
4. **A correction in two steps gets no "Check the thanks" line.** A thanked gift's `donor_id` was changed one day, and
   its name from Bob to Flo the next. Flo is never thanked.
5. **A merge that's half done can bring two welcomes in one batch.** One of a new donor's two waiting gifts moved to
   d2, under the same name and address. Both records were welcomed.
6. **Some paid gifts get no receipt, and only add to the count of history.** One was an October check that was first
   listed as `bounced`, and cleared in November. Another was a January 2027 gift typed as 2026, which also went on a
   statement for 2026.
7. **A mistyped date in the future is believed, unless it's on a paid gift.** A refunded row dated 2062 sent Ann's new
   mail to that row's old address. `--today 2062-12-01` issued a receipt with that date, which later runs accepted.
8. **A spreadsheet that drops leading zeros from the ids causes false mail.** With `001` and `007` turned to `1` and
   `7`, the run is refused and suggests `--missing-are-void`. That tells Ann that "our records no longer show a
   completed payment", and welcomes her again.
9. **If all three memorial headings are wrong, no family is told,** and the summary doesn't say so.
10. **An upgrade from before 5fc3238 can lose an anonymous mark.** Those builds didn't remember marks, so a donor whose
    marked row left the export on the day of the upgrade was named to a family.

### What else was tried
Nothing went wrong in these:
- 500 random appeals of 14 days, with settings changed midway, rows that were shuffled, dropped and brought back, dates
  moved between years, several open years and odd Unicode. About 1,500 runs were stopped by SIGINT, SIGTERM or SIGHUP.
  The registers matched each export, printed receipts and statements matched the registers, and each folder matched its
  summary and its dry run. Each gift was thanked once, and running again sent nothing.
- Ledgers written by five earlier commits, back to d54032c. Nothing was sent again, and the numbers carried on.
- Writes that fail in the batch, in the ledger and on standard output, then another run.
- Dates from 0000 to 9999 in call sheets and statements, the largest amount, and time zones without `--today`.
- 50,000 gifts in an open year, split, merged, regrouped, marked and bounced, and 37 years opened at once. The slowest
  run took about 3 seconds.
- Odd `--office` paths, one office inside another, an export reached through a link, and odd names in the outbox.

Some oddities lose nothing:
- Renaming a batch to its date, as outbox/20261210, stops runs with advice to restore a later ledger. A link in the
  outbox that's named 2026 and points outside the office stops them too.
- `--statements 26` opens the year 26 without a word, and not 2026.
- A name with U+009B or U+202E reaches the terminal as it is, though ASCII control characters are refused.
- README.md says that a release without statements drops them from the ledger. A build of 2c9c1fb refused it instead.
