# Notes
A *paper* is a receipt or a statement, and its *holder* is whoever it was made out to.

## Rules that must always hold
1. Every standing gift in the appeal is on exactly one valid receipt, to the cent, made out to its donor. That includes
   any gift that a real run has seen pending. Nothing else is on a valid receipt.
2. After every run, each standing gift of an open year is on exactly one valid statement, its donor's, to the cent. A
   valid statement lists nothing else, and cites only valid receipts.
3. A replacement names the receipt that it cancels. No paper is ever altered, and no number is skipped or used twice.
4. Whoever holds a cancelled paper is told, by a notice in their name, or by a replacement to their own record or to
   their name and address. A housemate's replacement is no word to the holder. A kept page tells nobody, and nobody
   holds a kept paper. When a mailed paper is cancelled, a page that says so is mailed to the address on it, if it had one.
5. A family is never told how much was given, or the name of an anonymous donor. No merge, whole or partial, reveals one.
6. Nobody is welcomed twice. No merge, whole or partial, brings another welcome.
7. Every standing gift in the appeal is thanked once: none is forgotten or thanked twice.
8. Running again sends nothing again. A crash, or two runs at once, never loses a letter or a paper, and never writes
   one twice.
9. A donor who wants no mail is never mailed a thank-you or a welcome. Their mark never costs a gift its receipt or its
   statement, changes no number, and never holds back anyone else's mail.

## Other rules
These are the ones that neither SPEC.md nor README.md gives.

### The export
- One bad row refuses the whole export, as does a paid gift that's dated after today.
- An amount with three places, such as 2.500, is refused, since its point may mark thousands.
- A gift that's on no valid paper may leave the export.
- The export is believed. An older one that lists the same gifts undoes the corrections made since.
- A gift that has had a receipt stays in the appeal, even if it's later dated before `appeal_start`.
- A pending gift from before the appeal isn't counted as history, and its mail gives its own date.

### Names and addresses
- Mail goes to the address on the donor's latest payment that has one, even if it bounced or was refunded.
- A receipt is made out to the name on its own gifts, a statement to the name on its last line, and a letter to the
  name on the latest payment.

### Receipts
- A receipt is issued on the first run that sees its gift stand, so one letter can cover several receipts.
- Gifts share a receipt only if they are close together, come in the same run, and have the same donor, name and
  calendar year. A replacement takes in no gifts but those of the receipt it cancels.
- A receipt is replaced when one of its gifts stops standing, or changes its amount, its date, its `donor_id` or its
  `name`. A new address replaces nothing.

### Statements
- A statement is no thanks or welcome.
- Its lines go by date and then `gift_id`, and each cites its gift's valid receipt as of the end of the run.
- Statements are numbered from S000001, in each run by year and then `donor_id`. Ids are compared as text.
- A statement is cancelled when its lines or its name would now be different, even if only in the receipt that a line
  cites. A new address, or a gift in another year, replaces nothing.
- A new statement replaces its donor's latest one for that year, even if that was cancelled earlier, and any of that
  year that this run cancelled and that had one of its gifts.

### Cancellation notices
- The holder's address is the one that the export now gives for their record, or the paper's if it gives none. Names and
  addresses are compared without their capitals, and a blank address matches none.
- A cancelled paper can bring three kinds of notice:
  1. The holder gets one at their address, unless a replacement goes to their `donor_id`, or to their name at that address.
  2. A copy of that one goes to the paper's address, if it has one and that differs.
  3. If replacements spare the first, but the paper was mailed to an address and none of them is mailed there for its
     `donor_id` or in its name, one notice goes to the name and address on the paper.
- A receipt's notice names all its replacements, and the third kind doesn't say that the giver changed. A statement's
  gives its number and year, and no other donor or statement.

### Letters
- A bounce takes back no letter or memorial notice.
- A call counts as a new donor's welcome. So does a welcome for a gift that later bounces.
- Time away is counted from the donor's latest earlier gift that stands, or from the latest date that a letter thanked
  them for, if that's later. A call sheet's "given before" is always a gift that stands.
- Within a run, linked records' history goes by the date of each letter's first gift, and the lower number breaks a tie.
  The order of the letters still goes by `donor_id`.

### Merges and memorials
- A gift of any date or status links two records by moving, even one that left the export in between. A merge
  can't be seen if none of the old record's gifts is still in the export.
- A family is told of a gift once. If the honoree, or the family's name or address, is corrected in more than its
  capitals, they're told again.
- A donor who is anonymous for good stays so, even if the lost mark comes back and is corrected then.

### No mail
- A `no_mail` mark counts on a row of any date or status. It's read on the day that a page is written, and isn't
  remembered once its row has gone. Adding or removing one replaces nothing.
- If replacements spare the notice for a mailed paper, and all of those would be kept, they're mailed instead. A
  replacement in a later run is kept as usual, since the holder has been told by then.
- A paper counts as mailed unless it was written to keep/, even if it had no address.

### The summary
- New statements follow the memorial notices, and then come the notices of cancelled ones, each in order of number. A
  cancellation notice's copy is listed just after it.
- A call sheet or a kept page isn't mailed, so it's never marked "(no address)".
- When a gift that an earlier run thanked goes on a replacement, it's compared with the cancelled receipt. It gets a
  "Check the thanks" line if both its `donor_id` and its name (capitals aside) have changed, or its own amount has gone
  from under `call_from` to at least that. Those lines come just after the documents', in the order of the new receipts
  and their gifts.

### Runs and the office
- A dry or refused run remembers nothing, and opens no year.
- `--statements` may be repeated, and its year has to be over even if it's open already.
- A run's year and date are checked before its export is read.
- A ledger that's missing, damaged or older than the last mail stops the run. That mail is the latest in the outbox, or
  the one that last-batch.txt names, so restoring a whole old office isn't noticed.
- A folder in the outbox counts as mail only if its name is a number and it has a summary.txt.
