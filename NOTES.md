# Notes

## Rules that must always hold
1. Every standing gift is on exactly one valid receipt, to the cent, made out to its donor. Nothing
   else is on a valid receipt.
2. A replacement names the receipt that it cancels. No receipt is ever altered, and no number is
   skipped or used twice.
3. A family is never told how much was given, or the name of an anonymous donor. No merge, whole or
   partial, reveals one.
4. Nobody is welcomed twice. No merge, whole or partial, brings another welcome.
5. Every standing gift is thanked once: none is forgotten or thanked twice, and running again sends
   nothing again.
6. A crash, or two runs at once, never loses a letter, a receipt or a statement, and never writes one twice.
7. A gift that a real run has seen pending is on exactly one valid receipt whenever it stands.
8. Whoever holds a cancelled receipt is told, by a notice in their name, or by a replacement to their
   own record or to their name and address. A housemate's replacement is no word to the holder.
   A kept page tells nobody, and nobody holds a kept receipt.
   When a mailed receipt is cancelled, a page that says so is mailed to the address on it, if it had one.
9. After every run, each standing gift of an open year is on exactly one valid statement, its donor's, to
   the cent. A valid statement lists nothing else, and cites only valid receipts.
10. No statement is ever altered, no statement number is skipped or used twice, and running again sends no
    statement again.
11. Whoever holds a cancelled statement is told, as in rule 8.
12. A `no_mail` mark never costs a gift its receipt or its statement, and changes no number.
13. A donor who wants no mail is never mailed a thank-you or a welcome.
14. One donor's mark never holds back anyone else's mail.

## Other rules
- A receipt is issued on the first run that sees its gift stand, and only the thank-you waits. So one
  letter can cover several receipts.
- A receipt is replaced when one of its gifts stops standing, or changes its amount, its date, its
  `donor_id` or its `name`. A new address replaces nothing.
- Gifts share a receipt only if they are close together, come in the same run, and have the same
  donor, name and calendar year. A replacement takes in no gifts but those of the receipt it cancels.
- A payment that clears after bouncing gets a receipt that names its cancelled one.
- The holder of a cancelled receipt gets a notice, unless a replacement goes to the same `donor_id`, or to
  the same name at the same address, capitals aside. A blank address matches none. The holder's address is
  the one that the export now gives for their record, or the receipt's if it gives none.
- If a notice's address differs from the receipt's in more than capitals, and neither is blank, the same
  notice also goes to the receipt's address, as cancelled-000001-copy.txt. It's listed just after the first.
- If replacements spare the notice for a mailed receipt that had an address, and none is mailed there for its
  `donor_id` or in its name, capitals aside, one notice is written after all. It goes to the name and address on
  the receipt, has no copy, and is mailed whatever is marked. It names all the replacements, and doesn't say that
  the giver changed.
- A gift that has had a receipt stays in the appeal, even if it's later dated before `appeal_start`.
- A pending gift is in the appeal whatever its date, and stays there once a real run has seen it pending.
  It isn't counted as history, and its mail gives its own date. A dry or refused run remembers nothing.
- A correction or a merge brings no second thank-you, and a bounce takes back no letter or notice.
- When a gift that an earlier run thanked goes on a replacement, it's compared with the cancelled receipt.
  If both its `donor_id` and its name (capitals aside) have changed, or its own amount has gone from under
  `call_from` to at least that, the summary gets one "Check the thanks" line, on that run only. Those lines
  come just after the documents', in the order of the new receipts and their gifts.
- A call counts as a new donor's welcome. So does a welcome for a gift that later bounces.
- Time away is counted from the donor's latest earlier gift that stands, or from the latest date that a
  letter thanked them for, if that's later. A call sheet's "given before" is always a gift that stands.
- A merge is a gift whose `donor_id` has changed. It can't be seen if none of the old record's gifts is
  still in the export.
- Once a real run sees a merge, its two records are linked for good, both ways and through further links.
  That goes for a gift of any date or status, even one that left the export in between.
- Linked records share one history for welcomes, time away and call sheets. Within a run it goes by the date
  of each letter's first gift, so the earliest gets the welcome, and the lower number breaks a tie. Addresses,
  `no_mail`, which gifts share a page and the order of the letters still go by `donor_id`.
- Mail goes to the address on the donor's latest payment that has one, even if it bounced or was
  refunded. A receipt is made out to the name on its own gifts, and a letter to the name on the latest
  payment. With no address, it's still written.
- The summary line of a receipt, statement, cancellation, letter or memorial notice that has no address ends
  with "(no address)". A call sheet or a kept page isn't mailed, so it's never marked.
- A family is told of a gift once. If the honoree, or the family's name or address, is corrected in
  more than its capitals, they're told again. Those three are printed just as they were typed.
- Anonymity is a wish about the donor, so one with any row marked anonymous is named in no memorial notice.
  While any linked record is anonymous, all are.
- An anonymous mark is corrected only by a blank or no in that gift's own `anonymous` cell, in a run where its
  `donor_id` is unchanged. If its row leaves, a merge blanks it or an export has no such column, its donor is
  anonymous for good, even if the mark comes back and is corrected then.
- An amount with three places, such as 2.500, is refused, since its point may mark thousands.
- One bad row refuses the whole export, as does a paid gift that's dated after today.
- An export that has lost a gift on a valid receipt or statement is taken to be cut off or out of date, and is
  refused until the user says that the gift is void. Any other gift may leave the export.
- A folder in the outbox counts as mail only if its name is a number and it has a summary.txt.
- The export is believed. An older one that lists the same gifts undoes the corrections made since.
- A ledger that's missing, damaged or older than the last mail stops the run. That mail is the latest
  in the outbox, or the one that last-batch.txt names, so restoring a whole old office isn't noticed.
- `--statements YEAR` needs a four-digit year before today's, even if it's open already. Otherwise the run exits
  with 2 and changes nothing, so it doesn't finish an interrupted run either. The option may be repeated.
- A run, dry or real, that's dated before the latest day on which a receipt or statement was issued or cancelled
  is refused in the same way, before its export is read. `--allow-earlier-date` lets just that run through.
- A dry or refused run opens no year.
- A statement is no thanks or welcome, and a gift from before the appeal still gets no receipt or letter.
- A statement's lines go by date and then `gift_id`, and each cites its gift's valid receipt as of the end of
  the run, if it has one. It's made out to the name on its last line, at the donor's usual address.
- Statements are numbered from S000001, in each run by year and then `donor_id`. Ids are compared as text.
- A statement is cancelled when its lines or its name would now be different, even if only in the receipt
  that a line cites. A new address, or a gift in another year, replaces nothing.
- A new statement replaces its donor's latest one for that year, even if that was cancelled earlier, and any
  of that year that this run cancelled and that had one of its gifts.
- A cancelled statement's notice has the same rules as a receipt's for its address, its copy, and when a
  replacement spares it. It gives the statement's number and year, and no other donor or statement.
- In the summary, new statements follow the memorial notices, and then come the notices of cancelled ones,
  each in order of number.
- A donor wants no mail while any row with their `donor_id` in today's export is marked `no_mail`, whatever
  its date or status. Unlike anonymity, the wish isn't remembered once that row has gone.
- Their receipts, statements and letters are kept: written as usual, but in the batch's keep/ folder. Call
  sheets and memorial notices never are. The mark is read on the day that a page is written.
- The notice for a kept receipt or statement, and its copy, are always kept, even if the record has gone or its
  mark is off.
- A kept page counts as done. Adding or removing a mark sends nothing again, and replaces nothing.
- When a receipt or statement that wasn't kept is cancelled, its notice and the copy are mailed in spite of any
  mark. If replacements spare the notice, and all of those would be kept, they're mailed instead. A replacement
  in a later run is kept as usual, since the holder has been told by then.
- A receipt or statement counts as mailed unless it was written to keep/, even if it had no address, or the
  staff pulled it out by hand.
