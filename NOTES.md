# Notes

## Open questions
- **Should a receipt wait for gifts that may follow?** The spec combines gifts made close together,
  but also wants every standing gift on a receipt. So a receipt is issued on the first run that sees
  its gift, and only the thank-you waits. One letter can cover several receipts.
- **How does a merge show in the export?** The spec gives no format. A merge is taken to be a gift
  whose `donor_id` has changed. That looks just like a gift that was entered under the wrong person,
  so in both cases the new donor takes on the old one's history, and may miss a welcome.
- **Is anonymity a wish about one gift, or about the donor?** The safer reading is used: a donor with
  any row marked anonymous is named in no memorial notice.
- **What does a gift that vanishes from the export mean?** The list only grows, so it's taken for a
  cut-off or out-of-date file, and the run is refused until the user says that the gift is void.

## Rules that must always hold
1. Every standing gift is on exactly one valid receipt, to the cent, made out to its donor. Nothing
   else is on a valid receipt.
2. A replacement names the receipt that it cancels. No receipt is ever altered, and no number is
   skipped or used twice.
3. A family is never told how much was given, or the name of an anonymous donor.
4. Nobody is welcomed twice, even when their records are merged.
5. Every standing gift is thanked once: none is forgotten, and running again sends nothing again.
6. A crash, or two runs at once, never loses a letter or a receipt, and never writes one twice.
