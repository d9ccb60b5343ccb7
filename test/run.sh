#!/bin/sh
# Runs the built program, $PROGRAM, in an empty folder.
set -eu

printf 'gift_id,date,amount,status,donor_id,name\ng1,2026-12-01,10,paid,d1,Ann\n' > gifts.csv
"$PROGRAM" --office desk init "Harbor Shelter"
"$PROGRAM" --office desk run gifts.csv --today 2026-12-01
grep -qF '$10.00' desk/outbox/0001/receipt-000001.txt
