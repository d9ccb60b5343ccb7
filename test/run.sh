#!/bin/sh
# Runs the example appeal in a named office whose outbox is cleared midway. It starts in an empty
# folder, with the built program in $PROGRAM.
set -eu
example="$(dirname "$0")/../example"

"$PROGRAM" --office desk init "Harbor Shelter" --appeal-start 2026-11-01
"$PROGRAM" --office desk run "$example/december-02.csv" --today 2026-12-02
"$PROGRAM" --office desk run "$example/december-08.csv" --today 2026-12-08

diff - desk/outbox/0002/summary.txt <<'END'
receipt-000004.txt: Ann Lee, $25.00, replaces 000001
receipt-000005.txt: Ann Lee, $50.00
thanks-000001-welcome.txt: Ann Lee, $75.00
thanks-000002-welcome-back.txt: Bob Diaz, $60.00
thanks-000003-call.txt: Cat Ito, $2,500.00
Counted only as history: 1 gift from before the appeal
END
grep -qF 'Phone 555-0101' desk/outbox/0002/thanks-000003-call.txt

# Mail that has been posted can be cleared away, and isn't written again.
rm -r desk/outbox
"$PROGRAM" --office desk run "$example/december-08.csv" --today 2026-12-09 | grep -qx 'Nothing to send'

"$PROGRAM" --office desk run "$example/december-08.csv" --today 2027-01-10 --statements 2026
grep -qx 'statement-S000001.txt: Ann Lee, 2026, $75.00' desk/outbox/0003/summary.txt
"$PROGRAM" --office desk statements | grep -qx 'S000002,2026,2027-01-10,d2,Bob Diaz,g4,2026-12-02,60.00,000002,,'
