#!/bin/sh
# Follows the README's example with the built program, $PROGRAM. It runs in an empty folder.
set -eu
example="$(dirname "$0")/../example"

"$PROGRAM" --office desk init "Harbor Shelter" --appeal-start 2026-11-01
"$PROGRAM" --office desk run "$example/december-02.csv" --today 2026-12-02
"$PROGRAM" --office desk run "$example/december-08.csv" --today 2026-12-08

diff - desk/outbox/0002/summary.txt <<'END'
receipt-000004.txt: Ann Lee, $25.00, replaces 000001
receipt-000005.txt: Ann Lee, $50.00
thanks-000001-welcome.txt: Ann Lee, $75.00
thanks-000002-welcome-back.txt: Bob Diaz, $60.00
thanks-000003-call.txt: Cat Ito, $2,500.00
Counted only as history: 1 gift from before the appeal
END
grep -qF 'Phone 555-0101' desk/outbox/0002/thanks-000003-call.txt

# Mail that has been posted can be cleared away, and isn't written again.
rm -r desk/outbox
"$PROGRAM" --office desk run "$example/december-08.csv" --today 2026-12-09 | grep -qx 'Nothing to send'
