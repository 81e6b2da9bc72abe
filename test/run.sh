#!/bin/sh
# Runs the built program, $PROGRAM, on real files and a real pipe.
set -eu

printf 'rule,owner,account\r\nprod,shop,prod\r\n' > owners.csv
printf '\357\273\277start,end,account,service,resource,tags,cost\r\n' > bill.csv
printf '2026-12-01,2026-12-02,prod,vm,,,12.50\r\n' >> bill.csv

"$PROGRAM" bill.csv --month 2026-12 --owners owners.csv > from-file
grep -q '^shop .* 12\.50$' from-file

cat bill.csv | "$PROGRAM" - --month 2026-12 --owners owners.csv > from-pipe
cmp from-file from-pipe

code=0
"$PROGRAM" missing.csv --month 2026-12 --owners owners.csv 2> error || code=$?
[ "$code" = 1 ]
grep -q 'no such file or folder' error
