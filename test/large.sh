#!/bin/sh
# Runs a large company's month through the built program: 5,000 rules, 300 teams, 50 commitments,
# and platforms that all use each other. Set BILL_LINES or PLATFORMS to try other sizes.
set -eu
lines=${BILL_LINES:-1000000}
platforms=${PLATFORMS:-30}

awk -v platforms="$platforms" 'BEGIN {
  print "rule,owner,account,tags"
  for (i = 0; i < 5000; i++) {
    owner = i < platforms ? "platform" i : "team" i % 300
    printf "rule%d,%s,prod,env=live;app=app%d\n", i, owner, i
  }
  print "rival,team0,prod,env=live;tier=app4999"
}' > owners.csv

# Each costs 100.00 an hour.
awk 'BEGIN {
  print "commitment,buyer,start,end,price,units_per_hour"
  for (i = 0; i < 50; i++) printf "plan%d,platform%d,2026-06-01,2027-06-01,876000,5000\n", i, i % 3
}' > commitments.csv

awk -v platforms="$platforms" 'BEGIN {
  srand(1)
  print "platform,user,amount"
  for (p = 0; p < platforms; p++) {
    for (q = 0; q < platforms; q++) printf "platform%d,platform%d,%.3f\n", p, q, rand() * 1e6
    for (t = 0; t < 300; t++) printf "platform%d,team%d,%.3f\n", p, t, rand() * 1e5
  }
}' > usage.csv

# Each line costs 0.012345, and has a resource of its own.
awk -v lines="$lines" 'BEGIN {
  print "start,end,account,service,resource,tags,cost,commitment,covered_units"
  for (i = 0; i < lines; i++) {
    hour = sprintf("2026-12-%02dT%02d", 1 + i % 31, i % 24)
    covered = i % 3 == 0 ? "plan" i % 50 ",0.25" : ","
    printf "%s:00:00Z,%s:59:59Z,prod,vm,vm-%d,env=live;app=app%d;tier=app%d,0.0123450000,%s\n",
      hour, hour, i, i % 5100, i % 5100, covered
  }
}' > bill.csv

"$PROGRAM" bill.csv --month 2026-12 --owners owners.csv --commitments commitments.csv \
  --usage usage.csv --show csv > totals.csv 2> warnings
[ ! -s warnings ]
grep -q 'rule4999.*rival' totals.csv

found=$(tr -d '".' < totals.csv | awk -F, 'NR > 1 { cents += $5 } END { printf "%.0f", cents }')
expected=$(((lines * 12345 + 5000) / 10000 + 50 * 744 * 10000))
[ "$found" = "$expected" ] || { echo "the totals come to $found cents, not $expected"; exit 1; }

# The listed lines come to the unassigned direct cost, but for a few cents of each commitment.
"$PROGRAM" bill.csv --month 2026-12 --owners owners.csv --commitments commitments.csv \
  --show unassigned > list.csv
listed=$(tr -d '"' < list.csv | awk -F, 'NR > 1 { sum += $6 + $7 } END { printf "%.0f", sum * 100 }')
direct=$(tr -d '".' < totals.csv | awk -F, '$1 == "" { cents += $2 } END { printf "%.0f", cents }')
gap=$((listed - direct))
[ "${gap#-}" -le 150 ] || { echo "the list comes to $listed cents, not $direct"; exit 1; }

# With one team as the overhead, it has no row, and the total and the others' direct costs stay.
"$PROGRAM" bill.csv --month 2026-12 --owners owners.csv --commitments commitments.csv \
  --usage usage.csv --overhead team7 --show csv > with-overhead.csv
found=$(tr -d '".' < with-overhead.csv | awk -F, 'NR > 1 { cents += $5 } END { printf "%.0f", cents }')
[ "$found" = "$expected" ] || { echo "with an overhead it's $found cents, not $expected"; exit 1; }
grep -v '^team7,' totals.csv | cut -d, -f1,2 | sort > others.csv
cut -d, -f1,2 with-overhead.csv | sort | cmp others.csv -

# The same lines as a FOCUS export in eight parts, with the commitments paid for monthly.
awk -F, 'NR == 1 {
  for (i = 0; i < 8; i++) {
    print "ChargePeriodStart,ChargePeriodEnd,SubAccountId,ServiceName,ResourceId,Tags," \
      "BilledCost,BillingCurrency,ChargeCategory,ChargeFrequency,CommitmentDiscountId," \
      "CommitmentDiscountStatus,CommitmentDiscountQuantity" > ("part" i ".csv")
  }
  for (i = 0; i < 50; i++) {
    plan = "2026-12-01 00:00:00,2027-01-01T00:00Z,prod,plans,NULL,NULL"
    print plan ",74400,USD,Purchase,Recurring,plan" i ",NULL,NULL" > "part0.csv"
    print plan ",0,USD,Usage,Usage-Based,plan" i ",Unused,1000" > "part7.csv"
  }
  next
} {
  gsub(/=/, "\"\":\"\"", $6)
  gsub(/;/, "\"\",\"\"", $6)
  covered = $8 == "" ? "NULL,NULL,NULL" : $8 ",Used," $9
  printf "%s,%s,%s,%s,%s,\"{\"\"%s\"\"}\",%s,USD,Usage,Usage-Based,%s\n",
    $1, $2, $3, $4, $5, $6, $7, covered > ("part" NR % 8 ".csv")
}' bill.csv
awk '{ print $0 (NR == 1 ? ",upfront" : ",0") }' commitments.csv > monthly.csv

"$PROGRAM" part?.csv --month 2026-12 --owners owners.csv --commitments monthly.csv \
  --usage usage.csv --show csv > from-parts.csv 2> warnings
[ ! -s warnings ]
cmp totals.csv from-parts.csv

# In another month, and given twice, every line is left out, and the warnings say so.
"$PROGRAM" bill.csv ./bill.csv --month 2026-11 --owners owners.csv --show csv > none.csv 2> warnings
grep -q '\./bill.csv begins with the same line as bill.csv' warnings
cents=$(((2 * lines * 12345 + 5000) / 10000))
tr -d ',.' < warnings | grep -q "left out $((2 * lines)) lines of other months costing $cents\$"
