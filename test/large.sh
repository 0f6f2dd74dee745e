#!/bin/sh
# Runs the built program, $PROGRAM, on far more than any real board needs.
set -eu
. "$(dirname "$0")/expect.sh"

# 20,000 positions, on a panel of 50 boards, in two variants.
awk 'BEGIN {
  print "part,quantity,positions"
  for (i = 0; i < 2000; i++) printf "P%d,10,R%d-R%d\n", i, i * 10 + 1, i * 10 + 10
}' > parts.csv
awk 'BEGIN {
  print "position,x,y,units,rotation"
  for (i = 1; i <= 20000; i++) printf "R%d,%d,%d,mil,90\n", i, i % 200 * 50, int(i / 200) * 50
}' > placements.csv
awk 'BEGIN {
  print "board,x,y,units,rotation"
  for (i = 1; i <= 50; i++) printf "%d,%d,0,mm,0\n", i, i * 300
}' > panel.csv
printf 'variant,positions,part\nfull,,\nlite,R1-R5000,DNP\n' > variants.csv

expect_exit 0 "$PROGRAM" parts.csv placements.csv --variants variants.csv --panel panel.csv \
  --out panel
expect_lines panel/full.inspection.csv 1000001
expect_lines panel/disagreements.csv 1
[ "$(grep -c ,empty, panel/lite.inspection.csv)" -eq 250000 ]
[ "$(tail -n 1 panel/lite.inspection.csv)" = 50,R20000,present,P1999,15000,127,90,top ]

# A design tool's export of those placements gives the same list.
cut -d , -f 1-3,5 placements.csv | sed '1s/.*/Ref,Center-X(mil),Center-Y(mil),Rot/' > exported.csv
expect_exit 0 "$PROGRAM" parts.csv exported.csv --units mil --panel panel.csv --out exported
cmp exported/base.inspection.csv panel/full.inspection.csv

# The same with every second board face down, on a panel that's too low for R20000.
awk '{ print $0 "," (NR == 1 ? "side" : NR % 2 ? "bottom" : "top") }' panel.csv > flipped.csv
expect_exit 1 "$PROGRAM" parts.csv placements.csv --panel flipped.csv --size 15010x126mm \
  --flip left-right --out sides
expect_lines sides/base.top.inspection.csv 500001
expect_lines sides/base.bottom.inspection.csv 500001
expect_lines sides/disagreements.csv 2
[ "$(tail -n 1 sides/base.bottom.inspection.csv)" = 50,R20000,present,P1999,10,127,90,bottom ]

# The longest range, nearly all of which has no placement.
printf 'part,quantity,positions\n10k,1000000,R1-R1000000\n' > parts.csv
expect_exit 1 "$PROGRAM" parts.csv placements.csv --out range
expect_lines range/base.inspection.csv 20001
expect_lines range/disagreements.csv 980001

# Takes the file and line that go over the limit, and then the command's arguments.
expect_too_many() {
  message="boardcheck: $1: the file names over 1,000,000 positions, counting repeats"
  shift
  expect_exit 2 "$PROGRAM" "$@" --out refused
  [ "$(cat err)" = "$message" ] || { echo "expected '$message', but got: $(cat err)"; exit 1; }
  [ ! -s out ]
  [ ! -e refused ]
}

# A file may name a million positions in all, and a repeat counts.
printf 'position,x,y,units,rotation\nR1,1,1,mm,0\nR2,2,1,mm,0\n' > placements.csv
printf 'part,quantity,positions\n10k,600000,R1-R600000\n1u,400000,C1-C400000\n10k,1,R1\n' > over.csv
expect_too_many over.csv:4 over.csv placements.csv

# The variants share one limit, which is apart from the parts list's.
printf 'part,quantity,positions\n10k,2,R1-R2\n' > parts.csv
printf 'variant,positions,part\na,R1-R500000,1k\nb,R1-R500000,DNP\nc,,\nc,R1,1k\n' > over.csv
expect_too_many over.csv:5 parts.csv placements.csv --variants over.csv

# Five ranges of a million in one cell.
printf 'part,quantity,positions\n10k,1,%s\n' "$(printf '%s1-1000000 ' A B C D E)" > over.csv
expect_too_many over.csv:2 over.csv placements.csv

# A million footprints share one spot. Half are fitted, and the placement file omits them all.
printf 'part,quantity,positions\n10k,500000,R1-500000\nDNP,500000,R500001-1000000\n' > parts.csv
awk 'BEGIN {
  print "position,x,y,units,rotation,dnp"
  for (i = 1; i <= 1000000; i++) printf "R%d,0,0,mm,0,yes\n", i
}' > placements.csv
expect_exit 1 "$PROGRAM" parts.csv placements.csv --out crowded
expect_lines crowded/base.inspection.csv 500001
[ "$(grep -c ,spot_filled, crowded/disagreements.csv)" -eq 500000 ]
[ "$(grep -c ,omitted_in_placements, crowded/disagreements.csv)" -eq 500000 ]
