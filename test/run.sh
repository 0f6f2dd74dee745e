#!/bin/sh
# Tests the output and exit codes of the built program, $PROGRAM. It runs in an empty folder.
set -eu
. "$(dirname "$0")/expect.sh"

printf 'part,quantity,positions\n10k,2,R1-R2\n' > parts.csv
printf 'position,x,y,units,rotation\nR1,1,2,mm,0\nR2,100,0,mil,90\n' > placements.csv
expect_exit 0 "$PROGRAM" parts.csv placements.csv --out results
expect_text results/base.inspection.csv '1,R2,present,10k,2.54,0,90,top'

# A folder may end in /., even if it's new or is reached through a link.
ln -s results link
for folder in new/. ./. "$PWD/results/." link/.; do
  rm -f results/base.inspection.csv
  expect_exit 0 "$PROGRAM" parts.csv placements.csv --out "$folder"
  expect_text "$folder/base.inspection.csv" '1,R2,present,10k,2.54,0,90,top'
done

expect_exit 2 "$PROGRAM" missing placements.csv --out results
expect_text err 'no such file or folder'

expect_exit 0 "$PROGRAM" --help
expect_text out usage

# A summary that can't be printed doesn't change the exit code, since the results were saved.
expect_exit 0 sh -c '"$PROGRAM" parts.csv placements.csv --out results >&-'
expect_text err "the summary couldn't be printed"

# The same goes for a pipe whose reader has left, which needs no message.
printf 'part,quantity,positions\n10k,2,R1-R2\n22k,1,R2\n' > clash.csv
mkfifo pipe
expect_exit 3 sh -c 'exec 3<> pipe 4> pipe 3<&-; "$PROGRAM" clash.csv placements.csv -o results >&4'
[ ! -s err ]

# Ignored columns that can't be named change neither the summary nor the exit code.
printf 'part,quantity,positions,note\n10k,2,R1-R2,\n' > noted.csv
for redirect in '2>&-' '2< noted.csv' '3<> pipe 2> pipe 3<&-'; do
  expect_exit 0 sh -c "exec $redirect; \"\$PROGRAM\" noted.csv placements.csv -o results"
  expect_text out 'base: 2 checks on 1 board'
done
