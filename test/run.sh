#!/bin/sh
# Tests the output and exit codes of the built program, $PROGRAM. It runs in an empty folder.
set -eu

# Runs a command, saves what it prints in the files out and err, and checks its exit code.
expect_exit() {
  expected_code=$1
  shift
  code=0
  "$@" > out 2> err || code=$?
  if [ "$code" != "$expected_code" ]; then
    echo "$*: expected exit code $expected_code, but got $code: $(cat err)"
    exit 1
  fi
}

expect_text() {
  grep -qF -- "$2" "$1" || { echo "expected '$2' in $1, but got: $(cat "$1")"; exit 1; }
}

printf 'section,pages,columns,depth\nNews,A1-A2,6,21\n' > sections.csv
printf 'id,advertiser,category,width,depth\n1,Ace Ford,cars,3,10\n' > ads.csv
printf 'slug,length,priority\nflood,20,1\n' > stories.csv
expect_exit 0 "$PROGRAM" sections.csv ads.csv stories.csv
expect_text out 'Page A2'

example=$(dirname "$0")/../example
expect_exit 1 "$PROGRAM" "$example/sections.csv" "$example/ads.csv" "$example/stories.csv"
expect_text out "It can't be kept apart from ad 102 (Ace Ford) on A2."
expect_text out 'Ads placed: 15 of 17'
expect_text out 'Stories placed: 23 of 24'

# The late change that README.md walks through.
expect_exit 1 "$PROGRAM" --save plan "$example/sections.csv" "$example/ads.csv" "$example/stories.csv"
{ cat "$example/ads.csv"; echo "118,Gus's Gym,gyms,2,5,Sports,,,"; } > late-ads.csv
sed 's/^flood,62,/flood,68,/' "$example/stories.csv" > late-stories.csv
expect_exit 1 "$PROGRAM" --from plan --lock A1,B3-B4 --save plan \
  "$example/sections.csv" late-ads.csv late-stories.csv
expect_text out 'Pages locked: 3 of 10'
expect_text out '36 in of 68, priority 1, see A2'
expect_text out '32 in of 68, priority 1, from A1'
sed -n '/^Page B2/,/^Page B3/p' out > b2
expect_text b2 'ad 118'

expect_exit 3 "$PROGRAM" --save nowhere/plan sections.csv ads.csv stories.csv
expect_text err "the plan wasn't saved"

expect_exit 3 sh -c '"$PROGRAM" sections.csv ads.csv stories.csv > /dev/full'
expect_text err 'the output is incomplete'

expect_exit 2 "$PROGRAM" sections.csv ads.csv missing
expect_text err 'no such file or folder'

expect_exit 0 "$PROGRAM" --help
expect_text out usage
