#!/bin/sh
# Mends refused lines with the built program, $PROGRAM, by the very commands that README.md shows.
set -e
. "$(dirname "$0")/helpers.sh"

if ! command -v jq > /dev/null; then
  echo "README.md's commands need jq" > "$SKIP_FILE"
  exit 0
fi

sed -n '/^To mend the lines/,/^## /s/^    //p' "$(dirname "$0")/../README.md" > recipe
mkdir tmp
ln -s "$PROGRAM" tmp/main
export EDITOR=true

build() { "$PROGRAM" build "$@" --store visits.jsonl --state visits.state --refused refused.jsonl; }

# Some of these views are late, and some are sent twice. The first hour is fed in twice too.
"$PROGRAM" generate --shoppers 10000 --max-delay 12m | awk '{ print } NR % 50 == 0 { print }' > views
split -n l/2 views hour_
exits_with 1 build hour_aa
exits_with 1 build hour_aa

# Moving the lines away twice loses none.
sort refused.jsonl > before
grep '^flock' recipe > move
sh move || true
sh move || true
cat mend.jsonl refused.jsonl | sort | cmp - before

exits_with 1 sh recipe
rm mend.jsonl

# The next round has lines that the last one has mended already, and a store with another name.
exits_with 1 build hour_aa
exits_with 1 build hour_ab
sleep 1
exits_with 1 sh recipe

# Every view is then in exactly one visit of one store.
exits_with 0 build --finish < /dev/null
jq .id views | sort -u > sent
find visits.jsonl mended* -type f -exec jq '.views[]' {} + | sort | cmp - sent
