#!/bin/sh
# Runs the built program, $PROGRAM, on 100,000 shoppers with several lanes, delays and a signal.
set -e
. "$(dirname "$0")/helpers.sh"

# Prints the ids of the views in an input, or in a store, sorted.
input_ids() { cut -d'"' -f4 | LC_ALL=C sort; }
stored_ids() { sed 's/.*"views":\[//' | tr -d '"]}' | tr , '\n' | LC_ALL=C sort; }

"$PROGRAM" generate --shoppers 100000 --max-delay 0s | "$PROGRAM" build --store in_order --lanes 1
"$PROGRAM" generate --shoppers 100000 --max-delay 10m > views

# Every view is in exactly one visit.
input_ids < views > sent
stored_ids < in_order | cmp - sent

# Lanes, delays and a slow store don't change a byte.
for lanes in 1 3 64; do
  "$PROGRAM" build views --store "lanes_$lanes" --lanes "$lanes" --store-delay 20ms
  cmp in_order "lanes_$lanes"
done

# A signal while the store is holding everything up loses no accepted view.
"$PROGRAM" build views --store stopped --store-delay 1s 2> tally &
worker=$!
await [ -s stopped ]
kill -TERM "$worker"
exits_with 143 wait "$worker"
accepted=$(sed 's/.*accepted_views=\([0-9]*\).*/\1/' tally)
[ "$accepted" -lt "$(wc -l < views)" ]
head -n "$accepted" views | input_ids > sent
stored_ids < stopped | cmp - sent
