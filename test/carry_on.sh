#!/bin/sh
# Feeds the built program, $PROGRAM, 100,000 shoppers in 31 runs, some of which break.
set -e
. "$(dirname "$0")/helpers.sh"

"$PROGRAM" generate --shoppers 100000 > views
"$PROGRAM" build views --store whole
split -l $(($(wc -l < views) / 31 + 1)) views part_

store_size() { wc -c < store; }
has_grown() { [ "$(store_size)" != "$before" ]; }

# Kills a run on this input once it has added to the store. The pipe keeps it from ending first.
kill_run() {
  before=$(store_size)
  "$PROGRAM" build --store store --state held < pipe &
  worker=$!
  exec 3> pipe
  cat "$1" >&3
  await has_grown
  exits_with 3 "$PROGRAM" build "$1" --store other --state held
  exits_with 3 "$PROGRAM" build "$1" --store store --state other
  [ ! -e other ]
  kill -KILL "$worker"
  exits_with 137 wait "$worker"
  exec 3>&-
}

mkfifo pipe
: > store
number=0
for part in part_*; do
  if [ $((number % 7)) = 1 ]; then kill_run "$part"; fi
  exits_with 0 "$PROGRAM" build "$part" --store store --state held --lanes $((number % 5 + 1))
  if [ $((number % 7)) = 1 ]; then grep -q "the last run didn't count" log; fi

  # The state follows the open visits, while the store grows to over 30 MB.
  [ "$(wc -c < held)" -lt 2000000 ]
  number=$((number + 1))
done

# One file has two parts to play, by a redirection, a hard link and a link to what isn't there yet.
exits_with 2 "$PROGRAM" build --store store --state held --finish < held
ln held hard_link
exits_with 2 "$PROGRAM" build hard_link --store store --state held --finish
ln -s other link
exits_with 2 "$PROGRAM" build views --store link --state other
exits_with 2 "$PROGRAM" build views --store other --state link
[ ! -e other ]

exits_with 0 "$PROGRAM" build --store store --state held --finish < /dev/null
cmp whole store
