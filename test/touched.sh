#!/bin/sh
# Has another program add to, move and empty the refused lines of the built program, $PROGRAM.
set -e
. "$(dirname "$0")/helpers.sh"

add() { echo note >> bad; echo note >> added; }
move() { mv bad "$(mktemp moved.XXXXXX)" 2> /dev/null || true; }
empty() { : > bad; }

# Builds from standard input, and checks that the run counts, with exit code 1. Whether or not it
# does, this makes the file `ended`.
build() (
  trap 'touch ended' EXIT
  exits_with 1 "$PROGRAM" build --store store --state held --refused bad
  "$PROGRAM" build --store store --state held --finish < /dev/null 2> /dev/null
)

"$PROGRAM" generate --shoppers 200000 --max-delay 11m > views
exits_with 1 "$PROGRAM" build views --store plain --refused plain_bad
sort plain_bad > expected

for action in add move empty; do
  mkdir "$action" "long_$action"

  # It acts all through the run.
  cd "$action"
  touch added moved.none
  build < ../views &
  while [ ! -e ended ]; do
    "$action"
    sleep 0.01
  done
  wait $!
  cmp store ../plain
  touch bad
  if [ "$action" != empty ]; then
    # A line that's caught while it's being added gets a second newline.
    cat bad moved.* | grep -v -e '^note$' -e '^$' | sort | cmp - ../expected
    grep '^note$' bad | cmp - added
  fi

  # It acts once, while a line of 2,000,000 bytes is still arriving.
  cd "../long_$action"
  touch added moved.none bad
  (
    repeated x 1500000
    while [ "$(wc -c < bad)" -lt 1500000 ] && [ ! -e ended ]; do sleep 0.05; done
    "$action"
    repeated y 500000
    echo
  ) | build
  if [ "$action" != empty ]; then repeated x 1500000; fi > expected
  (cat added; repeated y 500000; echo) >> expected
  cat moved.* bad | cmp - expected
  cd ..
done
