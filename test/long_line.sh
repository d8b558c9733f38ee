#!/bin/sh
# Gives the built program, $PROGRAM, lines at and far over the limit, from real files and pipes.
set -e

# Prints a view with this id, padded with spaces to this many bytes, and a newline.
view() { printf "%-$2s\n" '{"id":"'"$1"'","device":"a","at":"2024-05-01T10:00:00Z","page":"/"}'; }

# Prints four lines, of which the third has this many bytes.
four_lines() {
  view 1 100
  view 2 1048576
  head -c "$1" /dev/zero
  echo
  view 4 100
}

# Runs the worker with these arguments, and checks that it refuses line 3 alone.
refuses_line_3() {
  rm -f store
  code=0
  "$PROGRAM" build --store store "$@" 2> log || code=$?
  [ "$code" = 1 ]
  cmp - log <<'END'
visits: line 3 refused: the line is too long (over 1,048,576 bytes)
visits: accepted_views=3 refused_lines=1 stored_visits=1
END
  grep -q '"views":\["1","2","4"\]' store
}

for size in 1048577 20000000; do
  four_lines "$size" > views
  refuses_line_3 views
  refuses_line_3 < views
  four_lines "$size" | refuses_line_3
done

four_lines 1500000000 | refuses_line_3
