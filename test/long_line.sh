#!/bin/sh
# Gives the built program, $PROGRAM, lines at and far over the limit, from real files and pipes.
set -e
. "$(dirname "$0")/helpers.sh"

# Prints a view with this id, padded with spaces to this many bytes, and a newline.
padded_view() { printf "%-$2s\n" "$(view "$1" a 10:00)"; }

# Prints four lines, of which the third has this many bytes.
four_lines() {
  padded_view 1 100
  padded_view 2 1048576
  head -c "$1" /dev/zero
  echo
  padded_view 4 100
}

# Runs the worker with these arguments, and checks that it refuses line 3 alone.
refuses_line_3() {
  rm -f store
  exits_with 1 "$PROGRAM" build --store store "$@"
  cmp - log <<'END'
visits: line 3 refused: the line is too long (over 1,048,576 bytes)
visits: accepted_views=3 refused_lines=1 stored_visits=1
END
  grep -q '"views":\["1","2","4"\]' store
}

for size in 1048577 20000000; do
  four_lines "$size" > views
  refuses_line_3 views
  refuses_line_3 < views
  four_lines "$size" | refuses_line_3
done

four_lines 1500000000 | refuses_line_3
