#!/bin/sh
# Runs README.md's examples with the built program, $PROGRAM. Their commands are indented, and what
# they print is fenced. mend.sh runs the rest.
set -e
. "$(dirname "$0")/helpers.sh"

sed '/^### Mending/,$d' "$(dirname "$0")/../README.md" > examples
sed -n 's/^    //p' examples > commands
sed -n '/^```/,/^```/{/^```/!p;}' examples > shown
mkdir tmp
ln -s "$PROGRAM" tmp/main

# Only the last example refuses lines.
exits_with 1 sh -c 'sh commands 2>&1' > printed
diff shown printed
