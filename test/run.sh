#!/bin/sh
# Runs the built program, $PROGRAM, in an empty folder.
set -e

echo '{"id":"1","device":"a","at":"2026-01-01T10:00:00Z","page":"/cart"}' |
  "$PROGRAM" build --store one
grep -qF '"step":"cart"' one
