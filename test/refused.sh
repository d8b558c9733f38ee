#!/bin/sh
# Has the built program, $PROGRAM, keep its refused lines, with real files, pipes and locks.
set -e
. "$(dirname "$0")/helpers.sh"

# Many of these views are late, and the option changes nothing but its own file.
"$PROGRAM" generate --shoppers 100000 --max-delay 15m > views
exits_with 1 "$PROGRAM" build views --store plain
mv log plain_log
exits_with 1 "$PROGRAM" build views --store store --refused bad
cmp plain store
cmp plain_log log
awk 'NR == FNR { if ($2 == "line") refused[$3] = 1; next } FNR in refused' log views | cmp - bad

# A file that's fed in again may take its own refused lines, and the run still ends.
sed 's/^/x/' bad > own
cat own own > twice
cp own redirected
exits_with 1 "$PROGRAM" build own --store own_store --refused own
exits_with 1 "$PROGRAM" build --store own_store --refused redirected < redirected
cmp twice own
cmp twice redirected

# Runs that share a file keep each line whole, though it's far over the limit.
long_line() {
  repeated "$1" "$2"
  echo
}

for letter in a b c; do
  long_line "$letter" 20000000 | "$PROGRAM" build --store "$letter" --refused shared 2> /dev/null &
done
wait
[ "$(tr -s abc < shared | sort | tr '\n' ' ')" = "a b c " ]
[ "$(wc -c < shared)" = 60000003 ]

long_line a 300000000 | exits_with 1 "$PROGRAM" build --store empty --refused long
long_line a 300000000 | cmp - long

# A last line that's cut off doesn't keep another run out while the store is slow.
seq 14000 | sed "s|.*|$(view '&' '&' 10:00)|" > cut
view z z 12:00 >> cut
printf '{"id":"cut' >> cut
"$PROGRAM" build cut --store slow --refused cut_off --store-delay 7s 2> /dev/null &
worker=$!
trap 'kill -KILL "$worker"' EXIT
await [ -s cut_off ]
exits_with 0 "$PROGRAM" build /dev/null --store quick --refused cut_off
echo '{"id":"cut' | cmp - cut_off
kill -KILL "$worker"
trap - EXIT

# A link doesn't hide that the file is the store.
ln store hard_link
exits_with 2 "$PROGRAM" build views --store store --refused hard_link
ln -s other link
exits_with 2 "$PROGRAM" build views --store other --refused link
[ ! -e other ]
