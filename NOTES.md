# Notes

## Open questions
None.

## Rules that must always hold
1. Every accepted view belongs to exactly one visit, and every refused line is reported.
2. Checkout steps count only in their proper order by event time.
3. For views within the allowed lateness, the visits come out the same whatever the number of lanes,
   and whatever order the views arrive in.
4. A view within the allowed lateness is never refused as late, and no visit is stored while such a
   view could still change it.
5. Two people who sign in never share a visit, even on one device.
6. A slow store slows the worker and loses nothing. If the store fails for good, the run says so.
7. A view that's more than a minute ahead of its `received` changes nothing in the store, wherever it
   comes in the input.
8. A line that's too long costs only that line, and is reported once. Memory doesn't grow with its
   length, and it makes no difference how the bytes are split on the way.

## Other rules that a user would notice
- A device stays signed in until it pauses for more than the gap, or until somebody else signs in on
  it, whose views from then on go to their own visit. There's no sign-out. After such a pause the
  device is anonymous again.
- A sign-in takes in all of its own device's anonymous run, but joins another device only if the
  person was signed in and active there within the gap of the sign-in, or later. So two visits of one
  person can overlap, or be less than the gap apart. If Ann views the cart on her phone at 10:00, and
  on a laptop views shipping at 10:10 and signs in to pay at 10:31, she has two visits and only the
  cart counts.
- A quiet stream finishes no visits. Only later views, the end of the input or a signal do.
- A store has to be new or empty, so that a replay can't count a view twice. Open visits live in
  memory, so after a crash, replay the input into a new store.
- A fast clock may take up to a minute from everybody's lateness. So with `--lateness` under 1m, it
  can get punctual views refused.
- A `received` that's neither a time nor null makes its line malformed. A view that's ahead of its
  `received` is reported as from the future even if it's also late or a repeat.
- Views at the same instant are ordered by id. Times are kept to the microsecond.
- A visit's id is that of its first view. Visits are stored in order of their ends, then of their
  ids, and then of their starts.
- Senders have to keep ids unique. The first view to arrive with an id wins, and the id is remembered
  only until that view's time is beyond the allowed lateness.
- An empty `id`, `device`, `page` or `user` makes a line malformed, but an empty `source` is direct.
  Blank lines, unknown fields and a byte-order mark at the start of a line are skipped.
- A line is reported as too long as soon as it passes the limit, without waiting for its end. That
  goes for a blank line too, and a byte-order mark counts toward the limit.
- Half of a surrogate pair, such as a lone `\ud83d`, makes a line malformed if it's in the `id`, the
  `device` or the `user`. In any other field it reads as U+FFFD.
- A query, a fragment or a final slash doesn't change which checkout step a page is.
- A file is read only as far as it went when it was opened. To follow one that grows, pipe it in.
- There may be 1 to 10,000 lanes.
- A write to the store holds up to 4,096 visits, and is tried 8 times, over about ten seconds.
  A crash can leave part of a line at the end of the store, and a power cut can leave zeros in place
  of anything that wasn't yet synced.
- A signal, or input that can't be read any further, finishes the open visits as they stand, and
  drops a line that had only partly arrived, unless it's already been refused as too long.
