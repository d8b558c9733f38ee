# Notes

## Rules that must always hold
1. Every accepted view belongs to exactly one visit, and every refused line is reported.
2. Checkout steps count only in their proper order by event time.
3. For views within the allowed lateness, the visits come out the same whatever the number of lanes,
   and whatever order the views arrive in. Such a view is never refused as late, and no visit is
   stored while one could still change it.
4. Two people who sign in never share a visit, even on one device.
5. A slow store slows the worker and loses nothing. If the store fails for good, the run says so.
   The limit is that lines which wait unread can't be dated, so live lines need `received` too.
6. A view that's more than a minute ahead of its `received` changes nothing in the store, wherever
   it comes in the input.
7. A line that's too long costs only that line, and is reported once. Memory doesn't grow with its
   length, and it makes no difference how the bytes are split on the way.
8. However the lines are divided among runs with `--state`, and whatever lanes each has, the store
   after `--finish` is byte for byte that of one run over all of them without `--state`.
9. A run with `--state` counts whole or not at all. After each that counts, every accepted view is
   either in exactly one stored visit or held. Neither a power cut nor recovering changes that, or
   what such a run had stored. Copies of a view that are dated within the gap of each other count at
   most once, however often they're fed in, but a later copy may count again.
10. A run that's refused reads no input, and leaves the state and the store as they were.
11. After a run with `--refused` that exits with 0 or 1, that file and any that it was moved to have
    gained just the refused lines, once each, as they came and in order. What it held stays, and so
    does what others add. An addition or a move may split a line that's too long and still arriving,
    but that loses no byte. While the file can be written, neither the option nor another program
    that adds to, moves or empties the file changes the store, the reports, the tally or the exit
    code. If it can't be written, as when another run keeps it locked, the run says so and doesn't
    count.

## Other rules that a user would notice

### Lines and views
- An empty `id`, `device`, `page` or `user` makes a line malformed. Blank lines, unknown fields and
  a byte-order mark at the start of a line are skipped.
- Half of a surrogate pair, such as a lone `\ud83d`, makes a line malformed if it's in the `id`, the
  `device` or the `user`. In any other field it reads as U+FFFD.
- A line's length counts a carriage return and a byte-order mark, but not the newline. Even a blank
  line is reported as too long as soon as it passes the limit, without waiting for its end.
- A line is dated when its last byte is read, even a last line that has no newline.
- `received` is written as `at` is, or is null, and anything else makes its line malformed. It
  doesn't order views, decide lateness or appear in the store.
- Of several reasons to refuse a view, being from the future comes first, then being late.
- Senders have to keep ids unique. The first view to be accepted with an id wins, and a refused copy
  doesn't prolong how long that id is remembered, even across runs. If an older state holds an id
  twice, both views count, and the id is remembered for as long as the later one is.
- A file is read only as far as it went when it was opened. To follow one that grows, pipe it in.
- A signal, or input that can't be read any further, drops a line that had only partly arrived,
  unless it's already been refused as too long.

### Visits
- A device stays signed in until it pauses for more than the gap, or until somebody else signs in on
  it, whose views from then on go to their own visit. There's no sign-out.
- A sign-in takes in all of its own device's anonymous run, but joins another device only if the
  person was signed in and active there within the gap of the sign-in, or later. So two visits of
  one person can overlap, or be less than the gap apart. If Ann views the cart on her phone at
  10:00, and on a laptop views shipping at 10:10 and signs in to pay at 10:31, she has two visits
  and only the cart counts.
- A checkout step counts if it's viewed no earlier than the step before it counted. A query, a
  fragment or a final slash doesn't change which step a page is.
- Views at the same instant are ordered by id. Times are kept to the microsecond. An empty `source`
  is direct.
- A visit is stored once its end plus the gap is more than the lateness behind the newest accepted
  view, so a quiet stream finishes none. Visits are stored in order of their ends, then of their
  ids, and then of their starts.

### Runs, the store and the state
- There may be 1 to 10,000 lanes. `--lanes`, `--store-delay` and `--refused` may change between
  runs.
- Of several reasons to refuse a run, it gives the first of these: the options, a missing input, the
  file of refused lines, a state that can't be used, one that's finished, the gap and the lateness,
  and the store. So a run that's refused for its state or its store may have made that file.
- Exit code 2 is also for a finished state, another gap or lateness, and one file with two parts to
  play: a state that's the store or the input, even by a redirection, or refused lines that would go
  in the store or the state. A state that's read-only gives 3, even if it's finished.
- If the state is missing, it's a first run. That fixes the gap and the lateness as soon as it has
  made the state, even if it then doesn't count. From then on the store has to be there, even if
  it's empty. A store is known by its contents, so it and its state can be moved or copied.
- `--finish` reads its input first. It has no effect if a signal, unreadable input or a failed write
  of refused lines stops that, but a signal after the end of the input doesn't stop it.
- The tally's first three numbers count this run. `held_views` counts the accepted views, from any
  run, that aren't yet in the store. A run that fails while it writes still prints its tally.
- A run that's stopped by a signal ends by that signal, in place of exit code 0 or 1.
- A write to the store holds up to 4,096 visits. Each write to it, or to the file of refused lines,
  is synced, and is tried 8 times over about ten seconds.
- A crash can leave part of a line at the end of the store, and a power cut can leave zeros in place
  of anything that wasn't yet synced. Without `--state`, replay the input into a new store.
- A run says that the one before it didn't count even if there's nothing to remove from the store.
  It removes that before it writes the state, so it may do so and then fail on the state.

### The file of refused lines
- It's made if it's missing, and has to be readable too. It may be the input. Each write goes to the
  file that has the name by then, or to a new one.
- A line is added as soon as it's refused, and ends with one newline. One that's too long is copied
  as it arrives, and if a signal or unreadable input cuts it short, what had been read is kept.
- Lines aren't written again because the file was emptied or removed, so a write that's under way
  just then goes with it.
- A write that fails is cut off before it's tried again. If another program's bytes are mixed with
  it, nothing is cut, and it fails for good. Only what's added in the instant before such a cut can
  be lost. After a failure for good, a run without `--state` still stores the views that it
  accepted.
- A run locks the file while it writes, and from the first part of a line to the last. Opening the
  file, and each try at a write, waits up to ten seconds for the lock. A line that has been begun
  there never waits for the store, though a slow store can hold back one that isn't yet refused.
