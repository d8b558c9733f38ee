# Reviews

## 2027-01-07, of 0fec548

A second look at the same code, where the review below didn't go. Its three bugs haven't been mended.
I found two more. Try each example with none of its files there yet.

### Bugs, worst first

**1. Feeding a file in again, as README.md's recovery says to, can count a view twice.**

    cat > hour <<'END'
    {"id":"1","device":"a","at":"2024-05-01T10:00:00Z","page":"/"}
    {"id":"1","device":"a","at":"2024-05-01T10:00:05Z","page":"/"}
    {"id":"2","device":"a","at":"2024-05-01T10:10:03Z","page":"/"}
    END
    tmp/main build hour --store s --state st
    tmp/main build hour --store s --state st --finish

- Right: `"views":["1","2"]`, which is what one run over the file stores. The first run refuses line
  2 as a repeat, and the second should refuse all three. README.md says that the repeated views are
  refused, the ticket for `--state` that "feeding a file twice counts no view twice", and rule 11 of
  NOTES.md that recovering never doubles a view.
- Seen: the second run accepted line 2, and stored `"views":["1","1","2"]`. Its exit code was 1, as
  for any file that's fed in again.
- It takes a view that's sent again with a new time, and NOTES.md does ask senders to keep ids
  unique. But unlike the case in the review below, one run gets this input right, and only the
  recovery doubles the view.
- I sent 1 in 100 of 60,000 made-up shoppers' views again, dated 5 seconds later. I stopped the run
  with SIGTERM, and fed in the whole file again. 9 stores of 30 had a view twice. With exact copies,
  all 30 were right.

**2. On a live stream, a slow store lets a fast clock in, and punctual views are then lost.**

    view() { echo "{\"id\":\"$1\",\"device\":\"$1\",\"at\":\"$(date -uIs -d "$2")\",\"page\":\"/\"}"; }
    live() {
      seq 14000 | sed "s|.*|$(view '&' '-35 min')|"; view first now; sleep 1
      view fast '+75 sec'; for i in $(seq 10); do view "good$i" now; done
    }
    live | tmp/main build --store a --lateness 1m
    live | tmp/main build --store b --lateness 1m --store-delay 10s

- Right: both refuse just `fast`, which came over a minute before its time, and store 14,011 visits.
  A slow store "loses nothing" (rule 6), and a fast clock may take only a minute from everybody's
  lateness, live or in a replay (README.md). The good views had no delay at all.
- Seen: the first run did that. The second accepted `fast`, refused all ten good views as late, and
  stored 14,002 visits.
- The default lateness is hit too, once the store holds the worker back for that long. A view 12
  minutes fast, with `--store-delay 4m` and `-45 min` above, cost the same ten views.
- With `received` on each line, the slow run was right. But README.md asks for that only on lines
  that may have to be replayed, and warns only of a replay.

### For the owner to decide

- **Restarting a live worker can lose a view each time.** I fed 958,152 views through a named pipe
  with `cat`, and restarted the worker five times with SIGTERM and `--state`. 958,147 were stored.
  Each run dropped the start of a line with no message, as NOTES.md allows. The next refused the rest
  of it, so `--refused` kept only scraps such as `earch"}`, which can't be mended. A sender that
  wrote one whole line at a time lost none.
- **A failed sender can close the state for good.** With a file that was cut short,
  `zcat hour.gz | … --finish` stored the open visits and finished the state, so the rest of that hour
  can't be added. README.md's `--finish < /dev/null` is safe, but it doesn't warn of this.
- **A store that's made through a link may not survive a power cut.** With `s` a link to `vol/s`,
  which wasn't there yet, two runs counted and neither synced the folder `vol`. I saw that in a trace,
  and saw no loss. A first run that's refused for its state also leaves that empty `vol/s` behind.
- **A stalled log loses reports at a stop.** With nobody reading standard error, SIGTERM ended a run
  as a clean one, with 1,389 of its 100,000 reports and no tally. `--refused` had all the lines.
- **`--refused` can name another job's state.** It added a line there, and that job's next run said
  that its state was damaged. This bears on the open question in NOTES.md.

### What I tried, and found right

- 1,618 runs of the built program with a fault at a chosen system call: failed syncs, writes, cuts,
  renames, reads, opens, lookups and locks, and a kill or SIGTERM. They covered a run with no state,
  a first run, a later one, `--finish` and a recovery. No run exited with 0 or 1 and a wrong file,
  and repeating a run with a state always gave one run's store.
- 277 sets of files that a power cut could leave, worked out from traces of the runs with a state,
  with unsynced writes and renames lost, torn or zeroed. Each recovered to one run's store. When I
  left the store's syncs out of the trace, that check failed, as it should.
- 300 jobs in which five runs started at once at each step. Each ended with one run's store.
- 24 million views through one worker, which used under 32 MB whenever I looked. 10,000 lanes, a
  month's gap or lateness, 3 million bad lines, and lines of 1 MB made of keys, digits or escapes.
- The build from before `--refused` gave the same store and reports, at most 5% faster, and its
  state carried on in this one.
- Twenty ways to write a time, 24 to write a gap, odd file names, the file of refused lines as
  standard input, and `generate` at the ends of its options.

I didn't try a real power cut or a user other than root.

## 2027-01-07, of d2df1f8

Three bugs, all in `--refused`. I found none in the visits, the store or the state. Try each example
with none of its files there yet, apart from `views`.

### Bugs, worst first

**1. Another program's line in the file of refused lines can stop the run, and undo it.**

    tmp/main generate --shoppers 200000 --max-delay 11m > views
    (for i in $(seq 100); do sleep 0.1; echo "note $i" >> r; done) &
    tmp/main build views --store s --state st --refused r

- Right: exit code 1, and a run that counts. The file could be written all along, so the option may
  change nothing in the store, the tally or the exit code (TICKET.md, and rule 14 of NOTES.md).
  Nothing tells the user to lock the file before adding to it.
- Seen, in 4 runs of 4: exit code 3, with `can't write the refused lines: "r": it has changed since
  it was read`. The next run removed all that this one had stored, up to 39 MB. A live worker would
  lose all since it started.
- One `echo` is enough, if it comes at the wrong moment. This needs no luck:

      (sleep 1; echo note >> r2) &
      (head -c 2000000 /dev/zero | tr '\0' x; sleep 2; echo) |
        tmp/main build --store s2 --state st2 --refused r2

**2. Moving that file away with a plain `mv` can double lines without warning, or stop the run.**

    (for i in $(seq 100); do sleep 0.1; mv r "moved$i"; done) 2> /dev/null &
    tmp/main build views --store s --refused r

- Right: 65,509 lines in all the files together, one for each that was refused (rule 13). README.md
  shows `flock … mv`, which did keep every line once, but a log rotator takes no such lock.
- Seen, in 5 runs: 66,194 to 69,631 lines, with `refused_lines=65509` and no message.
- With `mv r2 moved` in place of the `echo` above, the run exits with 3 as in bug 1, though a new
  file could be made.

**3. A last line that has no newline keeps the file locked for as long as the store is slow.**

    seq 14000 | sed 's|.*|{"id":"&","device":"&","at":"2024-05-01T10:00:00Z","page":"/"}|' > cut
    echo '{"id":"z","device":"z","at":"2024-05-01T12:00:00Z","page":"/"}' >> cut
    printf '{"id":"cut' >> cut
    tmp/main build cut --store a --refused r --store-delay 7s &
    sleep 1; tmp/main build /dev/null --store b --refused r

- Right: the second run exits with 0. Runs may share the file, and each locks it only while it
  writes a line (NOTES.md). The first run has all of its short line, so nothing is left to wait for.
- Seen: the line sat in the file without its newline, and after ten seconds the second run exited
  with 3: `can't open the file for refused lines: "r": it's busy`.

### For the owner to decide

I saw each of these. They follow from README.md or NOTES.md, but could hurt.

- **Should the next hour's run go ahead after one that didn't count?** It removes the broken run's
  visits, says so, and exits with 0. A job that watches only that exit code loses the hour, which is
  late by then. Likewise, killing a live worker undoes all that it has stored.
- **Mending can count a visit twice.** After a signal, README.md allows feeding in the whole file
  again. That puts views that were accepted in the file of refused lines, which doesn't say why
  they're there. README.md's way to mend them then stored the same visit in the second store too.
- **Mending can lose the lines.** Run `flock refused.jsonl mv refused.jsonl mend.jsonl` twice, and
  mend.jsonl is empty, since `flock` makes the missing file.
- **One wrong time without `received` outlasts its run.** A view that was 13 hours fast was kept in
  the state, and the next run's punctual view was refused as late.
- **Checkouts are undercounted in two cases.** On a kiosk, Ann signs in at 10:00, somebody views the
  cart at 10:20, and Bob signs in at shipping at 10:21: Ann gets the cart, and Bob no step. And the
  case in NOTES.md of a sign-in 31 minutes after the other device's last view gives two visits.
- **A view that's sent again with a new time can count twice.** Id 1 at 10:00, id 2 at 10:11 and
  id 1 at 10:12 give `"views":["1","2","1"]`, with exit code 0.
- **A device that never pauses is never stored before `--finish`.** Every run loads all its views.
- **Two changes go unnoticed:** lines added to the input file during the run are never read, and a
  run carried on with exit code 0 after 4 bytes in the middle of the store were overwritten.
- **One stalled sender can fail another job.** While a line that's too long was stalled partway, a
  run that shared the file of refused lines exited with 3.
- **`cat r | … --refused r`** added 318,857 lines to a file of 200,000, as README.md warns it may.

### What I tried, and found right

- 2,000 drawn inputs against a model of my own, with ties, reused ids, shared devices, a gap or
  lateness of 0, CR LF, and lines at the size limit. Each went through one run, and through many
  with `--state` and other lanes. The stores and the refused lines matched byte for byte.
- 40 hourly jobs with 129 kills, 188 signals and 33 writes failed by a file size limit. Each ended
  with one run's store. 1,200 signals to a whole pipeline never let `--finish` close the state.
- A million views as one bot, at one instant, in reverse, on one kiosk, and from one user on a
  million devices, each in under 5 s. A state of 2.3 GB. Four runs that share their refused lines.
- The store, the state and the input moved, replaced, cut or added to during a run. Links, other
  spellings of one path, named pipes, `nohup`, and closed or full standard streams.
- Year 0, a leap second, huge gaps, repeated keys, deep nesting, bad UTF-8 and surrogates.

I didn't try a power cut, a failed sync or a user other than root.
