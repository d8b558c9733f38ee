# Reviews

## 2027-01-07, of d2df1f8

Three bugs, all in `--refused`. I found none in the visits, the store or the state. Try each example
with none of its files there yet, apart from `views`.

### Bugs, worst first

**1. Another program's line in the file of refused lines can stop the run, and undo it.**

    tmp/main generate --shoppers 200000 --max-delay 11m > views
    (for i in $(seq 100); do sleep 0.1; echo "note $i" >> r; done) &
    tmp/main build views --store s --state st --refused r

- Right: exit code 1, and a run that counts. The file could be written all along, so the option may
  change nothing in the store, the tally or the exit code (TICKET.md, and rule 14 of NOTES.md).
  Nothing tells the user to lock the file before adding to it.
- Seen, in 4 runs of 4: exit code 3, with `can't write the refused lines: "r": it has changed since
  it was read`. The next run removed all that this one had stored, up to 39 MB. A live worker would
  lose all since it started.
- One `echo` is enough, if it comes at the wrong moment. This needs no luck:

      (sleep 1; echo note >> r2) &
      (head -c 2000000 /dev/zero | tr '\0' x; sleep 2; echo) |
        tmp/main build --store s2 --state st2 --refused r2

**2. Moving that file away with a plain `mv` can double lines without warning, or stop the run.**

    (for i in $(seq 100); do sleep 0.1; mv r "moved$i"; done) 2> /dev/null &
    tmp/main build views --store s --refused r

- Right: 65,509 lines in all the files together, one for each that was refused (rule 13). README.md
  shows `flock … mv`, which did keep every line once, but a log rotator takes no such lock.
- Seen, in 5 runs: 66,194 to 69,631 lines, with `refused_lines=65509` and no message.
- With `mv r2 moved` in place of the `echo` above, the run exits with 3 as in bug 1, though a new
  file could be made.

**3. A last line that has no newline keeps the file locked for as long as the store is slow.**

    seq 14000 | sed 's|.*|{"id":"&","device":"&","at":"2024-05-01T10:00:00Z","page":"/"}|' > cut
    echo '{"id":"z","device":"z","at":"2024-05-01T12:00:00Z","page":"/"}' >> cut
    printf '{"id":"cut' >> cut
    tmp/main build cut --store a --refused r --store-delay 7s &
    sleep 1; tmp/main build /dev/null --store b --refused r

- Right: the second run exits with 0. Runs may share the file, and each locks it only while it
  writes a line (NOTES.md). The first run has all of its short line, so nothing is left to wait for.
- Seen: the line sat in the file without its newline, and after ten seconds the second run exited
  with 3: `can't open the file for refused lines: "r": it's busy`.

### For the owner to decide

I saw each of these. They follow from README.md or NOTES.md, but could hurt.

- **Should the next hour's run go ahead after one that didn't count?** It removes the broken run's
  visits, says so, and exits with 0. A job that watches only that exit code loses the hour, which is
  late by then. Likewise, killing a live worker undoes all that it has stored.
- **Mending can count a visit twice.** After a signal, README.md allows feeding in the whole file
  again. That puts views that were accepted in the file of refused lines, which doesn't say why
  they're there. README.md's way to mend them then stored the same visit in the second store too.
- **Mending can lose the lines.** Run `flock refused.jsonl mv refused.jsonl mend.jsonl` twice, and
  mend.jsonl is empty, since `flock` makes the missing file.
- **One wrong time without `received` outlasts its run.** A view that was 13 hours fast was kept in
  the state, and the next run's punctual view was refused as late.
- **Checkouts are undercounted in two cases.** On a kiosk, Ann signs in at 10:00, somebody views the
  cart at 10:20, and Bob signs in at shipping at 10:21: Ann gets the cart, and Bob no step. And the
  case in NOTES.md of a sign-in 31 minutes after the other device's last view gives two visits.
- **A view that's sent again with a new time can count twice.** Id 1 at 10:00, id 2 at 10:11 and
  id 1 at 10:12 give `"views":["1","2","1"]`, with exit code 0.
- **A device that never pauses is never stored before `--finish`.** Every run loads all its views.
- **Two changes go unnoticed:** lines added to the input file during the run are never read, and a
  run carried on with exit code 0 after 4 bytes in the middle of the store were overwritten.
- **One stalled sender can fail another job.** While a line that's too long was stalled partway, a
  run that shared the file of refused lines exited with 3.
- **`cat r | … --refused r`** added 318,857 lines to a file of 200,000, as README.md warns it may.

### What I tried, and found right

- 2,000 drawn inputs against a model of my own, with ties, reused ids, shared devices, a gap or
  lateness of 0, CR LF, and lines at the size limit. Each went through one run, and through many
  with `--state` and other lanes. The stores and the refused lines matched byte for byte.
- 40 hourly jobs with 129 kills, 188 signals and 33 writes failed by a file size limit. Each ended
  with one run's store. 1,200 signals to a whole pipeline never let `--finish` close the state.
- A million views as one bot, at one instant, in reverse, on one kiosk, and from one user on a
  million devices, each in under 5 s. A state of 2.3 GB. Four runs that share their refused lines.
- The store, the state and the input moved, replaced, cut or added to during a run. Links, other
  spellings of one path, named pipes, `nohup`, and closed or full standard streams.
- Year 0, a leap second, huge gaps, repeated keys, deep nesting, bad UTF-8 and surrogates.

I didn't try a power cut, a failed sync or a user other than root.
