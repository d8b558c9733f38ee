// The slow store: a file with a line of JSON for each visit.
import io
import json
import tasks
import ./additions { Additions }
import ./fault { blame }
import ./fingerprint { Fingerprint, Mismatch }
import ./retries { with_retries }
import ./state { Journal }
import ./visit { Visit }

// `count` is the number of visits that are safely stored by this run, and `view_count` their views.
pub unique type Store {
  log: io.Appender,
  delay: Duration,
  pub journal: Journal? = none,  // where each write is noted first, if the run has a state
  pub readonly count: Size = 0,
  pub readonly view_count: Size = 0,
}

spec fn lines_of(visits: [Visit]) -> [u8] {
  visits.flat_map(visit => "{json.encode(visit)}\n".bytes)
}

// Each write takes an extra `delay`. Fails if another run has the file, or if there's anything in
// it, since adding to an earlier run's visits could count a view twice.
pub fn Store.create(path: Path, delay: Duration) -> Store {
  var log = io.open_appender(path, wait: 0s)
  if log.size > 0 { fail io.error(path, :exists) }
  log.sync()  // The file has to last even if no visit is ever saved.
  Store { log, delay }
}

// Opens the store that earlier runs left as `counted`. Fails if another run has the file, or with a
// Mismatch if it isn't that store. If the last run didn't count, this removes what it added.
pub fn Store.reopen(
  path: Path,
  delay: Duration,
  counted: Fingerprint,
  uncounted: Additions? = none,
) -> Store {
  // Nothing that counted is ever removed, and nothing at all unless the last run didn't count.
  claim before io.Appender.cut_to(_, size) {
    size == counted.size and uncounted is not none and Fingerprint.check returned _
  }

  claim if succeeds { result.log.size == counted.size }

  // Opening a missing file would create it.
  if io.stat(path) is none { fail io.error(path, :missing) }
  var log = io.open_appender(path, wait: 0s)
  if log.size < counted.size { fail Mismatch.cut_short }
  counted.check(log.file)
  extra = log.size - counted.size
  if extra > 0 and not (uncounted is some(additions) and additions.explains(log.file)) {
    fail Mismatch.added_to(counted.size)
  }

  if uncounted is not none {
    log.cut_to(counted.size)
    log.sync()
    Log.line(
      "visits: the last run didn't count: removed the {extra} bytes that it added to the store"
    )
  }

  Store { log, delay }
}

// What the next run needs to reopen the store. Fails if something else has changed the file.
pub fn Store.fingerprint(edit self) -> Fingerprint {
  @log.sync()
  Fingerprint.of(@log.file, @log.size)
}

// The visits survive a power cut once this returns. Fails with an io.Error if the store can't be
// written, or with a Fault if it's the state that can't.
pub fn Store.save(edit self, visits: [Visit]) {
  claim before Store.write(_, lines) {
    lines.bytes == lines_of(visits) and not Store.write returned _
  }

  claim if succeeds { Store.write returned _ }
  claim @count == old @count + if succeeds { visits.size } else { 0 }

  var lines = ""
  for visit in visits { lines.add("{json.encode(visit)}\n") }

  with_retries(() => @write(lines))
  @count += visits.size
  @view_count += visits.sum(visit => visit.views.size)
}

fn Store.write(edit self, lines: Str) {
  // The lines go straight after what was last synced, and are synced themselves.
  claim if succeeds {
    @log.added.ends_with(lines)
      and @log.size == (old @log.synced_size) + lines.size
      and @log.synced_size == @log.size
  }

  claim @count == old @count

  // Recovery has to know of each write, or it would take the lines for somebody else's.
  claim before io.Appender.add(log, added) {
    (old @journal) is none or Journal.note(_, log.size, added) returned _
  }

  if @delay > 0s and tasks.sleep(@delay) is not :woke { fail @log.file.error(:canceled) }

  // Whatever a failed attempt left would be a second copy.
  @log.cut_to(@log.synced_size)
  if edit @journal is some(journal) { blame(:state, () => journal.note(@log.size, lines)) }
  @log.add(lines)
  @log.sync()
}
