// The worker is three tasks: one reads, one builds visits and one stores them. The queues between
// them are bounded, so a slow store ends up slowing the reader.
import io
import queue
import tasks
import ./fault { Fault }
import ./input { Piece, read_blocks }
import ./pipeline { Pipeline, Settings }
import ./refused { RefusedFile }
import ./screener { Screener, Tally }
import ./store { Store }
import ./views { View }
import ./visit { Visit }

const max_waiting_pieces = 16

// The store takes all that are waiting in one write, so the slower it is, the more each write
// holds.
const max_waiting_visits = 4096

// How a task reaches a queue.
type Handle<T> = concurrent fn(take queue.Request<T>) -> queue.Response<T>

// When the visits that are still open at the end of a run are finished.
pub type Finishing = on_any_stop | on_end_of_input | in_later_run

// Why the reading stopped.
type Stop = end_of_input | canceled | unreadable(io.Error)

table should_finish(finishing: Finishing, has_all_input: Bool) -> Bool {
  :on_any_stop     | _    => true
  :on_end_of_input | true => true
  _                | _    => false
}

// How the building ended. It stops early if refused lines can't be copied.
data Built { tally: Tally, copy_error: io.Error? }

// `held` is the views of the open visits, or none if those were finished.
pub data Outcome {
  tally: Tally,
  held: List<View>?,
  read_error: io.Error?,
  save_error: Fault?,
  copy_error: io.Error?,  // from the file of refused lines
}

// Reads standard input if there's no file. A cancel stops only the reading. However the reading
// ends, the views that were accepted are stored or held. `carried` is what the last run held.
// The refused lines are copied to `refused_path`, if there is one.
pub fn run(
  file: Path?,
  refused_path: Path?,
  settings: Settings,
  carried: [View],
  finishing: Finishing,
  edit store: Store,
) -> Outcome {
  // The outcome hides nothing that a task reported.
  claim every store_visits returned failure { result.save_error == failure }
  claim every build_visits returned built {
    result.tally == built.tally and result.copy_error == built.copy_error
  }

  claim every read_input returned stop { result.read_error == stop.error() }
  claim every wind_up returned held { result.held == held }

  // Open visits that a later run could add to are never finished.
  claim (result.held is none)
    == (finishing is :on_any_stop
      or (finishing is :on_end_of_input
        and read_input returned :end_of_input
        and result.copy_error is none))

  queue.Queue<Piece>.new(max_waiting_pieces).with_handle(pieces => {
    queue.Queue<Visit>.new(max_waiting_visits).with_handle(visits => {
      (save_error, (built, stop, held)) = tasks.all(
        () => {
          failure = tasks.uncanceled(forever, () => store_visits(visits, edit store))

          // If the store gave up, the others may still be waiting for room or for input.
          queue.close(visits)
          queue.close(pieces)
          tasks.cancel_siblings()
          failure
        },
        () => {
          var pipeline = Pipeline.resume(settings, carried) else panic("a run held these views")
          (built, stop) = read_and_build(file, refused_path, pieces, visits, edit pipeline)

          // After a failed copy, the last lines that were read may not have been taken in.
          has_all_input = stop is :end_of_input and built.copy_error is none
          held = wind_up(visits, pipeline, should_finish(finishing, has_all_input))
          queue.close(visits)
          (built, stop, held)
        },
      )

      Built { tally, copy_error } = take built
      Outcome { tally, held, read_error: stop.error(), save_error, copy_error }
    })
  })
}

fn read_and_build(
  file: Path?,
  refused_path: Path?,
  pieces: Handle<Piece>,
  visits: Handle<Visit>,
  edit pipeline: Pipeline,
) -> (Built, Stop) {
  tasks.all(
    () => {
      built =
        tasks.uncanceled(forever, () => build_visits(pieces, visits, edit pipeline, refused_path))

      // If a copy failed, the reader may still be waiting for room or for input.
      queue.close(pieces)
      tasks.cancel_siblings()
      built
    },
    () => read_input(file, refused_path is not none, pieces),
  )
}

fn Stop.error(self) -> io.Error? {
  if self is :unreadable(cause) { cause } else { none }
}

fn read_input(file: Path?, wants_overflow: Bool, pieces: Handle<Piece>) -> Stop {
  // Only a cancel may end the reading early without a report, and it never passes for the end.
  claim every read_blocks failed e { e.reason is :canceled or result.error() is not none }
  claim (result is :end_of_input) == read_blocks returned true

  var stop = Stop.canceled

  // Lines that have been taken from a pipe can't be read again, so a cancel mustn't drop them.
  has_ended = read_blocks(
    file,
    wants_overflow,
    piece => tasks.uncanceled(forever, () => queue.put(pieces, piece)),
  ) catch e {
    if e.reason is not :canceled { stop = :unreadable(e) }
    false
  }

  queue.close(pieces)
  if has_ended { :end_of_input } else { stop }
}

fn build_visits(
  pieces: Handle<Piece>,
  visits: Handle<Visit>,
  edit pipeline: Pipeline,
  refused_path: Path?,
) -> Built {
  // Each finished visit is passed on once.
  claim after Pipeline.advance returned finished { put_all(_, finished) called }
  claim put_all.calls.size == Pipeline.advance.calls.size

  // A view that the intake refuses is reported, and every report is counted.
  claim after Pipeline.add failed _ { Tally.refuse called }
  claim result.tally.refused == Tally.refuse.calls.size

  // This task waits for the store, so its clock can't say when a line came.
  claim Clock.now never called

  // A failed copy is never hidden, and nothing is copied after it.
  claim (result.copy_error is none) == RefusedFile.add never failed
  claim before RefusedFile.add(_, _) { refused_path is not none and RefusedFile.add never failed }

  var screener = Screener.new(refused_path)
  while queue.pop_many(pieces, max_waiting_pieces) is :ok(batch) {
    invariant screener.tally.refused == Tally.refuse.calls.size

    is_store_working = {
      // This comes first, so that copying the refused lines doesn't wait for a slow store.
      screener.screen(batch, edit pipeline)
      pass_on_finished(pieces, visits, edit screener, edit pipeline)
    } catch e {
      return Built { tally: screener.tally, copy_error: e }
    }

    if not is_store_working { break }
  }

  Built { tally: screener.tally, copy_error: none }
}

// Passes on the visits that are finished, and returns false if the store has given up. A line
// that's only partly copied mustn't wait for the store, so the rest of it is screened meanwhile.
fn pass_on_finished(
  pieces: Handle<Piece>,
  visits: Handle<Visit>,
  edit screener: Screener,
  edit pipeline: Pipeline,
) -> Bool {
  claim if succeeds { not screener.is_mid_line() }

  finished = pipeline.advance()
  if not screener.is_mid_line() { return put_all(visits, finished) }

  (copy_error, has_put) = tasks.all(
    () => screen_rest_of_line(pieces, edit screener, edit pipeline),
    () => put_all(visits, finished),
  )

  if copy_error is some(e) { fail e }
  has_put
}

// This returns its failure, since failing would cancel the visits that are being passed on.
fn screen_rest_of_line(
  pieces: Handle<Piece>,
  edit screener: Screener,
  edit pipeline: Pipeline,
) -> io.Error? {
  while screener.is_mid_line() {
    invariant screener.tally.refused == (old screener).tally.refused + Tally.refuse.calls.size

    screener.screen(next_overflow(pieces), edit pipeline) catch e { return e }
  }

  none
}

// Waits for more of a line that's too long, and returns all of it that has come. If the input
// stops first, this makes up the newline that ends it.
fn next_overflow(pieces: Handle<Piece>) -> List<Piece> {
  var rest = List<Piece>()
  loop {
    next = if rest.is_empty() { queue.pop(pieces) } else { queue.try_pop(pieces) }
    :ok(piece) = next else break
    :overflow(bytes) = piece else panic("only overflow follows part of a line")
    is_last = bytes.ends_with("\n")
    rest.push(piece)
    if is_last { break }
  }

  if rest.is_empty() { [:overflow(['\n'])] } else { rest }
}

// Either finishes the open visits, or returns their views.
fn wind_up(visits: Handle<Visit>, take pipeline: Pipeline, is_final: Bool) -> List<View>? {
  claim if is_final {
    Pipeline.finish called and result is none
  } else {
    Pipeline.finish never called and any Pipeline.suspend returned held { result == held }
  }

  // The last visits are passed on once.
  claim after Pipeline.finish returned finished { put_all(_, finished) called }
  claim put_all.calls.size == Pipeline.finish.calls.size

  if not is_final { return pipeline.suspend() }
  var last = pipeline.finish()
  _ = tasks.uncanceled(forever, () => put_all(visits, replace(edit last, [])))
  none
}

// Returns false if the store has given up, which it reports itself.
fn put_all(visits: Handle<Visit>, take finished: List<Visit>) -> Bool {
  claim before queue.put<Visit>(_, visit) { (old finished).get(queue.put.calls.size) == visit }
  claim if result { queue.put.calls.size == old finished.size }
  claim result == not queue.put returned false

  for visit in take finished {
    if not queue.put(visits, visit) { return false }
  }

  true
}

fn store_visits(visits: Handle<Visit>, edit store: Store) -> Fault? {
  // All that comes off the queue is saved once, or else the failure is reported.
  claim after queue.pop_many<Visit> returned :ok(batch) { Store.save(_, batch) called }
  claim before Store.save(_, _) { Store.save.calls.size < queue.pop_many.calls.size }
  claim (result is none) == Store.save never failed

  while queue.pop_many(visits, max_waiting_visits) is :ok(batch) {
    store.save(batch) catch e {
      return match e {
        Fault(fault) => fault
        io.Error(cause) => Fault { culprit: :store, cause: "{cause}" }
      }
    }
  }

  none
}
