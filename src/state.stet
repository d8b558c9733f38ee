// The state file, which carries the open visits from one run to the next.
import bytes { Bytes }
import crc
import io
import ./fingerprint { Fingerprint }
import ./intake { Intake }
import ./views { View }
import ./watermark { Period }

const signature = "visits state\n"

// How long another run may take to look at a state that has just been saved, and be refused.
const relock_wait = 10s

// A state that's found `running` was left by a run that didn't count.
pub type Phase = resting | running | finished

// What the last run that counted left. `held` is the views of the open visits.
pub data State { phase: Phase, gap: Period, lateness: Period, store: Fingerprint, held: List<View> }

State is Bytes { is_saved = true }

pub table Unusable | message: LogLine {
  empty            | "the file is empty"
  not_a_state      | "the file is not a state"
  damaged          | "the file is damaged"
}

pub Unusable is Shown {
  fn text(self) -> LogLine { @message }
}

// Returns the file, which keeps other runs out until it's dropped.
pub fn open(path: Path) -> io.File {
  file = io.open_to_write(path, create: false)
  lock(file, path, 0s)
  file
}

fn lock(file: io.File, path: Path, wait: Duration) {
  file.lock(wait)

  // Another run's save may have put a new file at this name.
  if not (io.stat(path) is some(named) and named.is_same_file(file.stat())) {
    fail file.error(:busy)
  }
}

pub fn load(file: io.File) -> State {
  // This comes first, since a file that's named by mistake may be too large to read.
  if file.size() == 0 { fail Unusable.empty }
  if file.read_exact(0, signature.size) != signature.bytes { fail Unusable.not_a_state }
  decode(file.read_all()) else fail Unusable.damaged
}

// Replaces the file in one step, which survives a power cut once this returns. Other runs are no
// longer kept out.
pub fn State.save(self, path: Path) { io.save(path, @encode()) }

// Saves the state, and returns the new file as `open` does.
pub fn State.save_and_lock(self, path: Path, is_new: Bool) -> io.File {
  contents = @encode()
  if is_new { io.save_new(path, contents, 0s) } else { io.save(path, contents) }

  // Another run could get in between the save and the lock.
  file = io.open_to_write(path, create: false)
  lock(file, path, relock_wait)
  if file.read_all() != contents { fail file.error(:busy) }
  file
}

fn State.encode(self) -> List<u8> { concat([signature, frame(bytes.encode(self))]) }

fn decode(contents: [u8]) -> State? {
  (body, rest) = try unframe(try contents.strip_prefix(signature))
  state = try bytes.try_decode<State>(body)
  if not rest.is_empty() or Intake.resume(state.lateness, state.held) is none { return none }
  state
}

// The body, after eight bytes each for its size and its checksum.
fn frame(body: [u8]) -> List<u8> {
  concat([u64(body.size).le_bytes(), crc.crc64(0, body).le_bytes(), body])
}

// Returns the first frame's body and what follows it, or none unless that frame is intact.
fn unframe(framed: [u8]) -> ([u8], [u8])? {
  size = try Size.of(try framed.le64(0))
  body = try framed.slice(16, 16 + size)
  if framed.le64(8) == crc.crc64(0, body) { (body, framed[16 + size..]) } else { none }
}
