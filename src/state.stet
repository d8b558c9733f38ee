// The state file, which carries the open visits from one run to the next.
//
// It has a signature and then the State, which is only ever replaced whole. While a run is going,
// two slots follow, each with a copy of that run's Additions. Those are overwritten in place, one
// after the other, so a crash can spoil only one.
import bytes { Bytes }
import crc
import io
import ./additions { Additions, sample_bytes }
import ./fingerprint { Fingerprint }
import ./intake { Intake }
import ./views { View }
import ./watermark { Period }

const signature = "visits state\n"

// This has room for two samples, their numbers and a frame.
const slot_bytes = 2 * sample_bytes + 128

// How long another run may take to look at a state that has just been saved, and be refused.
const relock_wait = 10s

// A state that's found `running` was left by a run that didn't count.
pub type Phase = resting | running | finished

// What the last run that counted left. `held` is the views of the open visits.
pub data State { phase: Phase, gap: Period, lateness: Period, store: Fingerprint, held: List<View> }

State is Bytes { is_saved = true }

// `uncounted` is what a run that didn't count has added to the store.
pub data Loaded { state: State, uncounted: Additions? }

// The state file of the run that's going, which keeps other runs out until it's dropped.
pub unique type Journal { file: io.File, slots_at: Size, additions: Additions }

pub table Unusable | message: LogLine {
  empty            | "the file is empty"
  not_a_state      | "the file is not a state"
  damaged          | "the file is damaged"
}

pub Unusable is Shown {
  fn text(self) -> LogLine { @message }
}

// Returns the file, which keeps other runs out until it's dropped.
pub fn open(path: Path) -> io.File {
  file = io.open_to_write(path, create: false)
  lock(file, path, 0s)

  // The run that saved it may have been killed before its name would survive a power cut.
  io.sync_parent(path)
  file
}

fn lock(file: io.File, path: Path, wait: Duration) {
  file.lock(wait)

  // Another run's save may have put a new file at this name.
  if not (io.stat(path) is some(named) and named.is_same_file(file.stat())) {
    fail file.error(:busy)
  }
}

pub fn load(file: io.File) -> Loaded {
  // This comes first, since a file that's named by mistake may be too large to read.
  if file.size() == 0 { fail Unusable.empty }
  if file.read_exact(0, signature.size) != signature.bytes { fail Unusable.not_a_state }
  decode(file.read_all()) else fail Unusable.damaged
}

// Replaces the file in one step, which survives a power cut once this returns. Other runs are no
// longer kept out.
pub fn State.save(self, path: Path) { io.save(path, @encode()) }

// Saves the state at the start of a run.
pub fn State.save_and_lock(self, path: Path, is_new: Bool) -> Journal {
  require @phase is :running

  contents = @encode()
  if is_new { io.save_new(path, contents, 0s) } else { io.save(path, contents) }

  // Another run could get in between the save and the lock.
  file = io.open_to_write(path, create: false)
  lock(file, path, relock_wait)
  if file.read_all() != contents { fail file.error(:busy) }
  Journal {
    file,
    slots_at: contents.size - 2 * slot_bytes,
    additions: Additions.none_after(@store.size),
  }
}

// Notes that these lines are about to be written at this place in the store.
pub fn Journal.note(edit self, at: Size, lines: [u8]) {
  @additions.add(at, lines)
  for index in 0..2 {
    @file.write_at(@slots_at + index * slot_bytes, encode_slot(@additions))
    @file.sync()
  }
}

fn State.encode(self) -> List<u8> {
  slot = if @phase is :running { encode_slot(Additions.none_after(@store.size)) } else { [] }
  concat([signature, frame(bytes.encode(self)), slot, slot])
}

fn decode(contents: [u8]) -> Loaded? {
  (body, slots) = try unframe(try contents.strip_prefix(signature))
  state = try bytes.try_decode<State>(body)
  if Intake.resume(state.gap, state.lateness, state.held) is none { return none }
  if slots.size != if state.phase is :running { 2 * slot_bytes } else { 0 } { return none }
  if slots.is_empty() { return Loaded { state, uncounted: none } }

  uncounted = try (decode_slot(slots[..slot_bytes]) else decode_slot(slots[slot_bytes..]))
  Loaded { state, uncounted }
}

fn encode_slot(additions: Additions) -> List<u8> {
  framed = frame(bytes.encode(additions))
  framed + List.filled(slot_bytes - framed.size, u8(0))
}

fn decode_slot(slot: [u8]) -> Additions? { bytes.try_decode<Additions>((try unframe(slot)).0) }

// The body, after eight bytes each for its size and its checksum.
fn frame(body: [u8]) -> List<u8> {
  concat([u64(body.size).le_bytes(), crc.crc64(0, body).le_bytes(), body])
}

// Returns the first frame's body and what follows it, or none unless that frame is intact.
fn unframe(framed: [u8]) -> ([u8], [u8])? {
  size = try Size.of(try framed.le64(0))
  body = try framed.slice(16, 16 + size)
  if framed.le64(8) == crc.crc64(0, body) { (body, framed[16 + size..]) } else { none }
}
