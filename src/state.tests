import system { FakeDisk }
import ./samples { view }

with Fs, Disk, FileInfo, FileControl = FakeDisk.new()

fn sample() -> State {
  State {
    phase: :resting,
    gap: 30m,
    lateness: 10m,
    store: Fingerprint { size: 5, checksum: 7 },
    held: [view("a", 0, "ann"), view("b", 1)],
  }
}

fn running() -> State { State { ..sample(), phase: :running } }

test "a state reads back as it was saved" (
  phase: Phase,
  gap: Period,
  lateness: Period,
  store: Fingerprint,
  only: View,
) {
  state = State { phase, gap, lateness, store, held: [only] }
  state.save("held")
  expect load(open("held")).state == state
}

test "a state is refused if any byte is changed, or if it's cut or added to" {
  whole = sample().encode()
  for at in 0..whole.size {
    var changed = copy whole
    changed[at] ^= 1
    expect decode(changed) is none and decode(whole[..at]) is none
  }

  expect decode(whole + [0]) is none
}

test "a state is refused if it holds a view twice" {
  State { ..sample(), held: [view("a", 0), view("a", 0)] }.save("held")
  expect load(open("held")) fails :damaged
}

test "an older state opens though it holds an id twice within the gap" {
  older = State { ..sample(), held: [view("a", 0), view("a", 11), view("a", 12, id: "a0")] }

  older.save("held")
  expect load(open("held")).state == older
}

test "an empty file and one of another kind are told from a damaged state" {
  io.save("held", "")
  expect load(open("held")) fails :empty
  io.save("held", "milk, eggs\n")
  expect load(open("held")) fails :not_a_state
}

test "other runs are kept out before and after a state is saved and locked" {
  sample().save("held")
  _old = open("held")
  expect open("held") fails io.Error { reason: :busy, .. }
  _new = running().save_and_lock("held", is_new: false)
  expect open("held") fails io.Error { reason: :busy, .. }
}

test "a new state doesn't replace one that another run has just made" {
  sample().save("held")
  expect running().save_and_lock("held", is_new: true) fails io.Error { reason: :exists, .. }
}

test "the largest note reads back if one of its copies is spoiled, but not if both are" {
  var journal = running().save_and_lock("held", is_new: true)
  for at in [1 << 54, 1 << 55] { journal.note(at, List.filled(5000, u8(255))) }

  var contents = io.read("held")
  spoiled = each(0, 1)
  contents[journal.slots_at + spoiled * slot_bytes + 20] ^= 1
  expect decode(contents)?.uncounted == journal.additions
  contents[journal.slots_at + (1 - spoiled) * slot_bytes + 20] ^= 1
  expect decode(contents) is none
}
