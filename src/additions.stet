// What a run has added to the store, as it notes before each write. If the run breaks, this tells
// its bytes, which may be removed, from anybody else's. Its size doesn't grow with the run's.
import bytes { Bytes }
import io

pub const sample_bytes = 1024

const visit_opening = `{"id":"`

// How a write begins, and where in the store.
data Sample { at: Size, opening: List<u8> }

// `end` is the size of the store once the latest write is complete.
pub type Additions { first: Sample?, latest: Sample?, end: Size }

pub Additions is Bytes { is_saved = true }

pub fn Additions.none_after(size: Size) -> Additions {
  Additions { first: none, latest: none, end: size }
}

pub fn Additions.add(edit self, at: Size, lines: [u8]) {
  @latest = Sample { at, opening: copy lines.first_items(sample_bytes) }
  if @first is none { @first = @latest }
  @end = at + lines.size
}

// Whether the run could have left the store like this, however far its writes got.
pub fn Additions.explains(self, store: io.File) -> Bool {
  for noted in [@first, @latest] {
    if noted is some(sample) and not sample.matches(store) { return false }
  }

  is_at_most_half_a_visit(store, @end)
}

// The store may end early, and a power cut may have left zeros.
fn Sample.matches(self, store: io.File) -> Bool {
  var found = List.filled(@opening.size, u8(0))
  _ = store.read_at(@at, edit found)
  for at, byte in found {
    if byte != 0 and byte != @opening[at] { return false }
  }

  true
}

// Part of a visit's line is of no use to anybody, so it's put down to the run, noted or not.
fn is_at_most_half_a_visit(store: io.File, from: Size) -> Bool {
  var at = from
  while store.next_at(edit at) is some(piece) {
    if piece.has('\n') { return false }
  }

  Sample { at: from, opening: copy visit_opening.bytes }.matches(store)
}
