// Tells a store from any other, in a time that doesn't grow with its size.
import crc
import io

// This much is read at each end. README.md gives it as the limit of what's noticed.
const window_bytes = 65_536

// Stands for the first `size` bytes of a store. The default is that of an empty one.
pub data Fingerprint { size: Size = 0, checksum: u64 = 0 }

// How a store differs from what the last run left. `added_to` has the size that it should be.
pub type Mismatch = cut_short | swapped | added_to(size: Size)

pub Mismatch is Shown {
  fn text(self) -> LogLine {
    match self {
      :cut_short => "it has been cut short, or swapped for another"
      :swapped => "it has been edited, or swapped for another"
      :added_to(size) => "something else has added to it, and only its first {size} bytes count"
    }
  }
}

// Fails with a Mismatch if the file has fewer than `size` bytes.
pub fn Fingerprint.of(file: io.File, size: Size) -> Fingerprint {
  window = min(size, window_bytes)
  head = file.read_exact(0, window) else fail Mismatch.cut_short
  tail = file.read_exact(size - window, window) else fail Mismatch.cut_short
  Fingerprint { size, checksum: crc.crc64(crc.crc64(0, head), tail) }
}

// Fails with a Mismatch unless the file begins with the bytes that this stands for.
pub fn Fingerprint.check(self, file: io.File) {
  if Fingerprint.of(file, @size) != self { fail Mismatch.swapped }
}
