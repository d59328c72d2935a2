// Reads the files that a scan found. An answer counts only if the file was the scanned version both
// before and after the read.
import file_details
import io
import xxh
import ./scan { Drive }
import ./tree { FileId, Problem, Stamp }

const sample_bytes = 4096
const chunk_bytes = 128 * 1024

// A file that couldn't be read, or has changed.
pub data Trouble { file: FileId, problem: Problem }

fn Trouble.of(file: FileId, error: io.Error) -> Trouble {
  Trouble { file, problem: Problem.of(error.reason) }
}

// True if this file has failed to open or to be read, or was found changed.
pub spec fn has_failed(file: FileId) -> Bool {
  (any Source.open(_, opened) failed { opened == file })
    or (any Source.open_idle(_, opened) failed { opened == file })
    or (any Source.read_at(source, _, _) failed { source.file == file })
    or (any Source.digest(source) failed { source.file == file })
    or (any Source.check_unchanged(source) failed { source.file == file })
}

pub spec fn nothing_has_failed() -> Bool {
  every file: FileId { not has_failed(file) }
}

pub spec fn is_only_failure(trouble: Trouble) -> Bool {
  every file: FileId {
    if has_failed(file) { file == trouble.file }
  }
}

pub type Source { pub readonly file: FileId, stamp: Stamp, handle: io.File }

pub fn Source.open(drive: Drive, file: FileId) -> Source {
  handle = drive.open(drive.tree.files[file].names[0]) catch e { fail Trouble.of(file, e) }
  source = Source { file, stamp: drive.tree.files[file].stamp, handle }
  source.check_unchanged()
  source
}

// Like `open`, but a file that some program has open for writing counts as changed.
pub fn Source.open_idle(drive: Drive, file: FileId) -> Source {
  has_writer = drive.has_writer(file) catch e { fail Trouble.of(file, e) }
  if has_writer { fail Trouble { file, problem: :changed } }
  Source.open(drive, file)
}

fn Source.check_unchanged(self) {
  metadata = file_details.metadata_of(@handle) catch e { fail Trouble.of(@file, e) }
  if Stamp.of(metadata) != @stamp { fail Trouble { file: @file, problem: :changed } }
}

// Returns the number of bytes read, which is less than the buffer's size only at the file's end.
fn Source.read_at(self, at: Int, edit buffer: [u8]) -> Int {
  @handle.read_at(at, edit buffer) catch e { fail Trouble.of(@file, e) }
}

// Hashes the file's start, middle and end. A hash can only show that two files differ.
pub fn Source.sample(self) -> u64 {
  claim if succeeds { nothing_has_failed() }
  claim if fails trouble { is_only_failure(trouble) }

  var hash = xxh.Xxh64.new(), buffer = [u8(0); sample_bytes]
  last = @stamp.size - sample_bytes
  places: List<Int> = if last > 0 { [0, last / 2, last] } else { [0] }
  for at in places {
    count = @read_at(at, edit buffer)
    hash.add(buffer[..count])
  }

  @check_unchanged()
  hash.digest()
}

// Hashes the whole file.
pub fn Source.digest(self) -> u64 {
  var hash = xxh.Xxh64.new()
  @handle.read_with(piece => hash.add(piece)) catch e { fail Trouble.of(@file, e) }
  @check_unchanged()
  hash.digest()
}

// Reads both files to their ends, or to their first difference.
fn compare_bytes(left: Source, right: Source) -> Bool {
  claim if succeeds { nothing_has_failed() }
  claim if fails trouble { is_only_failure(trouble) }
  claim never uses files except [files.read]
  claim every a: List<u8> {
    every b: List<u8> {
      if succeeds and io.holds(left.handle.name, a) and io.holds(right.handle.name, b) {
        result == (a == b)
      }
    }
  }

  // The spare byte lets one read find the end of a small file.
  size = left.stamp.size.clamp(0, chunk_bytes - 1) + 1
  var left_chunk = List.filled(size, u8(0)), right_chunk = List.filled(size, u8(0)), at = 0
  loop {
    invariant nothing_has_failed()
    invariant every a: List<u8> {
      every b: List<u8> {
        if io.holds(left.handle.name, a) and io.holds(right.handle.name, b) {
          at <= a.size and at <= b.size and a[..at] == b[..at]
        }
      }
    }

    left_count = left.read_at(at, edit left_chunk)
    right_count = right.read_at(at, edit right_chunk)
    if left_chunk[..left_count] != right_chunk[..right_count] { return false }
    if left_count < size { return true }
    at += size
  }
}

pub fn Source.has_same_bytes(self, other: Source) -> Bool {
  claim if succeeds { nothing_has_failed() }
  claim if fails trouble { is_only_failure(trouble) }
  claim never uses files except [files.read]
  claim every a: List<u8> {
    every b: List<u8> {
      if succeeds and io.holds(@handle.name, a) and io.holds(other.handle.name, b) {
        result == (a == b)
      }
    }
  }

  // An answer counts only if both files were still the scanned versions after the comparison.
  claim if succeeds {
    after compare_bytes returned _ {
      (any Source.check_unchanged(checked) returned _ { checked.file == @file })
        and (any Source.check_unchanged(checked) returned _ { checked.file == other.file })
    }
  }

  is_same = compare_bytes(self, other)
  @check_unchanged()
  other.check_unchanged()
  is_same
}
