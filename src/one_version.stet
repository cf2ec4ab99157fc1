// Reads one version of a file whole, or else fails with `changed`, though it may be being written.
//
// A writer can keep the size and put the modification time back, so two more things are checked.
// The bytes have to read back the same, which shows even a write through a mapping. And the time of
// the last status change, which can't be put back, has to stand still, which shows a slow writer
// who's passing over bytes that are the same in both versions.
import file_details
import io
import streams { LineReader }
import xxh { Xxh64 }

// A rename, a link or a chmod moves that time too, and does no harm, so the read starts again.
const max_tries = 3

// One pass through a file, which hashes all that it hands out. `size` is the file's as that began.
pub type Pass { file: read io.File, size: Size, hash: Xxh64 }

pub fn Pass.read_all(edit self) -> List<u8> {
  bytes = @file.read_all()
  @hash.add(bytes)
  bytes
}

// Moves `lines` to the next line, or returns false at the end of the file.
pub fn Pass.next_line(edit self, edit lines: LineReader) -> Bool {
  if not @file.next_line(edit lines) { return false }
  if lines.at > @size { fail @file.error(:changed) }  // Or a writer could keep this going.
  @hash.add(lines.line_with_ending())
  true
}

fn hash_of(file: io.File) -> u64 {
  var hash = Xxh64()
  file.read_with(chunk => hash.add(chunk))
  hash.digest()
}

// `read_once` has to take its pass to the end of the file. Fails unless this is a regular file.
pub fn read<T: Owned, E>(file: io.File, read_once: fn(edit Pass) -> T fails E | io.Error) -> T {
  file.fail_if_changed(() => {
    for _ in 0..max_tries {
      status_time = file_details.metadata_of(file).changed
      var pass = Pass { file, size: file.size(), hash: Xxh64() }
      value = read_once(edit pass)
      if pass.hash.digest() != hash_of(file) { break }
      if file_details.metadata_of(file).changed == status_time { return value }
    }

    fail file.error(:changed)
  })
}
