// Reads one version of a file whole, or else fails with `changed`, though it may be being written.
//
// A writer can keep the size and put the modification time back, so two more things are checked.
// The bytes have to read back the same, which shows even a write through a mapping. And the time of
// the last status change, which can't be put back, has to stand still, which shows a slow writer
// who's passing over bytes that are the same in both versions.
import file_details
import io
import xxh { Xxh64 }

// A rename, a link or a chmod moves that time too, and does no harm, so the read starts again.
const max_tries = 3

fn hash_of(file: io.File) -> u64 {
  var hash = Xxh64()
  file.read_with(chunk => hash.add(chunk))
  hash.digest()
}

// `read_once` has to read the whole file, and add each byte to the hash that it's given.
// Fails unless this is a regular file.
pub fn read<T: Owned, E>(file: io.File, read_once: fn(edit Xxh64) -> T fails E | io.Error) -> T {
  file.fail_if_changed(() => {
    for _ in 0..max_tries {
      status_time = file_details.metadata_of(file).changed
      var hash = Xxh64()
      value = read_once(edit hash)
      if hash.digest() != hash_of(file) { break }
      if file_details.metadata_of(file).changed == status_time { return value }
    }

    fail file.error(:changed)
  })
}

// This also takes a pipe, which has only one version.
pub fn read_bytes(path: Path) -> List<u8> {
  file = io.open(path)
  if file.stat().kind is not :file { return file.read_all() }
  read(file, (edit hash) => {
    bytes = file.read_all()
    hash.add(bytes)
    bytes
  })
}
