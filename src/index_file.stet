// The index's file: the encoded index, and then a checksum of it. Without the checksum, a damaged
// digit would pass for a term.
import bytes
import io
import xxh
import ./index { Index }

pub data Damaged {}

const checksum_size = 8

fn encode(saved: Index) -> List<u8> {
  var contents = bytes.encode(saved)
  contents.put_le64(xxh.xxh64(contents))
  contents
}

fn decode(contents: [u8]) -> Index {
  if contents.size < checksum_size { fail Damaged {} }
  body = contents[..contents.size - checksum_size]
  if contents.le64(body.size) != xxh.xxh64(body) { fail Damaged {} }
  bytes.try_decode<Index>(body) else fail Damaged {}
}

pub fn load(path: Path) -> Index { decode(io.read(path)) }

// Changes the index while other runs wait, saves it whole or not at all, and returns the report
// that `change` made. A missing file is an empty index.
pub fn update<E>(path: Path, change: readonly fn(edit Index) -> Text fails E) -> Text {
  var report = ""
  io.update(path, f: contents => {
    var current = if contents is some(saved) { decode(saved) } else { Index.empty() }
    report = change(edit current)
    encode(current)
  })

  report
}
