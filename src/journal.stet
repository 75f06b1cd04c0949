// Keeps one value of any size in the tail of an open file, so that a write that's cut short by a
// kill or a power cut leaves the value before it.
//
// A new file can't be renamed over the old one, as is usual, because everyone's locks are on the
// old one. So each version is written clear of the last, and one of two headers is then pointed at
// it. The newest version whose checksum is right counts.
import crc
import io

// Headers have a disk sector each.
pub const start = 1024
const header_spacing = 512
const header_size = 28
const bodies_start = start + 2 * header_spacing

pub type Version { number: Size, at: Size, pub readonly body: List<u8> }

fn header_at(number: Size) -> Size { start + number % 2 * header_spacing }

fn Version.header(self) -> List<u8> {
  var header = List<u8>()
  for field in [@number, @at, @body.size] { header.put_le64(u64(field)) }
  header.put_le32(crc.crc32(crc.crc32(0, header), @body))
  header
}

// What a new file holds from `start` on.
pub fn first_bytes(body: [u8]) -> List<u8> {
  var bytes = Version { number: 0, at: bodies_start, body }.header()
  bytes.grow_to(bodies_start - start, 0)
  bytes + body
}

fn version_under(contents: [u8], at_header: Size) -> Version? {
  header = try contents.slice(at_header, at_header + header_size)
  (number, at, size) = (header.load_le64(0), header.load_le64(8), header.load_le64(16))
  body_at = try Size.of(at)
  body = try contents.slice(body_at, body_at + try Size.of(size))
  version = Version { number: try Size.of(number), at: body_at, body }
  if version.header() == header { version } else { none }
}

// `contents` is the whole file. Returns none if both versions are damaged.
pub fn latest(contents: [u8]) -> Version? {
  [header_at(0), header_at(1)]
    .filter_map(at => version_under(contents, at))
    .max_by(version => version.number)
}

// Overwrites the version before `last`, so `last` has to have been synced.
pub fn write_next(file: io.File, last: Version, body: [u8]) {
  at = place_clear_of(last, body.size)
  next = Version { number: last.number + 1, at, body }
  file.write_at(at, body)
  file.write_at(header_at(next.number), next.header())
}

fn place_clear_of(last: Version, size: Size) -> Int {
  claim result >= bodies_start
  claim result + size <= last.at or last.at + last.body.size <= result

  if bodies_start + size <= last.at {
    bodies_start
  } else {
    max(last.at + last.body.size, bodies_start)
  }
}
