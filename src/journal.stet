// Keeps one value of any size in the tail of an open file, so that a write that's cut short by a
// kill or a power cut leaves the value before it.
//
// A new file can't be renamed over the old one, as is usual, because everyone's locks are on the
// old one. So each version is written clear of the last, and one of two headers is then pointed at
// it. The newest version whose checksum is right counts.
//
// What a failed sync should have saved still reads back, but no later sync saves it. The process
// that was told may be gone, so every sync is prepared for as if the last one had failed.
import crc
import io

// Headers have a disk sector each.
pub const start = 1024
const header_spacing = 512
const header_size = 28
const bodies_start = start + 2 * header_spacing

type BodyOffset = Size where it >= bodies_start

pub type Version { number: Size, at: BodyOffset, pub readonly body: List<u8> }

fn Version.end(self) -> Int { @at + @body.size }

// `end` is where the further of the two versions ends. The file up to there has been synced once.
pub type Journal { pub readonly last: Version, end: BodyOffset }
  claim @last.end() <= @end

fn header_at(number: Size) -> Size { start + number % 2 * header_spacing }

fn Version.header(self) -> List<u8> {
  claim result.size == header_size

  var header = List<u8>()
  for field in [@number, @at, @body.size] { header.put_le64(u64(field)) }
  header.put_le32(crc.crc32(crc.crc32(0, header), @body))
  header
}

// What a new file holds from `start` on.
pub fn first_bytes(body: [u8]) -> List<u8> {
  var bytes = Version { number: 0, at: bodies_start, body }.header()
  bytes.grow_to(bodies_start - start, 0)
  bytes + body
}

fn version_under(contents: [u8], at_header: Size) -> Version? {
  header = try contents.slice(at_header, at_header + header_size)
  (number, at, size) = (header.load_le64(0), header.load_le64(8), header.load_le64(16))
  body_at = try BodyOffset.of(at)
  body = try contents.slice(body_at, body_at + try Size.of(size))
  version = Version { number: try Size.of(number), at: body_at, body }
  if version.header() == header { version } else { none }
}

// `contents` is the whole file. Returns none if both versions are damaged.
pub fn Journal.of(contents: [u8]) -> Journal? {
  versions = [header_at(0), header_at(1)].filter_map(at => version_under(contents, at))
  Journal {
    last: try versions.max_by(version => version.number),
    end: try versions.map(version => version.end()).max(),
  }
}

// Writes the last version over itself, so that the next sync is sure to save it.
pub fn Journal.rewrite_last(self, file: io.File) {
  claim before Version.write(version, _) { identical(version, @last) }
  claim if succeeds { Version.write returned _ }

  @last.write(file)
}

// Grows the file, if the next version needs that. New space that a sync has failed to save stays
// lost until it's cut off, even if it's written again. So whatever lies past the end is cut off.
pub fn Journal.make_room(self, file: io.File, body_size: Size) {
  claim never uses files except [io.File.resize, io.File.write_at]
  claim before io.File.resize(_, size) { size == @end }
  claim before io.File.write_at(_, at, _) { at == @end }

  needed = offset_clear_of(@last, body_size) + body_size - @end
  if needed <= 0 { return }
  file.resize(@end)
  file.write_at(@end, List.filled(needed, u8(0)))
}

// Overwrites the version before the last. So call the two above first, and then sync.
pub fn Journal.write_next(self, file: io.File, body: [u8]) {
  claim before io.File.write_at(_, at, data) { is_clear_of(@last, at, data.size) }
  claim if succeeds {
    any Version.write(next, _) returned _ { next.body == body and next.number > @last.number }
  }

  Version { number: @last.number + 1, at: offset_clear_of(@last, body.size), body }.write(file)
}

// Whether a write in the journal would spare this version, and the disk sector of its header.
spec fn is_clear_of(version: Version, at: Int, size: Int) -> Bool {
  at >= start
    and (at + size <= version.at or version.end() <= at)
    and (at + size <= header_at(version.number) or header_at(version.number) + header_spacing <= at)
}

fn Version.write(self, file: io.File) {
  claim if succeeds {
    (any io.File.write_at(_, at, data) returned _ { at == @at and data == @body })
      and any io.File.write_at(_, at, data) returned _ {
        at == header_at(@number) and data == @header()
      }
  }

  file.write_at(@at, @body)
  file.write_at(header_at(@number), @header())
}

fn offset_clear_of(last: Version, size: Size) -> Int {
  claim result >= bodies_start
  claim result + size <= last.at or last.at + last.body.size <= result

  if bodies_start + size <= last.at {
    bodies_start
  } else {
    max(last.at + last.body.size, bodies_start)
  }
}
