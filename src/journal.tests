import system { FakeDisk }

with Fs, Disk, FileInfo, FileControl = FakeDisk.new()

fn create(body: [u8]) -> io.File {
  io.save("file", List.filled(start, u8(0)) + first_bytes(body))
  io.open_to_write("file")
}

fn stored() -> Journal {
  Journal.of(io.read("file")) else panic("both versions are damaged")
}

test "each version reads back, and the file stays small" (bodies: List<List<u8>>) {
  file = create("")
  var largest = 0
  for body in bodies {
    stored().make_room(file, body.size)
    stored().write_next(file, body)
    largest = max(largest, body.size)
    expect stored().last.body == body and file.size() <= bodies_start + 3 * largest
  }
}

test "a power cut leaves the last version or the next" {
  file = create("first")
  stored().write_next(file, "second")
  file.sync()
  next = "x".repeat(each(3, 5000))
  stored().write_next(file, next)
  Disk.restart(each(0..10))
  expect stored().last.body == "second".bytes or stored().last.body == next.bytes
}

test "damage to any byte of the newest version leaves the one before it" {
  file = create("first")
  stored().write_next(file, "second")
  var contents = io.read("file")
  at = each(each(header_at(1)..header_at(1) + header_size), contents.size - 1)
  contents[at] ^= 0x80
  expect Journal.of(contents) is some(journal) and journal.last.body == "first".bytes
}
