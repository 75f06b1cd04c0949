import system { FakeDisk }

with Fs, Disk, FileInfo, FileControl = FakeDisk.new()

fn create(body: [u8]) -> io.File {
  io.save("file", List.filled(start, u8(0)) + first_bytes(body))
  io.open_to_write("file")
}

fn stored() -> Version {
  latest(io.read("file")) else panic("both versions are damaged")
}

test "each version reads back, and the file stays small" (bodies: List<List<u8>>) {
  file = create("")
  var largest = 0
  for body in bodies {
    write_next(file, stored(), body)
    largest = max(largest, body.size)
    expect stored().body == body and file.size() <= bodies_start + 3 * largest
  }
}

test "a power cut leaves the last version or the next" {
  file = create("first")
  write_next(file, stored(), "second")
  file.sync()
  next = "x".repeat(each(3, 5000))
  write_next(file, stored(), next)
  Disk.restart(each(0..10))
  expect stored().body == "second".bytes or stored().body == next.bytes
}

test "damage to any byte of the newest version leaves the one before it" {
  write_next(create("first"), stored(), "second")
  var contents = io.read("file")
  at = each(each(header_at(1)..header_at(1) + header_size), contents.size - 1)
  contents[at] ^= 0x80
  expect latest(contents) is some(version) and version.body == "first".bytes
}
