fn le16(bytes: [u8], at: Int) -> Int { Int(bytes.le16(at) else panic("the file is cut short")) }
fn le32(bytes: [u8], at: Int) -> Int { Int(bytes.le32(at) else panic("the file is cut short")) }

// Reads each file's path and contents as an unpacker does, from the directory at the end.
pub fn unzip(bytes: [u8]) -> List<(Text, List<u8>)> {
  end = bytes.size - 22
  expect le32(bytes, end) == 0x0605_4b50 and le16(bytes, end + 8) == le16(bytes, end + 10)
  var at = le32(bytes, end + 16)
  expect at + le32(bytes, end + 12) == end
  var files = List<(Text, List<u8>)>()
  while at < end {
    (path_size, header) = (le16(bytes, at + 28), le32(bytes, at + 42))
    expect le32(bytes, at) == 0x0201_4b50 and le32(bytes, header) == 0x0403_4b50
    expect bytes[header + 4..header + 30] == bytes[at + 6..at + 32]
    path = bytes[at + 46..][..path_size]
    expect bytes[header + 30..].starts_with(path)
    contents = bytes[header + 30 + path_size..][..le32(bytes, at + 24)]
    expect Int(crc.crc32(0, contents)) == le32(bytes, at + 16)
    files.push((path.utf8_lossy(), contents))
    at += 46 + path_size
  }

  expect files.size == le16(bytes, end + 10)
  files
}

fn new_zip() -> Zip {
  Zip(time.parse("2027-03-01T09:05:07Z") else panic("it's a time"))
}

test "any files read back" (files: List<(Text, List<u8>)>) {
  var zip = new_zip(), bytes = List<u8>()
  for (path, contents) in files { bytes += zip.add(path, contents) + contents }
  expect unzip(bytes + zip.ending()) == files
}

test "a file has its date, and says that its name is UTF-8" {
  var zip = new_zip()
  header = zip.add("é", "")
  expect le16(header, 6) == 1 << 11
  expect le16(header, 10) == (9 << 11) | (5 << 5) | 3
    and le16(header, 12) == (47 << 9) | (3 << 5) | 1
}

test "a ZIP refuses what it couldn't count" {
  var zip =
    each(Zip { ..new_zip(), count: 65_533 }, Zip { ..new_zip(), written: 0xffff_ffff - 100 })
  _ = zip.add("a", "b")
  expect zip.add("a", "b") fails Full {}
}
