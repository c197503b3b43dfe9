// Writes a ZIP file a piece at a time. Nothing is compressed, since a PNG already is.
import crc
import time

// The plain format counts files in 16 bits, and bytes in 32.
pub data Full {}

// `written` counts the bytes that have been handed out.
pub type Zip { stamp: u32, written: Int = 0, count: Int = 0, directory: List<u8> = [] }

// Each file is dated `local_time`, so that an editor notices one that's been made again.
pub fn Zip.new(local_time: Moment) -> Zip {
  date = time.date(local_time)
  seconds = local_time.ms().floor_div(1000).floor_mod(86_400)
  day = (Int(date.year) - 1980).clamp(0, 127) * 512 + Int(date.month) * 32 + Int(date.day)
  Zip {
    stamp: u32(day * 65_536 + seconds / 3600 * 2048 + seconds / 60 % 60 * 32 + seconds % 60 / 2),
  }
}

const version: u16 = 20
const has_utf8_names: u16 = 0x0800

// Returns the header that has to be written just before `contents`.
pub fn Zip.add(edit self, path: Str, contents: [u8]) -> List<u8> fails Full {
  end = @written + 30 + path.size + contents.size
  if @count + 1 >= 0xffff or end + @directory.size + 46 + path.size >= 0xffff_ffff { fail Full {} }

  // The header and the directory both have these.
  var facts = List<u8>()
  for field in [version, has_utf8_names, 0] { facts.put_le16(field) }
  for field in [@stamp, crc.crc32(0, contents), u32(contents.size), u32(contents.size)] {
    facts.put_le32(field)
  }

  for field in [u16(path.size), 0] { facts.put_le16(field) }

  @directory.extend(concat(["PK\u{1}\u{2}", unix_origin, facts, [0; 6]]))
  for field in [plain_file, u32(@written)] { @directory.put_le32(field) }
  @directory.extend(path)
  @written = end
  @count += 1
  concat(["PK\u{3}\u{4}", facts, path])
}

// Info-ZIP's unzip garbles accents in a file that says it's from DOS, so this says Unix.
const unix_origin: [u8; 2] = [20, 3]
const plain_file: u32 = 0o100644 << 16

// Returns the last of the file, which lists what's in it.
pub fn Zip.ending(self) -> List<u8> {
  var bytes = concat([@directory, "PK\u{5}\u{6}", [0; 4]])
  for field in [@count, @count] { bytes.put_le16(u16(field)) }
  for field in [Int(@directory.size), @written] { bytes.put_le32(u32(field)) }
  bytes.put_le16(0)
  bytes
}
