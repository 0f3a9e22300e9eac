// A value as it's kept in the browser. Most of a rig is numbers that would still read as a rig if
// they were damaged, so it goes with a checksum.
import bytes { Anywhere, Bytes }
import crc
import json { Json }

pub data Sealed { contents: List<u8>, checksum: u32 }
pub Sealed is Json { is_saved = true }

pub fn seal<T: Bytes<Anywhere>>(value: T) -> Sealed {
  contents = bytes.encode(value)
  Sealed { checksum: crc.crc32(0, contents), contents }
}

// Returns none if it's damaged, or isn't a T.
pub fn Sealed.open<T: Bytes<Anywhere> + Owned>(self) -> T? {
  if crc.crc32(0, @contents) != @checksum { return none }
  bytes.try_decode<T>(@contents)
}

pub proof fn it_reads_back_from_its_text(sealed: Sealed) {
  claim json.try_decode<Sealed>(json.encode(sealed)) == sealed
}
