// What a save holds, and how it's written as bytes.
import bytes { Bytes }
import crc
import random { Rng }
import ./journey { SavedJourney, Score }
import ./notebook { Notebook }
import ./practice { Tallies }

pub data Save {
  journey: SavedJourney,
  notebook: Notebook,
  best: Score?,
  tallies: Tallies,
  practice_rng: Rng,
}

Save is Bytes { is_saved = true }

// This tells someone who comes across the file what it is.
const heading = "Island of Lying Guides\n"

// A checksum comes before the contents, since one changed bit could move the safe path.
pub fn Save.encode(self) -> List<u8> {
  contents = bytes.encode(self)
  concat([heading, crc.crc32(0, contents).be_bytes(), contents])
}

pub fn decode(file: [u8]) -> Save? {
  rest = try file.strip_prefix(heading)
  checksum = try rest.be32(0)
  contents = rest[4..]
  if crc.crc32(0, contents) != checksum { return none }
  bytes.try_decode<Save>(contents)
}
