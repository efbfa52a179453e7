// A whole challenge, as the code that follows the # in its address. The code is these bytes in hex:
// the fingerprint, four scrambled bytes for each crater from the oldest on, and a checksum.
import codec
import crc
import splitmix
import ./bed { Bed }
import ./evidence { Crater, Pair }
import ./grain { Column }
import ./pigment { Pigment }
import ./lineup { Lineup }

const fewest_pairs = 2

// The `fingerprint` is of the sand and the pairs that its sender got. Another version of the
// page might make something else of the same craters, and can tell from this that it has.
pub data Link { lineup: Lineup, fingerprint: u32 }

pub spec fn Link.is_of(self, lineup: Lineup, bed: Bed, pairs: [Pair]) -> Bool {
  opaque
  @lineup == lineup and @fingerprint == fingerprint_of(bed, pairs)
}

// The link to a challenge whose stones have all fallen, if it has enough pairs.
pub fn Link.of(lineup: Lineup, bed: Bed, pairs: [Pair]) -> Link? {
  claim (result is not none) == (pairs.size >= 2)
  claim if result is some(made) { made.is_of(lineup, bed, pairs) }

  if pairs.size < fewest_pairs { return none }
  Link { lineup, fingerprint: fingerprint_of(bed, pairs) }
}

// A checksum of every resting grain's place and color, and of each pair and its answer.
fn fingerprint_of(bed: Bed, pairs: [Pair]) -> u32 {
  var bytes = List<u8>()
  for stack in bed.columns {
    bytes.put_be32(u32(stack.size))
    for it in stack { bytes.put_be32(u32(it * 16 + Int(bed.pigments[it]))) }
  }

  for asked in pairs {
    bytes.extend("{asked.older.middle} {asked.younger.middle} {asked.from} {asked.to};")
  }

  crc.crc32(0, bytes)
}

pub fn Link.code(self) -> Text { codec.hex(bytes_of(@lineup.craters, @fingerprint)) }

fn bytes_of(craters: [Crater], fingerprint: u32) -> List<u8> {
  claim result.size == 8 + 4 * craters.size and result.be32(0) == fingerprint
  claim every turn, crater in craters {
    result.be32(4 + 4 * turn) == pack(crater) ^ mask(fingerprint, turn)
  }

  var bytes = List<u8>()
  bytes.put_be32(fingerprint)
  for turn, crater in craters {
    invariant bytes.size == 4 + 4 * turn and bytes.be32(0) == fingerprint
    invariant every done in 0..turn {
      bytes.be32(4 + 4 * done) == pack(craters[done]) ^ mask(fingerprint, done)
    }

    bytes.put_be32(pack(crater) ^ mask(fingerprint, turn))
  }

  bytes.put_be32(crc.crc32(0, bytes))
  bytes
}

// It's none if the code is damaged, or its craters break a limit.
pub fn Link.read(code: Str) -> Link? {
  bytes = try codec.from_hex(code)
  fingerprint = try bytes.be32(0)
  found = Link { lineup: try Lineup.of(try craters_in(bytes, fingerprint)), fingerprint }

  // Writing it again checks the checksum, and that nothing is left over.
  if found.code() == code { found } else { none }
}

fn craters_in(bytes: [u8], fingerprint: u32) -> List<Crater>? {
  claim if result is some(found) {
    found.size == max(bytes.size / 4 - 2, 0)
      and every turn, crater in found { crater_in(bytes, fingerprint, turn) == crater }
  } else {
    any turn in 0..bytes.size / 4 - 2 { crater_in(bytes, fingerprint, turn) is none }
  }

  var craters = List<Crater>()
  for turn in 0..bytes.size / 4 - 2 { craters.push(try crater_in(bytes, fingerprint, turn)) }
  craters
}

fn crater_in(bytes: [u8], fingerprint: u32, turn: Size) -> Crater? {
  unpack((try bytes.be32(4 + 4 * turn)) ^ mask(fingerprint, turn))
}

fn pack(crater: Crater) -> u32 {
  u32((Int(crater.pigment) * 1024 + crater.radius) * 1024 + crater.middle)
}

fn unpack(word: u32) -> Crater? {
  Crater {
    pigment: try Pigment.all.get(word / 1024 / 1024),
    radius: try Column.of(word / 1024 % 1024),
    middle: try Column.of(word % 1024),
  }
}

// Another order gives another fingerprint, so two links have nothing in common to compare by eye.
fn mask(fingerprint: u32, turn: Size) -> u32 {
  u32.wrap(splitmix.mix((u64(fingerprint) << 32) +% u64(turn)))
}

proof fn unpacks(crater: Crater, scrambler: u32) {
  claim unpack((pack(crater) ^ scrambler) ^ scrambler) == crater
}

// A link's code gives back the same craters, in the same order, and no other text does.
pub proof fn reads_back(sent: Link, code: Str) {
  claim if sent.code() returns written { (Link.read(code) == sent) == (code == written) }

  if bytes_of(sent.lineup.craters, sent.fingerprint) returns bytes {
    prove every turn, crater in sent.lineup.craters {
      crater_in(bytes, sent.fingerprint, turn) == crater
    } by {
      unpacks(crater, mask(sent.fingerprint, turn))
    }

    prove craters_in(bytes, sent.fingerprint) == sent.lineup.craters
  }
}
