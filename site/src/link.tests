import random
import ./lineup { CraterCount }

const craters: List<Crater> = [
  Crater { pigment: :saffron, middle: 320, radius: 60 },
  Crater { pigment: :jade, middle: 500, radius: 60 },
  Crater { pigment: :coral, middle: 140, radius: 60 },
]

// It's well formed, whatever the craters are.
fn code_of(any_craters: [Crater], fingerprint: u32) -> Text {
  codec.hex(bytes_of(any_craters, fingerprint))
}

test "any round's code reads back" (count: CraterCount, seed: Int, fingerprint: u32) {
  var chance = random.new(seed)
  sent = Link { lineup: Lineup(count, edit chance), fingerprint }
  expect Link.read(sent.code()) == sent
}

test "a code that's cut short, added to, or has any one character changed is refused" {
  code = code_of(craters, each(0, 0x1234_abcd))
  expect Link.read(code)?.lineup.craters == craters
  for at in 0..code.size {
    expect Link.read(code[..at]) is none and Link.read(code[at + 1..]) is none
    for byte in 0..=255 {
      changed = "{code[..at]}{Char(u8(byte))}{code[at + 1..]}"
      expect changed == code or Link.read(changed) is none
    }
  }

  for extra in ["0", "00", "00000000", " ", code] { expect Link.read(code + extra) is none }
}

test "a well-formed code is refused if its craters break a limit" {
  third = each(
    Crater { pigment: :coral, middle: 200, radius: 60 },
    Crater { pigment: :coral, middle: 59, radius: 60 },
    Crater { pigment: :coral, middle: 610, radius: 45 },
    Crater { pigment: :coral, middle: 140, radius: 43 },
    Crater { pigment: :coral, middle: 140, radius: 77 },
    Crater { pigment: :jade, middle: 140, radius: 60 },
    Crater { pigment: :slate, middle: 140, radius: 60 },
  )
  expect Link.read(code_of(craters[..2] + [third], 7)) is none
}

test "a well-formed code is refused unless it has three to five craters" {
  count = each(0..=6)
  row = List.filled_by(count, at => Crater {
    pigment: Pigment.all[1 + at % 5],
    middle: 50 + 100 * at,
    radius: 45,
  })

  expect (Link.read(code_of(row, 7)) is not none) == (3 <= count <= 5)
}

test "a fingerprint changes if one grain moves, or an answer does" {
  bed = (Lineup.of(craters) else panic("no lineup")).pour()
  asked = Pair { older: craters[0], younger: craters[1], from: 400, to: 420 }
  var moved = copy bed
  moved.tip(7, 8)
  prints = [
    fingerprint_of(bed, [asked]),
    fingerprint_of(moved, [asked]),
    fingerprint_of(bed, []),
    fingerprint_of(bed, [Pair { ..asked, older: craters[1], younger: craters[0] }]),
  ]
  expect Set.of(prints).size == 4
}
