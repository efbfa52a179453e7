// The colors that the sand comes in.
import json { Json }

pub table Pigment | label: Str | hex: u32 {
  chalk           | "Chalk"    | 0xf4ead5
  coral           | "Coral"    | 0xee5a40
  saffron         | "Saffron"  | 0xfbb829
  jade            | "Jade"     | 0x22b39a
  cobalt          | "Cobalt"   | 0x3a6fe0
  orchid          | "Orchid"   | 0xd466b8
  plum            | "Plum"     | 0x6b3f8f
  clay            | "Clay"     | 0xa88468
  slate           | "Slate"    | 0x4d5468
}

pub Pigment is Json
