// The codes of some links. Those that were handed out stop opening if these have to change.
// Each one's craters are listed oldest first.

// Medium craters at 320, 500 and 140 mm.
pub const first_code = "317ee42234ec327034416b2894bf278b17977e5e"

// Medium craters at 500, 320 and 140 mm.
pub const right_to_left_code = "2bd0f9dc39e168fd83d31db5d07f95705ad9838a"

// Medium craters at 140, 500 and 320 mm. A and C are both older than B, and don't overlap.
pub const unsettled_code = "c03e4ecd94cec13ccc1d4887b63be9fc4c26d150"

// Small craters at 60, 190, 320, 450 and 580 mm.
pub const five_code = "afa25172ca012508a5d3c60c7faef89c19d3cc3df01a663580b4839d"

// Craters at 250, 390, 80 and 530 mm, all Large but the second, which is Small. Their blankets are
// as high as any that was seen.
pub const high_code = "63413dfb45617e6c1af1b6e293963756a689e27e0351f924"

// Small craters at 50, 160 and 390 mm, a Medium one at 280 and a Large one at 530.
pub const long_key_code = "473e5974e108b5e300e827455c91abedcd221774390d515e5729c691"

// Medium craters at 140 and 320 mm and a Large one at 500. It's well formed, but gives one pair.
pub const one_pair_code = "f0ac92c1f8868df6a650a68b26f6591400bceed8"
