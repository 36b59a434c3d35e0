// Games that several tests play. Each is Classic on seed 1, with Gold first.

// After these pushes, Teal's best one is different at each depth from 1 to 6.
pub const crossroads = "E2-E1 A3-B3 C2-C3 B2-A2 E1-N D4-D3 F3-F4 A2-F2 A2-A1 F2-A2 N-D1"

// Teal's last push sets off two waves that put Teal out. Gold wins this under Rough too.
pub const one_push_from_golds_win = "E4-E5 B2-B1 E5-S B1-C1 E2-E3"
pub const won_by_gold = "{one_push_from_golds_win} D4-D3"

// Teal's last push sets off two waves, one of which puts both sides out.
pub const one_push_from_a_draw = "A2-B2 C3-C2 E4-E5 D4-D5 B2-B3"
pub const drawn = "{one_push_from_a_draw} F4-F3"

// Teal's last push leaves Gold with no boulder that can move, so Teal is to push again.
pub const one_push_from_gold_stuck =
  "D3-C3 F4-F3 E4-F4 B4-B5 F4-F5 A3-A2 C3-B3 B5-C5 F5-S B2-C2 S-D5 F3-A3 D5-S"

pub const gold_is_stuck = "{one_push_from_gold_stuck} C5-S"
