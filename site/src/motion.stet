// Where something is, and how far it moves in a tick, which is a sixtieth of a second.
pub data Motion { x: F64, y: F64, vx: F64 = 0.0, vy: F64 = 0.0 }
