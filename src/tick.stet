// The model moves in steps of this length, however the trainer's frames fall.
pub const tick_ms = 10
pub const tick_seconds = F64(tick_ms) / 1000.0
