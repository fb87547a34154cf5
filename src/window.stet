// The part of the input that's in memory.
import ./measures { Plan }
import ./popcount { tile_bytes }

// Returns how many bytes before a tile have to be in the window for it to be counted.
pub fn history_bytes(plan: Plan) -> Size { max(plan.history_bytes(), tile_bytes) }

// The bytes that begin `offset` bytes into the input.
pub data Window { held: List<u8>, offset: Size }

// Returns the input's bytes from `from` up to `to`.
pub fn Window.bytes(self, from: Size, to: Size) -> [u8] { @held[from - @offset..to - @offset] }
