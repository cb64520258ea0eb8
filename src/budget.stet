// The time and the memory that each card's work may take.
import ./storage { Patience }

pub data Budget { patience: Patience, chunk_size: ChunkSize }
pub type ChunkSize = Int where 1 <= it <= max_chunk_bytes

// One is being read while one is being written, or two are being read back. The card and each drive
// also have one for the runtime's buffers, including those of calls that hang (see room.stet).
const chunks_per_card = 5

// Each chunk is synced as it's written, so a tiny one is slow. Each of its pieces, and its sync,
// also has to end within the time limit, so a huge one would look like a stall.
const min_chunk_bytes = 64 << 10
const max_chunk_bytes = 8 << 20

// Returns the size of a chunk when these cards share the memory, or none if there isn't enough.
pub fn share_memory(memory: Int, cards: Size) -> ChunkSize? {
  require cards > 0

  // The chunks of all the cards fit in the memory together, and 320 KiB for each card is enough.
  claim if result is some(bytes) { 5 * bytes * cards <= memory }
  claim (result is none) == (memory < cards * 320 * 1024)

  share = memory / cards / chunks_per_card
  if share < min_chunk_bytes { return none }
  min(share, max_chunk_bytes)
}

expect share_memory(80 << 20, 1) == 8 << 20
expect share_memory(80 << 20, 8) == 2 << 20
expect share_memory(640 << 10, 2) == 64 << 10
expect share_memory(640 << 10, 3) is none
