// Keeps reads and writes that hang within --memory.
//
// The runtime has a buffer of its own for each such call, and can't free it until the device
// answers. Each card has one chunk's worth of memory for those buffers on each device that it uses.
// So a chunk is read or written in pieces, which get smaller as more calls hang on that device.
import runtime
import tasks
import ./budget { ChunkSize }
import ./storage { Device }

pub shared port Timeouts = TimeoutCounts { add, count }
default Timeouts = TimeoutCounts {}

// How many reads and writes have timed out on each device.
pub type TimeoutCounts { by_device: Map<Device, Size> = Map() }

pub fn TimeoutCounts.add(edit self, device: Device) { @by_device.get_or_insert(device, 0) += 1 }
pub fn TimeoutCounts.count(self, device: Device) -> Size { @by_device.get(device) else 0 }

// Nothing tells of a hung call's end, so a wait for room has to keep looking.
const poll_interval = 50ms

// Returns the most bytes that one call on the device may now move, or none if the task's time ran
// out before there was room for any.
pub fn wait_for_piece(device: Device, chunk_size: ChunkSize) -> ChunkSize? {
  loop {
    if ChunkSize.of(piece_size(chunk_size, most_hung(device))) is some(piece) { return piece }
    if tasks.sleep(poll_interval) is not :woke { return none }
  }
}

// No more calls than this still hang on the device. Each keeps its file open until it ends, so a
// device that recovers gets its room back, however often it has stalled.
fn most_hung(device: Device) -> Size {
  timeouts = Timeouts.count(device)
  if timeouts == 0 { return 0 }

  open_files = runtime.read(:handles_open) else return timeouts
  min(timeouts, open_files)
}

// That's 1/2, 1/6, 1/12, 1/20 and so on of a chunk, which never add up to a whole one.
fn piece_size(chunk_size: ChunkSize, hung: Size) -> Size { chunk_size / (hung + 1) / (hung + 2) }

// `pieces` are a card's calls that are under way on one device, oldest first. Each was sized for
// at least as many hung calls as come before it. However many they are, they fit in a chunk.
pub proof fn hung_calls_fit(chunk_size: ChunkSize, pieces: [Size]) {
  require every earlier, piece in pieces {
    any hung: Size { hung >= earlier and piece <= piece_size(chunk_size, hung) }
  }

  claim pieces.sum() <= chunk_size
  claim pieces.sum() * (pieces.size + 1) <= chunk_size * pieces.size

  if not pieces.is_empty() { hung_calls_fit(chunk_size, pieces[..pieces.size - 1]) }
}
