// A console of a caller's own, which knows only what `each_transfer` hands it. Nothing runs this.
// It's here for its claims, which carry the streamer's over to such a console.

part of streamer

// Runs a pause, and makes its transfers on `memory`. Returns the frame, and what they cost.
fn run_console(
  edit streamer: Streamer,
  edit memory: [u8],
  target: Point,
  extra_bytes: u32,
  sprite_bytes: u32,
) -> (Frame, Int) {
  proved require memory == streamer.video.memory

  // The console's memory stays the same as the streamer's, so it shows the right tiles too.
  claim memory == streamer.video.memory
  claim if result.0.status is not :loading {
    shows(streamer.world, streamer.hardware, memory, streamer.view(), result.0.number)
  }

  // The transfers that it's handed, at its own setup cost, fit in the pause beside its sprites.
  claim result.1 == result.0.spent
  claim result.0.sprite_bytes >= 0
    and result.0.sprite_bytes + result.1 <= Int(old streamer.hardware.budget) + extra_bytes

  frame = streamer.advance(target, extra_bytes, sprite_bytes)
  (frame, make_transfers(streamer, edit memory))
}

fn make_transfers(streamer: Streamer, edit memory: [u8]) -> Int {
  spec transfers = streamer.video.transfers
  spec payload = streamer.video.payload
  proved require memory == streamer.video.before_pause
  claim memory == streamer.video.memory and result == streamer.video.spent
  claim never panics
  claim terminates

  var cost = 0
  spec var done = 0
  spec var moved = 0
  streamer.each_transfer((address, stride, bytes) => {
    invariant 0 <= done <= transfers.size and moved == transfers[..done].sum(each => each.size)
    invariant cost == moved + done * streamer.hardware.setup_cost
    invariant memory == replayed(old memory, transfers[..done], payload[..moved])

    write_words(edit memory, address, stride, bytes)
    cost += streamer.hardware.setup_cost + bytes.size
    spec done += 1
    spec moved += bytes.size
  })

  cost
}

fn write_words(edit memory: [u8], address: Int, stride: Int, bytes: [u8]) {
  proved require is_inside(memory.size, address, stride, bytes.size / 2)
  claim memory == written(old memory, address, stride, bytes, bytes.size / 2)
  claim never panics

  for word in 0..bytes.size / 2 {
    memory[address + word * stride] = bytes[word * 2]
    memory[address + word * stride + 1] = bytes[word * 2 + 1]
  }
}
