// Video memory, and the transfer unit that's the only way to write to it.

import ./hardware { Hardware }

type Transfer { address: u16, stride: u16, size: u16 }

// `transfers` and `payload` record the latest pause.
pub type Video {
  pub readonly memory: List<u8>,
  pub readonly allowance: Size = 0,
  pub readonly spent: Size = 0,
  setup_cost: u16,
  transfers: List<Transfer> = [],
  payload: List<u8> = [],
}
  // No pause is overrun, counting both the bytes and the time to start each transfer.
  claim @spent <= @allowance
  claim @spent == @payload.size + @transfers.size * @setup_cost

pub fn Video.new(hardware: Hardware) -> Video {
  Video { memory: List.filled(hardware.memory_bytes(), u8(0)), setup_cost: hardware.setup_cost }
}

pub fn Video.begin_pause(edit self, allowance: Size) {
  claim @allowance == allowance and @spent == 0

  @transfers.clear()
  @payload.clear()
  @allowance = allowance
  @spent = 0
}

// The most bytes that one more transfer could carry in this pause.
pub fn Video.room(self) -> Int { max(@allowance - @spent - @setup_cost, 0) }

// Writes 16-bit words that are `stride` bytes apart, so that one transfer can fill a column.
// Returns false, and writes nothing, if they don't all fit in this pause.
pub fn Video.send(edit self, address: Int, stride: Int, bytes: [u8]) -> Bool {
  require bytes.size > 0, bytes.size % 2 == 0
  claim result == (old @spent + @setup_cost + bytes.size <= @allowance)
  claim if result {
    @spent == old @spent + @setup_cost + bytes.size and @allowance == old @allowance
  } else {
    identical(self, old self)
  }

  if bytes.size > @room() { return false }

  if stride == 2 {
    @memory[address..address + bytes.size].copy_from(bytes)
  } else {
    for word in 0..bytes.size / 2 {
      @memory.store_le16(address + word * stride, bytes.load_le16(word * 2))
    }
  }

  @transfers.push(Transfer { address: u16(address), stride: u16(stride), size: u16(bytes.size) })
  @payload.extend(bytes)
  @spent += @setup_cost + bytes.size
  true
}

// Calls `visit` with the address, the stride and the bytes of each transfer of the latest pause.
pub fn Video.each_transfer<E>(self, visit: fn(Int, Int, [u8]) fails E) fails E {
  var start = 0
  for transfer in @transfers {
    visit(transfer.address, transfer.stride, @payload[start..start + transfer.size])
    start += transfer.size
  }
}
