// Video memory, and the transfer unit that's the only way to write to it.

import ./hardware { Hardware, video_memory_bytes }
import ./world { picture_bytes }

pub data Transfer { address: u16, stride: u16, size: u16 }

// `transfers` and `payload` record the latest pause.
pub type Video {
  pub readonly memory: List<u8>,
  pub readonly allowance: Size = 0,
  pub readonly spent: Size = 0,
  pub readonly setup_cost: u16,
  pub readonly transfers: List<Transfer> = [],
  pub readonly payload: List<u8> = [],
  pub readonly before_pause: ProofOnly<List<u8>>,
}
  claim @memory.size <= video_memory_bytes

  // No pause is overrun, counting both the bytes and the time to start each transfer.
  claim @spent <= @allowance
  claim @spent == @payload.size + @transfers.size * @setup_cost

  // The record is complete: nothing else has changed the memory since the pause began.
  claim @payload.size == @transfers.sum(transfer => transfer.size)
  claim @memory == replayed(@before_pause, @transfers, @payload)
  claim every transfer in @transfers {
    is_inside(@memory.size, transfer.address, transfer.stride, transfer.size / 2)
  }

pub spec fn same_bytes(before: [u8], after: [u8], from: Int, to: Int) -> Bool {
  0 <= from and to <= before.size == after.size and every at in from..to { after[at] == before[at] }
}

// Where a transfer puts one of its 16-bit words.
pub spec fn word_address(address: Int, stride: Int, word: Int) -> Int { address + word * stride }

// Whether a transfer's words are all inside the memory, and don't overlap.
pub spec fn is_inside(memory_size: Int, address: Int, stride: Int, words: Int) -> Bool {
  stride >= 2
    and every word in 0..words { 0 <= word_address(address, stride, word) <= memory_size - 2 }
}

// Whether a transfer leaves the byte at `at` alone.
pub spec fn misses(address: Int, stride: Int, words: Int, at: Int) -> Bool {
  every word in 0..words { not 0 <= at - word_address(address, stride, word) < 2 }
}

// The memory after the first `words` words of a transfer.
pub spec fn written(memory: [u8], address: Int, stride: Int, bytes: [u8], words: Int) -> [u8] {
  claim result.size == memory.size
  decreases words

  to = word_address(address, stride, words - 1)
  if not (0 < words * 2 <= bytes.size and 0 <= to <= memory.size - 2) { return memory }
  written(memory, address, stride, bytes, words - 1)
    .with_item_at(to, bytes[words * 2 - 2])
    .with_item_at(to + 1, bytes[words * 2 - 1])
}

// The memory after some transfers, whose bytes follow one another in `payload`.
pub spec fn replayed(memory: [u8], transfers: [Transfer], payload: [u8]) -> [u8] {
  claim result.size == memory.size

  last = transfers.last() else return memory
  start = max(payload.size - last.size, 0)
  before = replayed(memory, transfers[..transfers.size - 1], payload[..start])
  written(before, last.address, last.stride, payload[start..], last.size / 2)
}

proof fn what_is_written(memory: [u8], address: Int, stride: Int, bytes: [u8], words: Int) {
  require 0 <= words * 2 <= bytes.size, is_inside(memory.size, address, stride, words)

  spec after = written(memory, address, stride, bytes, words)
  claim every word in 0..words {
    after[word_address(address, stride, word)] == bytes[word * 2]
      and after[word_address(address, stride, word) + 1] == bytes[word * 2 + 1]
  }

  claim every at in 0..memory.size {
    if misses(address, stride, words, at) { after[at] == memory[at] }
  }

  decreases words

  if words > 0 { what_is_written(memory, address, stride, bytes, words - 1) }
}

pub fn Video.new(hardware: Hardware) -> Video {
  claim result.setup_cost == hardware.setup_cost and result.memory.size == hardware.memory_bytes()
  claim every byte in result.memory { byte == 0 }

  memory = List.filled(hardware.memory_bytes(), u8(0))
  Video { before_pause: proof_only(memory), memory, setup_cost: hardware.setup_cost }
}

pub fn Video.begin_pause(edit self, allowance: Size) {
  claim @allowance == allowance and @spent == 0
  claim @memory == old @memory and @before_pause == @memory and @setup_cost == old @setup_cost

  @transfers.clear()
  @payload.clear()
  @allowance = allowance
  @spent = 0
  @before_pause = proof_only(@memory)
}

// Whether it's later in the same pause.
pub spec fn Video.is_later_in_pause(self, earlier: Video) -> Bool {
  @allowance == earlier.allowance
    and @spent >= earlier.spent
    and @setup_cost == earlier.setup_cost
    and @memory.size == earlier.memory.size
    and @before_pause == earlier.before_pause
}

pub fn Video.bytes_left(self) -> Int { @allowance - @spent }

// The most bytes that one more transfer could carry in this pause.
pub fn Video.largest_transfer(self) -> Int { max(@bytes_left() - @setup_cost, 0) }

pub fn Video.has_time_for_a_tile(self) -> Bool { @largest_transfer() >= picture_bytes }

// Writes 16-bit words that are `stride` bytes apart, so that one transfer can fill a column.
// Returns false, and writes nothing, if they don't all fit in this pause.
pub fn Video.send(edit self, address: Int, stride: Int, bytes: [u8]) -> Bool {
  spec words = bytes.size / 2
  require bytes.size > 0, bytes.size % 2 == 0
  proved require is_inside(@memory.size, address, stride, words)
  proved require stride < video_memory_bytes, bytes.size < video_memory_bytes
  claim never panics
  claim @is_later_in_pause(old self)
  claim result == (old @spent + @setup_cost + bytes.size <= @allowance)
  claim if result {
    @spent == old @spent + @setup_cost + bytes.size and @allowance == old @allowance
  } else {
    identical(self, old self)
  }

  // The words arrive, and no other byte changes.
  claim if result {
    every word in 0..words {
      @memory[word_address(address, stride, word)] == bytes[word * 2]
        and @memory[word_address(address, stride, word) + 1] == bytes[word * 2 + 1]
    }
  }

  claim every at in 0..@memory.size {
    if misses(address, stride, words, at) { @memory[at] == (old @memory)[at] }
  }

  if bytes.size > @largest_transfer() { return false }

  prove word_address(address, stride, 0) >= 0
  proof what_is_written(@memory, address, stride, bytes, words)
  if stride == 2 {
    @memory[address..address + bytes.size].copy_from(bytes)
  } else {
    for word in 0..bytes.size / 2 {
      invariant @memory == written(old @memory, address, stride, bytes, word)

      prove 0 <= word_address(address, stride, word) <= @memory.size - 2
      @memory.store_le16(address + word * stride, bytes.load_le16(word * 2))
    }
  }

  @transfers.push(Transfer { address: u16(address), stride: u16(stride), size: u16(bytes.size) })
  @payload.extend(bytes)
  @spent += @setup_cost + bytes.size
  true
}

// Calls `visit` with the address, the stride and the bytes of each transfer of the latest pause.
pub fn Video.each_transfer<E>(self, visit: fn(Int, Int, [u8]) fails E) fails E {
  var start = 0
  for transfer in @transfers {
    visit(transfer.address, transfer.stride, @payload[start..start + transfer.size])
    start += transfer.size
  }
}
