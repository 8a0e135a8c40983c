// Which tile each slot holds, and how many cells refer to it. A slot that nobody refers to is
// spare. It keeps its tile, in case that's wanted again, and spares are reused oldest first.

import ./display { Slot }
import ./hardware { SlotCount, max_slots }

// `older` and `newer` mean something only while the slot is spare.
type Node { tile: u32?, references: u32, older: u16, newer: u16 }

// The spares form a ring through the last node, which isn't a slot.
pub type Slots {
  nodes: List<Node>,
  slot_of_tile: List<Slot?>,
  pub readonly in_use: Int = 0,
  turns: ProofOnly<List<Turn>>,
}
  claim 2 <= @nodes.size <= max_slots + 1 and @nodes[@nodes.size - 1].references == 0
  claim @in_use == @nodes.count(node => node.references > 0)

  // The ring's links match, and never lead to a slot that's in use.
  claim every at in 0..@nodes.size {
    if @nodes[at].references == 0 { is_linked(@nodes, at) }
  }

  // Going to older spares always leads to the last node, so there's only one ring.
  claim @turns.size == @nodes.size and every turn in @turns { turn.number >= 0 }
  claim every at in 0..@nodes.size - 1 {
    if @nodes[at].references == 0 { @turns[@nodes[at].older].number < @turns[at].number }
  }
  claim @turns[@nodes.size - 1].number == 0

  // The two tables agree, so no tile is in two slots.
  claim every at in 0..@nodes.size - 1 {
    if @nodes[at].tile is some(tile) { tile < @slot_of_tile.size and @slot_of_tile[tile] == at }
  }
  claim every tile in 0..@slot_of_tile.size {
    if @slot_of_tile[tile] is some(at) { at < @nodes.size - 1 and @nodes[at].tile == tile }
  }

// A spare's turn to be reused.
spec data Turn { number: Int }

spec fn is_linked(nodes: [Node], at: Int) -> Bool {
  0 <= at < nodes.size
    and nodes[at].older < nodes.size
    and nodes[at].newer < nodes.size
    and nodes[nodes[at].older].references == 0
    and nodes[nodes[at].newer].references == 0
    and nodes[nodes[at].older].newer == at
    and nodes[nodes[at].newer].older == at
}

pub fn Slots.new(count: SlotCount, tile_count: Size) -> Slots {
  claim result.count() == count and result.tile_count() == tile_count
  claim every slot: Slot {
    if slot < count {
      result.tile_in(slot) is none and result.references(slot) == 0
    }
  }

  nodes = List.filled_by(count + 1, at => Node {
    tile: none,
    references: 0,
    older: u16(if at == 0 { count } else { at - 1 }),
    newer: u16(if at == count { 0 } else { at + 1 }),
  })

  spec turns = range_list(0, count).map(at => Turn { number: at + 1 }) + [Turn { number: 0 }]
  Slots { nodes, slot_of_tile: List<Slot?>.filled(tile_count, none), turns: proof_only(turns) }
}

pub fn Slots.count(self) -> Int { @nodes.size - 1 }
pub spec fn Slots.tile_count(self) -> Int { @slot_of_tile.size }
pub fn Slots.find(self, tile: u32) -> Slot? { @slot_of_tile[tile] }
pub fn Slots.tile_in(self, slot: Slot) -> u32? { @nodes[slot].tile }
pub fn Slots.references(self, slot: Slot) -> Int { @nodes[slot].references }

// The slots that have references.
pub spec fn Slots.used(self) -> [Slot] {
  opaque

  claim result.size == @in_use and result.all_distinct(slot => slot)
  claim every slot in result { slot < @count() and @references(slot) > 0 }

  used_before(@nodes, @count())
}

spec fn used_before(nodes: [Node], end: Int) -> [Slot] {
  require 0 <= end <= min(nodes.size, max_slots)
  claim result.size == nodes[..end].count(node => node.references > 0)
  claim every slot in result { slot < end and nodes[slot].references > 0 }
  claim result.all_distinct(slot => slot)
  decreases end

  if end == 0 { return [] }
  earlier = used_before(nodes, end - 1)
  if nodes[end - 1].references > 0 { earlier + [u16(end - 1)] } else { earlier }
}

pub fn Slots.oldest_spare(self) -> Slot? {
  claim if result is some(slot) { slot < @count() and @references(slot) == 0 }
  claim if result is none {
    every slot: Slot {
      if slot < @count() { @references(slot) > 0 }
    }
  }

  claim never panics

  prove every at in 0..@count() {
    if @nodes[at].references == 0 { @nodes[@count()].newer != @count() }
  } by {
    spare_is_in_ring(self, at)
  }

  oldest = @nodes[@count()].newer
  if oldest == @count() { none } else { oldest }
}

proof fn spare_is_in_ring(slots: Slots, at: Int) {
  require 0 <= at < slots.count(), slots.nodes[at].references == 0
  claim slots.nodes[slots.count()].newer != slots.count()
  decreases slots.turns[at].number

  if slots.nodes[at].older != slots.count() { spare_is_in_ring(slots, slots.nodes[at].older) }
}

// Gives a spare slot to a tile that has none.
pub fn Slots.assign(edit self, slot: Slot, tile: u32) {
  require @references(slot) == 0, @find(tile) is none
  proved require slot < @count(), tile < @tile_count()
  claim never panics
  claim @count() == (old self).count() and @tile_count() == (old self).tile_count()
  claim every other: Slot {
    if other < @count() {
      @references(other) == (old self).references(other)
        and @tile_in(other) == if other == slot { tile } else { (old self).tile_in(other) }
    }
  }

  if @nodes[slot].tile is some(evicted) { @slot_of_tile[evicted] = none }
  @nodes[slot].tile = tile
  @slot_of_tile[tile] = slot
}

// Whether the only difference that a caller can see is in one slot's references.
pub spec fn Slots.differs_by(self, before: Slots, slot: Slot, change: Int) -> Bool {
  @count() == before.count() and @tile_count() == before.tile_count() and every other: Slot {
    if other < @count() {
      @tile_in(other) == before.tile_in(other)
        and @references(other) == before.references(other) + if other == slot { change } else { 0 }
    }
  }
}

pub fn Slots.retain(edit self, slot: Slot) {
  require slot < @count()
  proved require @references(slot) < u32.max_value()
  claim never panics
  claim @differs_by(old self, slot, 1)

  Node { references, older, newer, .. } = @nodes[slot]
  if references == 0 {
    @nodes[older].newer = newer
    @nodes[newer].older = older
    @in_use += 1
  }

  @nodes[slot].references = references + 1
}

pub fn Slots.release(edit self, slot: Slot) {
  require slot < @count(), @references(slot) > 0
  claim never panics
  claim @differs_by(old self, slot, -1)

  anchor = u16(@count())
  @nodes[slot].references -= 1
  if @nodes[slot].references > 0 { return }

  @in_use -= 1
  newest = @nodes[anchor].older
  @nodes[slot].older = newest
  @nodes[slot].newer = anchor
  @nodes[newest].newer = slot
  @nodes[anchor].older = slot
  @turns = proof_only(@turns.with_item_at(slot, Turn { number: @turns[newest].number + 1 }))
}
