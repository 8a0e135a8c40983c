// Which tile each slot holds, and how many cells refer to it. A slot that nobody refers to is
// spare. It keeps its tile, in case that's wanted again, and spares are reused oldest first.

import ./display { Slot }
import ./hardware { SlotCount, max_slots }

// `older` and `newer` mean something only while the slot is spare.
type Node { tile: u32?, references: u32, older: u16, newer: u16 }

// The spares form a ring through the last node, which isn't a slot.
pub type Slots { nodes: List<Node>, slot_of_tile: List<Slot?> }
  claim 1 <= @nodes.size <= max_slots + 1 and @nodes[@nodes.size - 1].references == 0

  // The ring's links match, and never lead to a slot that's in use.
  claim every at in 0..@nodes.size {
    if @nodes[at].references == 0 { is_linked(@nodes, at) }
  }

spec fn is_linked(nodes: [Node], at: Int) -> Bool {
  0 <= at < nodes.size
    and nodes[at].older < nodes.size
    and nodes[at].newer < nodes.size
    and nodes[nodes[at].older].references == 0
    and nodes[nodes[at].newer].references == 0
    and nodes[nodes[at].older].newer == at
    and nodes[nodes[at].newer].older == at
}

pub fn Slots.new(count: SlotCount, tile_count: Size) -> Slots {
  nodes = List.filled_by(count + 1, at => Node {
    tile: none,
    references: 0,
    older: u16(if at == 0 { count } else { at - 1 }),
    newer: u16(if at == count { 0 } else { at + 1 }),
  })

  Slots { nodes, slot_of_tile: List<Slot?>.filled(tile_count, none) }
}

pub fn Slots.count(self) -> Int { @nodes.size - 1 }
pub fn Slots.find(self, tile: u32) -> Slot? { @slot_of_tile[tile] }
pub fn Slots.tile_in(self, slot: Slot) -> u32? { @nodes[slot].tile }
pub fn Slots.references(self, slot: Slot) -> Int { @nodes[slot].references }

pub fn Slots.oldest_spare(self) -> Slot? {
  claim if result is some(slot) { slot < @count() and @references(slot) == 0 }

  oldest = @nodes[@count()].newer
  if oldest == @count() { none } else { oldest }
}

// Gives a spare slot to a tile that has none.
pub fn Slots.assign(edit self, slot: Slot, tile: u32) {
  require @references(slot) == 0, @find(tile) is none

  if @nodes[slot].tile is some(evicted) { @slot_of_tile[evicted] = none }
  @nodes[slot].tile = tile
  @slot_of_tile[tile] = slot
}

pub fn Slots.retain(edit self, slot: Slot) {
  require slot < @count()

  Node { references, older, newer, .. } = @nodes[slot]
  if references == 0 {
    @nodes[older].newer = newer
    @nodes[newer].older = older
  }

  @nodes[slot].references = references + 1
}

pub fn Slots.release(edit self, slot: Slot) {
  require slot < @count(), @references(slot) > 0

  anchor = u16(@count())
  @nodes[slot].references -= 1
  if @nodes[slot].references > 0 { return }

  newest = @nodes[anchor].older
  @nodes[slot].older = newest
  @nodes[slot].newer = anchor
  @nodes[newest].newer = slot
  @nodes[anchor].older = slot
}
