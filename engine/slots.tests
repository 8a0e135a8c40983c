type FewTiles = u32 where it < 6
type Step = use(FewTiles) | drop(u8)

test "slots agree with a list of uses and a queue of spares" (steps: List<Step>) {
  var slots = Slots.new(3, 6)
  var holds: List<u32?> = [none, none, none], spares: List<Slot> = [0, 1, 2], in_use = List<Slot>()
  for step in steps {
    match step {
      :use(tile) => {
        if slots.find(tile) is none {
          spare = slots.oldest_spare() else continue
          slots.assign(spare, tile)
          holds[spare] = tile
        }

        slot = slots.find(tile) else panic("it was just assigned")
        slots.retain(slot)
        in_use.push(slot)
        spares.retain(other => other != slot)
      }
      :drop(pick) => if not in_use.is_empty() {
        slot = in_use.remove(Int(pick) % in_use.size)
        slots.release(slot)
        if not in_use.has(slot) { spares.push(slot) }
      }
    }

    expect slots.oldest_spare() == spares.first() and slots.in_use == 3 - spares.size
    for slot in 0..3 {
      expect slots.references(u16(slot)) == in_use.count(used => used == slot)
    }

    for tile in 0..6 {
      expect slots.find(u32(tile)).map(slot => Int(slot)) == holds.find(u32(tile))
    }
  }
}
