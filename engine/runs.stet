// Writes scattered entries of the screen map, with one transfer for each run of them in a row.

import ./geometry { Place }
import ./hardware { Hardware, entry_bytes }
import ./video { Video }

// Puts places in the order that gives the fewest runs. It isn't the world's, as the map wraps.
pub fn in_map_order(hardware: Hardware, places: [Place]) -> List<Place> {
  places.sorted_by(place => hardware.address_for(place))
}

fn ends_run(hardware: Hardware, places: [Place], at: Int) -> Bool {
  next = places.get(at + 1) else return true
  next.column % hardware.map_columns == 0
    or hardware.address_for(next) != hardware.address_for(places[at]) + entry_bytes
}

// How many bytes of a pause `send_runs` takes.
pub fn cost_of_runs(hardware: Hardware, places: [Place]) -> Int {
  var cost = 0
  for at in 0..places.size {
    cost += entry_bytes
    if ends_run(hardware, places, at) { cost += hardware.setup_cost }
  }

  cost
}

// Writes an entry for each place. The pause has to have time for them all.
pub fn send_runs(hardware: Hardware, edit video: Video, places: [Place], entries: [u8]) {
  var start = 0
  for at in 0..places.size {
    if not ends_run(hardware, places, at) { continue }

    run = entries[start * entry_bytes..(at + 1) * entry_bytes]
    if not video.send(hardware.address_for(places[start]), entry_bytes, run) {
      panic("the pause has time for every run")
    }

    start = at + 1
  }
}
