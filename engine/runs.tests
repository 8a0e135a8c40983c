const small = Hardware { screen_columns: 4, screen_rows: 2, map_columns: 5, map_rows: 3, slots: 1 }

test "there's one transfer for each run in a row of the screen map" (
  marks: [Bool; 15],
  left: u8,
  top: u8,
) {
  // The area fills the screen map, and `marks` says which entries of that are written.
  area = Rect { left, top, right: Int(left) + 5, bottom: Int(top) + 3 }
  places = in_map_order(small, area.places().filter(place => marks[position_of(place)]))
  var video = Video.new(small)
  video.begin_pause(cost_of_runs(small, places))
  send_runs(
    small,
    edit video,
    places,
    places.flat_map(place => [u8(position_of(place)), 1]),
    proof_only(area),
  )

  var runs = 0
  for at, is_marked in marks {
    expect video.memory.load_le16(32 + at * 2) == if is_marked { 256 + at } else { 0 }
    if is_marked and (at % 5 == 0 or not marks[at - 1]) { runs += 1 }
  }

  expect video.spent == runs * 8 + places.size * 2 and video.spent == video.allowance
}

fn position_of(place: Place) -> Int { place.row % 3 * 5 + place.column % 5 }
