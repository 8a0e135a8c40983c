const everywhere = Rect { left: 0, top: 0, right: 1000, bottom: 1000 }

// The view is columns 10 to 42 and rows 10 to 38.
fn course(x: Int, y: Int) -> Course {
  Course { hardware: Hardware {}, camera: Point { x: 84, y: 84 }, move: Point { x, y } }
}

test "strips are wanted far ahead, and one deep on the other sides" {
  expect course(0, 0).wanted(everywhere, 4) == Rect { left: 9, top: 9, right: 44, bottom: 40 }
  expect course(2, 0).wanted(everywhere, 4) == Rect { left: 9, top: 9, right: 47, bottom: 40 }
  expect course(-5, 0).wanted(everywhere, 0) == Rect { left: 9, top: 10, right: 43, bottom: 39 }
}

test "the world's edge and the screen map's size limit what's wanted" {
  expect course(-2, 0).wanted(everywhere, 20) == Rect { left: 0, top: 9, right: 44, bottom: 40 }

  // The screen map has three spare rows, and all go to the side ahead.
  expect course(0, -2).wanted(everywhere, 4) == Rect { left: 9, top: 7, right: 44, bottom: 39 }
  expect course(0, 2).wanted(everywhere, 4) == Rect { left: 9, top: 10, right: 44, bottom: 42 }
}

test "cells are let go only while a more urgent one is missing" {
  wanted = Rect { left: 9, top: 9, right: 47, bottom: 40 }
  expect course(2, 0).worth_keeping(wanted, everywhere, 4) == wanted
  expect course(2, 0).worth_keeping(Rect { ..wanted, right: 46 }, everywhere, 4)
    == Rect { left: 10, top: 10, right: 47, bottom: 39 }
  expect course(5, 0).worth_keeping(Rect { ..wanted, right: 43 }, everywhere, 4)
    == Rect { left: 10, top: 10, right: 44, bottom: 39 }
}

test "the earliest deadline comes first, even if its strip is farther away" {
  ready = Rect { left: 10, top: 10, right: 44, bottom: 39 }

  // Strips are missing on every side, and what's wanted fits in the screen map, as it has to.
  wanted = Rect { left: 9, top: 9, right: 47, bottom: 41 }
  expect course(6, 1).most_urgent(ready, wanted) == Job { side: :right, deadline: 2, clearance: 12 }
  expect course(1, 1).most_urgent(ready, wanted) == Job { side: :bottom, deadline: 4, clearance: 4 }
  expect course(1, 0).most_urgent(ready, wanted)
    == Job { side: :right, deadline: 12, clearance: 12 }
  expect course(1, 1).most_urgent(ready, ready) is none
}

test "the camera goes up to the edge of what's ready, along each axis" {
  ready = Rect { left: 10, top: 10, right: 44, bottom: 39 }
  expect course(12, 4).safe_move(ready) == Point { x: 12, y: 4 }
  expect course(12, 5).safe_move(ready) == Point { x: 12, y: 4 }
  expect course(-9, 2).safe_move(ready) == Point { x: -4, y: 2 }
}
