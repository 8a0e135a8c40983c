test "a transfer writes words a stride apart, and is recorded" {
  var video = Video.new(Hardware {})
  video.begin_pause(100)
  expect video.send(0, 2, [1, 2, 3, 4]) and video.send(6, 4, [5, 6, 7, 8])
  expect video.memory[..13] == [1, 2, 3, 4, 0, 0, 5, 6, 0, 0, 7, 8, 0]

  var seen = List<(Int, Int, List<u8>)>()
  video.each_transfer((address, stride, bytes) => seen.push((address, stride, copy bytes)))
  expect seen == [(0, 2, [1, 2, 3, 4]), (6, 4, [5, 6, 7, 8])]
}

test "a transfer that doesn't fit waits for the next pause" {
  var video = Video.new(Hardware { setup_cost: 8 })
  video.begin_pause(22)
  expect video.send(0, 2, [1, 1, 1, 1]) and video.largest_transfer() == 2
  expect not video.send(4, 2, [2, 2, 2, 2]) and video.memory[4] == 0
  expect video.send(8, 2, [3, 3]) and video.spent == 22

  video.begin_pause(22)
  expect video.send(4, 2, [2, 2, 2, 2]) and video.spent == 12
}

test "there's time for a tile only if its setup fits too" {
  var video = Video.new(Hardware { setup_cost: 8 })
  allowance = each(39, 40)
  video.begin_pause(allowance)
  expect video.has_time_for_a_tile() == (allowance == 40)
  expect video.send(0, 2, [u8(0); 32]) == (allowance == 40)
}
