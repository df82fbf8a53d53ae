fn Schedule.take_all(edit self) -> List<Change> {
  var changes = List<Change>()
  while @next_change() is not none { changes.push(@take_change()) }
  changes
}

test "changes come by their times, with deaths first between equal times" {
  var schedule = Schedule([:restart(0, 5), :death_at(1, 9), :death_at(2, 5), :restart(3, 1)])
  expect schedule.take_all() == [restart(1, 3), death(5, 2), restart(5, 0), death(9, 1)]
}

test "a death after a frame takes its turn as a death at that frame's end" {
  var schedule =
    Schedule([:restart(0, 360), :death_after(1, 1), :restart(2, 359), :death_after(3, 2)])
  schedule.end_frame(1, 360)
  expect schedule.take_all() == [restart(359, 2), death(360, 1), restart(360, 0)]
}
