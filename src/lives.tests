// It works until 10, is refused in its second life, rejoins at 50, dies and restarts at 60, and
// rejoins at 70.
fn eventful() -> Lives {
  var lives = Lives()
  lives.die(10)
  lives.restart(20)
  lives.stay_out(25)
  lives.die(30)
  lives.restart(40)
  lives.rejoin(50)
  lives.die(60)
  lives.restart(60)
  lives.rejoin(70)
  lives
}

test "a controller is alive from each restart, and not at its time of death" {
  time = each(0..80)
  is_alive = time < 10 or 20 <= time < 30 or 40 <= time
  expect (eventful().life_at(time) is not none) == is_alive
}

test "a controller works from the start, and from each time that it rejoins" {
  time = each(0..80)
  expect eventful().is_working_at(time) == (time < 10 or 50 <= time < 60 or 70 <= time)
  expect eventful().has_worked_since(time) == (70 <= time)
}

test "the next moment of work is found across the lives that had none" {
  var lives = eventful()
  expect [9, 10, 59, 60, 99].map(time => lives.first_work_from(time)) == [9, 50, 59, 70, 99]

  lives.die(70)
  expect lives.first_work_from(60) is none
}

test "two controllers that work in turns first work together when their turns overlap" {
  var other = Lives()
  other.die(5)
  other.restart(6)
  other.rejoin(10)
  other.die(50)
  expect eventful().first_work_with(other, 4) == 4
  expect eventful().first_work_with(other, 5) is none

  other.restart(55)
  other.rejoin(60)
  expect eventful().first_work_with(other, 5) == 70 and other.first_work_with(eventful(), 5) == 70
}
