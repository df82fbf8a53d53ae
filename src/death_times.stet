// The few deaths that a search has to try, to stand for a death at any microsecond.
//
// Between one frame and the next, the others can't tell when a controller died. All that can differ
// is which of its restarts revives it, and what it has delivered and discarded when it comes back.
// On an idle bus, it only delivers at a moment when it discards.
//
// So each stretch of time between those moments needs one death. That can be the earliest, since a
// split that comes before a death is also there in the run without it.
import ./bus { Station, Transmission }
import ./frames { Micros }
import ./scenario { Fault, Scenario }
import ./scenario_file { latest_time }

// Returns the times of each controller's restarts, in order.
pub fn restarts_of(scenario: Scenario) -> List<List<Micros>> {
  var restarts = scenario.members.map(_ => List<Micros>())
  for fault in scenario.faults {
    if fault is :restart(address, at) { restarts[address].push(at) }
  }

  for edit times in restarts { times.sort() }
  restarts
}

// Returns the deaths that take effect between this frame and the next, each with the time that it
// does. Frame 0 stands for the start.
pub fn worth_trying(
  station: Station,
  restarts: [Micros],
  log: [Transmission],
  frame: Int,
) -> List<(Micros, Fault)> {
  address = station.controller.address
  (start, end) = if frame == 0 { (0, 0) } else { (log[frame - 1].start, log[frame - 1].end) }
  var deaths = List<(Micros, Fault)>()
  if station.lives.life_at(end) is some(life) {
    last_restart = restarts[..restarts.partition_point(at => at <= end)].last()
    has_just_restarted = life.restarted_at == end

    // If the restart's own time is the frame's end, a death then would come first and do nothing.
    if not (has_just_restarted and last_restart == end) {
      death: Fault = if frame == 0 { :death_at(address, 0) } else { :death_after(address, frame) }
      deaths.push((end, death))
    }

    // A restart during the frame did nothing, but would revive one that had died by then.
    if not has_just_restarted and last_restart is some(at) and start < at < end {
      deaths.push((end, :death_at(address, at)))
    }
  }

  // A death has to be one that a scenario's line can give.
  idle_until = min(log.get(frame)?.start else latest_time, latest_time)
  for time in idle_times(station, restarts, end, idle_until) {
    if station.lives.life_at(time) is some(life) and life.restarted_at != time {
      deaths.push((time, :death_at(address, time)))
    }
  }

  deaths
}

// Returns the times after `from` and up to `to` that are just after a restart, or at a discard that
// a later restart would remember.
fn idle_times(station: Station, restarts: [Micros], from: Micros, to: Micros) -> List<Micros> {
  last_restart = restarts.last() else return []
  var times = List<Micros>()
  for at in restarts[restarts.partition_point(at => at < from)..] {
    if at >= to { break }
    times.push(at + 1)
  }

  discards = station.controller.discarded
  for discard in discards[discards.partition_point(it => it.at <= from)..] {
    if discard.at > min(to, last_restart) { break }
    times.push(discard.at)
  }

  times.sort()
  times.dedup()
  times
}
