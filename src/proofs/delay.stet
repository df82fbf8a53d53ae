// Why nothing is held up for long: a command's timer counts all the time that isn't paused, and the
// bus doesn't stay idle past the end of a timer.
part of bus

spec fn no_hold_ends_within(stations: [Station], length: Int) -> Bool {
  every station in stations {
    every id: CommandId {
      if station.is_working() and station.controller.timer(id) is :running(_, left) {
        length <= left
      }
    }
  }
}

spec fn unpaused(log: [Transmission], from: Int, to: Int) -> Int {
  to - from - time_paused(log, from, to)
}

spec fn Station.timers_are_true(self, log: [Transmission], now: Int) -> Bool {
  every id: CommandId {
    if @is_working() and @controller.timer(id) is :running(since, left) {
      since <= now
        and 0 < left
        and left + unpaused(log, since, now) <= @controller.tuning.hold_time()
    }
  }
}

spec fn Station.is_prompt(self, log: [Transmission], now: Int) -> Bool {
  @timers_are_true(log, now) and every delivery in @controller.delivered {
    @controller.replayed.has(delivery.arrival.command.id)
      or unpaused(log, delivery.arrival.at, delivery.at)
        < @controller.tuning.hold_time() + frames.longest_frame
  }
}

// The part of an event that isn't paused.
spec fn Event.quiet_time(self) -> Int {
  match self {
    :silence(length) => length
    :frame(carried) => if carried.frame is not :confirmation(_) and carried.error is none {
      carried.frame.duration()
    } else {
      0
    }
  }
}

proof fn pauses_are_kept(history: History, event: Event, from: Int, to: Int) {
  claim time_paused(history.after(event).log, from, to) >= time_paused(history.log, from, to) >= 0
}

proof fn pauses_add_up(
  stations: [Station],
  history: History,
  event: Event,
  from: Int,
  start: Micros,
  end: Micros,
) {
  require event.is_possible(stations, start, end), from <= start
  claim unpaused(history.after(event).log, from, end)
    <= unpaused(history.log, from, start) + event.quiet_time()
}

proof fn stays_prompt(
  stations: [Station],
  index: Size,
  after: Station,
  history: History,
  event: Event,
  start: Micros,
  end: Micros,
) {
  require index < stations.size, stations[index].leads_to(after, event, end)
  require event.is_possible(stations, start, end), stations[index].is_prompt(history.log, start)
  claim after.is_prompt(history.after(event).log, end)

  spec before = stations[index].controller
  spec log = history.after(event).log

  // A controller counts all of the quiet time, and more if it accepts a frame that an error hits.
  prove event.seen_from(before.address).quiet_time() >= event.quiet_time()
  prove every id: CommandId {
    if stations[index].is_working() and before.timer(id) is :running(since, left) {
      left + unpaused(log, since, end) <= before.tuning.hold_time() + event.quiet_time()
        and unpaused(log, since, end) < before.tuning.hold_time() + frames.longest_frame
    }
  } by {
    if before.timer(id) is :running(since, _) {
      pauses_add_up(stations, history, event, since, start, end)
    }
  }

  pauses_are_kept(history, event, end, end)
}
