// Why a bus settles: each command has only so much work left in it. Without errors that never
// grows, and every alarm does some of it. So does every frame, but for a join or an answer that
// delivers nothing. rejoining.stet counts those.
part of bus

// Each stage of a command counts for more than all that it can lead to.
spec fn Station.work(self, id: CommandId, history: History, now: Int) -> Int {
  claim result >= 0

  view = @controller.view(id)
  sending = if history.through.has(id) { 0 } else { 7 }
  holding = match view.hold {
    :waiting(_, _) => 4
    :confirmed(_) => 1
    :absent => 0
  }

  confirming = match view.debt {
    :owed(ready_at, _, _) => if now < ready_at { 2 } else { 1 }
    :nothing => 0
  }

  delivering = if view.is_delivered { 0 } else { 1 }
  sending + holding + confirming + delivering
}

spec fn work_of(stations: [Station], id: CommandId, history: History, now: Int) -> Int {
  claim result >= 0

  stations.sum(station => station.work(id, history, now))
}

pub spec fn Bus.work(self, id: CommandId) -> Int { work_of(@stations, id, @history, @now) }

pub spec fn has_no_more_work(before: Bus, after: Bus) -> Bool {
  every id: CommandId { after.work(id) <= before.work(id) }
}

pub spec fn has_progressed(before: Bus, after: Bus) -> Bool {
  any id: CommandId {
    before.history.issued.has(id) and after.work(id) < before.work(id)
  }
}

spec fn has_alarm_at(stations: [Station], time: Int, now: Int) -> Bool {
  any station in stations {
    station.is_working() and any id: CommandId { station.controller.is_due_at(id, time, now) }
  }
}

spec fn Event.is_clean(self) -> Bool { self is not :frame(carried) or carried.error is none }

spec fn Event.is_useful(self, stations: [Station], start: Int) -> Bool {
  match self {
    :silence(length) => has_alarm_at(stations, start + length, start)
    :frame(carried) => carried.error is none
      and (carried.frame is :command(_) | :confirmation(_)
        or any station in stations { station.answer_in(self) is some(:replay(_)) })
  }
}

// This event does some of that controller's work on that command.
spec fn Event.helps(self, station: Station, id: CommandId, start: Int) -> Bool {
  if station.answer_in(self) is some(:replay(next)) { return next.command.id == id }
  station.is_working() and match self {
    :silence(length) => station.controller.is_due_at(id, start + length, start)
    :frame(carried) => (carried.frame == :confirmation(id)
        or (carried.frame is :command(sent) and sent.id == id))
      and station.has_ready(carried.frame, start)
      and carried.senders.has(station.controller.address)
  }
}

proof fn station_works(
  before: Station,
  after: Station,
  id: CommandId,
  history: History,
  event: Event,
  start: Micros,
  end: Micros,
) {
  require before.leads_to(after, event, end),
    history.allows(event, end),
    event.is_clean(),
    start < end
  require if event is :silence(length) { end == start + length }
  require before.fits(history), history.is_genuine(), before.controller.arrivals_are_before(end)
  claim after.work(id, history.after(event), end) <= before.work(id, history, start)
  claim if event.helps(before, id, start) {
    history.issued.has(id)
      and after.work(id, history.after(event), end) < before.work(id, history, start)
  }
}

proof fn command_gets_work(
  before: [Station],
  after: [Station],
  id: CommandId,
  history: History,
  event: Event,
  start: Micros,
  end: Micros,
) {
  require all_follow(before, after, event, end),
    event.is_possible(before, start, end),
    event.is_clean()
  require history.allows(event, end), history.is_genuine()
  require every station in before {
    station.fits(history) and station.controller.arrivals_are_before(end)
  }

  claim work_of(after, id, history.after(event), end) <= work_of(before, id, history, start)
  claim if any station in before { event.helps(station, id, start) } {
    history.issued.has(id)
      and work_of(after, id, history.after(event), end) < work_of(before, id, history, start)
  }

  spec was = before.map(station => station.work(id, history, start))
  spec now = after.map(station => station.work(id, history.after(event), end))
  prove every i in 0..before.size {
    now[i] <= was[i]
      and if event.helps(before[i], id, start) { history.issued.has(id) and now[i] < was[i] }
  } by {
    station_works(before[i], after[i], id, history, event, start, end)
  }
}

proof fn work_goes_down(
  before: [Station],
  after: [Station],
  history: History,
  event: Event,
  start: Micros,
  end: Micros,
) {
  require all_follow(before, after, event, end), event.is_possible(before, start, end)
  require history.allows(event, end), history.is_genuine()
  require every station in before {
    station.fits(history) and station.controller.arrivals_are_before(end)
  }

  claim every id: CommandId {
    if event.is_clean() {
      work_of(after, id, history.after(event), end) <= work_of(before, id, history, start)
    }
  }

  claim if event.is_useful(before, start) {
    any id: CommandId {
      history.issued.has(id)
        and work_of(after, id, history.after(event), end) < work_of(before, id, history, start)
    }
  }

  prove every id: CommandId {
    if event.is_clean() and any station in before { event.helps(station, id, start) } {
      history.issued.has(id)
        and work_of(after, id, history.after(event), end) < work_of(before, id, history, start)
    }
  } by {
    command_gets_work(before, after, id, history, event, start, end)
  }
}
