// How a schedule stands for a scenario's faults, and why a run ends.
part of simulation

spec fn Schedule.is_for(self, faults: [Fault]) -> Bool {
  (every frame: FrameNumber { is_scripted(@errors.get(frame), frame, faults) })
    and (every fault in faults {
      if fault is :death_after(address, frame) {
        @deaths_after.get(frame) is some(victims) and victims.has(address)
      }
    })
    and (every frame, victims in @deaths_after {
      every address in victims { faults.has(:death_after(address, frame)) }
    })
    and (every (at, address) in @deaths_at { faults.has(:death_at(address, at)) })
    and every (at, address) in @restarts { faults.has(:restart(address, at)) }
}

spec fn is_descending(events: [(Micros, Address)]) -> Bool {
  every j in 0..events.size {
    every i in 0..j { events[i].0 >= events[j].0 }
  }
}

spec fn Schedule.is_in_order(self) -> Bool {
  is_descending(@deaths_at) and is_descending(@restarts)
}

spec fn Schedule.awaits(self, fault: Fault, frames_carried: Int) -> Bool {
  match fault {
    :death_at(address, at) => @deaths_at.has((at, address))
    :restart(address, at) => @restarts.has((at, address))
    :death_after(address, frame) => frame == frames_carried and @dying.has(address)
    :error(_, _) => false
  }
}

// A death's time has come, and no restart that should come before it is left.
spec fn Schedule.is_past_death(self, due: Int, now: Int) -> Bool {
  due <= now and every (at, _) in @restarts { due <= at }
}

// Nothing is left that should come before this fault, unless it waits for a frame to come.
spec fn Schedule.is_past(self, fault: Fault, run: Run) -> Bool {
  now = run.bus.now
  match fault {
    :death_at(_, due) => @is_past_death(due, now)
    :death_after(_, frame) => frame > run.log.size or @is_past_death(run.log[frame - 1].end, now)
    :restart(_, due) => due <= now
      and (due < now or @dying.is_empty())
      and every (at, _) in @deaths_at { due < at }
    :error(_, _) => true
  }
}

spec fn Player.has_event_due(self) -> Bool {
  not @schedule.dying.is_empty() or (@next_event() is some(at) and at <= @run.bus.now)
}

// A command counts twice, since issuing it can add a deadline.
spec fn Player.events_left(self) -> Int {
  2 * (@traffic.size - @run.issued.size)
    + @run.bus.deadlines.size
    + @schedule.deaths_at.size
    + @schedule.restarts.size
}

spec fn is_error_after(fault: Fault, frame: Int) -> Bool {
  fault is :error(number, _) and number > frame
}

spec fn errors_after(faults: [Fault], frame: Int) -> Int {
  faults.count(fault => is_error_after(fault, frame))
}

spec fn Player.errors_left(self) -> Int { errors_after(@scenario.faults, @run.log.size) }

spec fn total_work(issued: [Issued], bus: Bus) -> Int {
  claim result >= 0

  issued.sum(entry => bus.work(entry.command.id))
}

spec fn Player.work(self) -> Int { total_work(@run.issued, @run.bus) }

spec fn Player.joins_left(self) -> Int { @run.bus.joins_left() }

spec fn Player.answers_left(self) -> Int { @run.bus.answers_left() }

spec fn Player.waits_left(self) -> Int {
  if @has_event_due() { 0 } else { 1 }
}

// A step plays an event, or uses up an error, or does some of the bus's work, or sends a join or an
// answer, or kills somebody after a frame, or waits for an event.
spec fn is_nearer_the_end(before: Player, after: Player) -> Bool {
  if after.events_left() != before.events_left() {
    return after.events_left() < before.events_left()
  }

  if after.errors_left() != before.errors_left() {
    return after.errors_left() < before.errors_left()
  }

  if after.work() != before.work() { return after.work() < before.work() }
  if after.joins_left() != before.joins_left() { return after.joins_left() < before.joins_left() }
  if after.answers_left() != before.answers_left() {
    return after.answers_left() < before.answers_left()
  }

  if after.schedule.dying.size != before.schedule.dying.size {
    return after.schedule.dying.size < before.schedule.dying.size
  }

  after.waits_left() < before.waits_left()
}

proof fn errors_run_out(faults: [Fault], frame: Int) {
  claim errors_after(faults, frame) <= errors_after(faults, frame - 1)
  claim if any fault in faults { fault is :error(number, _) and number == frame } {
    errors_after(faults, frame) < errors_after(faults, frame - 1)
  }
}

proof fn work_adds_up(issued: [Issued], before: Bus, after: Bus) {
  require bus.has_no_more_work(before, after)
  require every id: CommandId {
    if before.history.issued.has(id) {
      any entry in issued { entry.command.id == id }
    }
  }

  claim total_work(issued, after) <= total_work(issued, before)
  claim if bus.has_progressed(before, after) {
    total_work(issued, after) < total_work(issued, before)
  }
}

// A frame may change a controller's standing, but not when it died or restarted.
proof fn lives_stay_explained(before: Run, after: Run, faults: [Fault]) {
  require before.has_only_scripted_lives(faults), before.log.is_prefix_of(after.log)
  require bus.same_members(before.bus.stations, after.bus.stations)
  claim after.has_only_scripted_lives(faults)

  prove every address, station in before.bus.stations {
    Script { address, faults, log: after.log }.explains_all(station.lives)
  }
}

// Nor does it undo a fault that has struck.
proof fn fault_stays_struck(fault: Fault, before: Run, after: Run, faults: [Fault]) {
  require has_struck(fault, faults, before.bus.stations, before.log)
  require fault is not :death_after(_, frame) or frame != after.log.size
  require before.log.is_prefix_of(after.log), after.log.size == before.log.size + 1
  require bus.same_members(before.bus.stations, after.bus.stations)
  claim has_struck(fault, faults, after.bus.stations, after.log)

  if fault is :restart(address, due) {
    prove every time: Int {
      if (Script { address, faults, log: before.log }).has_death_due(due, time) {
        Script { address, faults, log: after.log }.has_death_due(due, time)
      }
    }
  }
}
