// How a schedule stands for a scenario's faults, and why a run ends.
part of simulation

spec fn Schedule.is_for(self, faults: [Fault]) -> Bool {
  (every frame: FrameNumber { is_scripted(@errors.get(frame), frame, faults) })
    and (every fault in faults {
      if fault is :death_after(address, frame) {
        @deaths_after.get(frame) is some(victims) and victims.has(address)
      }
    })
    and (every frame, victims in @deaths_after {
      every address in victims { faults.has(:death_after(address, frame)) }
    })
    and every (at, address) in @deaths_at { faults.has(:death_at(address, at)) }
}

spec fn Schedule.is_in_order(self) -> Bool {
  every j in 0..@deaths_at.size {
    every i in 0..j { @deaths_at[i].0 >= @deaths_at[j].0 }
  }
}

spec fn Schedule.awaits(self, fault: Fault) -> Bool {
  fault is :death_at(address, at) and @deaths_at.has((at, address))
}

spec fn Player.has_event_due(self) -> Bool { @next_event() is some(at) and at <= @run.bus.now }

spec fn Player.events_left(self) -> Int {
  @traffic.size - @run.issued.size + @schedule.deaths_at.size
}

spec fn Fault.is_error_after(self, frame: Int) -> Bool {
  self is :error(number, _) and number > frame
}

spec fn errors_after(faults: [Fault], frame: Int) -> Int {
  faults.count(fault => fault.is_error_after(frame))
}

spec fn Player.errors_left(self) -> Int { errors_after(@scenario.faults, @run.log.size) }

spec fn total_work(issued: [Issued], bus: Bus) -> Int {
  claim result >= 0

  issued.sum(entry => bus.work(entry.command.id))
}

spec fn Player.work(self) -> Int { total_work(@run.issued, @run.bus) }

spec fn Player.waits_left(self) -> Int {
  if @has_event_due() { 0 } else { 1 }
}

// A step plays an event, or uses up an error, or does some of the bus's work, or waits for an
// event.
spec fn is_nearer_the_end(before: Player, after: Player) -> Bool {
  if after.events_left() != before.events_left() {
    return after.events_left() < before.events_left()
  }

  if after.errors_left() != before.errors_left() {
    return after.errors_left() < before.errors_left()
  }

  if after.work() != before.work() { return after.work() < before.work() }
  after.waits_left() < before.waits_left()
}

proof fn errors_run_out(faults: [Fault], frame: Int) {
  claim errors_after(faults, frame) <= errors_after(faults, frame - 1)
  claim if any fault in faults { fault is :error(number, _) and number == frame } {
    errors_after(faults, frame) < errors_after(faults, frame - 1)
  }
}

proof fn work_adds_up(issued: [Issued], before: Bus, after: Bus) {
  require bus.has_no_more_work(before, after)
  require every id: CommandId {
    if before.history.issued.has(id) {
      any entry in issued { entry.command.id == id }
    }
  }

  claim total_work(issued, after) <= total_work(issued, before)
  claim if bus.has_progressed(before, after) {
    total_work(issued, after) < total_work(issued, before)
  }
}
