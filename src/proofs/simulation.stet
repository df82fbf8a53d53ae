// Why a run ends, and why a frame doesn't undo the faults before it.
part of simulation

spec fn Player.has_event_due(self) -> Bool { @next_event() is some(at) and at <= @run.bus.now }

// A command counts twice, since issuing it can add a deadline.
spec fn Player.events_left(self) -> Int {
  2 * (@traffic.size - @run.issued.size) + @run.bus.deadlines.size + @schedule.count_changes()
}

spec fn is_for_later_frame(fault: Fault, frame: Int) -> Bool {
  fault is :error(number, _) | :death_after(_, number) and number > frame
}

spec fn faults_after(faults: [Fault], frame: Int) -> Int {
  faults.count(fault => is_for_later_frame(fault, frame))
}

spec fn Player.frame_faults_left(self) -> Int { faults_after(@scenario.faults, @run.log.size) }

spec fn total_work(issued: [Issued], bus: Bus) -> Int {
  claim result >= 0

  issued.sum(entry => bus.work(entry.command.id))
}

spec fn Player.work(self) -> Int { total_work(@run.issued, @run.bus) }

spec fn Player.joins_left(self) -> Int { @run.bus.joins_left() }

spec fn Player.answers_left(self) -> Int { @run.bus.answers_left() }

spec fn Player.waits_left(self) -> Int {
  if @has_event_due() { 0 } else { 1 }
}

// A step carries a frame that a fault names, or plays an event, or does some of the bus's work, or
// sends a join or an answer, or waits for an event.
spec fn is_nearer_the_end(before: Player, after: Player) -> Bool {
  if after.frame_faults_left() != before.frame_faults_left() {
    return after.frame_faults_left() < before.frame_faults_left()
  }

  if after.events_left() != before.events_left() {
    return after.events_left() < before.events_left()
  }

  if after.work() != before.work() { return after.work() < before.work() }
  if after.joins_left() != before.joins_left() { return after.joins_left() < before.joins_left() }
  if after.answers_left() != before.answers_left() {
    return after.answers_left() < before.answers_left()
  }

  after.waits_left() < before.waits_left()
}

proof fn frame_faults_run_out(faults: [Fault], frame: Int) {
  claim faults_after(faults, frame) <= faults_after(faults, frame - 1)
  claim if any fault in faults {
    fault is :error(number, _) | :death_after(_, number) and number == frame
  } {
    faults_after(faults, frame) < faults_after(faults, frame - 1)
  }
}

proof fn work_adds_up(issued: [Issued], before: Bus, after: Bus) {
  require bus.has_no_more_work(before, after)
  require every id: CommandId {
    if before.history.issued.has(id) {
      any entry in issued { entry.command.id == id }
    }
  }

  claim total_work(issued, after) <= total_work(issued, before)
  claim if bus.has_progressed(before, after) {
    total_work(issued, after) < total_work(issued, before)
  }
}

// A frame may change a controller's standing, but not when it died or restarted.
proof fn lives_stay_explained(before: Run, after: Run, faults: [Fault]) {
  require before.has_only_scripted_lives(faults), before.log.is_prefix_of(after.log)
  require bus.same_members(before.bus.stations, after.bus.stations)
  claim after.has_only_scripted_lives(faults)
}

// Nor does it undo a fault that has struck.
proof fn fault_stays_struck(fault: Fault, before: Run, after: Run, faults: [Fault]) {
  require has_struck(fault, faults, before.bus.stations, before.log)
  require fault is not :death_after(_, frame) or frame != after.log.size
  require before.log.is_prefix_of(after.log), after.log.size == before.log.size + 1
  require bus.same_members(before.bus.stations, after.bus.stations)
  claim has_struck(fault, faults, after.bus.stations, after.log)

  if fault is :restart(address, due) {
    prove every time: Int {
      if (Script { address, faults, log: before.log }).has_death_due(due, time) {
        Script { address, faults, log: after.log }.has_death_due(due, time)
      }
    }
  }
}
