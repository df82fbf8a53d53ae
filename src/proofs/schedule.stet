// How a schedule stands for a scenario's faults, given the frames so far and the time.
part of schedule

pub spec fn Schedule.count_changes(self) -> Int { @changes.size }

pub spec fn Schedule.is_in_order(self) -> Bool {
  every j in 0..@changes.size {
    every i in 0..j { @changes[i].turn() >= @changes[j].turn() }
  }
}

spec fn Schedule.kills_after(self, frame: FrameNumber, address: Address) -> Bool {
  @deaths_after.get(frame) is some(victims) and victims.has(address)
}

// It has just the scenario's errors and deaths after frames. Each change comes from a fault, and
// isn't overdue.
pub spec fn Schedule.is_for(self, faults: [Fault], log: [Transmission], now: Int) -> Bool {
  (every frame: FrameNumber { is_scripted(@errors.get(frame), frame, faults) })
    and (every fault in faults {
      if fault is :death_after(address, frame) { @kills_after(frame, address) }
    })
    and (every frame, victims in @deaths_after {
      (any fault in faults { fault is :death_after(_, number) and number == frame })
        and every address in victims { faults.has(:death_after(address, frame)) }
    })
    and every change in @changes {
      is_in_time(now, change.at, log) and any fault in faults { change.is_from(fault, log, now) }
    }
}

// A death after a frame is only a change at the moment when that frame ends.
spec fn Change.is_from(self, fault: Fault, log: [Transmission], now: Int) -> Bool {
  match fault {
    :error(_, _) => false
    :death_at(address, at) => self == death(at, address)
    :restart(address, at) => self == restart(at, address)
    :death_after(address, frame) =>
      frame == log.size and log[frame - 1].end == now and self == death(log[frame - 1].end, address)
  }
}

pub spec fn Schedule.awaits(self, fault: Fault, log: [Transmission], now: Int) -> Bool {
  any change in @changes { change.is_from(fault, log, now) }
}

// A death's time has come, and no change that should come before it is left.
spec fn Schedule.is_past_death(self, due: Int, now: Int) -> Bool {
  due <= now and every change in @changes { due <= change.at }
}

// Nothing is left that should come before this fault, unless it waits for a frame to come.
pub spec fn Schedule.is_past(self, fault: Fault, log: [Transmission], now: Int) -> Bool {
  match fault {
    :death_at(_, due) => @is_past_death(due, now)
    :death_after(_, frame) => frame > log.size or @is_past_death(log[frame - 1].end, now)
    :restart(_, due) => due <= now
      and every change in @changes { change.is_restart or due < change.at }
    :error(_, _) => true
  }
}
