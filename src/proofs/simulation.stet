// How a schedule stands for a scenario's faults.
part of simulation

spec fn Schedule.is_for(self, faults: [Fault]) -> Bool {
  (every frame: FrameNumber { is_scripted(@errors.get(frame), frame, faults) })
    and (every fault in faults {
      if fault is :death_after(address, frame) {
        @deaths_after.get(frame) is some(victims) and victims.has(address)
      }
    })
    and (every frame, victims in @deaths_after {
      every address in victims { faults.has(:death_after(address, frame)) }
    })
    and every (at, address) in @deaths_at { faults.has(:death_at(address, at)) }
}

spec fn Schedule.is_in_order(self) -> Bool {
  every j in 0..@deaths_at.size {
    every i in 0..j { @deaths_at[i].0 >= @deaths_at[j].0 }
  }
}

spec fn Schedule.awaits(self, fault: Fault) -> Bool {
  fault is :death_at(address, at) and @deaths_at.has((at, address))
}
