// A scenario's faults, arranged by when they strike.
part proofs/schedule

import ./bus { LateError, Transmission }
import ./frames { Address, Micros }
import ./scenario { Fault, FrameNumber }
import ./script { is_in_time, is_scripted }

// A death or a restart, with its own time.
pub data Change { at: Micros, is_restart: Bool, address: Address }

// Changes take effect in this order: by time, and with deaths first between equal times.
fn Change.turn(self) -> (Micros, Bool) { (@at, @is_restart) }

fn death(at: Micros, address: Address) -> Change { Change { at, is_restart: false, address } }

fn restart(at: Micros, address: Address) -> Change { Change { at, is_restart: true, address } }

pub type Schedule {
  errors: Map<FrameNumber, LateError> = Map(),

  // A death after a frame has no time until that frame ends, and joins the changes then.
  deaths_after: Map<FrameNumber, List<Address>> = Map(),
  changes: List<Change> = [],  // The next one is last.
}

pub fn Schedule.new(faults: [Fault]) -> Schedule {
  claim result.is_for(faults, [], 0) and result.is_in_order()
  claim every fault in faults {
    fault is not (:death_at(_, _) | :restart(_, _)) or result.awaits(fault, [], 0)
  }

  var schedule = Schedule {}
  for index, fault in faults {
    invariant schedule.is_for(faults[..index], [], 0)
    invariant every done in faults[..index] {
      done is not (:death_at(_, _) | :restart(_, _)) or schedule.awaits(done, [], 0)
    }

    match fault {
      :error(frame, error) => {
        edit merged = schedule.errors.get_or_insert(frame, LateError { rejected_by: [] })
        merged.rejected_by.extend(error.rejected_by)
      }
      :death_after(address, frame) => schedule.deaths_after.get_or_insert(frame, []).push(address)
      :death_at(address, at) => schedule.changes.push(death(at, address))
      :restart(address, at) => schedule.changes.push(restart(at, address))
    }
  }

  schedule.changes.sort_by(change => change.turn())
  schedule.changes.reverse()
  schedule
}

pub fn Schedule.error_in(self, frame: FrameNumber) -> LateError? { @errors.get(frame) }

// Gives the deaths after this frame their time, which is its end.
pub fn Schedule.end_frame(edit self, frame: FrameNumber, end: Micros) {
  proved require @is_in_order()
  claim identical(self, Schedule { ..old self, changes: @changes }) and @is_in_order()
  claim every change in old @changes { @changes.has(change) }
  claim every address: Address {
    if @kills_after(frame, address) { @changes.has(death(end, address)) }
  }

  claim every change in @changes {
    (old @changes).has(change)
      or (change == death(end, change.address) and @kills_after(frame, change.address))
  }

  claim @changes == old @changes or @deaths_after.has(frame)

  victims = @deaths_after.get(frame) else return
  earlier = @changes.split_off(@changes.partition_point(change => change.turn() > (end, false)))
  @changes.append(victims.map(address => death(end, address)))
  @changes.append(earlier)
}

pub fn Schedule.next_change(self) -> Change? { @changes.last() }

pub fn Schedule.take_change(edit self) -> Change {
  @changes.pop() else panic("a change is waiting")
}
