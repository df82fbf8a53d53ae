// What it means for a run to follow a scenario's faults. These are terms for `simulate`'s claims,
// and share nothing with the code that plays the faults.
import ./bus { LateError, Station, Transmission }
import ./frames { Address }
import ./lives { Life, Lives }
import ./scenario { Fault, FrameNumber }

// Something that's due at a time has to happen by then, or by the end of a frame that has begun.
pub spec fn is_in_time(time: Int, due: Int, log: [Transmission]) -> Bool {
  time <= due or any carried in log { carried.start < due and time <= carried.end }
}

// A frame has an error if a fault names it, and its rejecters are those that such faults name.
pub spec fn is_scripted(error: LateError?, frame: FrameNumber, faults: [Fault]) -> Bool {
  (error is not none) == (any fault in faults { fault is :error(number, _) and number == frame })
    and every address: Address {
      (error is some(late) and late.rejected_by.has(address)) == any fault in faults {
        fault is :error(number, named) and number == frame and named.rejected_by.has(address)
      }
    }
}

// A scenario's faults as they bear on one controller, with the frames that they may wait for.
pub spec data Script { address: Int, faults: [Fault], log: [Transmission] }

// It has a reason for each death and restart in these lives.
pub spec fn Script.explains_all(self, lives: Lives) -> Bool {
  @explains(lives.current) and every life in lives.past { @explains(life) }
}

spec fn Script.explains(self, life: Life) -> Bool {
  (life.died_at is not some(death) or @explains_death_at(death))
    and (life.restarted_at is not some(restart) or @explains_restart_at(restart))
}

spec fn Script.explains_death_at(self, time: Int) -> Bool {
  any fault in @faults {
    match fault {
      :error(_, _) | :restart(_, _) => false
      :death_after(victim, frame) => victim == @address and @log.get(frame - 1)?.end == time
      :death_at(victim, due) => victim == @address and due <= time and is_in_time(time, due, @log)
    }
  }
}

spec fn Script.explains_restart_at(self, time: Int) -> Bool {
  any fault in @faults {
    fault is :restart(revived, due)
      and revived == @address
      and due <= time
      and is_in_time(time, due, @log)
  }
}

// If this fault is a death, its victim didn't outlive it. If it's a restart, it left a live
// controller. Only a fault that's later by its own time undoes it, even if both wait for one frame.
pub spec fn has_struck(
  fault: Fault,
  faults: [Fault],
  stations: [Station],
  log: [Transmission],
) -> Bool {
  match fault {
    :error(_, _) => true
    // This falls due as a frame ends, so it has no frames to wait for.
    :death_after(address, frame) => frame > log.size
      or (address < stations.size
        and Script { address, faults, log: [] }.has_killed(
          stations[address].lives,
          log[frame - 1].end,
        ))
    :death_at(address, due) => address < stations.size
      and Script { address, faults, log }.has_killed(stations[address].lives, due)
    :restart(address, due) => address < stations.size
      and Script { address, faults, log }.has_revived(stations[address].lives, due)
  }
}

spec fn Script.has_killed(self, lives: Lives, due: Int) -> Bool {
  @honors_death(lives.current, due) and every life in lives.past { @honors_death(life, due) }
}

spec fn Script.has_revived(self, lives: Lives, due: Int) -> Bool {
  @honors_restart(lives.current, due) or any life in lives.past { @honors_restart(life, due) }
}

// The life was over in time for a death that was due then, or began with a restart that's no
// earlier.
spec fn Script.honors_death(self, life: Life, due: Int) -> Bool {
  (life.died_at is some(death) and is_in_time(death, due, @log))
    or (life.restarted_at is some(restart) and @has_restart_due(from: due, to: restart))
}

// The life began in time for a restart that was due then, and only a later death ended it.
spec fn Script.honors_restart(self, life: Life, due: Int) -> Bool {
  is_in_time(life.began_at(), due, @log)
    and (life.died_at is not some(death) or @has_death_due(after: due, to: death))
}

spec fn Script.has_restart_due(self, from: Int, to: Int) -> Bool {
  any fault in @faults {
    fault is :restart(revived, at) and revived == @address and from <= at <= to
  }
}

pub spec fn Script.has_death_due(self, after: Int, to: Int) -> Bool {
  any fault in @faults { @death_time(fault) is some(at) and after < at <= to }
}

// Returns a death's own time, if it's this controller's and its frame has come.
spec fn Script.death_time(self, fault: Fault) -> Int? {
  match fault {
    :death_at(victim, due) if victim == @address => due
    :death_after(victim, frame) if victim == @address => @log.get(frame - 1)?.end
    else => none
  }
}
