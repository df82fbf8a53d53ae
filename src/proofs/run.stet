// The terms that `simulate` uses to claim that a run is true to its scenario.
part of simulation

// The history that the proofs speak of is what this run records.
spec fn Run.is_faithful(self) -> Bool {
  @bus.history.log == @log
    and (every entry in @issued {
      @bus.history.issued.get(entry.command.id) == entry.command.payload
    })
    and every id: CommandId {
      if @bus.history.issued.has(id) {
        any entry in @issued { entry.command.id == id }
      }
    }
}

spec fn is_ascending(traffic: [Send]) -> Bool {
  every j in 0..traffic.size {
    every i in 0..j { traffic[i].at <= traffic[j].at }
  }
}

pub spec fn Issued.is_for(self, send: Send) -> Bool {
  @command.id.sender == send.sender
    and @command.id.priority == send.priority
    and @command.payload == send.payload
    and @at == send.at
    and match send.expires_after {
      none => @deadline is none
      some(lifetime) => @deadline is some(deadline) and deadline == send.at + lifetime
    }
}

spec fn Run.has_members(self, members: [Member]) -> Bool {
  slowest = @bus.tuning.slowest_reaction
  (slowest == 0 or any member in members { member.reaction == slowest })
    and @bus.stations.size == members.size
    and every address, station in @bus.stations {
      station.controller.reaction == members[address].reaction
    }
}

// Each command reached its sender's queue at its time, and is older than that sender's later ones.
spec fn Run.has_issued_in_time(self) -> Bool {
  (every entry in @issued {
    @bus.history.issued_at.get(entry.command.id) is some(time)
      and @bus.history.due_at.get(entry.command.id) == entry.at
      and @bus.history.deadline.get(entry.command.id) == entry.deadline
      and entry.at <= time
      and is_in_time(time, entry.at, @log)
  })
    and every j in 0..@issued.size {
      every i in 0..j {
        (first, second) = (@issued[i].command.id, @issued[j].command.id)
        first.sender != second.sender or first.sequence < second.sequence
      }
    }
}

spec fn Run.has_scripted_errors(self, faults: [Fault]) -> Bool {
  every index, carried in @log { is_scripted(carried.error, index + 1, faults) }
}

spec fn Run.has_only_scripted_lives(self, faults: [Fault]) -> Bool {
  every address, station in @bus.stations {
    Script { address, faults, log: @log }.explains_all(station.lives)
  }
}
