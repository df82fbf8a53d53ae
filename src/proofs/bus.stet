// What stays true of a bus, whatever the traffic and the faults.
part of bus

spec fn Station.has_ready(self, frame: Frame, now: Int) -> Bool {
  @is_working() and @controller.has_ready(frame, now)
}

pub spec fn Bus.has_nothing_ready(self) -> Bool {
  no_debt_before(@stations, @now + 1) and every station in @stations {
    every id: CommandId {
      if station.is_working() { station.controller.queued(id) is none }
    }
  }
}

spec fn Station.leads_to(self, after: Station, event: Event, end: Micros) -> Bool {
  if not @is_working() { return identical(after, self) }
  after.is_working()
    and controller.follows(@controller, after.controller, event.seen_from(@controller.address), end)
    and controller.keeps_time(
      @controller,
      after.controller,
      event.seen_from(@controller.address),
      end,
    )
    and controller.records_discards(
      @controller,
      after.controller,
      event.seen_from(@controller.address),
      end,
    )
}

spec fn all_follow(before: [Station], after: [Station], event: Event, end: Micros) -> Bool {
  after.size == before.size
    and every i in 0..before.size { before[i].leads_to(after[i], event, end) }
}

// What has happened on a bus.
pub spec data History {
  issued: SpecMap<CommandId, Payload>,
  issued_at: SpecMap<CommandId, Micros>,
  through: SpecMap<CommandId, Arrival>,  // The copy of each command that no error hit.
  log: List<Transmission>,
}

spec fn History.empty() -> History {
  History {
    issued: SpecMap<CommandId, Payload>(),
    issued_at: SpecMap<CommandId, Micros>(),
    through: SpecMap<CommandId, Arrival>(),
    log: [],
  }
}

spec fn History.with_command(self, id: CommandId, payload: Payload, now: Micros) -> History {
  History {
    ..self,
    issued: @issued.with_entry(id, payload),
    issued_at: @issued_at.with_entry(id, now),
  }
}

spec fn History.after(self, event: Event) -> History {
  :frame(carried) = event else return self
  through = if carried.frame is :command(command) and carried.error is none {
    @through.with_entry(command.id, Arrival { command, at: carried.end })
  } else {
    @through
  }

  History { ..self, through, log: @log + [carried] }
}

// Whatever went through is a command as it was issued.
spec fn History.is_genuine(self) -> Bool {
  every id: CommandId {
    if @through.get(id) is some(arrival) {
      arrival.command.id == id and @issued.get(id) == arrival.command.payload
    }
  }
}

// What this controller knows about a command agrees with the history.
spec fn Station.knows_truly(self, id: CommandId, history: History) -> Bool {
  view = @controller.view(id)
  is_own = id.sender == @controller.address
  through = history.through.get(id)
  holds_truly = match view.hold {
    :absent => true
    :waiting(arrival, _) => through is none or through == arrival
    :confirmed(arrival) => through == arrival
  }

  (if is_own and history.issued.has(id) { id.sequence < @controller.next_sequence })
    and (if view.queued is some(payload) { is_own and history.issued.get(id) == payload })
    and (view.hold is :absent or history.issued.has(id))
    and (if view.debt is :owed(_, _) { through is not none })
    and (if view.is_confirmed() {
      through is not none and saw_confirmed(history.log, @controller.address, @lives, id)
    })
    and (if @is_working() { holds_truly and (view.queued is none or through is none) })
}

spec fn Station.fits(self, history: History) -> Bool {
  (every id: CommandId { @knows_truly(id, history) }) and every delivery in @controller.delivered {
    history.through.get(delivery.arrival.command.id) == delivery.arrival
  }
}

spec fn is_wired(stations: [Station], tuning: Tuning) -> Bool {
  every address, station in stations {
    station.controller.address == address
      and station.controller.tuning == tuning
      and station.controller.reaction <= tuning.slowest_reaction
  }
}

// What the proof needs to know of an event that lasts from `start` to `end`. Above all, quiet time
// doesn't begin while a confirmation is ready, and silence doesn't go on past one.
spec fn Event.is_possible(self, stations: [Station], start: Int, end: Int) -> Bool {
  match self {
    :silence(length) => end == start + length
      and length > 0
      and no_debt_before(stations, end)
      and no_expiry_within(stations, length)
    :frame(carried) => carried.end == end
      and (end
        == start
          + carried.frame.duration()
          + if carried.error is none { 0 } else { frames.error_time })
      and carried.start == start
      and wins(carried.frame, stations, start)
      and (any station in stations {
        station.has_ready(carried.frame, start) and carried.senders.has(station.controller.address)
      })
      and if carried.frame is :command(command) {
        no_debt_before(stations, start + 1) and every address: Address {
          carried.senders.has(address) == (address == command.id.sender)
        }
      }
  }
}

spec fn no_debt_before(stations: [Station], time: Int) -> Bool {
  every station in stations {
    every id: CommandId {
      if station.is_working() and station.controller.view(id).debt is :owed(ready_at, _) {
        ready_at >= time
      }
    }
  }
}

// The history allows this event: a command is waiting to go through, and a confirmation's has.
spec fn History.allows(self, event: Event, end: Int) -> Bool {
  :frame(carried) = event else return true
  carried.end == end and match carried.frame {
    :command(command) => @issued.get(command.id) == command.payload
      and not @through.has(command.id)
      and every address: Address {
        carried.senders.has(address) == (address == command.id.sender)
      }
    :confirmation(id) => @through.has(id)
    :join(_, _) | :answer(_, _) => true
  }
}

proof fn still_knows_truly(
  before: Station,
  after: Station,
  id: CommandId,
  history: History,
  event: Event,
  end: Micros,
) {
  require before.leads_to(after, event, end), history.allows(event, end)
  require before.knows_truly(id, history)
  claim after.knows_truly(id, history.after(event))
}

proof fn still_fits(before: Station, after: Station, history: History, event: Event, end: Micros) {
  require before.leads_to(after, event, end), history.allows(event, end), before.fits(history)
  claim after.fits(history.after(event))

  prove every id: CommandId { after.knows_truly(id, history.after(event)) } by {
    still_knows_truly(before, after, id, history, event, end)
  }
}

proof fn all_still_fit(
  before: [Station],
  after: [Station],
  history: History,
  event: Event,
  start: Micros,
  end: Micros,
) {
  require all_follow(before, after, event, end), event.is_possible(before, start, end)
  require history.is_genuine(), every station in before { station.fits(history) }
  claim history.allows(event, end), history.after(event).is_genuine()
  claim every station in after { station.fits(history.after(event)) }

  prove every i in 0..after.size { after[i].fits(history.after(event)) } by {
    still_fits(before[i], after[i], history, event, end)
  }
}
