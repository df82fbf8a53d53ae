// What stays true of a bus, whatever the traffic and the faults.
part of bus

pub spec fn Station.has_ready(self, frame: Frame, now: Int) -> Bool {
  match frame {
    :command(_) | :confirmation(_) => @is_working() and @controller.has_ready(frame, now)
    :join(joiner, summary) =>
      @has_join() and joiner == @controller.address and @catch_up.says(summary)
    :answer(_, _) => @is_working() and @catch_up.has_answer(frame, @controller)
  }
}

pub spec fn Station.has_join(self) -> Bool { @lives.is_catching_up() and @catch_up.must_join }

spec fn Station.has_nothing_ready(self, now: Int) -> Bool {
  not @has_join()
    and if @is_working() {
      (@controller.is_busy() or @catch_up.owes_nothing()) and every id: CommandId {
        @controller.queued(id) is none
          and if @controller.view(id).debt is :owed(ready_at, _, _) { ready_at > now }
      }
    }
}

pub spec fn Bus.has_nothing_ready(self) -> Bool {
  every station in @stations { station.has_nothing_ready(@now) }
}

spec fn Station.can_observe(self, observation: Observation, now: Micros) -> Bool {
  @controller.arrivals_are_before(now)
    and @lives.is_as_of(now)
    and if @lives.is_catching_up() { catch_up.can_heed(@controller, observation) }
}

// What an observation does to a controller and its lives.
spec fn Station.reacts(self, after: Station, observation: Observation, now: Micros) -> Bool {
  @lives.leads_to(after.lives, now)
    and if @is_working() {
      after.lives == @lives
        and controller.follows(@controller, after.controller, observation, now)
        and controller.keeps_time(@controller, after.controller, observation, now)
        and controller.records_discards(@controller, after.controller, observation, now)
    } else if @lives.is_catching_up() {
      catch_up.can_heed(@controller, observation)
        and catch_up.heeds(@controller, after.controller, @lives, after.lives, observation, now)
    } else {
      identical(after.controller, @controller) and after.lives == @lives
    }
}

spec fn Station.leads_to(self, after: Station, event: Event, end: Micros) -> Bool {
  @reacts(after, event.seen_from(@controller.address), end)
}

spec fn all_follow(before: [Station], after: [Station], event: Event, end: Micros) -> Bool {
  after.size == before.size
    and every i in 0..before.size { before[i].leads_to(after[i], event, end) }
}

// What has happened on a bus.
pub spec data History {
  issued: SpecMap<CommandId, Payload>,
  issued_at: SpecMap<CommandId, Micros>,
  due_at: SpecMap<CommandId, Micros>,
  deadline: SpecMap<CommandId, Micros>,
  expired_at: SpecMap<CommandId, Micros>,
  through: SpecMap<CommandId, Arrival>,  // The copy of each command that no error hit.
  log: List<Transmission>,
}

spec fn History.empty() -> History {
  History {
    issued: SpecMap<CommandId, Payload>(),
    issued_at: SpecMap<CommandId, Micros>(),
    due_at: SpecMap<CommandId, Micros>(),
    deadline: SpecMap<CommandId, Micros>(),
    expired_at: SpecMap<CommandId, Micros>(),
    through: SpecMap<CommandId, Arrival>(),
    log: [],
  }
}

spec fn History.with_command(
  self,
  id: CommandId,
  payload: Payload,
  due: Micros,
  deadline: Micros?,
  now: Micros,
) -> History {
  History {
    ..self,
    issued: @issued.with_entry(id, payload),
    issued_at: @issued_at.with_entry(id, now),
    due_at: @due_at.with_entry(id, due),
    deadline: if deadline is some(time) { @deadline.with_entry(id, time) } else { @deadline },
  }
}

spec fn History.after(self, event: Event) -> History {
  :frame(carried) = event else return self
  through = if carried.frame is :command(command) and carried.error is none {
    @through.with_entry(command.id, Arrival { command, at: carried.end })
  } else {
    @through
  }

  History { ..self, through, log: @log + [carried] }
}

// Whatever went through is a command as it was issued.
spec fn History.is_genuine(self) -> Bool {
  every id: CommandId {
    if @through.get(id) is some(arrival) {
      arrival.command.id == id and @issued.get(id) == arrival.command.payload
    }
  }
}

// What this controller knows about a command agrees with the history.
spec fn Station.knows_truly(self, id: CommandId, history: History) -> Bool {
  view = @controller.view(id)
  is_own = id.sender == @controller.address
  through = history.through.get(id)
  holds_truly = match view.hold {
    :absent => true
    :waiting(arrival, _) => through is none or through == arrival
    :confirmed(arrival) => through == arrival
  }

  (if is_own and history.issued.has(id) { id.sequence < @controller.next_sequence })
    and (if view.queued is some(payload) { is_own and history.issued.get(id) == payload })
    and (view.hold is :absent or history.issued.has(id))
    and (if view.debt is :owed(_, _, _) { through is not none })
    and (if view.is_confirmed() {
      through is not none and saw_confirmed(history.log, @controller.address, @lives, id)
    })
    and (if @is_working() { holds_truly and (view.queued is none or through is none) })
}

spec fn Station.fits(self, history: History) -> Bool {
  (every id: CommandId { @knows_truly(id, history) }) and every delivery in @controller.delivered {
    history.through.get(delivery.arrival.command.id) == delivery.arrival
  }
}

spec fn is_wired(stations: [Station], tuning: Tuning) -> Bool {
  every address, station in stations {
    station.controller.address == address
      and station.controller.tuning == tuning
      and station.controller.reaction <= tuning.slowest_reaction
  }
}

// What the proof needs to know of an event that lasts from `start` to `end`. Above all, quiet time
// doesn't begin while a confirmation is ready, and silence doesn't go on past one.
spec fn Event.is_possible(self, stations: [Station], start: Int, end: Int) -> Bool {
  match self {
    :silence(length) => end == start + length
      and length > 0
      and no_debt_before(stations, end)
      and no_hold_ends_within(stations, length)
    :frame(carried) => carried.end == end
      and (end
        == start
          + carried.frame.duration()
          + if carried.error is none { 0 } else { frames.error_time })
      and carried.start == start
      and wins(carried.frame, stations, start)
      and (any station in stations {
        station.has_ready(carried.frame, start) and carried.senders.has(station.controller.address)
      })
      and (carried.frame is :confirmation(_) or no_debt_before(stations, start + 1))
      and match carried.frame {
        :command(command) => every address: Address {
          carried.senders.has(address) == (address == command.id.sender)
        }
        :confirmation(_) => true
        :join(_, _) | :answer(_, _) => every station in stations {
          if carried.senders.has(station.controller.address) {
            station.has_ready(carried.frame, start)
          }
        }
      }
  }
}

spec fn no_debt_before(stations: [Station], time: Int) -> Bool {
  every station in stations {
    every id: CommandId {
      if station.is_working() and station.controller.view(id).debt is :owed(ready_at, _, _) {
        ready_at >= time
      }
    }
  }
}

// The history allows this event: a command is waiting to go through, and the one that's
// confirmed or replayed has.
spec fn History.allows(self, event: Event, end: Int) -> Bool {
  :frame(carried) = event else return true
  carried.end == end and match carried.frame {
    :command(command) => @issued.get(command.id) == command.payload
      and not @through.has(command.id)
      and every address: Address {
        carried.senders.has(address) == (address == command.id.sender)
      }
    :confirmation(id) => @through.has(id)
    :answer(_, :replay(next)) => @through.get(next.command.id) == next and next.at < end
    :join(_, _) | :answer(_, _) => true
  }
}

spec fn Event.lasts(self, start: Int, end: Int) -> Bool {
  start < end and if self is :frame(carried) { carried.start == start }
}

proof fn still_saw_confirmed(
  log: [Transmission],
  address: Address,
  before: Lives,
  after: Lives,
  id: CommandId,
  now: Int,
) {
  require before.leads_to(after, now), every carried in log { carried.start < now }
  claim if saw_confirmed(log, address, before, id) { saw_confirmed(log, address, after, id) }
}

proof fn still_knows_truly(
  before: Station,
  after: Station,
  id: CommandId,
  history: History,
  event: Event,
  start: Micros,
  end: Micros,
) {
  require before.leads_to(after, event, end), history.allows(event, end)
  require event.lasts(start, end), history.is_before(start), before.lives.is_as_of(start)
  require before.knows_truly(id, history)
  claim after.knows_truly(id, history.after(event))

  still_saw_confirmed(history.log, before.controller.address, before.lives, after.lives, id, end)
  prove if event is :frame(carried) and before.is_working() { after.lives.works_at(carried.start) }
}

proof fn still_fits(
  before: Station,
  after: Station,
  history: History,
  event: Event,
  start: Micros,
  end: Micros,
) {
  require before.leads_to(after, event, end), history.allows(event, end), before.fits(history)
  require event.lasts(start, end), history.is_before(start), before.lives.is_as_of(start)
  claim after.fits(history.after(event))

  prove every id: CommandId { after.knows_truly(id, history.after(event)) } by {
    still_knows_truly(before, after, id, history, event, start, end)
  }
}

proof fn history_allows(
  stations: [Station],
  history: History,
  event: Event,
  start: Micros,
  end: Micros,
) {
  require event.is_possible(stations, start, end), history.is_genuine()
  require every station in stations {
    station.fits(history) and station.controller.arrivals_are_before(start + 1)
  }

  claim history.allows(event, end)
}

proof fn all_still_fit(
  before: [Station],
  after: [Station],
  history: History,
  event: Event,
  start: Micros,
  end: Micros,
) {
  require all_follow(before, after, event, end), event.is_possible(before, start, end)
  require history.is_genuine(), history.is_before(start), history.allows(event, end)
  require every station in before { station.fits(history) and station.lives.is_as_of(start) }
  claim history.after(event).is_genuine()
  claim every station in after { station.fits(history.after(event)) }

  prove every i in 0..after.size { after[i].fits(history.after(event)) } by {
    still_fits(before[i], after[i], history, event, start, end)
  }
}
