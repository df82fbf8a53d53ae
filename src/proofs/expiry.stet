// Why an expiry is safe, and why deadlines are kept.
//
// Until a command's confirmation first takes the bus, nobody has seen it confirmed, and only its
// sender can send anything for it. That's just when the sender can withdraw it. Its deadline is
// waiting all that time, and no frame starts while a deadline is due.
part of bus

// A confirmation of this command has been on the bus, with or without an error.
pub spec fn has_confirmation(log: [Transmission], id: CommandId) -> Bool {
  any carried in log { carried.frame == :confirmation(id) }
}

pub spec fn has_confirmation_before(log: [Transmission], id: CommandId, time: Int) -> Bool {
  any carried in log { carried.frame == :confirmation(id) and carried.start < time }
}

pub spec fn has_copies_only_before(log: [Transmission], id: CommandId, time: Int) -> Bool {
  every carried in log {
    if carried.frame is :command(command) and command.id == id { carried.start < time }
  }
}

spec fn Transmission.replays(self, id: CommandId) -> Bool {
  @frame is :answer(_, :replay(next)) and next.command.id == id
}

spec fn History.with_expiry(self, id: CommandId, now: Micros) -> History {
  History { ..self, expired_at: @expired_at.with_entry(id, now) }
}

spec fn History.keeps_deadline(self, id: CommandId) -> Bool {
  is_confirmed = has_confirmation(@log, id)
  (if is_confirmed { @through.has(id) and not @expired_at.has(id) })
    and (every carried in @log {
      if carried.replays(id) { is_confirmed }
    })
    and if @deadline.get(id) is some(deadline) {
      @due_at.get(id) is some(due)
        and due < deadline
        and has_copies_only_before(@log, id, deadline)
        and if is_confirmed { has_confirmation_before(@log, id, deadline) }
    }
}

spec fn expired_rightly(id: CommandId, stations: [Station], history: History, now: Int) -> Bool {
  if history.expired_at.get(id) is some(time) {
    history.deadline.get(id) is some(deadline)
      and deadline <= time <= now
      and sender_works_on(id, time - 1, stations, history)
  }
}

spec fn Station.can_withdraw(self, id: CommandId) -> Bool {
  @is_working() and @controller.view(id).is_revocable()
}

// This controller is right about whether it's too late to withdraw a command.
spec fn Station.knows_if_revocable(self, id: CommandId, history: History) -> Bool {
  view = @controller.view(id)
  is_confirmed = has_confirmation(history.log, id)
  (if view.is_confirmed() or view.debt is :owed(_, _, false) { is_confirmed })
    and if @can_withdraw(id) { not is_confirmed and @answers_for(id, history) }
}

spec fn is_sound(id: CommandId, stations: [Station], history: History, now: Int) -> Bool {
  history.keeps_deadline(id)
    and expired_rightly(id, stations, history, now)
    and every station in stations { station.knows_if_revocable(id, history) }
}

// The deadlines that are waiting are real, and include each one that could still make a difference.
spec fn Bus.awaits_deadlines(self) -> Bool {
  (every entry in @deadlines.entries() { @history.deadline.get(entry.key.1) == entry.key.0 })
    and every station in @stations {
      every id: CommandId {
        if station.can_withdraw(id) and @history.deadline.get(id) is some(deadline) {
          @deadlines.has((deadline, id))
        }
      }
    }
}

pub spec fn Bus.has_deadline_due(self) -> Bool { @next_deadline() is some(time) and time <= @now }

// Nobody can withdraw this command, or else its deadline is still to come.
spec fn is_not_overdue(id: CommandId, stations: [Station], history: History, now: Int) -> Bool {
  every station in stations {
    if station.can_withdraw(id) and history.deadline.get(id) is some(deadline) { now < deadline }
  }
}

// A copy of a command, or its first confirmation, comes from a sender that could have withdrawn it.
// Only a command that has been confirmed is replayed.
spec fn Event.is_timely(self, id: CommandId, history: History, start: Int) -> Bool {
  :frame(carried) = self else return true
  is_confirmed = has_confirmation(history.log, id)
  is_revocable = (carried.frame is :command(command) and command.id == id)
    or (carried.frame == :confirmation(id) and not is_confirmed)
  (if carried.replays(id) { is_confirmed })
    and if is_revocable {
      carried.senders.has(id.sender)
        and not history.expired_at.has(id)
        and if history.deadline.get(id) is some(deadline) { start < deadline }
    }
}

proof fn event_is_timely(
  stations: [Station],
  id: CommandId,
  history: History,
  event: Event,
  start: Micros,
  end: Micros,
) {
  require event.is_possible(stations, start, end)
  require every station in stations { station.knows_if_revocable(id, history) }
  require event is :silence(_) or is_not_overdue(id, stations, history, start)
  claim event.is_timely(id, history, start)
}

proof fn log_gains_confirmation(history: History, event: Event, id: CommandId) {
  claim has_confirmation(history.after(event).log, id)
    == (has_confirmation(history.log, id)
      or (event is :frame(carried) and carried.frame == :confirmation(id)))
}

proof fn still_knows_if_revocable(
  before: Station,
  after: Station,
  id: CommandId,
  history: History,
  event: Event,
  start: Micros,
  end: Micros,
) {
  require before.leads_to(after, event, end), history.allows(event, end)
  require before.knows_if_revocable(id, history), before.knows_truly(id, history)
  require event.is_timely(id, history, start)
  require if event is :frame(carried) and carried.frame is :command(command) and command.id == id {
    if before.controller.address == id.sender { before.can_withdraw(id) }
  }

  claim after.knows_if_revocable(id, history.after(event))
  claim if after.can_withdraw(id) { before.can_withdraw(id) }

  log_gains_confirmation(history, event, id)
}

proof fn stays_sound(
  before: [Station],
  after: [Station],
  id: CommandId,
  history: History,
  tuning: Tuning,
  event: Event,
  start: Micros,
  end: Micros,
) {
  require all_follow(before, after, event, end), event.is_possible(before, start, end)
  require is_wired(before, tuning), history.allows(event, end)
  require every station in before { station.fits(history) }
  require is_sound(id, before, history, start)
  require event is :silence(_) or is_not_overdue(id, before, history, start)
  claim is_sound(id, after, history.after(event), end)
  claim every i in 0..after.size {
    if after[i].can_withdraw(id) { before[i].can_withdraw(id) }
  }

  event_is_timely(before, id, history, event, start, end)
  prove every i in 0..after.size {
    after[i].knows_if_revocable(id, history.after(event))
      and if after[i].can_withdraw(id) { before[i].can_withdraw(id) }
  } by {
    still_knows_if_revocable(before[i], after[i], id, history, event, start, end)
  }
}
