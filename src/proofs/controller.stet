// A controller as the bus's proof sees it, which is one command at a time.
part of controller

// `patience` is how much more quiet time the command will be held for.
pub spec type Hold = absent | waiting(arrival: Arrival, patience: Int) | confirmed(Arrival)

pub spec type Debt = nothing | owed(ready_at: Int, copies_heard: Int, is_revocable: Bool)

// All that a controller knows about one command.
pub spec data View { queued: Payload?, hold: Hold, debt: Debt, is_delivered: Bool }

pub spec fn Controller.view(self, id: CommandId) -> View {
  hold: Hold = match @held.get(id) {
    none => :absent
    some(held) if held.is_confirmed => :confirmed(held.arrival)
    some(held) => :waiting(held.arrival, held.hold_ends_at - @quiet_time)
  }

  debt: Debt = match @owed.get(id) {
    none => :nothing
    some(owed) => :owed(owed.ready_at, owed.copies_heard, owed.is_revocable)
  }

  View { queued: @queued(id), hold, debt, is_delivered: @has_delivered(id) }
}

pub spec fn View.is_confirmed(self) -> Bool { @is_delivered or @hold is :confirmed(_) }

pub spec fn View.is_revocable(self) -> Bool { @queued is not none or @debt is :owed(_, _, true) }

pub spec fn Controller.queued(self, id: CommandId) -> Payload? { @outbox.get(id) }

pub spec fn Controller.has_delivered(self, id: CommandId) -> Bool {
  any delivery in @delivered { delivery.arrival.command.id == id }
}

pub spec fn Controller.holds(self, arrival: Arrival) -> Bool {
  @held.get(arrival.command.id) is some(held) and held.arrival == arrival
}

pub spec fn Controller.has_ready(self, frame: Frame, now: Int) -> Bool {
  match frame {
    :command(command) => @queued(command.id) == command.payload
    :confirmation(id) => @owed.get(id) is some(owed) and owed.ready_at <= now
    :join(_, _) | :answer(_, _) => false
  }
}

pub spec fn Controller.arrivals_are_before(self, now: Int) -> Bool {
  (every delivery in @delivered { delivery.arrival.at < now })
    and every _, held in @held { held.arrival.at < now }
}

// It has nothing to send, to deliver or to discard.
pub spec fn Controller.is_idle(self) -> Bool {
  every id: CommandId {
    @queued(id) is none and not @held.has(id) and not @owed.has(id)
  }
}

pub spec fn keeps_settings(before: Controller, after: Controller) -> Bool {
  after.address == before.address
    and after.reaction == before.reaction
    and after.tuning == before.tuning
    and after.next_sequence == before.next_sequence
    and identical(after.replayed, before.replayed)
}

// Everything that `deliver_replay` does.
pub spec fn takes_replay(
  before: Controller,
  after: Controller,
  arrival: Arrival,
  now: Micros,
) -> Bool {
  after.address == before.address
    and after.reaction == before.reaction
    and after.tuning == before.tuning
    and after.next_sequence == before.next_sequence
    and after.is_idle()
    and after.discarded == before.discarded
    and after.delivered == before.delivered + [Delivery { arrival, at: now }]
    and every id: CommandId {
      after.replayed.get(id) == if id == arrival.command.id { now } else { before.replayed.get(id) }
    }
}

// Everything that `withdraw` does, when it isn't too late.
pub spec fn withdraws(before: Controller, after: Controller, id: CommandId) -> Bool {
  keeps_settings(before, after)
    and after.delivered == before.delivered
    and after.discarded == before.discarded
    and identical(after.held, before.held)
    and after.quiet_time == before.quiet_time
    and every other: CommandId {
      view = before.view(other)
      after.view(other)
        == if other == id { View { ..view, queued: none, debt: :nothing } } else { view }
    }
}

// What a controller knows about a command after an observation, and before it releases anything.
pub spec fn View.reacted(
  self,
  id: CommandId,
  observation: Observation,
  now: Micros,
  reaction: Reaction,
  tuning: Tuning,
) -> View {
  match observation {
    :received(:command(command)) if command.id == id => View {
      ..self,
      hold: :waiting(Arrival { command, at: now }, tuning.hold_time()),
    }
    :sent(:command(command)) if command.id == id => View {
      ..self,
      queued: none,
      hold: :waiting(Arrival { command, at: now }, tuning.hold_time()),
      debt: :owed(now + reaction, 0, true),
    }
    :received(:confirmation(confirmed)) if confirmed == id => {
      is_new = @hold is :waiting(_, _) and @debt is :nothing
      debt: Debt = if is_new { :owed(now + reaction, 0, false) } else { @debt }
      View { ..self, hold: @hold.with_confirmation(), debt: debt.with_copy(tuning) }
    }
    :sent(:confirmation(confirmed)) if confirmed == id => View {
      ..self,
      hold: @hold.with_confirmation(),
      debt: :nothing,
    }
    :spoiled(:confirmation(confirmed)) if confirmed == id => View {
      ..self,
      debt: @debt.once_tried(),
    }
    else => View { ..self, hold: @hold.aged(observation.quiet_time()) }
  }
}

spec fn Hold.with_confirmation(self) -> Hold {
  if self is :waiting(arrival, _) { :confirmed(arrival) } else { self }
}

spec fn Hold.aged(self, quiet_time: Int) -> Hold {
  if self is :waiting(arrival, patience) { :waiting(arrival, patience - quiet_time) } else { self }
}

spec fn Debt.with_copy(self, tuning: Tuning) -> Debt {
  if self is :owed(ready_at, copies, is_revocable) and copies < tuning.fault_limit {
    :owed(ready_at, copies + 1, is_revocable)
  } else {
    :nothing
  }
}

spec fn Debt.once_tried(self) -> Debt {
  if self is :owed(ready_at, copies, _) { :owed(ready_at, copies, false) } else { self }
}

// A command stays where it is, or is delivered if it's confirmed, or is discarded if its hold has
// ended.
pub spec fn View.may_become(self, after: View) -> Bool {
  after == self or match @hold {
    :absent => false
    :waiting(_, patience) => patience <= 0 and after == View { ..self, hold: :absent }
    :confirmed(_) => after == View { ..self, hold: :absent, is_delivered: true }
  }
}

spec fn is_release(before: Controller, after: Controller) -> Bool {
  keeps_settings(before, after)
    and (every id: CommandId { before.view(id).may_become(after.view(id)) })
    and every delivery in after.delivered {
      before.delivered.has(delivery)
        or before.view(delivery.arrival.command.id).hold == :confirmed(delivery.arrival)
    }
}

pub spec fn Controller.reacted(self, id: CommandId, observation: Observation, now: Micros) -> View {
  @view(id).reacted(id, observation, now, @reaction, @tuning)
}

// Everything that `observe` does.
pub spec fn follows(
  before: Controller,
  after: Controller,
  observation: Observation,
  now: Micros,
) -> Bool {
  keeps_settings(before, after)
    and after.arrivals_are_before(now + 1)
    and (every id: CommandId {
      before.reacted(id, observation, now).may_become(after.view(id))
    })
    and every delivery in after.delivered {
      before.delivered.has(delivery)
        or before.reacted(delivery.arrival.command.id, observation, now).hold
          == :confirmed(delivery.arrival)
    }
}

// How much more quiet time a command can be held for, whether or not it's confirmed.
pub spec type Timer = stopped | running(since: Int, left: Int)

pub spec fn Controller.timer(self, id: CommandId) -> Timer {
  held = @held.get(id) else return :stopped
  :running(held.arrival.at, held.hold_ends_at - @quiet_time)
}

pub spec fn Controller.has_nothing_overdue(self) -> Bool {
  every id: CommandId {
    if @timer(id) is :running(_, left) { left > 0 }
  }
}

// A timer has just been started, or else it has counted the observation's quiet time.
pub spec fn timers_run(
  before: Controller,
  after: Controller,
  observation: Observation,
  now: Micros,
) -> Bool {
  every id: CommandId {
    if after.timer(id) is :running(since, left) {
      (since == now and left == before.tuning.hold_time())
        or before.timer(id) == :running(since, left + observation.quiet_time())
    }
  }
}

spec fn is_release_at(before: Controller, after: Controller, now: Micros) -> Bool {
  (every id: CommandId {
    after.timer(id) is :stopped or after.timer(id) == before.timer(id)
  })
    and every delivery in after.delivered {
      before.delivered.has(delivery)
        or (delivery.at == now
          and before.timer(delivery.arrival.command.id) is :running(since, _)
          and since == delivery.arrival.at)
    }
}

// When `observe` does what it does.
pub spec fn keeps_time(
  before: Controller,
  after: Controller,
  observation: Observation,
  now: Micros,
) -> Bool {
  timers_run(before, after, observation, now)
    and after.has_nothing_overdue()
    and every delivery in after.delivered {
      before.delivered.has(delivery)
        or (delivery.at == now
          and before.timer(delivery.arrival.command.id) is :running(since, _)
          and since == delivery.arrival.at)
    }
}

spec fn View.is_dropped_in(self, after: View) -> Bool {
  @hold is :waiting(_, _) and after.hold is :absent
}

spec fn is_release_recorded(before: Controller, after: Controller, now: Micros) -> Bool {
  every discard: Discard {
    after.discarded.has(discard)
      == (before.discarded.has(discard)
        or (discard.at == now and before.view(discard.id).is_dropped_in(after.view(discard.id))))
  }
}

// `observe` records each command that it drops unconfirmed, and nothing else, as discarded now.
pub spec fn records_discards(
  before: Controller,
  after: Controller,
  observation: Observation,
  now: Micros,
) -> Bool {
  every discard: Discard {
    after.discarded.has(discard)
      == (before.discarded.has(discard)
        or (discard.at == now
          and before.reacted(discard.id, observation, now).is_dropped_in(after.view(discard.id))))
  }
}

// If the bus stays idle, this command's hold ends at that time, or its confirmation gets ready.
pub spec fn Controller.is_due_at(self, id: CommandId, time: Int, now: Int) -> Bool {
  (@timer(id) is :running(_, left) and time == now + left)
    or (@view(id).debt is :owed(ready_at, _, _) and time == ready_at)
}
