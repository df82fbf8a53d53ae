// Why working controllers agree, as long as the fault limit holds.
//
// Until a command's confirmation gets through to everybody, each controller that has heard it still
// owes a repeat, and each one that hasn't will hold the command for longer than that repeat can
// take.
part of bus

// The most quiet time before a confirmation that's owed takes the bus, plus one microsecond.
spec fn time_to_turn(ready_at: Int, now: Int) -> Int {
  if now < ready_at { ready_at - now + frames.longest_frame } else { 1 }
}

// The quiet time that's kept for the relays that further errors could cause.
spec fn reserve(tuning: Tuning, errors: Int) -> Int {
  (tuning.fault_limit - errors) * tuning.relay_time()
}

// The listener has seen the command confirmed, or else the speaker won't leave it behind.
spec fn looks_after(speaker: View, listener: View, errors: Int, tuning: Tuning, now: Int) -> Bool {
  if errors > tuning.fault_limit or listener.is_confirmed() { return true }
  :owed(ready_at, copies_heard, _) = speaker.debt else return not speaker.is_confirmed()
  copies_heard <= errors
    and listener.hold is :waiting(_, patience)
    and patience >= reserve(tuning, errors) + time_to_turn(ready_at, now)
}

spec fn all_look_after(
  stations: [Station],
  id: CommandId,
  errors: Int,
  tuning: Tuning,
  now: Int,
) -> Bool {
  every speaker in stations {
    every listener in stations {
      if speaker.is_working() and listener.is_working() {
        looks_after(speaker.controller.view(id), listener.controller.view(id), errors, tuning, now)
      }
    }
  }
}

// It's the command's sender, and has been working since the command fell due. The command hasn't
// expired.
pub spec fn Station.answers_for(self, id: CommandId, history: History) -> Bool {
  @controller.address == id.sender
    and history.due_at.get(id) is some(due)
    and @lives.has_worked_since(due)
    and not history.expired_at.has(id)
}

// A sender goes on with its command until it has seen it confirmed.
spec fn is_pursued(view: View) -> Bool {
  view.queued is not none or view.debt is :owed(_, _, _) or view.is_confirmed()
}

spec fn is_safe(
  stations: [Station],
  id: CommandId,
  history: History,
  tuning: Tuning,
  now: Int,
) -> Bool {
  errors = confirmation_errors(history.log, id)
  all_look_after(stations, id, errors, tuning, now) and every station in stations {
    if errors <= tuning.fault_limit and station.answers_for(id, history) {
      is_pursued(station.controller.view(id))
    }
  }
}

spec fn Event.errors_for(self, id: CommandId) -> Int {
  if self is :frame(carried) and carried.spoils_confirmation(id) { 1 } else { 0 }
}

// One step, for one command and one pair of working controllers.
proof fn pair_stays_safe(
  before: [Station],
  after: [Station],
  speaker: Size,
  listener: Size,
  id: CommandId,
  history: History,
  tuning: Tuning,
  event: Event,
  start: Micros,
  end: Micros,
) {
  require all_follow(before, after, event, end), event.is_possible(before, start, end)
  require is_wired(before, tuning), history.allows(event, end)
  require every station in before { station.fits(history) }
  require is_safe(before, id, history, tuning, start)
  require speaker < before.size, before[speaker].is_working()
  require listener < before.size, before[listener].is_working()
  claim looks_after(
    after[speaker].controller.view(id),
    after[listener].controller.view(id),
    confirmation_errors(history.log, id) + event.errors_for(id),
    tuning,
    end,
  )

  spec errors = confirmation_errors(history.log, id)
  spec a = before[speaker].controller
  spec b = before[listener].controller
  prove looks_after(a.view(id), b.view(id), errors, tuning, start)
  prove before[speaker].knows_truly(id, history) and before[listener].knows_truly(id, history)
  prove a.reacted(id, event.seen_from(a.address), end)
    .may_become(after[speaker].controller.view(id))
  prove b.reacted(id, event.seen_from(b.address), end)
    .may_become(after[listener].controller.view(id))
  prove reserve(tuning, errors) == reserve(tuning, errors + 1) + tuning.relay_time()
  prove reserve(tuning, errors) + tuning.relay_time() <= tuning.hold_time()
  prove if errors <= tuning.fault_limit { reserve(tuning, errors) >= 0 }

  // Somebody owed any confirmation that the bus carries, so the listener was still able to take it.
  prove if event is :frame(carried)
      and carried.frame == :confirmation(id)
      and errors <= tuning.fault_limit {
    b.view(id).is_confirmed()
      or (b.view(id).hold is :waiting(_, patience) and patience > reserve(tuning, errors))
  }
}

proof fn command_stays_safe(
  before: [Station],
  after: [Station],
  id: CommandId,
  history: History,
  tuning: Tuning,
  event: Event,
  start: Micros,
  end: Micros,
) {
  require all_follow(before, after, event, end), event.is_possible(before, start, end)
  require is_wired(before, tuning), history.allows(event, end)
  require every station in before { station.fits(history) }
  require is_safe(before, id, history, tuning, start)
  require history.is_before(start), have_twins(before, after)
  claim is_safe(after, id, history.after(event), tuning, end)

  spec errors = confirmation_errors(history.log, id) + event.errors_for(id)
  prove confirmation_errors(history.after(event).log, id) == errors
  prove every speaker in 0..after.size {
    every listener in 0..after.size {
      if before[speaker].is_working() and before[listener].is_working() {
        looks_after(
          after[speaker].controller.view(id),
          after[listener].controller.view(id),
          errors,
          tuning,
          end,
        )
      }
    }
  } by {
    pair_stays_safe(before, after, speaker, listener, id, history, tuning, event, start, end)
  }

  prove all_look_after(after, id, errors, tuning, end)
}
