// Why there's no split within the fault limit, whoever dies later.
//
// A controller that discards a command for good neither holds it nor has delivered it. By
// agreement.stet, no working controller has then seen it confirmed, or owes its confirmation. So
// none ever will, and a controller that did deliver it can't be welcomed back.
part of bus

spec fn Station.has_discarded_by(self, now: Int) -> Bool {
  every discard in @controller.discarded { discard.at <= now }
}

spec fn is_binding(discard: Discard, log: [Transmission], tuning: Tuning) -> Bool {
  is_for_good(discard, log) and confirmation_errors(log, discard.id) <= tuning.fault_limit
}

spec fn Station.does_without(self, id: CommandId) -> Bool {
  view = @controller.view(id)
  if @is_working() { view.debt is :nothing and not view.is_confirmed() }
}

// If it has delivered the command, it hasn't worked since both that and the discard happened.
spec fn Station.never_defied(self, discard: Discard) -> Bool {
  every delivery in @controller.delivered {
    every time: Int {
      if delivery.arrival.command.id == discard.id and delivery.at <= time and discard.at <= time {
        not @lives.works_at(time)
      }
    }
  }
}

spec fn is_respected(discard: Discard, stations: [Station]) -> Bool {
  every station in stations {
    station.does_without(discard.id) and station.never_defied(discard)
  }
}

spec fn never_split(stations: [Station], log: [Transmission], tuning: Tuning) -> Bool {
  every station in stations {
    every discard in station.controller.discarded {
      if is_binding(discard, log, tuning) { is_respected(discard, stations) }
    }
  }
}

proof fn still_never_defied(
  before: Station,
  after: Station,
  discard: Discard,
  event: Event,
  end: Micros,
) {
  require before.leads_to(after, event, end), after.does_without(discard.id)
  require discard.at == end or before.never_defied(discard)
  claim after.never_defied(discard)
}

proof fn old_discard_is_respected(
  discard: Discard,
  before: [Station],
  after: [Station],
  event: Event,
  start: Micros,
  end: Micros,
) {
  require all_follow(before, after, event, end), event.is_possible(before, start, end)
  require have_twins(before, after), is_respected(discard, before)
  require not (event is :frame(carried)
    and carried.frame is :command(command)
    and command.id == discard.id)
  claim is_respected(discard, after)

  prove not (event is :frame(carried) and carried.frame == :confirmation(discard.id))
  prove every i in 0..after.size {
    if before[i].is_working() { after[i].does_without(discard.id) }
  }

  prove every i in 0..after.size { after[i].does_without(discard.id) }
  prove every i in 0..after.size { after[i].never_defied(discard) } by {
    still_never_defied(before[i], after[i], discard, event, end)
  }
}

proof fn new_discard_is_respected(
  discard: Discard,
  index: Size,
  before: [Station],
  after: [Station],
  history: History,
  tuning: Tuning,
  event: Event,
  end: Micros,
) {
  require all_follow(before, after, event, end), history.allows(event, end)
  require index < before.size, before[index].fits(history)
  require after[index].controller.discarded.has(discard)
  require not before[index].controller.discarded.has(discard)
  require is_safe(after, discard.id, history.after(event), tuning, end)
  require confirmation_errors(history.after(event).log, discard.id) <= tuning.fault_limit
  claim is_respected(discard, after)

  spec view = after[index].controller.view(discard.id)
  prove after[index].is_working() and discard.at == end
  prove view.hold is :absent and not view.is_delivered
}

proof fn stays_unsplit(
  before: [Station],
  after: [Station],
  history: History,
  tuning: Tuning,
  event: Event,
  start: Micros,
  end: Micros,
) {
  require all_follow(before, after, event, end), event.is_possible(before, start, end)
  require history.allows(event, end), have_twins(before, after)
  require every station in before { station.fits(history) and station.has_discarded_by(start) }
  require never_split(before, history.log, tuning)
  require every id: CommandId { is_safe(after, id, history.after(event), tuning, end) }

  spec log = history.after(event).log
  claim every station in after { station.has_discarded_by(end) }
  claim never_split(after, log, tuning)

  prove every i in 0..after.size {
    every discard in after[i].controller.discarded {
      if is_binding(discard, log, tuning) { is_respected(discard, after) }
    }
  } by {
    if before[i].controller.discarded.has(discard) {
      prove is_binding(discard, history.log, tuning)
      old_discard_is_respected(discard, before, after, event, start, end)
    } else {
      new_discard_is_respected(discard, i, before, after, history, tuning, event, end)
    }
  }
}
