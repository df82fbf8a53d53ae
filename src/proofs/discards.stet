// Why there's no split within the fault limit, whoever dies later.
//
// A controller that has discarded a command for good neither holds it nor has delivered it. By
// agreement.stet, no working controller has then seen it confirmed. So if one did deliver it, one
// of the two had died by the time that both things had happened.
part of bus

// What it has discarded for good stays gone.
spec fn Station.keeps_discards(self, log: [Transmission], now: Int) -> Bool {
  every discard in @controller.discarded {
    view = @controller.view(discard.id)
    discard.at <= now
      and if is_for_good(discard, log) { view.hold is :absent and not view.is_delivered }
  }
}

spec fn never_differed(a: Station, b: Station, log: [Transmission], tuning: Tuning) -> Bool {
  every delivery in a.controller.delivered {
    every discard in b.controller.discarded {
      if delivery.arrival.command.id == discard.id
          and is_for_good(discard, log)
          and confirmation_errors(log, discard.id) <= tuning.fault_limit {
        both_done = max(delivery.at, discard.at)
        a.is_dead_by(both_done) or b.is_dead_by(both_done)
      }
    }
  }
}

spec fn never_split(stations: [Station], log: [Transmission], tuning: Tuning) -> Bool {
  every a in stations {
    every b in stations { never_differed(a, b, log, tuning) }
  }
}

// An event can't make an earlier discard final, and another copy shows that it wasn't.
proof fn was_for_good(discard: Discard, history: History, event: Event) {
  require if event is :frame(carried) { discard.at < carried.end }
  claim if is_for_good(discard, history.after(event).log) {
    is_for_good(discard, history.log)
      and not (event is :frame(carried)
        and carried.frame is :command(command)
        and command.id == discard.id)
  }
}

proof fn still_keeps_discards(
  before: Station,
  after: Station,
  history: History,
  event: Event,
  start: Micros,
  end: Micros,
) {
  require before.leads_to(after, event, end), history.allows(event, end), start < end
  require before.fits(history), before.keeps_discards(history.log, start)
  claim after.keeps_discards(history.after(event).log, end)

  prove every discard in before.controller.discarded {
    if is_for_good(discard, history.after(event).log) {
      view = after.controller.view(discard.id)
      view.hold is :absent and not view.is_delivered
    }
  } by {
    was_for_good(discard, history, event)
  }
}

proof fn pair_stays_unsplit(
  a: Station,
  b: Station,
  next_a: Station,
  next_b: Station,
  history: History,
  tuning: Tuning,
  event: Event,
  start: Micros,
  end: Micros,
) {
  require a.leads_to(next_a, event, end), b.leads_to(next_b, event, end)
  require history.allows(event, end), start < end
  require a.is_working() or a.is_dead_by(start), b.is_working() or b.is_dead_by(start)
  require never_differed(a, b, history.log, tuning), b.keeps_discards(history.log, start)

  spec log = history.after(event).log

  require next_b.keeps_discards(log, end)
  require every id: CommandId {
    if next_a.is_working() and next_b.is_working() {
      looks_after(
        next_a.controller.view(id),
        next_b.controller.view(id),
        confirmation_errors(log, id),
        tuning,
        end,
      )
    }
  }

  claim never_differed(next_a, next_b, log, tuning)

  prove every discard in b.controller.discarded {
    if is_for_good(discard, log) {
      is_for_good(discard, history.log)
        and confirmation_errors(history.log, discard.id) <= confirmation_errors(log, discard.id)
    }
  }
}

proof fn stays_unsplit(
  before: [Station],
  after: [Station],
  history: History,
  tuning: Tuning,
  event: Event,
  start: Micros,
  end: Micros,
) {
  require all_follow(before, after, event, end), history.allows(event, end), start < end
  require every station in before {
    station.fits(history)
      and station.keeps_discards(history.log, start)
      and (station.is_working() or station.is_dead_by(start))
  }

  require never_split(before, history.log, tuning)
  require every id: CommandId { is_safe(after, id, history.after(event), tuning, end) }

  spec log = history.after(event).log
  claim every station in after { station.keeps_discards(log, end) }
  claim never_split(after, log, tuning)

  prove every i in 0..after.size { after[i].keeps_discards(log, end) } by {
    still_keeps_discards(before[i], after[i], history, event, start, end)
  }

  prove every a in 0..after.size {
    every b in 0..after.size { never_differed(after[a], after[b], log, tuning) }
  } by {
    pair_stays_unsplit(before[a], before[b], after[a], after[b], history, tuning, event, start, end)
  }
}
