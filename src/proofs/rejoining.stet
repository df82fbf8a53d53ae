// Why a restart does no harm, and why catching up comes to an end.
//
// An answer is always for its joiner's latest join, so a joiner that's welcomed knows just what its
// welcomer does. Whatever the other proofs say of the welcomer is then true of the joiner too.
part of bus

// A death or a restart leaves a controller out of work, and changes nothing about its past.
spec fn Station.may_drop_out(self, after: Station, now: Int) -> Bool {
  @lives.leads_to(after.lives, now)
    and controller.keeps_settings(@controller, after.controller)
    and after.controller.delivered == @controller.delivered
    and after.controller.discarded == @controller.discarded
    and if after.is_working() {
      identical(after, self)
    } else {
      identical(after.controller, @controller) or after.controller.is_idle()
    }
}

proof fn losses_are_safe(
  before: [Station],
  after: [Station],
  history: History,
  tuning: Tuning,
  now: Micros,
) {
  require after.size == before.size, history.is_before(now)
  require every i in 0..after.size { before[i].may_drop_out(after[i], now) }
  require every station in before { station.fits(history) and station.lives.is_as_of(now) }
  require every id: CommandId { is_safe(before, id, history, tuning, now) }
  require every carried in history.log { was_fair(carried, before, history) }
  require never_split(before, history.log, tuning)
  claim every station in after { station.fits(history) }
  claim every id: CommandId { is_safe(after, id, history, tuning, now) }
  claim every carried in history.log { was_fair(carried, after, history) }
  claim never_split(after, history.log, tuning)

  prove every i in 0..after.size {
    every id: CommandId { after[i].knows_truly(id, history) }
  } by {
    prove before[i].knows_truly(id, history)
    still_saw_confirmed(
      history.log,
      before[i].controller.address,
      before[i].lives,
      after[i].lives,
      id,
      now,
    )
  }

  prove every i in 0..after.size {
    every time: Int {
      if after[i].lives.works_at(time) { before[i].lives.works_at(time) }
    }
  }

  prove every discard: Discard {
    if is_respected(discard, before) { is_respected(discard, after) }
  }
}

// Returns the answer that this controller heeds in an event.
spec fn Station.answer_in(self, event: Event) -> Answer? {
  address = @controller.address
  if @lives.is_catching_up() {
    catch_up.answer_for(address, event.seen_from(address))
  } else {
    none
  }
}

// It has the fingerprints that it needs, and nothing else in progress while it's catching up.
spec fn Station.is_in_step(self, registry: Registry) -> Bool {
  @catch_up.is_registered(@controller.delivered, registry)
    and (if @lives.is_catching_up() { @controller.is_idle() and @catch_up.owes_nothing() })
    and if @lives.is_catching_up() or not @catch_up.owes_nothing() {
      @catch_up.is_up_to_date(@controller.delivered)
    }
}

// What an observation does to its join and to the answers that it owes.
spec fn Station.keeps_up(self, after: Station, observation: Observation) -> Bool {
  if @is_working() {
    return catch_up.helps(@catch_up, after.catch_up, observation)
  }

  if not @lives.is_catching_up() {
    return catch_up.has_same_debts(@catch_up, after.catch_up)
      and after.catch_up.must_join == @catch_up.must_join
  }

  catch_up.joins(@catch_up, after.catch_up, @controller.address, observation)
    and (after.catch_up.must_join or after.catch_up.summary() == @catch_up.summary())
}

spec fn all_keep_up(before: [Station], after: [Station], event: Event) -> Bool {
  after.size == before.size and every i in 0..before.size {
    before[i].keeps_up(after[i], event.seen_from(before[i].controller.address))
  }
}

// Once a join has gone through, that's the one that's owed an answer, by all who were there for it.
spec fn is_heard(joiner: Station, helper: Station) -> Bool {
  if joiner.lives.is_catching_up() and not joiner.catch_up.must_join and helper.is_working() {
    match helper.catch_up.debt_to(joiner.controller.address) {
      some(join) => joiner.catch_up.says(join)
      none => not helper.lives.has_worked_since(joiner.lives.current.restarted_at else 0)
    }
  }
}

spec fn all_are_heard(stations: [Station]) -> Bool {
  every joiner in stations {
    every helper in stations { is_heard(joiner, helper) }
  }
}

spec fn Station.is_free_to_give(self, answer: Answer, joiner: Station) -> Bool {
  @is_working()
    and not @controller.is_busy()
    and catch_up.is_right(answer, joiner.controller.delivered, @controller.delivered)
}

spec fn are_answered_rightly(stations: [Station], event: Event) -> Bool {
  every joiner in stations {
    if joiner.answer_in(event) is some(answer) {
      any helper in stations { helper.is_free_to_give(answer, joiner) }
    }
  }
}

proof fn helper_is_right(
  joiner: Station,
  helper: Station,
  answer: Answer,
  registry: Registry,
  now: Int,
) {
  require joiner.is_in_step(registry), helper.is_in_step(registry), is_heard(joiner, helper)
  require joiner.lives.is_catching_up(), not joiner.has_join()
  require helper.has_ready(:answer(joiner.controller.address, answer), now)
  claim helper.is_free_to_give(answer, joiner)

  catch_up.answer_is_right(
    joiner.catch_up, helper.catch_up, joiner.controller.delivered, helper.controller, registry,
    joiner.controller.address, answer,
  )
}

// No join is waiting while an answer wins the bus.
proof fn joins_go_first(frame: Frame, stations: [Station], now: Int) {
  require wins(frame, stations, now), frame is :answer(_, _)
  claim every station in stations { not station.has_join() }

  prove every station in stations {
    not station.has_ready(:join(station.controller.address, station.catch_up.summary()), now)
  }
}

pub proof fn Bus.winner_is_right(self, joiner: Address, answer: Answer) {
  require joiner < @stations.size and @stations[joiner].lives.is_catching_up()
  require @arbitrate() == :answer(joiner, answer)
  claim any helper in @stations { helper.is_free_to_give(answer, @stations[joiner]) }

  joins_go_first(:answer(joiner, answer), @stations, @now)
  prove every helper in @stations {
    if helper.has_ready(:answer(joiner, answer), @now) {
      helper.is_free_to_give(answer, @stations[joiner])
    }
  } by {
    helper_is_right(@stations[joiner], helper, answer, @registry, @now)
  }
}

proof fn replay_comes_last(joiner: Station, helper: Station, next: Arrival, history: History) {
  require joiner.fits(history), helper.fits(history), joiner.controller.is_idle()
  require helper.is_free_to_give(:replay(next), joiner)
  claim joiner.controller.arrivals_are_before(next.at)
}

proof fn answers_are_right(
  stations: [Station],
  history: History,
  registry: Registry,
  event: Event,
  start: Micros,
  end: Micros,
) {
  require event.is_possible(stations, start, end), all_are_heard(stations)
  require every station in stations { station.fits(history) and station.is_in_step(registry) }
  claim are_answered_rightly(stations, event)
  claim every station in stations {
    if station.lives.is_catching_up() {
      catch_up.can_heed(station.controller, event.seen_from(station.controller.address))
    }
  }

  if event is :frame(carried) and carried.frame is :answer(_, answer) {
    joins_go_first(carried.frame, stations, start)
    prove every joiner in stations {
      every helper in stations {
        if joiner.answer_in(event) is not none and helper.has_ready(carried.frame, start) {
          helper.is_free_to_give(answer, joiner)
            and if answer is :replay(next) { joiner.controller.arrivals_are_before(next.at) }
        }
      }
    } by {
      helper_is_right(joiner, helper, answer, registry, start)
      if answer is :replay(next) { replay_comes_last(joiner, helper, next, history) }
    }
  }
}

spec fn knows_alike(a: Station, b: Station) -> Bool {
  every id: CommandId {
    (mine, theirs) = (a.controller.view(id), b.controller.view(id))
    mine.hold == theirs.hold
      and mine.debt == theirs.debt
      and mine.is_delivered == theirs.is_delivered
  }
}

// Whoever has just begun to work knows just what one does that was working already.
spec fn have_twins(before: [Station], after: [Station]) -> Bool {
  after.size == before.size and every i in 0..after.size {
    if after[i].is_working() and not before[i].is_working() {
      any twin in 0..after.size {
        before[twin].is_working() and knows_alike(after[i], after[twin])
      }
    }
  }
}

proof fn welcomer_is_twin(
  joiner: Station,
  helper: Station,
  next_joiner: Station,
  next_helper: Station,
  event: Event,
  end: Micros,
) {
  require joiner.leads_to(next_joiner, event, end), helper.leads_to(next_helper, event, end)
  require joiner.answer_in(event) == :welcome, helper.is_free_to_give(:welcome, joiner)
  claim knows_alike(next_joiner, next_helper)

  // A welcome means that their lists match.
  prove every id: CommandId {
    joiner.controller.has_delivered(id) == helper.controller.has_delivered(id)
  }

  // The helper has no command in progress, so the frame changes nothing that it knows.
  prove every id: CommandId {
    next_helper.controller.view(id) == helper.controller.view(id)
  }
}

proof fn joiners_have_twins(before: [Station], after: [Station], event: Event, end: Micros) {
  require all_follow(before, after, event, end), are_answered_rightly(before, event)
  claim have_twins(before, after)

  prove every i in 0..after.size {
    every twin in 0..after.size {
      if before[i].answer_in(event) == :welcome
          and before[twin].is_free_to_give(:welcome, before[i]) {
        knows_alike(after[i], after[twin])
      }
    }
  } by {
    welcomer_is_twin(before[i], before[twin], after[i], after[twin], event, end)
  }
}

// What it has down as replayed was, and only after a restart.
spec fn Station.records_replays(self, log: [Transmission]) -> Bool {
  every id, at in @controller.replayed {
    @lives.current.restarted_at is not none and has_replay(log, @controller.address, id, at)
  }
}

proof fn still_records_replays(
  before: Station,
  after: Station,
  history: History,
  event: Event,
  end: Micros,
) {
  require before.leads_to(after, event, end), history.allows(event, end)
  require before.records_replays(history.log)
  claim after.records_replays(history.after(event).log)
}

proof fn all_stay_heard(
  before: [Station],
  after: [Station],
  registry: Registry,
  tuning: Tuning,
  event: Event,
  start: Micros,
  end: Micros,
) {
  require all_follow(before, after, event, end), all_keep_up(before, after, event)
  require event.is_possible(before, start, end), is_wired(before, tuning), all_are_heard(before)
  require every station in before {
    station.is_in_step(registry) and station.lives.is_as_of(start)
  }

  claim all_are_heard(after)

  prove every j in 0..after.size {
    every h in 0..after.size { is_heard(after[j], after[h]) }
  } by {
    prove is_heard(before[j], before[h])
    prove before[j].leads_to(after[j], event, end) and before[h].leads_to(after[h], event, end)
  }
}

spec fn joins_in(stations: [Station]) -> Int {
  claim result >= 0

  stations.sum(station => station.joins_left())
}

spec fn Station.joins_left(self) -> Int {
  if @catch_up.must_join { 1 } else { 0 }
}

spec fn answers_in(stations: [Station]) -> Int {
  claim result >= 0

  stations.sum(station => station.catch_up.debts())
}

pub spec fn Bus.joins_left(self) -> Int { joins_in(@stations) }

pub spec fn Bus.answers_left(self) -> Int { answers_in(@stations) }

pub spec fn has_same_catching_up(before: Bus, after: Bus) -> Bool {
  after.joins_left() == before.joins_left() and after.answers_left() == before.answers_left()
}

// A join has been sent, or else an answer that leads to no other join.
pub spec fn has_caught_up_some(before: Bus, after: Bus) -> Bool {
  after.joins_left() < before.joins_left()
    or (after.joins_left() == before.joins_left() and after.answers_left() < before.answers_left())
}

spec fn Event.is_clean_catching_up(self) -> Bool {
  self is :frame(carried) and carried.error is none and carried.frame is :join(_, _) | :answer(_, _)
}

proof fn catching_up_goes_down(
  before: [Station],
  after: [Station],
  event: Event,
  start: Micros,
  end: Micros,
) {
  require all_keep_up(before, after, event), event.is_possible(before, start, end)
  claim if event is :silence(_) {
    joins_in(after) == joins_in(before) and answers_in(after) == answers_in(before)
  }

  claim if event.is_clean_catching_up() and not event.is_useful(before, start) {
    joins_in(after) < joins_in(before)
      or (joins_in(after) == joins_in(before) and answers_in(after) < answers_in(before))
  }

  if event is :frame(carried)
      and event.is_clean_catching_up()
      and not event.is_useful(before, start) {
    if carried.frame is :join(_, _) {
      prove every i in 0..after.size { after[i].joins_left() <= before[i].joins_left() }
      prove any i in 0..after.size { after[i].joins_left() < before[i].joins_left() }
      prove joins_in(after) < joins_in(before)
    } else {
      prove every i in 0..after.size { after[i].joins_left() == before[i].joins_left() }
      prove every i in 0..after.size { after[i].catch_up.debts() <= before[i].catch_up.debts() }
      prove any i in 0..after.size { after[i].catch_up.debts() < before[i].catch_up.debts() }
      prove joins_in(after) == joins_in(before)
      prove answers_in(after) < answers_in(before)
    }
  }
}
