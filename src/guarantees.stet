// The rules in NOTES.md, as theorems about every state that a bus can reach. `simulate` claims that
// a run ends with a settled bus, which had just the scenario's controllers, traffic and faults. The
// last group of theorems puts those together.
part proofs/order

import ./bus {
  Bus, confirmation_errors, has_confirmation_before, has_copies_only_before, has_replay,
  saw_confirmed, sender_works_on, time_paused, went_through,
}
import ./catch_up { is_right }
import ./controller { Delivery }
import ./frames { Address, Answer, CommandId, is_more_urgent }
import ./scenario { Scenario, Send }
import ./simulation { simulate }
import ./splits { has_split }

pub spec fn within_fault_limit(bus: Bus) -> Bool {
  every id: CommandId {
    confirmation_errors(bus.history.log, id) <= bus.tuning.fault_limit
  }
}

spec fn is_working(bus: Bus, address: Address) -> Bool {
  address < bus.stations.size and bus.stations[address].is_working()
}

spec fn is_catching_up(bus: Bus, address: Address) -> Bool {
  address < bus.stations.size and bus.stations[address].lives.is_catching_up()
}

spec fn has_restarted(bus: Bus, address: Address) -> Bool {
  address < bus.stations.size and bus.stations[address].lives.current.restarted_at is not none
}

spec fn was_issued_by(bus: Bus, id: CommandId, time: Int) -> Bool {
  bus.history.issued_at.get(id) is some(issued_at) and issued_at <= time
}

spec fn deliveries(bus: Bus, address: Address) -> [Delivery] {
  if address < bus.stations.size { bus.stations[address].controller.delivered } else { [] }
}

// A bus says that it's within the fault limit if it is, and that it's over if it isn't. The count
// that it gives is that of the worst-hit command.
pub proof fn the_limit_is_counted(bus: Bus) {
  claim bus.is_within_limit() == within_fault_limit(bus)
  claim every id: CommandId { confirmation_errors(bus.history.log, id) <= bus.most_errors }
  claim bus.most_errors == 0
    or any id: CommandId { confirmation_errors(bus.history.log, id) == bus.most_errors }
}

// The first group of theorems only holds within the fault limit.

// At any moment, one working controller can only be ahead of another, and never on another course.
pub proof fn deliveries_never_diverge(bus: Bus, a: Address, b: Address) {
  require within_fault_limit(bus), is_working(bus, a), is_working(bus, b)
  claim every i in 0..min(deliveries(bus, a).size, deliveries(bus, b).size) {
    deliveries(bus, a)[i].arrival.command == deliveries(bus, b)[i].arrival.command
  }

  skips_nothing(bus, a, b)
  skips_nothing(bus, b, a)  // The argument needs both directions.
  same_start(
    deliveries(bus, a),
    deliveries(bus, b),
    min(deliveries(bus, a).size, deliveries(bus, b).size),
  )
}

// In the end, they have delivered the same commands in the same order.
pub proof fn working_controllers_agree(bus: Bus, a: Address, b: Address) {
  require within_fault_limit(bus), is_working(bus, a), is_working(bus, b), bus.is_settled()
  claim deliveries(bus, a).map(delivery => delivery.arrival.command)
    == deliveries(bus, b).map(delivery => delivery.arrival.command)

  deliveries_never_diverge(bus, a, b)
  catches_up(bus, a, b)
  catches_up(bus, b, a)  // So the lists are as long as each other.
}

// There has been no moment with a split, even between controllers that have died since.
pub proof fn nothing_has_split(bus: Bus) {
  require within_fault_limit(bus)
  claim not has_split(bus.stations, bus.history.log)
}

// In the end, every working controller has each command whose sender has worked since it fell due,
// unless it expired.
pub proof fn nothing_is_lost(bus: Bus, id: CommandId, address: Address) {
  require within_fault_limit(bus), bus.is_settled(), is_working(bus, address)
  require sender_works_on(id, bus.now, bus.stations, bus.history), not bus.expired.has(id)
  claim any delivery in deliveries(bus, address) { delivery.arrival.command.id == id }

  // The sender went on until it saw the command confirmed, and it holds nothing now.
  prove bus.stations[id.sender].controller.has_delivered(id)

  is_shared(bus, id.sender, address, id)
}

// A joiner that's about to be welcomed lacks nothing that a working controller has delivered. It's
// level with its welcomer, by `every_answer_is_right`.
pub proof fn nobody_rejoins_behind(bus: Bus, joiner: Address, other: Address) {
  require within_fault_limit(bus), is_working(bus, other)
  require is_catching_up(bus, joiner), bus.arbitrate() == :answer(joiner, :welcome)
  claim deliveries(bus, other).size <= deliveries(bus, joiner).size
  claim every i, delivery in deliveries(bus, other) {
    deliveries(bus, joiner)[i].arrival.command == delivery.arrival.command
  }

  every_answer_is_right(bus, joiner, :welcome)
  prove every helper: Address {
    if is_working(bus, helper) and not bus.stations[helper].controller.is_busy() {
      deliveries(bus, other).size <= deliveries(bus, helper).size
        and every i, delivery in deliveries(bus, other) {
          deliveries(bus, helper)[i].arrival.command == delivery.arrival.command
        }
    }
  } by {
    catches_up(bus, other, helper)
    deliveries_never_diverge(bus, other, helper)
  }
}

// The second group holds whatever the faults, even over the limit.

// This and the other theorems about one controller's deliveries hold for a dead controller too.
pub proof fn nothing_is_delivered_twice(bus: Bus, address: Address, i: Size, j: Size) {
  require i < j < deliveries(bus, address).size
  claim deliveries(bus, address)[i].arrival.command.id
    != deliveries(bus, address)[j].arrival.command.id
}

pub proof fn only_issued_commands_are_delivered(bus: Bus, address: Address) {
  claim every delivery in deliveries(bus, address) {
    bus.history.issued.get(delivery.arrival.command.id) == delivery.arrival.command.payload
  }
}

// So a command that no working controller saw confirmed is delivered by none of them. None of them
// still holds it either, once the bus has settled.
pub proof fn delivery_needs_a_confirmation(bus: Bus, address: Address) {
  claim every delivery in deliveries(bus, address) {
    saw_confirmed(
      bus.history.log,
      address,
      bus.stations[address].lives,
      delivery.arrival.command.id,
    )
  }
}

// No command takes the bus before it's issued, or while a more urgent one is waiting at a
// controller that has worked since it fell due. One that has expired isn't waiting.
pub proof fn no_command_is_passed_over(bus: Bus, index: Size, urgent: CommandId) {
  require index < bus.history.log.size, urgent.sender < bus.stations.size

  spec carried = bus.history.log[index]
  claim if carried.frame is :command(command) {
    was_issued_by(bus, command.id, carried.start)
      and if is_more_urgent(urgent, command.id) {
        not was_issued_by(bus, urgent, carried.start)
          or not sender_works_on(urgent, carried.start, bus.stations, bus.history)
          or went_through(bus.history.log, urgent, carried.start)
          or (bus.expired.get(urgent) is some(expiry) and expiry <= carried.start)
      }
  }
}

// A command is never sent unless its sender has been working ever since it fell due.
pub proof fn only_working_senders_send(bus: Bus) {
  claim every carried in bus.history.log {
    if carried.frame is :command(command) {
      sender_works_on(command.id, carried.start, bus.stations, bus.history)
    }
  }
}

// Whatever is in front of a command, such as one that has expired or has to be discarded, it's
// delivered within the hold time and one more frame of going through. Time that goes to errors and
// confirmations is extra, and a replay can come at any time.
pub proof fn nothing_is_held_up_for_long(bus: Bus, address: Address) {
  spec hold_time = (bus.tuning.fault_limit + 1) * (bus.tuning.slowest_reaction + 640)
  claim every delivery in deliveries(bus, address) {
    arrived_at = delivery.arrival.at
    bus.history.through.get(delivery.arrival.command.id) == delivery.arrival
      and (bus.stations[address].controller.replayed.has(delivery.arrival.command.id)
        or delivery.at - arrived_at
          < hold_time + 640 + time_paused(bus.history.log, arrived_at, delivery.at))
  }
}

// Nobody delivers a command that expired, whether before or after it did, or by a replay.
pub proof fn nothing_expired_is_delivered(bus: Bus, address: Address) {
  claim every delivery in deliveries(bus, address) {
    not bus.expired.has(delivery.arrival.command.id)
  }
}

// A command that expired is never confirmed or replayed, and no copy of it starts from then on.
pub proof fn nothing_expired_is_sent(bus: Bus, id: CommandId) {
  claim if bus.expired.get(id) is some(expiry) {
    every carried in bus.history.log {
      match carried.frame {
        :command(command) => command.id != id or carried.start < expiry
        :confirmation(confirmed) => confirmed != id
        :answer(_, :replay(next)) => next.command.id != id
        :join(_, _) | :answer(_, _) => true
      }
    }
  }
}

// A command only expires once its deadline has come, and if its sender worked until then.
pub proof fn nothing_expires_early(bus: Bus, id: CommandId) {
  claim if bus.expired.get(id) is some(expiry) {
    bus.history.deadline.get(id) is some(deadline)
      and deadline <= expiry
      and sender_works_on(id, expiry - 1, bus.stations, bus.history)
  }
}

// This is what a deadline promises. Every copy of the command starts before it, and nobody delivers
// the command unless a confirmation did too.
pub proof fn deadlines_are_kept(bus: Bus, id: CommandId, address: Address) {
  claim if bus.history.deadline.get(id) is some(deadline) {
    has_copies_only_before(bus.history.log, id, deadline)
      and every delivery in deliveries(bus, address) {
        if delivery.arrival.command.id == id {
          has_confirmation_before(bus.history.log, id, deadline)
        }
      }
  }
}

// A controller only has a command down as replayed if it was, and after a restart.
pub proof fn replays_are_real(bus: Bus, address: Address) {
  require address < bus.stations.size
  claim every id, at in bus.stations[address].controller.replayed {
    has_restarted(bus, address) and has_replay(bus.history.log, address, id, at)
  }
}

// An answer that wins the bus is the right one for all that the joiner has delivered by now, going
// by the deliveries of a working controller that has no command in progress.
pub proof fn every_answer_is_right(bus: Bus, joiner: Address, answer: Answer) {
  require is_catching_up(bus, joiner), bus.arbitrate() == :answer(joiner, answer)
  claim any helper in bus.stations {
    helper.is_working()
      and not helper.controller.is_busy()
      and is_right(answer, deliveries(bus, joiner), helper.controller.delivered)
  }

  bus.winner_is_right(joiner, answer)
}

// A live controller isn't left catching up if another has worked since its restart.
pub proof fn every_joiner_is_answered(bus: Bus, joiner: Address, helper: Address) {
  require bus.is_settled(), joiner < bus.stations.size, helper < bus.stations.size
  claim if bus.stations[joiner].lives.current.restarted_at is some(restart)
      and bus.stations[helper].lives.works_through(restart, bus.now) {
    not is_catching_up(bus, joiner)
  }
}

// The last group speaks of a scenario. All but `only_what_is_due_expires` need the fault limit.

// The controller is declared, and no fault in the scenario kills it.
spec fn is_spared(scenario: Scenario, address: Address) -> Bool {
  address < scenario.members.size and every fault in scenario.faults {
    match fault {
      :error(_, _) | :restart(_, _) => true
      :death_after(victim, _) | :death_at(victim, _) => victim != address
    }
  }
}

// No run within the fault limit has a split, in the very record that its verdict goes by.
pub proof fn no_run_splits(scenario: Scenario) {
  claim if simulate(scenario) returns run and within_fault_limit(run.bus) {
    not has_split(run.bus.stations, run.log)
  }

  if simulate(scenario) returns run and within_fault_limit(run.bus) { nothing_has_split(run.bus) }
}

// Two controllers that the scenario spares obey the same list.
pub proof fn spared_controllers_agree(scenario: Scenario, a: Address, b: Address) {
  require is_spared(scenario, a), is_spared(scenario, b)
  claim if simulate(scenario) returns run and within_fault_limit(run.bus) {
    is_working(run.bus, a)
      and is_working(run.bus, b)
      and deliveries(run.bus, a).map(delivery => delivery.arrival.command)
        == deliveries(run.bus, b).map(delivery => delivery.arrival.command)
  }

  if simulate(scenario) returns run and within_fault_limit(run.bus) {
    working_controllers_agree(run.bus, a, b)
  }
}

// Whatever expires has a `send` line that asks for that, and has had all the time that it gives.
pub proof fn only_what_is_due_expires(scenario: Scenario, id: CommandId) {
  claim if simulate(scenario) returns run and run.bus.expired.get(id) is some(expiry) {
    any entry in run.issued {
      entry.command.id == id and any send in scenario.traffic {
        entry.is_for(send) and send.expires_after is some(lifetime) and send.at + lifetime <= expiry
      }
    }
  }

  if simulate(scenario) returns run { nothing_expires_early(run.bus, id) }
}

// They don't agree by doing nothing: each obeys every `send` line of a spared controller, unless
// the line lets its command expire, and it does.
pub proof fn spared_controllers_obey(scenario: Scenario, send: Send, address: Address) {
  require scenario.traffic.has(send), is_spared(scenario, send.sender), is_spared(scenario, address)
  claim if simulate(scenario) returns run and within_fault_limit(run.bus) {
    (any delivery in deliveries(run.bus, address) {
      command = delivery.arrival.command
      command.id.sender == send.sender
        and command.id.priority == send.priority
        and command.payload == send.payload
    })
      or (send.expires_after is not none and any entry in run.issued {
        entry.is_for(send) and run.bus.expired.has(entry.command.id)
      })
  }

  if simulate(scenario) returns run and within_fault_limit(run.bus) {
    prove any entry in run.issued { entry.is_for(send) }
    if run.issued.first_where(entry => entry.is_for(send)) is some(entry) {
      prove run.bus.stations[send.sender].lives.past.is_empty()
      prove run.bus.stations[address].lives.past.is_empty()
      id = entry.command.id
      nothing_expires_early(run.bus, id)
      if not run.bus.expired.has(id) { nothing_is_lost(run.bus, id, address) }
    }
  }
}
