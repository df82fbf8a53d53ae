// Checks a finished run against the rules, going only by what was issued, what the bus carried and
// what was delivered.
import ./bus { Transmission }
import ./controller { Delivery }
import ./frames { Address, Command, CommandId }
import ./simulation { Run }

pub table Rule | promise: Str {
  agreement    | "working controllers deliver the same commands in the same order"
  only_once    | "no command is delivered twice"
  confirmed    | "a command that no working controller saw confirmed is discarded"
  nothing_lost | "no command from a working controller is lost"
  genuine      | "only commands that were issued are delivered"
}

pub fn broken_rules(run: Run) -> List<Rule> { Rule.all.filter(rule => not holds(rule, run)) }

fn holds(rule: Rule, run: Run) -> Bool {
  working = run.working()
  match rule {
    :agreement => {
      first = run.commands_of(working.first() else return true)
      working.all(address => run.commands_of(address) == first)
    }
    :only_once => not run.bus.stations.any(station => has_duplicate(station.controller.delivered))
    :confirmed => {
      confirmed = seen_confirmed(run.log, working)
      working.all(address => confirmed.has_all(run.ids_of(address)))
    }
    :nothing_lost => {
      ids = run.issued.map(issued => issued.command.id)
      expected = Set.of(ids.filter(id => run.bus.stations[id.sender].is_working()))
      working.all(address => run.ids_of(address).has_all(expected))
    }
    :genuine => {
      issued = Set<Command>.of(run.issued.map(entry => entry.command))
      run.bus.stations.all(station => {
        station.controller.delivered.all(delivery => issued.has(delivery.arrival.command))
      })
    }
  }
}

fn has_duplicate(deliveries: [Delivery]) -> Bool {
  Set.of(deliveries.map(delivery => delivery.arrival.command.id)).size < deliveries.size
}

// Returns the commands whose confirmation any of these controllers accepted, or sent with no error.
fn seen_confirmed(log: [Transmission], working: [Address]) -> Set<CommandId> {
  var seen = Set<CommandId>()
  for transmission in log {
    :confirmation(id) = transmission.frame else continue
    if working.any(address => was_good_for(address, transmission)) { seen.add(id) }
  }

  seen
}

fn was_good_for(address: Address, transmission: Transmission) -> Bool {
  error = transmission.error else return true
  not transmission.senders.has(address) and not error.rejected_by.has(address)
}
