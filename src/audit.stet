// Checks a finished run against the rules, going only by what was issued, what the bus carried and
// what was delivered, discarded or expired.
import ./bus { Expiries, Station, Transmission, saw_confirmed }
import ./controller { Delivery }
import ./frames { Command, CommandId }
import ./simulation { Issued, Run }
import ./splits { Split, first_split, has_split }

pub table Rule | promise: Str {
  agreement    | "working controllers deliver the same commands in the same order"
  only_once    | "no command is delivered twice"
  confirmed    | "a command that no working controller saw confirmed is discarded"
  nothing_lost | "no command from a working controller is lost"
  genuine      | "only commands that were issued are delivered"
}

// What each rule says. These know nothing of a `Bus`, whose claims would make some of them true of
// any run, and so of any verdict.
spec fn Rule.is_kept(
  self,
  stations: [Station],
  issued: [Issued],
  expired: Expiries,
  log: [Transmission],
) -> Bool {
  match self {
    :agreement => not has_split(stations, log) and every a in stations {
      every b in stations {
        if a.is_working() and b.is_working() { commands_in(a) == commands_in(b) }
      }
    }
    :only_once => every station in stations { has_no_repeat(station.controller.delivered) }
    :confirmed => every station in stations {
      every delivery in station.controller.delivered {
        if station.is_working() {
          any witness in stations {
            witness.is_working()
              and saw_confirmed(
                log, witness.controller.address, witness.lives, delivery.arrival.command.id,
              )
          }
        }
      }
    }
    :nothing_lost => every station in stations {
      every entry in issued {
        if station.is_working()
            and not expired.has(entry.command.id)
            and stations.get(entry.command.id.sender) is some(sender)
            and sender.lives.has_worked_since(entry.at) {
          station.controller.has_delivered(entry.command.id)
        }
      }
    }
    :genuine => every station in stations {
      every delivery in station.controller.delivered {
        any entry in issued { entry.command == delivery.arrival.command }
      }
    }
  }
}

spec fn commands_in(station: Station) -> [Command] {
  station.controller.delivered.map(delivery => delivery.arrival.command)
}

spec fn has_no_repeat(deliveries: [Delivery]) -> Bool {
  every j in 0..deliveries.size {
    every i in 0..j {
      deliveries[i].arrival.command.id != deliveries[j].arrival.command.id
    }
  }
}

pub data Verdict { broken: List<Rule>, split: Split? }

// A verdict names the rules that were broken, and no others. It gives the first split, if any.
spec fn Verdict.is_right(
  self,
  stations: [Station],
  issued: [Issued],
  expired: Expiries,
  log: [Transmission],
) -> Bool {
  (every rule: Rule {
    @broken.has(rule) == not rule.is_kept(stations, issued, expired, log)
  })
    and if @split is some(split) {
      split.is_first(stations, log)
    } else {
      not has_split(stations, log)
    }
}

pub fn verdict(run: Run) -> Verdict {
  claim result.is_right(run.bus.stations, run.issued, run.bus.expired, run.log)

  judge(run.bus.stations, run.issued, run.bus.expired, run.log)
}

fn judge(stations: [Station], issued: [Issued], expired: Expiries, log: [Transmission]) -> Verdict {
  claim result.is_right(stations, issued, expired, log)

  split = first_split(stations, log)
  Verdict {
    broken: Rule.all.filter(rule => not holds(rule, stations, issued, expired, log, split)),
    split,
  }
}

fn holds(
  rule: Rule,
  stations: [Station],
  issued: [Issued],
  expired: Expiries,
  log: [Transmission],
  split: Split?,
) -> Bool {
  proved require (split is not none) == has_split(stations, log)
  claim result == rule.is_kept(stations, issued, expired, log)

  match rule {
    :agreement => {
      if split is not none { return false }
      first = (stations.first_where(station => station.is_working()) else return true).commands()
      stations.all(station => not station.is_working() or station.commands() == first)
    }
    :only_once => not stations.any(station => has_duplicate(station.controller.delivered))
    :confirmed => {
      confirmed = seen_confirmed(log, stations)
      stations.all(station => not station.is_working() or confirmed.has_all(ids_of(station)))
    }
    :nothing_lost => {
      due = issued.filter(entry => {
        id = entry.command.id
        stations[id.sender].lives.has_worked_since(entry.at) and not expired.has(id)
      })

      expected = Set.of(due.map(entry => entry.command.id))
      stations.all(station => not station.is_working() or ids_of(station).has_all(expected))
    }
    :genuine => {
      commands = Set<Command>.of(issued.map(entry => entry.command))
      stations.all(station => {
        station.controller.delivered.all(delivery => commands.has(delivery.arrival.command))
      })
    }
  }
}

fn ids_of(station: Station) -> Set<CommandId> {
  claim every id: CommandId { result.has(id) == station.controller.has_delivered(id) }

  Set.of(station.controller.delivered.map(delivery => delivery.arrival.command.id))
}

fn has_duplicate(deliveries: [Delivery]) -> Bool {
  claim result == not has_no_repeat(deliveries)

  Set.of(deliveries.map(delivery => delivery.arrival.command.id)).size < deliveries.size
}

// Returns the commands that a controller which is working at the end has seen confirmed.
fn seen_confirmed(log: [Transmission], stations: [Station]) -> Set<CommandId> {
  claim every id: CommandId {
    result.has(id) == any station in stations {
      station.is_working() and saw_confirmed(log, station.controller.address, station.lives, id)
    }
  }

  var seen = Set<CommandId>()
  for transmission in log {
    id = match transmission.frame {
      :confirmation(confirmed) => confirmed
      :answer(_, :replay(next)) => next.command.id
      else => continue
    }

    if stations.any(station => was_good_for(station, transmission)) { seen.add(id) }
  }

  seen
}

fn was_good_for(station: Station, transmission: Transmission) -> Bool {
  if not station.is_working() { return false }
  address = station.controller.address
  is_for_it = if transmission.frame is :answer(joiner, _) {
    joiner == address
  } else {
    station.lives.is_working_at(transmission.start)
  }

  if not is_for_it { return false }
  error = transmission.error else return true
  not transmission.senders.has(address) and not error.rejected_by.has(address)
}
