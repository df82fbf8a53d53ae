// Splits: moments at which one working controller has delivered a command, and another has
// discarded it for good.
part proofs/splits

import ./bus { Station, Transmission }
import ./controller { Discard }
import ./frames { Address, Command, CommandId, Micros }

// Returns the index in the log of a command's last copy.
pub spec fn last_copy(log: [Transmission], id: CommandId) -> Int? {
  log.find_last_where(carried => carried.frame is :command(command) and command.id == id)
}

// Discarding an earlier copy isn't for good, since the command comes again.
pub spec fn is_for_good(discard: Discard, log: [Transmission]) -> Bool {
  last_copy(log, discard.id) is some(index) and log[index].end <= discard.at
}

// The controller is working at that time, and has delivered the command by then.
pub spec fn stands_delivered(station: Station, id: CommandId, time: Int) -> Bool {
  station.lives.works_at(time) and any delivery in station.controller.delivered {
    delivery.arrival.command.id == id and delivery.at <= time
  }
}

spec fn was_replayed(station: Station, id: CommandId, time: Int) -> Bool {
  station.controller.replayed.get(id) is some(at) and at <= time
}

// The controller is working at that time, and has discarded the command for good by then. A replay
// cancels that.
pub spec fn stands_discarded(
  station: Station,
  log: [Transmission],
  id: CommandId,
  time: Int,
) -> Bool {
  station.lives.works_at(time)
    and not was_replayed(station, id, time)
    and any discard in station.controller.discarded {
      discard.id == id and discard.at <= time and is_for_good(discard, log)
    }
}

pub spec fn is_split(stations: [Station], log: [Transmission], id: CommandId, time: Int) -> Bool {
  any a in 0..stations.size {
    any b in 0..stations.size {
      a != b
        and stands_delivered(stations[a], id, time)
        and stands_discarded(stations[b], log, id, time)
    }
  }
}

pub spec fn has_split(stations: [Station], log: [Transmission]) -> Bool {
  any id: CommandId {
    any time: Int { is_split(stations, log, id, time) }
  }
}

// When a split began, and over which command.
data Onset { at: Micros, id: CommandId }

// The earlier time comes first, and then the command whose last copy was earlier on the bus.
spec fn Onset.is_no_later(self, log: [Transmission], id: CommandId, time: Int) -> Bool {
  @at < time
    or (@at == time
      and last_copy(log, @id) is some(mine)
      and last_copy(log, id) is some(other)
      and mine <= other)
}

spec fn Onset.is_first(self, stations: [Station], log: [Transmission]) -> Bool {
  is_split(stations, log, @id, @at) and every id: CommandId {
    every time: Int {
      if is_split(stations, log, id, time) { @is_no_later(log, id, time) }
    }
  }
}

spec fn is_ascending(addresses: [Address]) -> Bool {
  every j in 0..addresses.size {
    every i in 0..j { addresses[i] < addresses[j] }
  }
}

pub data Split {
  at: Micros,
  command: Command,
  delivered_by: List<Address>,
  discarded_by: List<Address>,
}

// This is the first split, with everybody on either side of it, in the order they were declared.
pub spec fn Split.is_first(self, stations: [Station], log: [Transmission]) -> Bool {
  id = @command.id
  Onset { at: @at, id }.is_first(stations, log)
    and last_copy(log, id) is some(index)
    and log[index].frame == :command(@command)
    and is_ascending(@delivered_by)
    and is_ascending(@discarded_by)
    and every address: Address {
      @delivered_by.has(address)
          == (address < stations.size and stands_delivered(stations[address], id, @at))
        and @discarded_by.has(address)
          == (address < stations.size and stands_discarded(stations[address], log, id, @at))
    }
}

pub fn first_split(stations: [Station], log: [Transmission]) -> Split? {
  claim if result is some(split) {
    split.is_first(stations, log)
  } else {
    not has_split(stations, log)
  }

  copies = last_copies(log)
  Onset { at, id } = try first_onset(stations, log, copies)
  last = log[copies[id]]
  :command(command) = last.frame else panic("a copy is a command")
  delivered = stations.map(
    station => station.lives.is_working_at(at)
      and station.controller.delivered.any(it => it.arrival.command.id == id and it.at <= at)
  )
  discarded = stations.map(
    station => station.lives.is_working_at(at)
      and not station.controller.has_replay_by(id, at)
      and station.controller.discarded.any(it => it.id == id and last.end <= it.at <= at)
  )
  Split {
    at,
    command,
    delivered_by: addresses_of(delivered),
    discarded_by: addresses_of(discarded),
  }
}

fn addresses_of(is_chosen: [Bool]) -> List<Address> {
  claim is_ascending(result)
  claim every address: Address { result.has(address) == (is_chosen.get(address) == true) }

  var addresses = List<Address>()
  for index in 0..is_chosen.size {
    if is_chosen[index] { addresses.push(Address(index)) }
  }

  addresses
}

// Controllers are only paired up over a command that one delivered and another discarded for good.
fn first_onset(stations: [Station], log: [Transmission], copies: Map<CommandId, Size>) -> Onset? {
  proved require every id: CommandId { copies.get(id) == last_copy(log, id) }
  claim if result is some(onset) {
    onset.is_first(stations, log)
  } else {
    not has_split(stations, log)
  }

  discarders = discarders_of(stations, log, copies)
  var first: Onset? = none
  for address, station in stations {
    invariant if first is some(onset) { is_split(stations, log, onset.id, onset.at) }
    invariant every a in 0..address {
      covers(first, stations, log, a, stations[a].controller.delivered.size)
    }

    for index, delivery in station.controller.delivered {
      invariant if first is some(onset) { is_split(stations, log, onset.id, onset.at) }
      invariant every a in 0..address {
        covers(first, stations, log, a, stations[a].controller.delivered.size)
      }

      invariant covers(first, stations, log, address, index)

      id = delivery.arrival.command.id
      others = discarders.get(id) else continue
      at = first_clash(stations, id, Outcome { address, at: delivery.at }, others) else continue
      if first is not some(best) or (at, copies[id]) < (best.at, copies[best.id]) {
        first = Onset { at, id }
      }
    }
  }

  first
}

fn last_copies(log: [Transmission]) -> Map<CommandId, Size> {
  claim every id: CommandId { result.get(id) == last_copy(log, id) }

  var copies = Map<CommandId, Size>()
  for index, carried in log {
    if carried.frame is :command(command) { copies[command.id] = index }
  }

  copies
}

// Which controller delivered or discarded a command, and when.
data Outcome { address: Size, at: Micros }

// Returns who discarded each command for good.
fn discarders_of(
  stations: [Station],
  log: [Transmission],
  copies: Map<CommandId, Size>,
) -> Map<CommandId, List<Outcome>> {
  proved require every id: CommandId { copies.get(id) == last_copy(log, id) }
  claim has_only_final_discards(result, stations, log)
  claim every address, station in stations {
    has_final_discards(result, address, station.controller.discarded, log)
  }

  var discarders = Map<CommandId, List<Outcome>>()
  for address, station in stations {
    for done, discard in station.controller.discarded {
      invariant every a in 0..address {
        has_final_discards(discarders, a, stations[a].controller.discarded, log)
      }

      invariant has_final_discards(discarders, address, station.controller.discarded[..done], log)

      if copies.get(discard.id) is some(index) and log[index].end <= discard.at {
        discarders.get_or_insert(discard.id, []).push(Outcome { address, at: discard.at })
      }
    }
  }

  discarders
}

// Returns the first time at which this delivery and one of these discards have both happened, at
// two controllers that are working, unless a replay has cancelled the discard by then.
fn first_clash(
  stations: [Station],
  id: CommandId,
  delivery: Outcome,
  discards: [Outcome],
) -> Micros? {
  proved require delivery.address < stations.size
  proved require every discard in discards { discard.address < stations.size }
  claim if result is some(at) {
    any discard in discards { clash(stations, id, delivery, discard, at) }
  }

  claim every discard in discards {
    every time: Int {
      if clash(stations, id, delivery, discard, time) { result is some(at) and at <= time }
    }
  }

  var first: Micros? = none
  for discard in discards {
    if discard.address == delivery.address { continue }
    discarder = stations[discard.address]
    both_done = max(delivery.at, discard.at)
    at = stations[delivery.address].lives.first_work_with(discarder.lives, both_done) else continue
    if not discarder.controller.has_replay_by(id, at) { first = frames.earlier(first, at) }
  }

  first
}
