// Splits: moments at which one working controller has delivered a command, and another has
// discarded it for good.
import ./bus { Station, Transmission }
import ./controller { Discard }
import ./frames { CommandId }

// Returns the index in the log of a command's last copy.
pub spec fn last_copy(log: [Transmission], id: CommandId) -> Int? {
  log.find_last_where(carried => carried.frame is :command(command) and command.id == id)
}

// Discarding an earlier copy isn't for good, since the command comes again.
pub spec fn is_for_good(discard: Discard, log: [Transmission]) -> Bool {
  last_copy(log, discard.id) is some(index) and log[index].end <= discard.at
}

// The controller is working at that time, and has delivered the command by then.
pub spec fn stands_delivered(station: Station, id: CommandId, time: Int) -> Bool {
  not station.is_dead_by(time) and any delivery in station.controller.delivered {
    delivery.arrival.command.id == id and delivery.at <= time
  }
}

// The controller is working at that time, and has discarded the command for good by then.
pub spec fn stands_discarded(
  station: Station,
  log: [Transmission],
  id: CommandId,
  time: Int,
) -> Bool {
  not station.is_dead_by(time) and any discard in station.controller.discarded {
    discard.id == id and discard.at <= time and is_for_good(discard, log)
  }
}

pub spec fn is_split(stations: [Station], log: [Transmission], id: CommandId, time: Int) -> Bool {
  any a in 0..stations.size {
    any b in 0..stations.size {
      a != b
        and stands_delivered(stations[a], id, time)
        and stands_discarded(stations[b], log, id, time)
    }
  }
}

pub spec fn has_split(stations: [Station], log: [Transmission]) -> Bool {
  any id: CommandId {
    any time: Int { is_split(stations, log, id, time) }
  }
}
