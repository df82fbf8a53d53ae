// What the search for the first split has done, part of the way through.
part of splits

spec fn has_only_final_discards(
  discarders: Map<CommandId, List<Outcome>>,
  stations: [Station],
  log: [Transmission],
) -> Bool {
  every id, outcomes in discarders {
    every outcome in outcomes {
      outcome.address < stations.size
        and any discard in stations[outcome.address].controller.discarded {
          discard.id == id and discard.at == outcome.at and is_for_good(discard, log)
        }
    }
  }
}

spec fn has_final_discards(
  discarders: Map<CommandId, List<Outcome>>,
  address: Int,
  discards: [Discard],
  log: [Transmission],
) -> Bool {
  every discard in discards {
    if is_for_good(discard, log) {
      discarders.get(discard.id) is some(outcomes)
        and any outcome in outcomes { outcome.address == address and outcome.at == discard.at }
    }
  }
}

spec fn Outcome.stands(self, stations: [Station], time: Int) -> Bool {
  @at <= time and @address < stations.size and stations[@address].lives.works_at(time)
}

spec fn clash(
  stations: [Station],
  id: CommandId,
  delivery: Outcome,
  discard: Outcome,
  time: Int,
) -> Bool {
  delivery.address != discard.address
    and delivery.stands(stations, time)
    and discard.stands(stations, time)
    and not was_replayed(stations[discard.address], id, time)
}

// No split over this controller's first `count` deliveries comes before `first`.
spec fn covers(
  first: Onset?,
  stations: [Station],
  log: [Transmission],
  address: Int,
  count: Int,
) -> Bool {
  station = stations.get(address) else return true
  every index, delivery in station.controller.delivered {
    every b in 0..stations.size {
      every time: Int {
        id = delivery.arrival.command.id
        if index < count
            and b != address
            and delivery.at <= time
            and station.lives.works_at(time)
            and stands_discarded(stations[b], log, id, time) {
          first is some(onset) and onset.is_no_later(log, id, time)
        }
      }
    }
  }
}
