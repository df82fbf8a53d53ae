// Why no command is passed over: it stays in its sender's queue from when it's issued until it goes
// through or expires, and the bus only carries a frame that wins.
part of bus

spec fn History.is_before(self, now: Int) -> Bool {
  (every carried in @log { carried.start < carried.end <= now }) and every id: CommandId {
    @issued_at.has(id) == @issued.has(id)
      and @due_at.has(id) == @issued.has(id)
      and (@due_at.get(id) else 0) <= (@issued_at.get(id) else 0) <= now
      and (@expired_at.get(id) else 0) <= now
  }
}

spec fn Station.has_backlog(self, history: History, now: Int) -> Bool {
  every id: CommandId {
    if @is_working() and @controller.queued(id) is not none {
      @answers_for(id, history)
    } else {
      not @answers_for(id, history) or went_through(history.log, id, now)
    }
  }
}

spec fn was_fair(carried: Transmission, stations: [Station], history: History) -> Bool {
  :command(command) = carried.frame else return true
  history.issued_at.get(command.id) is some(time)
    and time <= carried.start
    and sender_works_on(command.id, carried.start, stations, history)
    and every id: CommandId {
      if history.issued_at.get(id) is some(issued_at)
          and issued_at <= carried.start
          and sender_works_on(id, carried.start, stations, history)
          and frames.is_more_urgent(id, command.id) {
        went_through(history.log, id, carried.start)
          or (history.expired_at.get(id) is some(expiry) and expiry <= carried.start)
      }
    }
}

proof fn winner_is_fair(carried: Transmission, stations: [Station], history: History) {
  require wins(carried.frame, stations, carried.start), history.is_before(carried.start)
  require every address, station in stations {
    station.controller.address == address
      and station.fits(history)
      and station.has_backlog(history, carried.start)
      and station.lives.is_as_of(carried.start)
  }

  claim was_fair(carried, stations, history)

  prove every id: CommandId {
    if id.sender < stations.size and stations[id.sender].controller.queued(id) is some(payload) {
      stations[id.sender].controller.has_ready(:command(Command { id, payload }), carried.start)
    }
  }
}

proof fn stays_fair(
  before: [Station],
  after: [Station],
  history: History,
  event: Event,
  start: Micros,
  end: Micros,
) {
  require all_follow(before, after, event, end), event.is_possible(before, start, end)
  require history.allows(event, end), history.is_before(start)
  require every address, station in before {
    station.controller.address == address
      and station.fits(history)
      and station.has_backlog(history, start)
      and station.lives.is_as_of(start)
  }

  require every carried in history.log { was_fair(carried, before, history) }
  claim history.after(event).is_before(end)
  claim every station in after { station.has_backlog(history.after(event), end) }
  claim every carried in history.after(event).log { was_fair(carried, after, history.after(event)) }

  prove every i in 0..after.size { after[i].has_backlog(history.after(event), end) }

  if event is :frame(carried) { winner_is_fair(carried, before, history) }
}
