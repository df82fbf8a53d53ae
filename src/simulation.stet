// Plays a scenario's traffic and faults on a bus, until nothing more can happen.
import ./bus { Bus, LateError, Transmission }
import ./controller { FaultLimit, Reaction }
import ./frames { Address, Command, CommandId, Micros, Payload, Priority }

pub data Member { name: Text, reaction: Reaction = 0 }

pub data Send { at: Micros, sender: Address, priority: Priority, payload: Payload }

// Frames are numbered in the order that the bus carries them, including those that an error hits.
pub type FrameNumber = Int where it >= 1

pub type Fault =
  | error(FrameNumber, LateError)
  | death_after(Address, FrameNumber)
  | death_at(Address, Micros)  // If the bus is busy then, the death comes when that frame ends.

// How many faults of each kind may be added to a scenario.
pub data Budget { errors: Size, deaths: Size }

// A controller's address is its index in `members`.
pub data Scenario {
  members: List<Member>,
  fault_limit: FaultLimit,
  traffic: List<Send>,
  faults: List<Fault> = [],
}

pub data Issued { command: Command, at: Micros }

pub data Run { bus: Bus, issued: List<Issued> = [], log: List<Transmission> = [] }

// A scenario's faults, arranged by when they strike.
data Schedule {
  errors: Map<FrameNumber, LateError> = Map(),
  deaths_after: Map<FrameNumber, List<Address>> = Map(),
  deaths_at: List<(Micros, Address)> = [],  // The next one is last.
}

fn Schedule.new(faults: [Fault]) -> Schedule {
  var schedule = Schedule {}
  for fault in faults {
    match fault {
      :error(frame, error) => {
        edit merged = schedule.errors.get_or_insert(frame, LateError { rejected_by: [] })
        merged.rejected_by.extend(error.rejected_by)
      }
      :death_after(address, frame) => schedule.deaths_after.get_or_insert(frame, []).push(address)
      :death_at(address, at) => schedule.deaths_at.push((at, address))
    }
  }

  schedule.deaths_at.sort_by(((at, _)) => -at)
  schedule
}

// The history that the proofs speak of is what this run records.
spec fn Run.is_faithful(self) -> Bool {
  @bus.history.log == @log
    and (every entry in @issued {
      @bus.history.issued.get(entry.command.id) == entry.command.payload
    })
    and every id: CommandId {
      if @bus.history.issued.has(id) {
        any entry in @issued { entry.command.id == id }
      }
    }
}

spec fn Issued.is_for(self, send: Send) -> Bool {
  @command.id.sender == send.sender and @command.payload == send.payload
}

spec fn Run.has_played(self, traffic: [Send], fault_limit: FaultLimit) -> Bool {
  @is_faithful()
    and @bus.tuning.fault_limit == fault_limit
    and @issued.size <= traffic.size
    and every index, entry in @issued { entry.is_for(traffic[index]) }
}

pub fn simulate(scenario: Scenario) -> Run {
  claim result.bus.is_settled() and result.is_faithful()
  claim result.bus.tuning.fault_limit == scenario.fault_limit

  // Each command of the traffic is issued once.
  claim result.issued.size == scenario.traffic.size
  claim every index, send in in_time_order(scenario.traffic) { result.issued[index].is_for(send) }

  reactions = scenario.members.map(member => member.reaction)
  traffic = in_time_order(scenario.traffic)
  var run = Run { bus: Bus(reactions, scenario.fault_limit) }
  var schedule = Schedule(scenario.faults)
  loop {
    invariant run.has_played(traffic, scenario.fault_limit)

    while schedule.deaths_at.last() is some((at, address)) and at <= run.bus.now {
      invariant run.has_played(traffic, scenario.fault_limit)

      run.bus.kill(address)
      _ = schedule.deaths_at.pop()
    }

    while traffic.get(run.issued.size) is some(send) and send.at <= run.bus.now {
      invariant run.has_played(traffic, scenario.fault_limit)

      run.issue(send)
    }

    number = run.log.size + 1
    if run.bus.transmit(schedule.errors.get(number)) is some(transmission) {
      run.log.push(transmission)
      for address in schedule.deaths_after.get(number) else [] {
        invariant run.has_played(traffic, scenario.fault_limit)

        run.bus.kill(address)
      }
    } else {
      next_death = schedule.deaths_at.last().map(((at, _)) => at)
      next_event = frames.earlier(traffic.get(run.issued.size)?.at, next_death)
      run.bus.wait(frames.earlier(next_event, run.bus.alarm()) else return run)
    }
  }
}

fn in_time_order(traffic: [Send]) -> List<Send> { traffic.sorted_by(send => send.at) }

fn Run.issue(edit self, send: Send) {
  id = @bus.issue(send.sender, send.priority, send.payload)
  @issued.push(Issued { command: Command { id, payload: send.payload }, at: send.at })
}

pub fn Run.commands_of(self, address: Int) -> List<Command> { @bus.stations[address].commands() }

// Returns the controllers that never died.
pub fn Run.working(self) -> List<Address> {
  @bus.stations.filter_map(station => {
    if station.is_working() { station.controller.address } else { none }
  })
}

// Returns the controllers that were listening to a frame of this run.
pub fn Run.receivers(self, transmission: Transmission) -> List<Address> {
  @bus.stations.filter_map(station => {
    address = station.controller.address
    was_working = station.is_working_after(transmission.start)
    if was_working and not transmission.senders.has(address) { address } else { none }
  })
}
