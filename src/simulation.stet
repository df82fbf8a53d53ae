// Plays a scenario's traffic and faults on a bus, until nothing more can happen.
part proofs/run, proofs/simulation

import ./bus { Bus, LateError, Transmission }
import ./frames { Address, Command, CommandId, Micros }
import ./scenario { Fault, FrameNumber, Member, Scenario, Send }
import ./script { Script, has_struck, is_in_time, is_scripted }

pub data Issued { command: Command, at: Micros, deadline: Micros? = none }

pub data Run { bus: Bus, issued: List<Issued> = [], log: List<Transmission> = [] }

// A scenario's faults, arranged by when they strike.
data Schedule {
  errors: Map<FrameNumber, LateError> = Map(),
  deaths_after: Map<FrameNumber, List<Address>> = Map(),

  // In these, the next one is last.
  deaths_at: List<(Micros, Address)> = [],
  restarts: List<(Micros, Address)> = [],

  // Who has yet to die after the frame that has just ended.
  dying: List<Address> = [],
}

fn Schedule.new(faults: [Fault]) -> Schedule {
  claim result.is_for(faults) and result.is_in_order() and result.dying.is_empty()
  claim every fault in faults {
    fault is not (:death_at(_, _) | :restart(_, _)) or result.awaits(fault, 0)
  }

  var schedule = Schedule {}
  for index, fault in faults {
    invariant schedule.is_for(faults[..index])
    invariant every done in faults[..index] {
      done is not (:death_at(_, _) | :restart(_, _)) or schedule.awaits(done, 0)
    }

    match fault {
      :error(frame, error) => {
        edit merged = schedule.errors.get_or_insert(frame, LateError { rejected_by: [] })
        merged.rejected_by.extend(error.rejected_by)
      }
      :death_after(address, frame) => schedule.deaths_after.get_or_insert(frame, []).push(address)
      :death_at(address, at) => schedule.deaths_at.push((at, address))
      :restart(address, at) => schedule.restarts.push((at, address))
    }
  }

  schedule.deaths_at.sort_by(((at, _)) => -at)
  schedule.restarts.sort_by(((at, _)) => -at)
  schedule
}

// A restart's time has come, and no death has to come before it.
fn Schedule.has_restart_next(self, now: Micros) -> Bool {
  (at, _) = @restarts.last() else return false
  if @deaths_at.last() is some((death, _)) and death <= at { return false }
  if @dying.is_empty() { at <= now } else { at < now }
}

pub fn simulate(scenario: Scenario) -> Run {
  claim terminates
  claim result.bus.is_settled() and result.is_faithful()
  claim result.bus.tuning.fault_limit == scenario.fault_limit
  claim result.has_members(scenario.members)

  // Each command of the traffic is issued once, with its priority and its deadline, and at its
  // time.
  claim result.issued.size == scenario.traffic.size and result.has_issued_in_time()
  claim every index, send in in_time_order(scenario.traffic) { result.issued[index].is_for(send) }

  // The scenario's faults strike when it says, in the order of their times, and no others do.
  claim result.has_scripted_errors(scenario.faults)
  claim result.has_only_scripted_lives(scenario.faults)
  claim every fault in scenario.faults {
    has_struck(fault, scenario.faults, result.bus.stations, result.log)
  }

  var player = Player(scenario)
  loop {
    decreases (
      player.events_left(),
      player.errors_left(),
      player.work(),
      player.joins_left(),
      player.answers_left(),
      player.schedule.dying.size,
      player.waits_left(),
    )

    if not player.step() { return player.run }
  }
}

// Plays a scenario with more faults than its own.
pub fn simulate_with(scenario: Scenario, added: [Fault]) -> Run {
  simulate(Scenario { ..scenario, faults: scenario.faults + added })
}

fn in_time_order(traffic: [Send]) -> List<Send> {
  claim is_permutation(result, traffic) and is_ascending(result)

  traffic.sorted_by(send => send.at)
}

// A run in progress. The commands that are still to come are those past `run.issued`.
type Player { run: Run, traffic: List<Send>, schedule: Schedule, scenario: ProofOnly<Scenario> }
  claim @run.is_faithful() and @run.bus.tuning.fault_limit == @scenario.fault_limit
  claim @run.has_members(@scenario.members)
  claim is_ascending(@traffic) and @run.issued.size <= @traffic.size
  claim every index, entry in @run.issued { entry.is_for(@traffic[index]) }
  claim @run.has_issued_in_time()
  claim every index in @run.issued.size..@traffic.size {
    is_in_time(@run.bus.now, @traffic[index].at, @run.log)
  }
  claim @schedule.is_for(@scenario.faults) and @schedule.is_in_order()
  claim @run.has_scripted_errors(@scenario.faults)
  claim @run.has_only_scripted_lives(@scenario.faults)
  claim every fault in @scenario.faults {
    (has_struck(fault, @scenario.faults, @run.bus.stations, @run.log)
        and @schedule.is_past(fault, @run))
      or @schedule.awaits(fault, @run.log.size)
  }
  claim every address in @schedule.dying {
    @run.log.last()?.end == @run.bus.now
      and @scenario.faults.has(:death_after(address, @run.log.size))
  }
  claim every (at, _) in @schedule.deaths_at { is_in_time(@run.bus.now, at, @run.log) }
  claim every (at, _) in @schedule.restarts { is_in_time(@run.bus.now, at, @run.log) }

fn Player.new(scenario: Scenario) -> Player {
  claim result.traffic == in_time_order(scenario.traffic) and identical(result.scenario, scenario)

  reactions = scenario.members.map(member => member.reaction)
  Player {
    run: Run { bus: Bus(reactions, scenario.fault_limit) },
    traffic: in_time_order(scenario.traffic),
    schedule: Schedule(scenario.faults),
    scenario: proof_only(scenario),
  }
}

// Does the next thing, or returns false if nothing more can happen.
fn Player.step(edit self) -> Bool {
  claim result or (@run.bus.is_settled() and @next_event() is none and @schedule.dying.is_empty())
  claim if result { is_nearer_the_end(old self, self) }

  if @schedule.has_restart_next(@run.bus.now) {
    @restart_next()
  } else if @schedule.deaths_at.last() is some((at, _)) and at <= @run.bus.now {
    @kill_next()
  } else if not @schedule.dying.is_empty() {
    @kill_dying()
  } else if @traffic.get(@run.issued.size) is some(send) and send.at <= @run.bus.now {
    @issue_next()
  } else if @run.bus.next_deadline() is some(deadline) and deadline <= @run.bus.now {
    @run.bus.pass_deadline()
  } else if not @carry_frame() {
    return @wait()
  }

  true
}

// Returns when the next command, deadline, timed death or restart is due.
fn Player.next_event(self) -> Micros? {
  next_fault = frames.earlier(@schedule.deaths_at.last()?.0, @schedule.restarts.last()?.0)
  next_traffic = frames.earlier(@traffic.get(@run.issued.size)?.at, @run.bus.next_deadline())
  frames.earlier(next_traffic, next_fault)
}

fn Player.kill_next(edit self) {
  proved require @schedule.deaths_at.last() is some((at, _)) and at <= @run.bus.now
  proved require not @schedule.has_restart_next(@run.bus.now)

  (_, address) = @schedule.deaths_at.pop() else panic("a death is due")
  @run.bus.kill(address)
}

fn Player.kill_dying(edit self) {
  proved require not @schedule.dying.is_empty() and not @schedule.has_restart_next(@run.bus.now)
  proved require @schedule.deaths_at.last() is not some((at, _)) or @run.bus.now < at
  claim is_nearer_the_end(old self, self)

  address = @schedule.dying.pop() else panic("somebody is dying")
  @run.bus.kill(address)
  proof work_adds_up(@run.issued, old @run.bus, @run.bus)
}

fn Player.restart_next(edit self) {
  proved require @schedule.has_restart_next(@run.bus.now)

  (_, address) = @schedule.restarts.pop() else panic("a restart is due")
  @run.bus.restart(address)
}

fn Player.issue_next(edit self) {
  proved require @traffic.get(@run.issued.size) is some(send) and send.at <= @run.bus.now

  send = @traffic[@run.issued.size]
  deadline: Micros? = if send.expires_after is some(lifetime) { send.at + lifetime } else { none }
  id = @run.bus.issue(send.sender, send.priority, send.payload, send.at, deadline)
  @run.issued.push(Issued { command: Command { id, payload: send.payload }, at: send.at, deadline })
}

// Lets time pass until there's something to do, or returns false if there never will be.
fn Player.wait(edit self) -> Bool {
  proved require @run.bus.has_nothing_ready() and not @has_event_due()
  claim if result {
    is_nearer_the_end(old self, self)
  } else {
    @run.bus.is_settled() and @next_event() is none and @schedule.dying.is_empty()
  }

  @run.bus.wait(@next_event())
}

// Carries a frame with its faults, or returns false if nobody has one ready.
fn Player.carry_frame(edit self) -> Bool {
  proved require not @has_event_due()
  claim if result { is_nearer_the_end(old self, self) }
  claim result or (identical(self, old self) and @run.bus.has_nothing_ready())

  number = @run.log.size + 1
  @run.log.push(@run.bus.transmit(@schedule.errors.get(number)) else return false)
  proof if not @schedule.errors.has(number) { work_adds_up(@run.issued, old @run.bus, @run.bus) }
  proof lives_stay_explained(old @run, @run, @scenario.faults)
  proof errors_run_out(@scenario.faults, number)
  if @schedule.deaths_after.get(number) is some(victims) { @schedule.dying = victims }

  prove every fault in @scenario.faults {
    if has_struck(fault, @scenario.faults, old @run.bus.stations, old @run.log)
        and (fault is not :death_after(_, frame) or frame != number) {
      has_struck(fault, @scenario.faults, @run.bus.stations, @run.log)
    }
  } by {
    fault_stays_struck(fault, old @run, @run, @scenario.faults)
  }

  true
}

pub fn Run.commands_of(self, address: Int) -> List<Command> { @bus.stations[address].commands() }

// Returns the controllers that are working at the end.
pub fn Run.working(self) -> List<Address> {
  @bus.stations.filter_map(station => {
    if station.is_working() { station.controller.address } else { none }
  })
}

// Returns the controllers that were listening to a frame of this run.
pub fn Run.receivers(self, transmission: Transmission) -> List<Address> {
  @bus.stations.filter_map(station => {
    address = station.controller.address
    was_alive = station.lives.life_at(transmission.start) is not none
    if was_alive and not transmission.senders.has(address) { address } else { none }
  })
}
