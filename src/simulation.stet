// Plays a scenario's traffic and faults on a bus, until nothing more can happen.
part proofs/run, proofs/simulation

import ./bus { Bus, Transmission }
import ./frames { Address, Command, CommandId, Micros }
import ./scenario { Fault, Member, Scenario, Send }
import ./schedule { Schedule }
import ./script { Script, has_struck, is_in_time, is_scripted }

pub data Issued { command: Command, at: Micros, deadline: Micros? = none }

pub data Run { bus: Bus, issued: List<Issued> = [], log: List<Transmission> = [] }

pub fn simulate(scenario: Scenario) -> Run {
  claim terminates
  claim result.bus.is_settled() and result.is_faithful()
  claim result.bus.tuning.fault_limit == scenario.fault_limit
  claim result.has_members(scenario.members)

  // Each command of the traffic is issued once, with its priority and its deadline, and at its
  // time.
  claim result.issued.size == scenario.traffic.size and result.has_issued_in_time()
  claim every index, send in in_time_order(scenario.traffic) { result.issued[index].is_for(send) }

  // The scenario's faults strike when it says, in the order of their times, and no others do.
  claim result.has_scripted_errors(scenario.faults)
  claim result.has_only_scripted_lives(scenario.faults)
  claim every fault in scenario.faults {
    has_struck(fault, scenario.faults, result.bus.stations, result.log)
  }

  var player = Player(scenario)
  loop {
    decreases (
      player.frame_faults_left(),
      player.events_left(),
      player.work(),
      player.joins_left(),
      player.answers_left(),
      player.waits_left(),
    )

    if not player.step() { return player.run }
  }
}

// Plays a scenario with more faults than its own.
pub fn simulate_with(scenario: Scenario, added: [Fault]) -> Run {
  simulate(Scenario { ..scenario, faults: scenario.faults + added })
}

fn in_time_order(traffic: [Send]) -> List<Send> {
  claim is_permutation(result, traffic) and is_ascending(result)

  traffic.sorted_by(send => send.at)
}

// A run in progress. The commands that are still to come are those past `run.issued`.
type Player { run: Run, traffic: List<Send>, schedule: Schedule, scenario: ProofOnly<Scenario> }
  claim @run.is_faithful() and @run.bus.tuning.fault_limit == @scenario.fault_limit
  claim @run.has_members(@scenario.members)
  claim is_ascending(@traffic) and @run.issued.size <= @traffic.size
  claim every index, entry in @run.issued { entry.is_for(@traffic[index]) }
  claim @run.has_issued_in_time()
  claim every index in @run.issued.size..@traffic.size {
    is_in_time(@run.bus.now, @traffic[index].at, @run.log)
  }
  claim @schedule.is_for(@scenario.faults, @run.log, @run.bus.now) and @schedule.is_in_order()
  claim @run.has_scripted_errors(@scenario.faults)
  claim @run.has_only_scripted_lives(@scenario.faults)
  claim every fault in @scenario.faults {
    (has_struck(fault, @scenario.faults, @run.bus.stations, @run.log)
        and @schedule.is_past(fault, @run.log, @run.bus.now))
      or @schedule.awaits(fault, @run.log, @run.bus.now)
  }

fn Player.new(scenario: Scenario) -> Player {
  claim result.traffic == in_time_order(scenario.traffic) and identical(result.scenario, scenario)

  reactions = scenario.members.map(member => member.reaction)
  Player {
    run: Run { bus: Bus(reactions, scenario.fault_limit) },
    traffic: in_time_order(scenario.traffic),
    schedule: Schedule(scenario.faults),
    scenario: proof_only(scenario),
  }
}

// Does the next thing, or returns false if nothing more can happen.
fn Player.step(edit self) -> Bool {
  claim result or (@run.bus.is_settled() and @next_event() is none)
  claim if result { is_nearer_the_end(old self, self) }

  if @schedule.next_change() is some(change) and change.at <= @run.bus.now {
    @make_change()
  } else if @traffic.get(@run.issued.size) is some(send) and send.at <= @run.bus.now {
    @issue_next()
  } else if @run.bus.next_deadline() is some(deadline) and deadline <= @run.bus.now {
    @run.bus.pass_deadline()
  } else if not @carry_frame() {
    return @wait()
  }

  true
}

// Returns when the next command, deadline, death or restart is due.
fn Player.next_event(self) -> Micros? {
  next_traffic = frames.earlier(@traffic.get(@run.issued.size)?.at, @run.bus.next_deadline())
  frames.earlier(next_traffic, @schedule.next_change()?.at)
}

// Plays the next death or restart.
fn Player.make_change(edit self) {
  proved require @schedule.next_change() is some(change) and change.at <= @run.bus.now

  change = @schedule.take_change()
  if change.is_restart { @run.bus.restart(change.address) } else { @run.bus.kill(change.address) }
}

fn Player.issue_next(edit self) {
  proved require @traffic.get(@run.issued.size) is some(send) and send.at <= @run.bus.now

  send = @traffic[@run.issued.size]
  deadline: Micros? = if send.expires_after is some(lifetime) { send.at + lifetime } else { none }
  id = @run.bus.issue(send.sender, send.priority, send.payload, send.at, deadline)
  @run.issued.push(Issued { command: Command { id, payload: send.payload }, at: send.at, deadline })
}

// Lets time pass until there's something to do, or returns false if there never will be.
fn Player.wait(edit self) -> Bool {
  proved require @run.bus.has_nothing_ready() and not @has_event_due()
  claim if result {
    is_nearer_the_end(old self, self)
  } else {
    @run.bus.is_settled() and @next_event() is none
  }

  @run.bus.wait(@next_event())
}

// Carries a frame with its faults, or returns false if nobody has one ready.
fn Player.carry_frame(edit self) -> Bool {
  proved require not @has_event_due()
  claim if result { is_nearer_the_end(old self, self) }
  claim result or (identical(self, old self) and @run.bus.has_nothing_ready())

  number = @run.log.size + 1
  @run.log.push(@run.bus.transmit(@schedule.error_in(number)) else return false)
  @schedule.end_frame(number, @run.bus.now)

  // A frame that a fault names uses that fault up. Any other adds no event, and does some work.
  proof frame_faults_run_out(@scenario.faults, number)
  prove @frame_faults_left() < (old self).frame_faults_left()
    or (@schedule.error_in(number) is none
      and @schedule.count_changes() == (old @schedule).count_changes())
  proof if @schedule.error_in(number) is none { work_adds_up(@run.issued, old @run.bus, @run.bus) }

  proof lives_stay_explained(old @run, @run, @scenario.faults)
  prove every fault in @scenario.faults {
    if has_struck(fault, @scenario.faults, old @run.bus.stations, old @run.log)
        and (fault is not :death_after(_, frame) or frame != number) {
      has_struck(fault, @scenario.faults, @run.bus.stations, @run.log)
    }
  } by {
    fault_stays_struck(fault, old @run, @run, @scenario.faults)
  }

  true
}

pub fn Run.commands_of(self, address: Int) -> List<Command> { @bus.stations[address].commands() }

// Returns the controllers that are working at the end.
pub fn Run.working(self) -> List<Address> {
  @bus.stations.filter_map(station => {
    if station.is_working() { station.controller.address } else { none }
  })
}

// Returns the controllers that were listening to a frame of this run.
pub fn Run.receivers(self, transmission: Transmission) -> List<Address> {
  @bus.stations.filter_map(station => {
    address = station.controller.address
    was_alive = station.lives.life_at(transmission.start) is not none
    if was_alive and not transmission.senders.has(address) { address } else { none }
  })
}
