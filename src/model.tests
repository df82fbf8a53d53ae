// Compares generated runs with a model that sees the whole bus at once, and so needs no queues,
// timers or repeats.
import random
import ./audit
import ./bus { LateError, Transmission }
import ./controller { FaultLimit, Reaction }
import ./frames { Address, Command, CommandId, Priority }
import ./lives { Life }
import ./scenario_file
import ./simulation { Fault, Member, Run, Scenario, Send, simulate }

// Makes a crowded, noisy scenario, in which deaths often come just after errors.
pub fn generated(seed: Int) -> Scenario {
  var rng = random.new(seed)
  size = 1 + rng.below(6)
  reactions = [0, 0, 1, 300, 639, 640, 2500]
  members = List.filled_by(size, index => {
    Member { name: "c{index}", reaction: reactions[rng.below(reactions.size)] }
  })

  span = 1 + rng.below(30_000)
  traffic = List.filled_by(rng.below(16), index => Send {
    at: rng.below(span),
    sender: Address(rng.below(size)),
    priority: Priority(rng.below(3)),
    payload: "{index}".pad_end(2 + rng.below(7), '.'),
  })

  var faults = List<Fault>()
  for frame in 1..=60 {
    if not rng.chance(0.3) { continue }
    rejected_by = List.filled_by(rng.below(size + 1), _ => Address(rng.below(size)))
    faults.push(:error(frame, LateError { rejected_by }))
    if rng.chance(0.2) { faults.push(:death_after(Address(rng.below(size)), frame)) }
  }

  if rng.chance(0.3) {
    faults.push(:death_at(Address(rng.below(size)), rng.below(span)))
  }

  Scenario { members, fault_limit: FaultLimit(rng.below(4)), traffic, faults }
}

fn confirmations(run: Run, id: CommandId) -> List<Transmission> {
  run.log.filter(sent => sent.frame == :confirmation(id))
}

fn is_within_limit(scenario: Scenario, run: Run) -> Bool {
  run.issued.all(issued => {
    errors = confirmations(run, issued.command.id).count(sent => sent.error is not none)
    errors <= scenario.fault_limit
  })
}

// The commands that a working controller saw confirmed, in the order that they went through.
fn expected_commands(run: Run) -> List<Command> {
  var commands = List<Command>()
  for sent in run.log {
    if sent.error is none and sent.frame is :command(command) {
      is_seen = confirmations(run, command.id).any(confirmation => {
        error = confirmation.error else return true
        run.working().any(address => not (confirmation.senders + error.rejected_by).has(address))
      })

      if is_seen { commands.push(command) }
    }
  }

  commands
}

test "working controllers deliver exactly what one of them saw confirmed" (seed: u32) {
  for round in 0..20 {
    scenario = generated(Int(seed) * 20 + round)
    run = simulate(scenario)
    expect run.bus.is_within_limit() == is_within_limit(scenario, run)
    if run.bus.is_within_limit() {
      for address in run.working() { expect run.commands_of(address) == expected_commands(run) }
      expect audit.verdict(run).broken == []
    } else {
      expect audit.verdict(run).broken.all(rule => rule is :agreement | :nothing_lost)
    }
  }
}

// Makes a scenario that often splits. Senders die just after errors in their confirmations, and
// other controllers die around then, often just as they deliver or discard something.
pub fn often_split(seed: Int) -> Scenario {
  var rng = random.new(seed), scenario = generated(seed)
  scenario.fault_limit = FaultLimit(rng.below(2))
  scenario.faults.retain(fault => fault is :error(_, _))
  for _ in 0..rng.below(3) {
    scenario.members.push(Member { name: "c{scenario.members.size}" })
  }

  for _ in 0..1 + rng.below(3) {
    log = simulate(scenario).log
    spoiled = List
      .filled_by(log.size, index => index)
      .filter(index => log[index].frame is :confirmation(_) and log[index].error is not none)
    index = rng.choice(spoiled) else break
    for sender in log[index].senders { scenario.faults.push(:death_after(sender, index + 1)) }
  }

  for _ in 0..rng.below(3) {
    times = simulate(scenario).bus.stations.flat_map(station => {
      station.controller.delivered.map(it => it.at) + station.controller.discarded.map(it => it.at)
    })

    time = rng.choice(times) else break
    scenario.faults.push(:death_at(Address(rng.below(scenario.members.size)), time + rng.below(2)))
  }

  scenario
}

test "no deaths after a run has ended change the verdict on agreement" (seed: u32) {
  for round in 0..20 {
    var scenario = often_split(Int(seed) * 20 + round)
    run = simulate(scenario)
    is_broken = audit.verdict(run).broken.has(:agreement)
    for address in run.working() {
      scenario.faults.push(:death_at(address, run.bus.now + 1))
      expect audit.verdict(simulate(scenario)).broken.has(:agreement) == is_broken
    }
  }
}

// Returns the commands that could have been sent at that time.
fn waiting(run: Run, at: Int) -> List<CommandId> {
  run.issued.filter_map(issued => {
    id = issued.command.id
    is_dead = run.bus.stations[id.sender].lives.current.died_at is some(death) and death <= at
    is_through = run.log.any(sent => {
      sent.frame == :command(issued.command) and sent.error is none and sent.end <= at
    })

    if issued.at <= at and not is_dead and not is_through { id } else { none }
  })
}

test "no command waits while the bus is idle or carries a less urgent one" (seed: u32) {
  run = simulate(generated(Int(seed)))
  var free_at = 0
  for sent in run.log {
    expect sent.start >= free_at
    if sent.start > free_at { expect waiting(run, sent.start - 1) == [] }
    if sent.frame is :command(command) {
      most_urgent = waiting(run, sent.start).min_by(id => (id.priority, id.sender, id.sequence))
      expect most_urgent == command.id
    }

    free_at = sent.end
  }

  expect waiting(run, run.bus.now) == []
}

test "the generated scenarios reach the hard cases" {
  runs = List.filled_by(500, seed => simulate(generated(seed)))
  within = runs.filter(run => run.bus.is_within_limit())
  expect within.size > 150
  expect within.count(run => run.bus.stations.any(it => not it.controller.discarded.is_empty()))
    > 20
  expect within.count(needed_a_repeat) > 3
  expect runs.any(run => audit.verdict(run).broken != [])
}

// True if a command was delivered although its own sender never got a confirmation through.
fn needed_a_repeat(run: Run) -> Bool {
  expected_commands(run).any(command => {
    confirmations(run, command.id)
      .all(sent => sent.error is not none or not sent.senders.has(command.id.sender))
  })
}

// Makes a scenario in which controllers often die and restart, in the thick of the traffic or just
// after a frame. Half of these start from one that often splits, and so have lists that differ.
pub fn restarting(seed: Int) -> Scenario {
  var rng = random.new(seed + 1)
  var scenario = if rng.chance(0.5) { generated(seed) } else { often_split(seed) }
  for _ in 0..1 + rng.below(6) {
    run = simulate(scenario)
    address = Address(rng.below(scenario.members.size))
    ends = run.log.map(carried => carried.end)
    moment = if rng.chance(0.5) and rng.choice(ends) is some(end) { end } else { rng.below(30_000) }
    died_at = run.bus.stations[address].lives.current.died_at else moment
    scenario.faults.push(:death_at(address, died_at))
    if rng.chance(0.9) {
      scenario.faults.push(:restart(address, died_at + [0, 1, 700, 4000, 20_000][rng.below(5)]))
    }
  }

  scenario
}

test "restarts break no rule within the limit, and never cause a second delivery" (seed: u32) {
  for round in 0..10 {
    run = simulate(restarting(Int(seed) * 10 + round))
    expect audit.verdict(run).broken.all(rule => {
      not run.bus.is_within_limit() and rule is :agreement | :nothing_lost
    })
  }
}

fn delivered_by(run: Run, address: Int, time: Int) -> List<Command> {
  deliveries = run.bus.stations[address].controller.delivered
  deliveries.filter(it => it.at <= time).map(it => it.arrival.command)
}

// Returns how many working controllers were behind one that rejoined then.
fn check_rejoin(run: Run, joiner: Int, time: Int) -> Int {
  list = delivered_by(run, joiner, time)
  var level = 0, behind = 0
  for address, station in run.bus.stations {
    if not station.lives.is_working_at(time - 1) { continue }
    other = delivered_by(run, address, time - 1)
    expect other == list.first_items(other.size)
    if other == list { level += 1 } else { behind += 1 }
  }

  expect level > 0
  behind
}

test "a controller rejoins level with a working one, and behind none" (seed: u32) {
  for round in 0..10 {
    run = simulate(restarting(Int(seed) * 10 + round))
    for address, station in run.bus.stations {
      for life in station.lives.all()[1..] {
        if run.bus.is_within_limit() and life.standing is :working(since) {
          _ = check_rejoin(run, address, since)
        }
      }
    }
  }
}

// Rule 1 in NOTES.md allows this. Only left holds the radar's command, and so it's slow to deliver.
test "a working controller can be behind one that rejoins, and then catches up by itself" {
  run = simulate(scenario_file.parse("""
    controller spare reacts 10ms
    controller cab
    controller radar
    controller left
    die spare at 0s
    send radar x priority 0 at 0s
    error frame 1 cab
    die radar after frame 1
    send cab lower priority 3 at 0s
    restart spare at 5ms
    """))
  expect run.bus.stations[0].lives.current.standing == :working(7560)
  expect check_rejoin(run, 0, 7560) == 1
  expect run.working() == [0, 1, 3] and audit.verdict(run).broken == []
}

test "a restarted controller gets its answer, if another works from then on" (seed: u32) {
  for round in 0..10 {
    stations = simulate(restarting(Int(seed) * 10 + round)).bus.stations
    for station in stations {
      if station.lives.current
          is Life { restarted_at: some(at), standing: :catching_up, died_at: none } {
        expect not stations.any(other => other.lives.has_worked_since(at))
      }
    }
  }
}

test "the scenarios with restarts reach the hard cases" {
  runs = List.filled_by(500, seed => simulate(restarting(seed)))
  within = runs.filter(run => run.bus.is_within_limit())
  lives = runs.flat_map(run => run.bus.stations.flat_map(it => copy it.lives.all()[1..]))
  expect within.size > 150
  expect lives.count(life => life.standing is :working(_)) > 500
  expect lives.count(life => life.standing is :refused(_)) > 10
  expect lives.count(life => life.standing is :catching_up and life.died_at is none) > 50
  expect lives.count(life => life.standing is :catching_up and life.died_at is not none) > 20
  expect within.count(run => run.log.any(it => it.frame is :answer(_, :replay(_)))) > 50
}

// Gives most of the commands deadlines, often within a microsecond of a frame's start or end. Some
// senders die around a deadline too.
pub fn expiring(seed: Int) -> Scenario {
  var rng = random.new(seed + 2)
  var scenario = if rng.chance(0.5) { generated(seed) } else { restarting(seed) }
  for index in 0..scenario.traffic.size {
    if rng.chance(0.3) { continue }
    Send { at, sender, .. } = scenario.traffic[index]
    edges = simulate(scenario).log.flat_map(it => [it.start, it.end]).filter(edge => edge > at + 1)
    deadline = if rng.chance(0.7) and rng.choice(edges.first_items(12)) is some(edge) {
      edge - 1 + rng.below(3)
    } else {
      at + 1 + rng.below(8000)
    }

    scenario.traffic[index].expires_after = deadline - at
    if rng.chance(0.05) {
      scenario.faults.push(:death_at(sender, deadline - 1 + rng.below(3)))
    }
  }

  scenario
}

fn copies(run: Run, id: CommandId) -> List<Transmission> {
  run.log.filter(sent => sent.frame is :command(command) and command.id == id)
}

test "expiries break no rule within the limit, and nobody ever delivers what expired" (seed: u32) {
  for round in 0..10 {
    run = simulate(expiring(Int(seed) * 10 + round))
    expect audit.verdict(run).broken.all(rule => {
      not run.bus.is_within_limit() and rule is :agreement | :nothing_lost
    })

    for address in 0..run.bus.stations.size {
      expect not run.commands_of(address).any(command => run.bus.expired.has(command.id))
    }
  }
}

test "the scenarios with deadlines reach the hard cases" {
  var unsent = 0, spoiled = 0, unconfirmed = 0, confirmed_late = 0, replayed_late = 0
  for seed in 0..500 {
    run = simulate(expiring(seed))
    for entry in run.issued {
      id = entry.command.id
      deadline = entry.deadline else continue
      if run.bus.expired.has(id) {
        match copies(run, id).last() {
          none => unsent += 1
          some(last) => if last.error is none { unconfirmed += 1 } else { spoiled += 1 }
        }
      } else if confirmations(run, id) is [first, ..] {
        if first.error is not none and deadline <= first.end { confirmed_late += 1 }
        if run.bus.stations.any(it => (it.controller.replayed.get(id) else 0) > deadline) {
          replayed_late += 1
        }
      }
    }
  }

  expect [unsent, spoiled, unconfirmed, confirmed_late, replayed_late].all(count => count > 20)
}
