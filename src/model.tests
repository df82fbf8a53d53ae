// Compares generated runs with a model that sees the whole bus at once, and so needs no queues,
// timers or repeats.
import random
import ./audit
import ./bus { LateError, Transmission }
import ./controller { FaultLimit, Reaction }
import ./frames { Address, Command, CommandId, Priority }
import ./simulation { Fault, Member, Run, Scenario, Send, simulate }

// Makes a crowded, noisy scenario, in which deaths often come just after errors.
pub fn generated(seed: Int) -> Scenario {
  var rng = random.new(seed)
  size = 1 + rng.below(6)
  reactions = [0, 0, 1, 300, 639, 640, 2500]
  members = List.filled_by(size, index => {
    Member { name: "c{index}", reaction: reactions[rng.below(reactions.size)] }
  })

  span = 1 + rng.below(30_000)
  traffic = List.filled_by(rng.below(16), index => Send {
    at: rng.below(span),
    sender: Address(rng.below(size)),
    priority: Priority(rng.below(3)),
    payload: "{index}".pad_end(2 + rng.below(7), '.'),
  })

  var faults = List<Fault>()
  for frame in 1..=60 {
    if not rng.chance(0.3) { continue }
    rejected_by = List.filled_by(rng.below(size + 1), _ => Address(rng.below(size)))
    faults.push(:error(frame, LateError { rejected_by }))
    if rng.chance(0.2) { faults.push(:death_after(Address(rng.below(size)), frame)) }
  }

  if rng.chance(0.3) {
    faults.push(:death_at(Address(rng.below(size)), rng.below(span)))
  }

  Scenario { members, fault_limit: FaultLimit(rng.below(4)), traffic, faults }
}

fn confirmations(run: Run, id: CommandId) -> List<Transmission> {
  run.log.filter(sent => sent.frame == :confirmation(id))
}

fn is_within_limit(scenario: Scenario, run: Run) -> Bool {
  run.issued.all(issued => {
    errors = confirmations(run, issued.command.id).count(sent => sent.error is not none)
    errors <= scenario.fault_limit
  })
}

// The commands that a working controller saw confirmed, in the order that they went through.
fn expected_commands(run: Run) -> List<Command> {
  var commands = List<Command>()
  for sent in run.log {
    if sent.error is none and sent.frame is :command(command) {
      is_seen = confirmations(run, command.id).any(confirmation => {
        error = confirmation.error else return true
        run.working().any(address => not (confirmation.senders + error.rejected_by).has(address))
      })

      if is_seen { commands.push(command) }
    }
  }

  commands
}

test "working controllers deliver exactly what one of them saw confirmed" (seed: u32) {
  for round in 0..20 {
    scenario = generated(Int(seed) * 20 + round)
    run = simulate(scenario)
    expect run.bus.is_within_limit() == is_within_limit(scenario, run)
    if run.bus.is_within_limit() {
      for address in run.working() { expect run.commands_of(address) == expected_commands(run) }
      expect audit.verdict(run).broken == []
    } else {
      expect audit.verdict(run).broken.all(rule => rule is :agreement | :nothing_lost)
    }
  }
}

// Makes a scenario that often splits. Senders die just after errors in their confirmations, and
// other controllers die around then, often just as they deliver or discard something.
pub fn often_split(seed: Int) -> Scenario {
  var rng = random.new(seed), scenario = generated(seed)
  scenario.fault_limit = FaultLimit(rng.below(2))
  scenario.faults.retain(fault => fault is :error(_, _))
  for _ in 0..rng.below(3) {
    scenario.members.push(Member { name: "c{scenario.members.size}" })
  }

  for _ in 0..1 + rng.below(3) {
    log = simulate(scenario).log
    spoiled = List
      .filled_by(log.size, index => index)
      .filter(index => log[index].frame is :confirmation(_) and log[index].error is not none)
    index = rng.choice(spoiled) else break
    for sender in log[index].senders { scenario.faults.push(:death_after(sender, index + 1)) }
  }

  for _ in 0..rng.below(3) {
    times = simulate(scenario).bus.stations.flat_map(station => {
      station.controller.delivered.map(it => it.at) + station.controller.discarded.map(it => it.at)
    })

    time = rng.choice(times) else break
    scenario.faults.push(:death_at(Address(rng.below(scenario.members.size)), time + rng.below(2)))
  }

  scenario
}

test "no deaths after a run has ended change the verdict on agreement" (seed: u32) {
  for round in 0..20 {
    var scenario = often_split(Int(seed) * 20 + round)
    run = simulate(scenario)
    is_broken = audit.verdict(run).broken.has(:agreement)
    for address in run.working() {
      scenario.faults.push(:death_at(address, run.bus.now + 1))
      expect audit.verdict(simulate(scenario)).broken.has(:agreement) == is_broken
    }
  }
}

// Returns the commands that could have been sent at that time.
fn waiting(run: Run, at: Int) -> List<CommandId> {
  run.issued.filter_map(issued => {
    id = issued.command.id
    is_dead = run.bus.stations[id.sender].lives.current.died_at is some(death) and death <= at
    is_through = run.log.any(sent => {
      sent.frame == :command(issued.command) and sent.error is none and sent.end <= at
    })

    if issued.at <= at and not is_dead and not is_through { id } else { none }
  })
}

test "no command waits while the bus is idle or carries a less urgent one" (seed: u32) {
  run = simulate(generated(Int(seed)))
  var free_at = 0
  for sent in run.log {
    expect sent.start >= free_at
    if sent.start > free_at { expect waiting(run, sent.start - 1) == [] }
    if sent.frame is :command(command) {
      most_urgent = waiting(run, sent.start).min_by(id => (id.priority, id.sender, id.sequence))
      expect most_urgent == command.id
    }

    free_at = sent.end
  }

  expect waiting(run, run.bus.now) == []
}

test "the generated scenarios reach the hard cases" {
  runs = List.filled_by(500, seed => simulate(generated(seed)))
  within = runs.filter(run => run.bus.is_within_limit())
  expect within.size > 150
  expect within.count(run => run.bus.stations.any(it => not it.controller.discarded.is_empty()))
    > 20
  expect within.count(needed_a_repeat) > 3
  expect runs.any(run => audit.verdict(run).broken != [])
}

// True if a command was delivered although its own sender never got a confirmation through.
fn needed_a_repeat(run: Run) -> Bool {
  expected_commands(run).any(command => {
    confirmations(run, command.id)
      .all(sent => sent.error is not none or not sent.senders.has(command.id.sender))
  })
}
