// Checks generated runs against plain models, which see the whole bus at once, and so need no
// queues, timers or repeats. Each group of tests ends by checking that its scenarios reach the hard
// cases.
import ./audit
import ./bus { Transmission }
import ./frames { Command, CommandId }
import ./generators { expiring, generated, often_split, restarting }
import ./lives { Life }
import ./scenario { Scenario }
import ./scenario_file
import ./simulation { Run, simulate }

fn confirmations(run: Run, id: CommandId) -> List<Transmission> {
  run.log.filter(sent => sent.frame == :confirmation(id))
}

fn is_within_limit(scenario: Scenario, run: Run) -> Bool {
  run.issued.all(issued => {
    errors = confirmations(run, issued.command.id).count(sent => sent.error is not none)
    errors <= scenario.fault_limit
  })
}

// The commands that a working controller saw confirmed, in the order that they went through.
fn expected_commands(run: Run) -> List<Command> {
  var commands = List<Command>()
  for sent in run.log {
    if sent.error is none and sent.frame is :command(command) {
      is_seen = confirmations(run, command.id).any(confirmation => {
        error = confirmation.error else return true
        run.working().any(address => not (confirmation.senders + error.rejected_by).has(address))
      })

      if is_seen { commands.push(command) }
    }
  }

  commands
}

test "working controllers deliver exactly what one of them saw confirmed" (seed: u32) {
  for round in 0..20 {
    scenario = generated(Int(seed) * 20 + round)
    run = simulate(scenario)
    expect run.bus.is_within_limit() == is_within_limit(scenario, run)
    if run.bus.is_within_limit() {
      for address in run.working() { expect run.commands_of(address) == expected_commands(run) }
      expect audit.verdict(run).broken == []
    } else {
      expect audit.verdict(run).broken.all(rule => rule is :agreement | :nothing_lost)
    }
  }
}

test "no deaths after a run has ended change the verdict on agreement" (seed: u32) {
  for round in 0..20 {
    var scenario = often_split(Int(seed) * 20 + round)
    run = simulate(scenario)
    is_broken = audit.verdict(run).broken.has(:agreement)
    for address in run.working() {
      scenario.faults.push(:death_at(address, run.bus.now + 1))
      expect audit.verdict(simulate(scenario)).broken.has(:agreement) == is_broken
    }
  }
}

// Returns the commands that could have been sent at that time.
fn waiting(run: Run, at: Int) -> List<CommandId> {
  run.issued.filter_map(issued => {
    id = issued.command.id
    is_dead = run.bus.stations[id.sender].lives.current.died_at is some(death) and death <= at
    is_through = run.log.any(sent => {
      sent.frame == :command(issued.command) and sent.error is none and sent.end <= at
    })

    if issued.at <= at and not is_dead and not is_through { id } else { none }
  })
}

test "no command waits while the bus is idle or carries a less urgent one" (seed: u32) {
  run = simulate(generated(Int(seed)))
  var free_at = 0
  for sent in run.log {
    expect sent.start >= free_at
    if sent.start > free_at { expect waiting(run, sent.start - 1) == [] }
    if sent.frame is :command(command) {
      most_urgent = waiting(run, sent.start).min_by(id => (id.priority, id.sender, id.sequence))
      expect most_urgent == command.id
    }

    free_at = sent.end
  }

  expect waiting(run, run.bus.now) == []
}

test "the generated scenarios reach the hard cases" {
  runs = List.filled_by(500, seed => simulate(generated(seed)))
  within = runs.filter(run => run.bus.is_within_limit())
  expect within.size > 150
  expect within.count(run => run.bus.stations.any(it => not it.controller.discarded.is_empty()))
    > 20
  expect within.count(needed_a_repeat) > 3
  expect runs.any(run => audit.verdict(run).broken != [])
}

// True if a command was delivered although its own sender never got a confirmation through.
fn needed_a_repeat(run: Run) -> Bool {
  expected_commands(run).any(command => {
    confirmations(run, command.id)
      .all(sent => sent.error is not none or not sent.senders.has(command.id.sender))
  })
}

test "restarts break no rule within the limit, and never cause a second delivery" (seed: u32) {
  for round in 0..10 {
    run = simulate(restarting(Int(seed) * 10 + round))
    expect audit.verdict(run).broken.all(rule => {
      not run.bus.is_within_limit() and rule is :agreement | :nothing_lost
    })
  }
}

fn delivered_by(run: Run, address: Int, time: Int) -> List<Command> {
  deliveries = run.bus.stations[address].controller.delivered
  deliveries.filter(it => it.at <= time).map(it => it.arrival.command)
}

// Returns how many working controllers were behind one that rejoined then.
fn check_rejoin(run: Run, joiner: Int, time: Int) -> Int {
  list = delivered_by(run, joiner, time)
  var level = 0, behind = 0
  for address, station in run.bus.stations {
    if not station.lives.is_working_at(time - 1) { continue }
    other = delivered_by(run, address, time - 1)
    expect other == list.first_items(other.size)
    if other == list { level += 1 } else { behind += 1 }
  }

  expect level > 0
  behind
}

test "a controller rejoins level with a working one, and behind none" (seed: u32) {
  for round in 0..10 {
    run = simulate(restarting(Int(seed) * 10 + round))
    for address, station in run.bus.stations {
      for life in station.lives.all()[1..] {
        if run.bus.is_within_limit() and life.standing is :working(since) {
          _ = check_rejoin(run, address, since)
        }
      }
    }
  }
}

// Rule 1 in NOTES.md allows this. Only left holds the radar's command, and so it's slow to deliver.
test "a working controller can be behind one that rejoins, and then catches up by itself" {
  run = simulate(scenario_file.parse("""
    controller spare reacts 10ms
    controller cab
    controller radar
    controller left
    die spare at 0s
    send radar x priority 0 at 0s
    error frame 1 cab
    die radar after frame 1
    send cab lower priority 3 at 0s
    restart spare at 5ms
    """))
  expect run.bus.stations[0].lives.current.standing == :working(7560)
  expect check_rejoin(run, 0, 7560) == 1
  expect run.working() == [0, 1, 3] and audit.verdict(run).broken == []
}

test "a restarted controller gets its answer, if another works from then on" (seed: u32) {
  for round in 0..10 {
    stations = simulate(restarting(Int(seed) * 10 + round)).bus.stations
    for station in stations {
      if station.lives.current
          is Life { restarted_at: some(at), standing: :catching_up, died_at: none } {
        expect not stations.any(other => other.lives.has_worked_since(at))
      }
    }
  }
}

test "the scenarios with restarts reach the hard cases" {
  runs = List.filled_by(500, seed => simulate(restarting(seed)))
  within = runs.filter(run => run.bus.is_within_limit())
  lives = runs.flat_map(run => run.bus.stations.flat_map(it => copy it.lives.all()[1..]))
  expect within.size > 150
  expect lives.count(life => life.standing is :working(_)) > 500
  expect lives.count(life => life.standing is :refused(_)) > 10
  expect lives.count(life => life.standing is :catching_up and life.died_at is none) > 50
  expect lives.count(life => life.standing is :catching_up and life.died_at is not none) > 20
  expect within.count(run => run.log.any(it => it.frame is :answer(_, :replay(_)))) > 50
}

fn copies(run: Run, id: CommandId) -> List<Transmission> {
  run.log.filter(sent => sent.frame is :command(command) and command.id == id)
}

test "expiries break no rule within the limit, and nobody ever delivers what expired" (seed: u32) {
  for round in 0..10 {
    run = simulate(expiring(Int(seed) * 10 + round))
    expect audit.verdict(run).broken.all(rule => {
      not run.bus.is_within_limit() and rule is :agreement | :nothing_lost
    })

    for address in 0..run.bus.stations.size {
      expect not run.commands_of(address).any(command => run.bus.expired.has(command.id))
    }
  }
}

test "the scenarios with deadlines reach the hard cases" {
  var unsent = 0, spoiled = 0, unconfirmed = 0, confirmed_late = 0, replayed_late = 0
  for seed in 0..500 {
    run = simulate(expiring(seed))
    for entry in run.issued {
      id = entry.command.id
      deadline = entry.deadline else continue
      if run.bus.expired.has(id) {
        match copies(run, id).last() {
          none => unsent += 1
          some(last) => if last.error is none { unconfirmed += 1 } else { spoiled += 1 }
        }
      } else if confirmations(run, id) is [first, ..] {
        if first.error is not none and deadline <= first.end { confirmed_late += 1 }
        if run.bus.stations.any(it => (it.controller.replayed.get(id) else 0) > deadline) {
          replayed_late += 1
        }
      }
    }
  }

  expect [unsent, spoiled, unconfirmed, confirmed_late, replayed_late].all(count => count > 20)
}
