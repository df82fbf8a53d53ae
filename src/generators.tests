// Makes scenarios from a seed, for the tests of several modules. Each kind builds on those before
// it.
import random
import ./bus { LateError }
import ./controller { FaultLimit }
import ./frames { Address, Priority }
import ./scenario { Fault, Member, Scenario, Send }
import ./simulation { simulate }

// Makes a crowded, noisy scenario, in which deaths often come just after errors.
pub fn generated(seed: Int) -> Scenario {
  var rng = random.new(seed)
  size = 1 + rng.below(6)
  reactions = [0, 0, 1, 300, 639, 640, 2500]
  members = List.filled_by(size, index => {
    Member { name: "c{index}", reaction: reactions[rng.below(reactions.size)] }
  })

  span = 1 + rng.below(30_000)
  traffic = List.filled_by(rng.below(16), index => Send {
    at: rng.below(span),
    sender: Address(rng.below(size)),
    priority: Priority(rng.below(3)),
    payload: "{index}".pad_end(2 + rng.below(7), '.'),
  })

  var faults = List<Fault>()
  for frame in 1..=60 {
    if not rng.chance(0.3) { continue }
    rejected_by = List.filled_by(rng.below(size + 1), _ => Address(rng.below(size)))
    faults.push(:error(frame, LateError { rejected_by }))
    if rng.chance(0.2) { faults.push(:death_after(Address(rng.below(size)), frame)) }
  }

  if rng.chance(0.3) {
    faults.push(:death_at(Address(rng.below(size)), rng.below(span)))
  }

  Scenario { members, fault_limit: FaultLimit(rng.below(4)), traffic, faults }
}

// Makes a scenario that often splits. Senders die just after errors in their confirmations, and
// other controllers die around then, often just as they deliver or discard something.
pub fn often_split(seed: Int) -> Scenario {
  var rng = random.new(seed), scenario = generated(seed)
  scenario.fault_limit = FaultLimit(rng.below(2))
  scenario.faults.retain(fault => fault is :error(_, _))
  for _ in 0..rng.below(3) {
    scenario.members.push(Member { name: "c{scenario.members.size}" })
  }

  for _ in 0..1 + rng.below(3) {
    log = simulate(scenario).log
    spoiled = List
      .filled_by(log.size, index => index)
      .filter(index => log[index].frame is :confirmation(_) and log[index].error is not none)
    index = rng.choice(spoiled) else break
    for sender in log[index].senders { scenario.faults.push(:death_after(sender, index + 1)) }
  }

  for _ in 0..rng.below(3) {
    times = simulate(scenario).bus.stations.flat_map(station => {
      station.controller.delivered.map(it => it.at) + station.controller.discarded.map(it => it.at)
    })

    time = rng.choice(times) else break
    scenario.faults.push(:death_at(Address(rng.below(scenario.members.size)), time + rng.below(2)))
  }

  scenario
}

// Makes a scenario in which controllers often die and restart, in the thick of the traffic or just
// after a frame. Half of these start from one that often splits, and so have lists that differ.
pub fn restarting(seed: Int) -> Scenario {
  var rng = random.new(seed + 1)
  var scenario = if rng.chance(0.5) { generated(seed) } else { often_split(seed) }
  for _ in 0..1 + rng.below(6) {
    run = simulate(scenario)
    address = Address(rng.below(scenario.members.size))
    ends = run.log.map(carried => carried.end)
    moment = if rng.chance(0.5) and rng.choice(ends) is some(end) { end } else { rng.below(30_000) }
    died_at = run.bus.stations[address].lives.current.died_at else moment
    scenario.faults.push(:death_at(address, died_at))
    if rng.chance(0.9) {
      scenario.faults.push(:restart(address, died_at + [0, 1, 700, 4000, 20_000][rng.below(5)]))
    }
  }

  scenario
}

// Gives most of the commands deadlines, often within a microsecond of a frame's start or end. Some
// senders die around a deadline too.
pub fn expiring(seed: Int) -> Scenario {
  var rng = random.new(seed + 2)
  var scenario = if rng.chance(0.5) { generated(seed) } else { restarting(seed) }
  for index in 0..scenario.traffic.size {
    if rng.chance(0.3) { continue }
    Send { at, sender, .. } = scenario.traffic[index]
    edges = simulate(scenario).log.flat_map(it => [it.start, it.end]).filter(edge => edge > at + 1)
    deadline = if rng.chance(0.7) and rng.choice(edges.first_items(12)) is some(edge) {
      edge - 1 + rng.below(3)
    } else {
      at + 1 + rng.below(8000)
    }

    scenario.traffic[index].expires_after = deadline - at
    if rng.chance(0.05) {
      scenario.faults.push(:death_at(sender, deadline - 1 + rng.below(3)))
    }
  }

  scenario
}
