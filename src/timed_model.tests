// Plays generated scenarios a second time, by README.md's account of the protocol and with none of
// the program's logic. The model has no alarms: an idle bus goes on a microsecond at a time. It has
// to give the same frames, deliveries, discards, expiries and lives, at the same times.
import random
import ./bus { LateError, Transmission }
import ./controller { Delivery, Discard }
import ./frames { Address, Arrival, Command, CommandId, Frame, Micros, Summary }
import ./generators { expiring, generated, restarting }
import ./lives { Life }
import ./scenario { Scenario }
import ./simulation { simulate }

data Kept { arrival: Arrival, time_left: Int, is_confirmed: Bool = false }

data Promise { id: CommandId, ready_at: Int, copies_heard: Int = 0 }

data Node {
  reaction: Int,
  life: Life = Life { standing: :working(0) },
  past_lives: List<Life> = [],
  issued: Size = 0,
  unsent: List<Command> = [],
  deadlines: List<(CommandId, Int)> = [],
  queue: List<Kept> = [],
  promises: List<Promise> = [],
  delivered: List<Delivery> = [],
  discarded: List<Discard> = [],
  has_join: Bool = false,
  joins_heard: Map<Address, List<Command>> = Map(),
}

data World {
  scenario: Scenario,
  nodes: List<Node>,
  now: Micros = 0,
  log: List<Transmission> = [],
  expired: Map<CommandId, Micros> = Map(),
}

fn rank(frame: Frame) -> (Int, Int, Int, Int) {
  match frame {
    :confirmation(id) => (0, id.priority, id.sender, id.sequence)
    :command(command) => (1, command.id.priority, command.id.sender, command.id.sequence)
    :join(joiner, _) => (2, joiner, 0, 0)
    :answer(joiner, _) => (3, joiner, 0, 0)
  }
}

fn Node.is_working(self) -> Bool { @life.died_at is none and @life.standing is :working(_) }

fn Node.is_joining(self) -> Bool { @life.died_at is none and @life.standing is :catching_up }

fn Node.commands(self) -> List<Command> { @delivered.map(it => it.arrival.command) }

// The model has no fingerprints, and its receivers copy the joiner's whole list.
fn join(joiner: Address, count: Size) -> Frame { :join(joiner, Summary { count, fingerprint: 0 }) }

fn Node.answers(self) -> List<Frame> {
  if not @queue.is_empty() or not @promises.is_empty() { return [] }
  @joins_heard.map(
    (joiner, list) => Frame.answer(
      joiner,
      if list == @commands() {
        :welcome
      } else if list == @commands().first_items(list.size) {
        :replay(@delivered[list.size].arrival)
      } else {
        :refuse
      },
    )
  )
}

fn Node.ready(self, address: Address, now: Int) -> List<Frame> {
  if @is_joining() and @has_join { return [join(address, @delivered.size)] }
  if not @is_working() { return [] }
  due = @promises.filter(promise => promise.ready_at <= now)
  due.map(promise => Frame.confirmation(promise.id))
    + @unsent.map(it => Frame.command(it))
    + @answers()
}

fn Node.age(edit self, time: Int) {
  for edit held in @queue { held.time_left -= time }
}

fn Node.accept_command(edit self, arrival: Arrival, is_own: Bool, hold_time: Int) {
  id = arrival.command.id
  @queue.retain(held => held.arrival.command.id != id)
  @queue.push(Kept { arrival, time_left: hold_time })
  if is_own {
    @unsent.retain(command => command.id != id)
    @promises.push(Promise { id, ready_at: arrival.at + @reaction })
  }
}

fn Node.accept_confirmation(edit self, id: CommandId, is_own: Bool, now: Int, limit: Int) {
  for edit held in @queue {
    if held.arrival.command.id != id or held.is_confirmed { continue }
    held.is_confirmed = true
    if not @promises.any(promise => promise.id == id) {
      @promises.push(Promise { id, ready_at: now + @reaction })
    }
  }

  for edit promise in @promises {
    if promise.id == id { promise.copies_heard += 1 }
  }

  @promises.retain(promise => promise.id != id or not (is_own or promise.copies_heard == limit + 1))
}

fn Node.release(edit self, now: Micros) {
  while @queue.first() is some(front) and (front.is_confirmed or front.time_left <= 0) {
    if front.is_confirmed {
      @delivered.push(Delivery { arrival: front.arrival, at: now })
    } else {
      @discarded.push(Discard { id: front.arrival.command.id, at: now })
    }

    @queue.remove(0)
  }
}

fn Node.catch_up(edit self, address: Address, frame: Frame, now: Micros) {
  match frame {
    :join(joiner, _) if joiner == address => @has_join = false
    :answer(joiner, :refuse) if joiner == address => @life.standing = :refused(now)
    :answer(joiner, :welcome) if joiner == address => @life.standing = :working(now)
    :answer(joiner, :replay(arrival)) if joiner == address => {
      @delivered.push(Delivery { arrival, at: now })
      @has_join = true
    }
    else => {}
  }
}

fn Node.restart(edit self, now: Micros) {
  if @life.died_at is none { return }
  self = Node {
    reaction: @reaction,
    life: Life { restarted_at: now, standing: :catching_up },
    past_lives: @past_lives + [@life],
    issued: @issued,
    delivered: @delivered,
    discarded: @discarded,
    has_join: true,
  }
}

// Plays what the scenario has for one microsecond, which is now or was during the last frame.
fn World.play_events(edit self, time: Int) {
  for send in @scenario.traffic {
    if send.at != time { continue }
    edit node = @nodes[send.sender]
    id = CommandId { priority: send.priority, sender: send.sender, sequence: node.issued }
    if node.life.standing is :working(since) and since <= time {
      node.unsent.push(Command { id, payload: send.payload })
      if send.expires_after is some(lifetime) { node.deadlines.push((id, time + lifetime)) }
    }

    node.issued += 1
  }

  for fault in @scenario.faults {
    victim = match fault {
      :death_at(address, at) if at == time => address
      :death_after(address, frame) if @log.get(frame - 1)?.end == time => address
      else => continue
    }

    @nodes[victim].life.died_at = @nodes[victim].life.died_at else @now
  }

  for fault in @scenario.faults {
    if fault is :restart(address, at) and at == time { @nodes[address].restart(@now) }
  }
}

// The model looks in the log for a confirmation, where a controller has to remember it.
fn World.expire(edit self) {
  for edit node in @nodes {
    for (id, deadline) in node.deadlines {
      if deadline > @now or not node.is_working() { continue }
      if @log.any(carried => carried.frame == :confirmation(id)) { continue }
      node.unsent.retain(command => command.id != id)
      node.promises.retain(promise => promise.id != id)
      @expired[id] = @now
    }

    node.deadlines.retain(((_, deadline)) => deadline > @now)
  }
}

fn World.carry(edit self, frame: Frame) {
  number = @log.size + 1
  var error: LateError? = none
  for fault in @scenario.faults {
    if fault is :error(hit, late) and hit == number {
      error = LateError { rejected_by: (error?.rejected_by else []) + late.rejected_by }
    }
  }

  everybody = List.filled_by(@nodes.size, index => Address(index))
  senders = everybody.filter(address => @nodes[address].ready(address, @now).has(frame))
  length = 4 * match frame {
    :command(command) => 80 + 10 * command.payload.size
    :confirmation(_) => 80
    :join(_, _) | :answer(_, _) => 160
  }

  end = @now + length + if error is none { 0 } else { 4 * 20 }
  @log.push(Transmission { frame, start: @now, end, senders, error })
  @now = end

  limit = Int(@scenario.fault_limit)
  hold_time = (limit + 1) * ((@nodes.map(node => node.reaction).max() else 0) + 640)
  joiners_list = if frame is :join(joiner, _) { @nodes[joiner].commands() } else { [] }
  for address in everybody {
    edit node = @nodes[address]
    if node.life.died_at is not none { continue }
    is_own = senders.has(address)
    is_accepted = error is not some(late) or not (is_own or late.rejected_by.has(address))
    if is_accepted and node.is_joining() {
      node.catch_up(address, frame, end)
    } else if is_accepted and node.is_working() {
      match frame {
        :command(command) => {
          node.age(length)
          node.accept_command(Arrival { command, at: end }, is_own, hold_time)
        }
        :confirmation(id) => node.accept_confirmation(id, is_own, end, limit)
        :join(joiner, _) => {
          node.age(length)
          node.joins_heard[joiner] = joiners_list
        }
        :answer(joiner, _) => {
          node.age(length)
          if is_own { node.joins_heard.swap_remove(joiner) }
        }
      }
    }

    node.release(end)
  }
}

fn World.stay_idle(edit self) {
  @now += 1
  for edit node in @nodes {
    if node.is_working() {
      node.age(1)
      node.release(@now)
    }
  }
}

fn Node.is_done(self, now: Int) -> Bool {
  not @wants_bus(now) and (not @is_working() or (@queue.is_empty() and @promises.is_empty()))
}

fn Node.wants_bus(self, now: Int) -> Bool {
  if not @is_working() { return @is_joining() and @has_join }
  not @unsent.is_empty()
    or @promises.any(it => it.ready_at <= now)
    or (not @joins_heard.is_empty() and @queue.is_empty() and @promises.is_empty())
}

fn play(scenario: Scenario) -> World {
  timed = scenario.faults.filter_map(fault => {
    if fault is :death_at(_, at) | :restart(_, at) { at } else { none }
  })

  traffic = scenario.traffic.flat_map(send => [send.at, send.at + (send.expires_after else 0)])
  var times = Set.of(traffic + timed).keys().sorted().reversed()
  var world = World { scenario, nodes: scenario.members.map(it => Node { reaction: it.reaction }) }
  loop {
    while times.last() is some(time) and time <= world.now {
      world.play_events(time)
      _ = times.pop()
    }

    world.expire()
    if times.is_empty() and world.nodes.all(node => node.is_done(world.now)) { return world }
    if world.nodes.any(node => node.wants_bus(world.now)) {
      // Of equals, the first in this list wins.
      var ready = List<Frame>()
      for address, node in world.nodes { ready.append(node.ready(Address(address), world.now)) }
      world.carry(ready.min_by(frame => rank(frame)) else panic("somebody wants the bus"))
      times.push_unique(world.now)
      times.sort_by(time => -time)
    } else {
      world.stay_idle()
    }
  }
}

fn compare(scenario: Scenario) {
  run = simulate(scenario)
  world = play(scenario)
  log = run.log.map(carried => {
    :join(joiner, summary) = carried.frame else return carried
    Transmission { ..carried, frame: join(joiner, summary.count) }
  })

  expect log == world.log
  expect run.bus.now == world.now
  expect run.bus.expired == world.expired
  for address, station in run.bus.stations {
    expect station.lives.all() == world.nodes[address].past_lives + [world.nodes[address].life]
    expect station.controller.delivered == world.nodes[address].delivered
    expect station.controller.discarded == world.nodes[address].discarded
  }
}

test "everything happens when the model says" (seed: u32) { compare(generated(Int(seed))) }

// model.tests shows that these reach the hard cases.
test "everything happens when the model says, in the first 500 scenarios" {
  set_time_limit(120s)
  for seed in 0..500 { compare(generated(seed)) }
}

test "restarts go as the model says" (seed: u32) { compare(restarting(Int(seed))) }

test "restarts go as the model says, in the first 500 scenarios" {
  set_time_limit(120s)
  for seed in 0..500 { compare(restarting(seed)) }
}

test "deaths and restarts that wait for one frame go as the model says" (seed: u32) {
  var rng = random.new(seed), scenario = expiring(Int(seed))
  log = simulate(scenario).log
  if log.is_empty() { return }
  index = rng.below(log.size)
  Transmission { start, end, .. } = log[index]
  for _ in 0..2 + rng.below(6) {
    address = Address(rng.below(min(2, scenario.members.size)))
    at = [start + 1, start + 2, end - 1, end][rng.below(4)]
    scenario.faults.push(match rng.below(5) {
      0 => :death_after(address, index + 1)
      1 | 2 => :death_at(address, at)
      else => :restart(address, at)
    })
  }

  compare(scenario)
}

test "expiries go as the model says" (seed: u32) { compare(expiring(Int(seed))) }

test "expiries go as the model says, in the first 500 scenarios" {
  set_time_limit(120s)
  for seed in 0..500 { compare(expiring(seed)) }
}

// On a coarse grid, sends, deadlines and deaths often fall just as a frame, a reaction or a hold
// ends.
test "ties go as the model says" (seed: u32) {
  var scenario = match each(0..3) {
    0 => generated(Int(seed))
    1 => restarting(Int(seed))
    else => expiring(Int(seed))
  }

  for edit member in scenario.members { member.reaction -= member.reaction % 320 }
  for edit send in scenario.traffic {
    send.at -= send.at % 320
    send.payload = "12345678"
    if send.expires_after is some(lifetime) { send.expires_after = lifetime.round_up(320) }
  }

  for edit fault in scenario.faults {
    if fault is :death_at(address, at) { fault = :death_at(address, at - at % 320) }
    if fault is :restart(address, at) { fault = :restart(address, at - at % 320) }
  }

  compare(scenario)
}
