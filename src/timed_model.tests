// Plays generated scenarios a second time, by README.md's account of the protocol and with none of
// the program's logic. The model has no alarms: an idle bus goes on a microsecond at a time. It has
// to give the same frames, deliveries, discards and deaths, at the same times.
import ./bus { LateError, Transmission }
import ./controller { Delivery, Discard }
import ./frames { Address, Arrival, Command, CommandId, Frame, Micros }
import ./model { generated }
import ./simulation { Scenario, simulate }

data Kept { arrival: Arrival, time_left: Int, is_confirmed: Bool = false }

data Promise { id: CommandId, ready_at: Int, copies_heard: Int = 0 }

data Node {
  reaction: Int,
  died_at: Micros? = none,
  issued: Size = 0,
  unsent: List<Command> = [],
  queue: List<Kept> = [],
  promises: List<Promise> = [],
  delivered: List<Delivery> = [],
  discarded: List<Discard> = [],
}

data World { scenario: Scenario, nodes: List<Node>, now: Micros = 0, log: List<Transmission> = [] }

fn rank(frame: Frame) -> (Int, Int, Int, Int) {
  match frame {
    :confirmation(id) => (0, id.priority, id.sender, id.sequence)
    :command(command) => (1, command.id.priority, command.id.sender, command.id.sequence)
    :join(_, _) | :answer(_, _) => panic("the model has no restarts")
  }
}

fn Node.ready(self, now: Int) -> List<Frame> {
  if @died_at is not none { return [] }
  due = @promises.filter(promise => promise.ready_at <= now)
  due.map(promise => Frame.confirmation(promise.id)) + @unsent.map(it => Frame.command(it))
}

fn Node.age(edit self, time: Int) {
  for edit held in @queue { held.time_left -= time }
}

fn Node.accept_command(edit self, arrival: Arrival, is_own: Bool, hold_time: Int) {
  id = arrival.command.id
  @queue.retain(held => held.arrival.command.id != id)
  @queue.push(Kept { arrival, time_left: hold_time })
  if is_own {
    @unsent.retain(command => command.id != id)
    @promises.push(Promise { id, ready_at: arrival.at + @reaction })
  }
}

fn Node.accept_confirmation(edit self, id: CommandId, is_own: Bool, now: Int, limit: Int) {
  for edit held in @queue {
    if held.arrival.command.id != id or held.is_confirmed { continue }
    held.is_confirmed = true
    if not @promises.any(promise => promise.id == id) {
      @promises.push(Promise { id, ready_at: now + @reaction })
    }
  }

  for edit promise in @promises {
    if promise.id == id { promise.copies_heard += 1 }
  }

  @promises.retain(promise => promise.id != id or not (is_own or promise.copies_heard == limit + 1))
}

fn Node.release(edit self, now: Micros) {
  while @queue.first() is some(front) and (front.is_confirmed or front.time_left <= 0) {
    if front.is_confirmed {
      @delivered.push(Delivery { arrival: front.arrival, at: now })
    } else {
      @discarded.push(Discard { id: front.arrival.command.id, at: now })
    }

    @queue.remove(0)
  }
}

// Plays what the scenario has for one microsecond, which is now or was during the last frame.
fn World.play_events(edit self, time: Int) {
  for send in @scenario.traffic {
    if send.at != time { continue }
    edit node = @nodes[send.sender]
    id = CommandId { priority: send.priority, sender: send.sender, sequence: node.issued }
    node.unsent.push(Command { id, payload: send.payload })
    node.issued += 1
  }

  for fault in @scenario.faults {
    if fault is :death_at(address, at) and at == time {
      @nodes[address].died_at = @nodes[address].died_at else @now
    }
  }
}

fn World.carry(edit self, frame: Frame) {
  number = @log.size + 1
  var error: LateError? = none
  for fault in @scenario.faults {
    if fault is :error(hit, late) and hit == number {
      error = LateError { rejected_by: (error?.rejected_by else []) + late.rejected_by }
    }
  }

  everybody = List.filled_by(@nodes.size, index => Address(index))
  senders = everybody.filter(address => @nodes[address].ready(@now).has(frame))
  length = 4 * if frame is :command(command) { 80 + 10 * command.payload.size } else { 80 }
  end = @now + length + if error is none { 0 } else { 4 * 20 }
  @log.push(Transmission { frame, start: @now, end, senders, error })
  @now = end

  limit = Int(@scenario.fault_limit)
  hold_time = (limit + 1) * ((@nodes.map(node => node.reaction).max() else 0) + 640)
  for address in everybody {
    edit node = @nodes[address]
    if node.died_at is not none { continue }
    is_own = senders.has(address)
    if error is not some(late) or not (is_own or late.rejected_by.has(address)) {
      match frame {
        :command(command) => {
          node.age(length)
          node.accept_command(Arrival { command, at: end }, is_own, hold_time)
        }
        :confirmation(id) => node.accept_confirmation(id, is_own, end, limit)
        :join(_, _) | :answer(_, _) => panic("the model has no restarts")
      }
    }

    node.release(end)
    if @scenario.faults.has(:death_after(address, number)) { node.died_at = end }
  }
}

fn World.stay_idle(edit self) {
  @now += 1
  for edit node in @nodes {
    if node.died_at is none {
      node.age(1)
      node.release(@now)
    }
  }
}

fn Node.is_done(self) -> Bool {
  @died_at is not none or (@unsent.is_empty() and @queue.is_empty() and @promises.is_empty())
}

fn Node.wants_bus(self, now: Int) -> Bool {
  @died_at is none and (not @unsent.is_empty() or @promises.any(it => it.ready_at <= now))
}

fn play(scenario: Scenario) -> World {
  deaths = scenario.faults.filter_map(fault => if fault is :death_at(_, at) { at } else { none })
  var times = Set.of(scenario.traffic.map(send => send.at) + deaths).keys().sorted().reversed()
  var world = World { scenario, nodes: scenario.members.map(it => Node { reaction: it.reaction }) }
  loop {
    while times.last() is some(time) and time <= world.now {
      world.play_events(time)
      _ = times.pop()
    }

    if times.is_empty() and world.nodes.all(node => node.is_done()) { return world }
    if world.nodes.any(node => node.wants_bus(world.now)) {
      ready = world.nodes.flat_map(node => node.ready(world.now))
      world.carry(ready.min_by(frame => rank(frame)) else panic("somebody wants the bus"))
    } else {
      world.stay_idle()
    }
  }
}

fn compare(scenario: Scenario) {
  run = simulate(scenario)
  world = play(scenario)
  expect run.log == world.log
  expect run.bus.now == world.now
  for address, station in run.bus.stations {
    expect station.lives.current.died_at == world.nodes[address].died_at
    expect station.controller.delivered == world.nodes[address].delivered
    expect station.controller.discarded == world.nodes[address].discarded
  }
}

test "everything happens when the model says" (seed: u32) { compare(generated(Int(seed))) }

// model.tests shows that these reach the hard cases.
test "everything happens when the model says, in the first 500 scenarios" {
  set_time_limit(120s)
  for seed in 0..500 { compare(generated(seed)) }
}

// On a coarse grid, sends and deaths often fall just as a frame, a reaction or a hold ends.
test "ties go as the model says" (seed: u32) {
  var scenario = generated(Int(seed))
  for edit member in scenario.members { member.reaction -= member.reaction % 320 }
  for edit send in scenario.traffic {
    send.at -= send.at % 320
    send.payload = "12345678"
  }

  for edit fault in scenario.faults {
    if fault is :death_at(address, at) { fault = :death_at(address, at - at % 320) }
  }

  compare(scenario)
}
