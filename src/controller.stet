// The rules that each controller follows. A controller knows only what it observes on the bus.
//
// A sender retransmits a command until it goes through without an error. Every working controller
// has it then, so the sender confirms it. A receiver holds commands in the order of their latest
// copies, and delivers them from the front as they're confirmed. The last copy of a confirmed
// command is one that everybody got, so that order is the same everywhere.
//
// A sender may die when only some have its confirmation, so whoever hears one repeats it. It may
// also die before anyone has, so a command is discarded once no confirmation can be on its way.
//
// A sender can withdraw a command until it first puts the confirmation on the bus. Nobody can have
// delivered it by then, and the others discard it just as if its sender had died. After that it's
// too late, even if an error hits that frame, since the sender can't tell who accepted it.
part proofs/controller

import sorted { SortedMap }
import ./frames {
  Address, Arrival, Command, CommandId, Frame, Micros, Payload, Priority, longest_frame,
}

// How long a controller takes to get a confirmation ready to send, in microseconds.
pub type Reaction = Int where 0 <= it <= 1_000_000

// How many errors may hit the confirmations of any one command.
pub type FaultLimit = u8

// What all the controllers on a bus are configured with.
pub data Tuning { fault_limit: FaultLimit, slowest_reaction: Reaction }

// The most quiet time that can pass before a controller gets its turn to confirm a command. It has
// to react, and a command may have taken the bus just before it was ready.
pub fn Tuning.relay_time(self) -> Micros { @slowest_reaction + longest_frame }

// How much quiet time a command is held for. Its sender gets one turn, and each error can pass the
// job on to one more controller.
pub fn Tuning.hold_time(self) -> Micros { (Int(@fault_limit) + 1) * @relay_time() }

// What a controller can tell about a stretch of the bus's time.
pub type Observation =
  | silence(Micros)
  | received(Frame)  // It accepted the frame, and can't tell whether the others did.
  | sent(Frame)      // Its own frame went through, so every working controller accepted it.
  | spoiled(Frame)   // An error hit its own frame, and it can't tell who accepted it.
  | error            // It rejected a frame.

pub data Delivery { arrival: Arrival, at: Micros }

pub data Discard { id: CommandId, at: Micros }

// A command that's still unconfirmed when its hold ends is discarded. That moment is in quiet time.
pub data Held { arrival: Arrival, hold_ends_at: Micros, is_confirmed: Bool = false }

// A confirmation that this controller has yet to get through. It's revocable if it's for the
// controller's own command, and has never been on the bus.
pub data Owed { ready_at: Micros, copies_heard: Size = 0, is_revocable: Bool }

pub type Controller {
  pub readonly address: Address,
  pub readonly reaction: Reaction,
  pub readonly tuning: Tuning,
  pub readonly delivered: List<Delivery> = [],
  pub readonly discarded: List<Discard> = [],
  pub readonly forgotten: List<CommandId> = [],           // What it held at each restart.
  pub readonly replayed: Map<CommandId, Micros> = Map(),  // The deliveries that came by a replay.

  // A clock that stops for errors and confirmations, since those can keep a confirmation waiting
  // for much longer than one frame.
  quiet_time: Micros = 0,
  pub readonly next_sequence: Size = 0,
  outbox: SortedMap<CommandId, Payload> = SortedMap.new(),
  held: Map<CommandId, Held> = Map(),
  owed: Map<CommandId, Owed> = Map(),

  // These keep `held` and `owed` in order of time, since either can have thousands of entries.
  by_arrival: SortedMap<Micros, CommandId> = SortedMap.new(),
  by_readiness: SortedMap<(Micros, CommandId), ()> = SortedMap.new(),
}
  claim @outbox.is_valid() and @by_arrival.is_valid() and @by_readiness.is_valid()
  claim every id, held in @held { @by_arrival.get(held.arrival.at) == id }
  claim every entry in @by_arrival.entries() { @held.get(entry.value)?.arrival.at == entry.key }
  claim every id, owed in @owed { @by_readiness.has((owed.ready_at, id)) }
  claim every entry in @by_readiness.entries() { @owed.get(entry.key.1)?.ready_at == entry.key.0 }
  claim every id, held in @held { held.arrival.command.id == id }

  // Commands are delivered in the order that they arrived, and none overtakes one that's held.
  claim every i in 0..@delivered.size {
    every j in i + 1..@delivered.size { @delivered[i].arrival.at < @delivered[j].arrival.at }
  }
  claim every delivery in @delivered {
    every _, held in @held { delivery.arrival.at < held.arrival.at }
  }
  claim every id, held in @held {
    every other_id, other in @held { id == other_id or held.arrival.at != other.arrival.at }
  }

  // Their holds end in that order too, so none waits for one in front for longer than its own hold.
  claim every _, held in @held { held.hold_ends_at <= @quiet_time + @tuning.hold_time() }
  claim every _, held in @held {
    every _, other in @held {
      held.arrival.at > other.arrival.at or held.hold_ends_at <= other.hold_ends_at
    }
  }

pub fn Controller.new(address: Address, reaction: Reaction, tuning: Tuning) -> Controller {
  claim result.address == address and result.reaction == reaction and result.tuning == tuning
  claim result.is_idle() and result.delivered.is_empty() and result.discarded.is_empty()

  Controller { address, reaction, tuning }
}

// Queues a command for every controller, including this one.
pub fn Controller.issue(edit self, priority: Priority, payload: Payload) -> CommandId {
  claim result == CommandId { priority, sender: @address, sequence: old @next_sequence }
  claim @next_sequence == old @next_sequence + 1
  claim every id: CommandId {
    @queued(id) == if id == result { payload } else { (old self).queued(id) }
  }

  claim identical(self, Controller { ..old self, outbox: @outbox, next_sequence: @next_sequence })

  id = @new_id(priority)
  _ = @outbox.put(id, payload)
  id
}

// Names a command without queuing it.
pub fn Controller.new_id(edit self, priority: Priority) -> CommandId {
  claim result == CommandId { priority, sender: @address, sequence: old @next_sequence }
  claim identical(self, Controller { ..old self, next_sequence: old @next_sequence + 1 })

  id = CommandId { priority, sender: @address, sequence: @next_sequence }
  @next_sequence += 1
  id
}

// Gives up on its own command, or returns false if it's too late for that. Any copy that it holds
// stays until it's discarded.
pub fn Controller.withdraw(edit self, id: CommandId) -> Bool {
  claim result == (old self).view(id).is_revocable()
  claim if result { withdraws(old self, self, id) } else { identical(self, old self) }

  is_revocable = @outbox.has(id) or @owed.get(id)?.is_revocable == true
  if not is_revocable { return false }
  _ = @outbox.remove(id)
  @drop_debt(id)
  true
}

// Drops all that a restart loses. The sequence number has to survive, or the others would mistake
// this controller's next command for an old one.
pub fn Controller.forget(edit self) {
  claim @is_idle() and keeps_settings(old self, self)
  claim @delivered == old @delivered and @discarded == old @discarded

  @forgotten.append(@held.keys())
  @outbox = SortedMap.new()
  @held = Map()
  @owed = Map()
  @by_arrival = SortedMap.new()
  @by_readiness = SortedMap.new()
}

// Delivers a command that it missed.
pub fn Controller.deliver_replay(edit self, arrival: Arrival, now: Micros) {
  proved require @is_idle() and @arrivals_are_before(arrival.at)
  claim takes_replay(old self, self, arrival, now)

  @delivered.push(Delivery { arrival, at: now })
  @replayed[arrival.command.id] = now
}

pub fn Controller.has_replay_by(self, id: CommandId, time: Micros) -> Bool {
  @replayed.get(id) is some(at) and at <= time
}

// It holds a command or owes a confirmation.
pub fn Controller.is_busy(self) -> Bool {
  claim result == any id: CommandId { @held.has(id) or @owed.has(id) }

  not (@held.is_empty() and @owed.is_empty())
}

// Returns the frame that this controller enters in an arbitration that starts now.
pub fn Controller.offer(self, now: Micros) -> Frame? {
  claim if result is some(frame) { @has_ready(frame, now) }
  claim every frame: Frame {
    if @has_ready(frame, now) { result is some(best) and not frames.beats(frame, best) }
  }

  if @ready_confirmation(now) is some(id) { return :confirmation(id) }
  next = try @outbox.first()
  :command(Command { id: next.key, payload: next.value })
}

fn Controller.ready_confirmation(self, now: Micros) -> CommandId? {
  claim if result is some(id) { @owed.get(id) is some(owed) and owed.ready_at <= now }
  claim every id, owed in @owed { owed.ready_at > now or (result is some(best) and best <= id) }

  var best: CommandId? = none
  for index, entry in @by_readiness.iter() {
    invariant _rest.entries() == @by_readiness.entries()[index..]
    invariant every seen in @by_readiness.entries()[..index] {
      best is some(other) and other <= seen.key.1
    }

    (ready_at, id) = entry.key
    if ready_at > now { break }
    if best is not some(other) or id < other { best = id }
  }

  best
}

// Returns when this controller will next have something to do if the bus stays idle.
pub fn Controller.alarm(self, now: Micros) -> Micros? {
  claim if result is none { @held.is_empty() }
  claim every _, owed in @owed { result is some(time) and time <= owed.ready_at }
  claim every id: CommandId {
    if @timer(id) is :running(_, left) { result is some(time) and time <= now + left }
  }

  claim if result is some(time) {
    any id: CommandId { @is_due_at(id, time, now) }
  }

  var alarm: Micros? = none
  if @front() is some(held) { alarm = now + held.hold_ends_at - @quiet_time }
  frames.earlier(alarm, @by_readiness.first()?.key.0)
}

// Takes in a stretch of the bus's time that ends now.
pub fn Controller.observe(edit self, observation: Observation, now: Micros) {
  proved require @arrivals_are_before(now)
  claim follows(old self, self, observation, now)
  claim keeps_time(old self, self, observation, now)
  claim records_discards(old self, self, observation, now)
  claim (old @delivered).is_prefix_of(@delivered)

  @react(observation, now)
  @release(now)
}

fn Controller.react(edit self, observation: Observation, now: Micros) {
  proved require @arrivals_are_before(now)
  claim keeps_settings(old self, self)
    and @delivered == old @delivered
    and @discarded == old @discarded
  claim every id: CommandId { @view(id) == (old self).reacted(id, observation, now) }
  claim timers_run(old self, self, observation, now)

  @quiet_time += observation.quiet_time()
  match observation {
    :spoiled(:confirmation(id)) => if edit @owed.get(id) is some(owed) { owed.is_revocable = false }
    :silence(_) | :spoiled(_) | :error => {}
    :received(:join(_, _) | :answer(_, _)) | :sent(:join(_, _) | :answer(_, _)) => {}
    :received(:command(command)) => @hold(command, now)
    :received(:confirmation(id)) => {
      if @confirm(id) and not @owed.has(id) { @owe(id, now, is_revocable: false) }
      @count_copy(id)
    }
    :sent(:command(command)) => {
      @hold(command, now)
      _ = @outbox.remove(command.id)
      @owe(command.id, now, is_revocable: true)
    }
    :sent(:confirmation(id)) => {
      _ = @confirm(id)
      @drop_debt(id)
    }
  }
}

pub fn Observation.quiet_time(self) -> Micros {
  match self {
    :silence(length) => length
    :received(frame) | :sent(frame) => if frame is :confirmation(_) { 0 } else { frame.duration() }
    :spoiled(_) | :error => 0
  }
}

// A duplicate replaces the earlier copy, and so moves to the back of the queue.
fn Controller.hold(edit self, command: Command, now: Micros) {
  proved require @arrivals_are_before(now)

  hold_ends_at = @quiet_time + @tuning.hold_time()
  held = Held { arrival: Arrival { command, at: now }, hold_ends_at }
  if @held.put(command.id, held) is some(earlier) { _ = @by_arrival.remove(earlier.arrival.at) }
  _ = @by_arrival.put(now, command.id)
}

// Returns whether the command was waiting for this.
fn Controller.confirm(edit self, id: CommandId) -> Bool {
  edit held = @held.get(id) else return false
  not replace(edit held.is_confirmed, true)
}

fn Controller.owe(edit self, id: CommandId, now: Micros, is_revocable: Bool) {
  @drop_debt(id)
  ready_at = now + @reaction
  @owed[id] = Owed { ready_at, is_revocable }
  _ = @by_readiness.put((ready_at, id), ())
}

fn Controller.drop_debt(edit self, id: CommandId) {
  if @owed.swap_remove(id) is some(owed) { _ = @by_readiness.remove((owed.ready_at, id)) }
}

// Of more copies than the fault limit, one must have reached everybody, so a repeat isn't needed.
fn Controller.count_copy(edit self, id: CommandId) {
  edit owed = @owed.get(id) else return
  owed.copies_heard += 1
  if owed.copies_heard > @tuning.fault_limit { @drop_debt(id) }
}

// Delivers or discards from the front of the queue, as far as the first command that has to wait.
fn Controller.release(edit self, now: Micros) {
  claim is_release(old self, self) and is_release_at(old self, self, now) and @has_nothing_overdue()
  claim is_release_recorded(old self, self, now) and (old @delivered).is_prefix_of(@delivered)

  while @front() is some(held) {
    invariant is_release(old self, self) and is_release_at(old self, self, now)
    invariant is_release_recorded(old self, self, now) and (old @delivered).is_prefix_of(@delivered)

    id = held.arrival.command.id
    if held.is_confirmed {
      @delivered.push(Delivery { arrival: held.arrival, at: now })
    } else if held.hold_ends_at <= @quiet_time {
      @discarded.push(Discard { id, at: now })
    } else {
      return
    }

    _ = @by_arrival.remove(held.arrival.at)
    @held.swap_remove(id)
  }
}

fn Controller.front(self) -> Held? {
  claim if result is some(first) { @held.get(first.arrival.command.id) == first }
  claim every _, held in @held {
    result is some(first) and first.arrival.at <= held.arrival.at
  }

  @held[(try @by_arrival.first()).value]
}
