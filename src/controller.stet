// The rules that each controller follows. A controller knows only what it observes on the bus.
//
// A sender retransmits a command until it goes through without an error. Every working controller
// has it then, so the sender confirms it. A receiver holds commands in the order of their latest
// copies, and delivers them from the front as they're confirmed. The last copy of a confirmed
// command is one that everybody got, so that order is the same everywhere.
//
// A sender may die when only some have its confirmation, so whoever hears one repeats it. It may
// also die before anyone has, so a command is discarded once no confirmation can be on its way.
import sorted { SortedMap }
import ./frames { Address, Command, CommandId, Frame, Micros, Payload, Priority, longest_frame }

// How long a controller takes to get a confirmation ready to send, in microseconds.
pub type Reaction = Int where 0 <= it <= 1_000_000

// How many errors may hit the confirmations of any one command.
pub type FaultLimit = u8

// What all the controllers on a bus are configured with.
pub data Tuning { fault_limit: FaultLimit, slowest_reaction: Reaction }

// The most quiet time that can pass before a controller gets its turn to confirm a command. It has
// to react, and a command may have taken the bus just before it was ready.
pub fn Tuning.relay_time(self) -> Micros { @slowest_reaction + longest_frame }

// How much quiet time a command is held for. Its sender gets one turn, and each error can pass the
// job on to one more controller.
pub fn Tuning.hold_time(self) -> Micros { (Int(@fault_limit) + 1) * @relay_time() }

// What a controller can tell about a stretch of the bus's time.
pub type Observation =
  | silence(Micros)
  | received(Frame)  // It accepted the frame, and can't tell whether the others did.
  | sent(Frame)      // Its own frame went through, so every working controller accepted it.
  | error            // It rejected a frame, or its own frame was hit by an error.

// A command, and when its latest copy arrived.
pub data Arrival { command: Command, at: Micros }

pub data Delivery { arrival: Arrival, at: Micros }

pub data Discard { id: CommandId, at: Micros }

// `expires_at` is in quiet time.
data Held { arrival: Arrival, expires_at: Micros, is_confirmed: Bool = false }

// A confirmation that this controller has yet to get through.
data Owed { ready_at: Micros, copies_heard: Size = 0 }

pub type Controller {
  pub readonly address: Address,
  pub readonly reaction: Reaction,
  pub readonly tuning: Tuning,
  pub readonly delivered: List<Delivery> = [],
  pub readonly discarded: List<Discard> = [],

  // A clock that runs only while the bus is idle or carries a command. It stops for errors and
  // confirmations, since those can keep a confirmation waiting for much longer than one frame.
  quiet_time: Micros = 0,
  next_sequence: Size = 0,
  outbox: SortedMap<CommandId, Payload> = SortedMap.new(),
  held: Map<CommandId, Held> = Map(),
  owed: Map<CommandId, Owed> = Map(),
}

pub fn Controller.new(address: Address, reaction: Reaction, tuning: Tuning) -> Controller {
  Controller { address, reaction, tuning }
}

// Queues a command for every controller, including this one.
pub fn Controller.issue(edit self, priority: Priority, payload: Payload) -> CommandId {
  id = CommandId { priority, sender: @address, sequence: @next_sequence }
  @next_sequence += 1
  _ = @outbox.put(id, payload)
  id
}

// Returns the frame that this controller enters in an arbitration that starts now.
pub fn Controller.offer(self, now: Micros) -> Frame? {
  if @ready_confirmation(now) is some(id) { return :confirmation(id) }
  next = try @outbox.first()
  :command(Command { id: next.key, payload: next.value })
}

fn Controller.ready_confirmation(self, now: Micros) -> CommandId? {
  var best: CommandId? = none
  for id, owed in @owed {
    if owed.ready_at <= now and (best is not some(other) or id < other) { best = id }
  }

  best
}

// Returns when this controller will next have something to do if the bus stays idle.
pub fn Controller.alarm(self, now: Micros) -> Micros? {
  var alarm: Micros? = none
  if @front() is some(held) { alarm = now + held.expires_at - @quiet_time }
  for _, owed in @owed { alarm = frames.earlier(alarm, owed.ready_at) }
  alarm
}

// Takes in a stretch of the bus's time that ends now.
pub fn Controller.observe(edit self, observation: Observation, now: Micros) {
  @quiet_time += observation.quiet_time()
  match observation {
    :silence(_) | :error => {}
    :received(:command(command)) => @hold(command, now)
    :received(:confirmation(id)) => {
      if @confirm(id) and not @owed.has(id) { @owe(id, now) }
      @count_copy(id)
    }
    :sent(:command(command)) => {
      @hold(command, now)
      _ = @outbox.remove(command.id)
      @owe(command.id, now)
    }
    :sent(:confirmation(id)) => {
      _ = @confirm(id)
      @owed.swap_remove(id)
    }
  }

  @release(now)
}

fn Observation.quiet_time(self) -> Micros {
  match self {
    :silence(length) => length
    :received(frame) | :sent(frame) => if frame is :command(_) { frame.duration() } else { 0 }
    :error => 0
  }
}

// A duplicate replaces the earlier copy, and so moves to the back of the queue.
fn Controller.hold(edit self, command: Command, now: Micros) {
  expires_at = @quiet_time + @tuning.hold_time()
  @held[command.id] = Held { arrival: Arrival { command, at: now }, expires_at }
}

// Returns whether the command was waiting for this.
fn Controller.confirm(edit self, id: CommandId) -> Bool {
  edit held = @held.get(id) else return false
  not replace(edit held.is_confirmed, true)
}

fn Controller.owe(edit self, id: CommandId, now: Micros) {
  @owed[id] = Owed { ready_at: now + @reaction }
}

// Of more copies than the fault limit, one must have reached everybody, so a repeat isn't needed.
fn Controller.count_copy(edit self, id: CommandId) {
  edit owed = @owed.get(id) else return
  owed.copies_heard += 1
  if owed.copies_heard > @tuning.fault_limit { @owed.swap_remove(id) }
}

// Delivers or discards from the front of the queue, as far as the first command that has to wait.
fn Controller.release(edit self, now: Micros) {
  while @front() is some(held) {
    id = held.arrival.command.id
    if held.is_confirmed {
      @delivered.push(Delivery { arrival: held.arrival, at: now })
    } else if held.expires_at <= @quiet_time {
      @discarded.push(Discard { id, at: now })
    } else {
      return
    }

    @held.swap_remove(id)
  }
}

fn Controller.front(self) -> Held? {
  var front: Held? = none
  for _, held in @held {
    if front is not some(other) or held.arrival.at < other.arrival.at { front = held }
  }

  front
}
