// The rules that each controller follows. A controller knows only what it observes on the bus.
//
// A sender retransmits a command until it goes through without an error. Every working controller
// has it then, so the sender confirms it. A receiver holds commands in the order of their latest
// copies, and delivers them from the front as they're confirmed. The last copy of a confirmed
// command is one that everybody got, so that order is the same everywhere.
import sorted { SortedMap }
import ./frames { Address, Command, CommandId, Frame, Micros, Payload, Priority }

// How long a controller takes to get a confirmation ready to send, in microseconds.
pub type Reaction = Int where 0 <= it <= 1_000_000

// What a controller can tell about a stretch of the bus's time.
pub type Observation =
  | silence(Micros)
  | received(Frame)  // It accepted the frame, and can't tell whether the others did.
  | sent(Frame)      // Its own frame went through, so every working controller accepted it.
  | error            // It rejected a frame, or its own frame was hit by an error.

// A command, and when its latest copy arrived.
pub data Arrival { command: Command, at: Micros }

pub data Delivery { arrival: Arrival, at: Micros }

data Held { arrival: Arrival, is_confirmed: Bool }

// A confirmation that this controller has yet to get through.
data Owed { ready_at: Micros }

pub type Controller {
  pub readonly address: Address,
  pub readonly reaction: Reaction,
  pub readonly delivered: List<Delivery> = [],
  next_sequence: Size = 0,
  outbox: SortedMap<CommandId, Payload> = SortedMap.new(),
  held: Map<CommandId, Held> = Map(),
  owed: Map<CommandId, Owed> = Map(),
}

pub fn Controller.new(address: Address, reaction: Reaction) -> Controller {
  Controller { address, reaction }
}

// Queues a command for every controller, including this one.
pub fn Controller.issue(edit self, priority: Priority, payload: Payload) -> CommandId {
  id = CommandId { priority, sender: @address, sequence: @next_sequence }
  @next_sequence += 1
  _ = @outbox.put(id, payload)
  id
}

// Returns the frame that this controller enters in an arbitration that starts now.
pub fn Controller.offer(self, now: Micros) -> Frame? {
  if @ready_confirmation(now) is some(id) { return :confirmation(id) }
  next = try @outbox.first()
  :command(Command { id: next.key, payload: next.value })
}

fn Controller.ready_confirmation(self, now: Micros) -> CommandId? {
  var best: CommandId? = none
  for id, owed in @owed {
    if owed.ready_at <= now and (best is not some(other) or id < other) { best = id }
  }

  best
}

// Takes in a stretch of the bus's time that ends now.
pub fn Controller.observe(edit self, observation: Observation, now: Micros) {
  match observation {
    :silence(_) | :error => {}
    :received(:command(command)) => @hold(command, now)
    :received(:confirmation(id)) => @confirm(id)
    :sent(:command(command)) => {
      @hold(command, now)
      _ = @outbox.remove(command.id)
      @owed[command.id] = Owed { ready_at: now + @reaction }
    }
    :sent(:confirmation(id)) => {
      @confirm(id)
      @owed.swap_remove(id)
    }
  }

  @release(now)
}

// A duplicate replaces the earlier copy, and so moves to the back of the queue.
fn Controller.hold(edit self, command: Command, now: Micros) {
  @held[command.id] = Held { arrival: Arrival { command, at: now }, is_confirmed: false }
}

fn Controller.confirm(edit self, id: CommandId) {
  if edit @held.get(id) is some(held) { held.is_confirmed = true }
}

// Delivers from the front of the queue, as far as the first command that has to wait.
fn Controller.release(edit self, now: Micros) {
  while @front() is some(held) and held.is_confirmed {
    @delivered.push(Delivery { arrival: held.arrival, at: now })
    @held.swap_remove(held.arrival.command.id)
  }
}

fn Controller.front(self) -> Held? {
  var front: Held? = none
  for _, held in @held {
    if front is not some(other) or held.arrival.at < other.arrival.at { front = held }
  }

  front
}
