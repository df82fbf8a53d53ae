// The frames that controllers exchange, their urgency, and how long each one occupies the bus. The
// sizes and the speed are those of ISOBUS: CAN frames with 29-bit identifiers, at 250 kbit/s.

// A time since the start of a run, or a length of time, in microseconds.
pub type Micros = Int where it >= 0

// Returns the earlier of two times, where none means never.
pub fn earlier(a: Micros?, b: Micros?) -> Micros? {
  claim (result is none) == (a is none and b is none)
  claim if a is some(time) { result is some(first) and first <= time }
  claim if b is some(time) { result is some(first) and first <= time }

  if a is some(first) and b is some(second) { min(first, second) } else { a else b }
}

pub type Address = u8

// 0 is the most urgent.
pub type Priority = u8 where it <= 7

pub type Payload = Text where 1 <= it.size <= 8

// Names a command. The lowest one wins arbitration, so the order of the fields matters.
pub data CommandId { priority: Priority, sender: Address, sequence: Size }

pub CommandId is Ordered

pub data Command { id: CommandId, payload: Payload }

// Stands for a list of commands. Only equal lists have the same one.
pub type Fingerprint = Size

// A confirmation doesn't say who is sending it, so several controllers can send the same one at
// the same moment, and the bus carries it once.
pub type Frame = command(Command) | confirmation(CommandId)

const bit_time = 4

// These allow for the most stuff bits that a frame can need, and for the gap that follows it.
const header_bits = 80
const bits_per_byte = 10

pub const longest_frame = (header_bits + 8 * bits_per_byte) * bit_time

// What an error's flags and delimiter add to the frame that it hits.
pub const error_time = 20 * bit_time

pub fn Frame.id(self) -> CommandId {
  match self {
    :command(command) => command.id
    :confirmation(id) => id
  }
}

pub fn Frame.duration(self) -> Micros {
  claim 0 < result <= longest_frame

  // At 250 kbit/s a bit takes 4 microseconds. A frame has 80 of them, and 10 for each byte.
  claim result == 4 * if self is :command(command) { 80 + 10 * command.payload.size } else { 80 }

  match self {
    :command(command) => (header_bits + command.payload.size * bits_per_byte) * bit_time
    :confirmation(_) => header_bits * bit_time
  }
}

// The lower priority number wins, then the controller that's declared first, then its older
// command.
pub spec fn is_more_urgent(a: CommandId, b: CommandId) -> Bool {
  if a.priority != b.priority { return a.priority < b.priority }
  if a.sender != b.sender { return a.sender < b.sender }
  a.sequence < b.sequence
}

// Every confirmation beats every command, so that no amount of traffic can hold one up.
pub spec fn beats(a: Frame, b: Frame) -> Bool {
  match (a, b) {
    (:confirmation(_), :command(_)) => true
    (:command(_), :confirmation(_)) => false
    (:confirmation(first), :confirmation(second)) => is_more_urgent(first, second)
    (:command(first), :command(second)) => is_more_urgent(first.id, second.id)
  }
}

pub fn Frame.outranks(self, other: Frame) -> Bool {
  claim result == beats(self, other)

  match (self, other) {
    (:confirmation(_), :command(_)) => true
    (:command(_), :confirmation(_)) => false
    else => @id() < other.id()
  }
}
