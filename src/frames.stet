// The frames that controllers exchange, their urgency, and how long each one occupies the bus. The
// sizes and the speed are those of ISOBUS: CAN frames with 29-bit identifiers, at 250 kbit/s.

// A time since the start of a run, or a length of time, in microseconds.
pub type Micros = Int where it >= 0

// Returns the earlier of two times, where none means never.
pub fn earlier(a: Micros?, b: Micros?) -> Micros? {
  claim (result is none) == (a is none and b is none)
  claim if a is some(time) { result is some(first) and first <= time }
  claim if b is some(time) { result is some(first) and first <= time }

  if a is some(first) and b is some(second) { min(first, second) } else { a else b }
}

pub type Address = u8

// 0 is the most urgent.
pub type Priority = u8 where it <= 7

pub type Payload = Text where 1 <= it.size <= 8

// Names a command. The lowest one wins arbitration, so the order of the fields matters.
pub data CommandId { priority: Priority, sender: Address, sequence: Size }

pub CommandId is Ordered

pub data Command { id: CommandId, payload: Payload }

// A confirmation doesn't say who is sending it, so several controllers can send the same one at
// the same moment, and the bus carries it once.
pub type Frame = command(Command) | confirmation(CommandId)

const bit_time = 4

// These allow for the most stuff bits that a frame can need, and for the gap that follows it.
const header_bits = 80
const bits_per_byte = 10

pub const longest_frame = (header_bits + 8 * bits_per_byte) * bit_time

// What an error's flags and delimiter add to the frame that it hits.
pub const error_time = 20 * bit_time

pub fn Frame.id(self) -> CommandId {
  match self {
    :command(command) => command.id
    :confirmation(id) => id
  }
}

pub fn Frame.duration(self) -> Micros {
  claim 0 < result <= longest_frame

  match self {
    :command(command) => (header_bits + command.payload.size * bits_per_byte) * bit_time
    :confirmation(_) => header_bits * bit_time
  }
}

// Every confirmation beats every command, so that no amount of traffic can hold one up.
pub fn Frame.outranks(self, other: Frame) -> Bool {
  match (self, other) {
    (:confirmation(_), :command(_)) => true
    (:command(_), :confirmation(_)) => false
    else => @id() < other.id()
  }
}
