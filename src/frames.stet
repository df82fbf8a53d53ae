// The frames that controllers exchange, their urgency, and how long each one occupies the bus. The
// sizes and the speed are those of ISOBUS: CAN frames with 29-bit identifiers, at 250 kbit/s.

// A time since the start of a run, or a length of time, in microseconds.
pub type Micros = Int where it >= 0

// Returns the earlier of two times, where none means never.
pub fn earlier(a: Micros?, b: Micros?) -> Micros? {
  claim (result is none) == (a is none and b is none)
  claim if a is some(time) { result is some(first) and first <= time }
  claim if b is some(time) { result is some(first) and first <= time }

  if a is some(first) and b is some(second) { min(first, second) } else { a else b }
}

pub type Address = u8

// 0 is the most urgent.
pub type Priority = u8 where it <= 7

pub type Payload = Text where 1 <= it.size <= 8

// Names a command. The lowest one wins arbitration, so the order of the fields matters.
pub data CommandId { priority: Priority, sender: Address, sequence: Size }

pub CommandId is Ordered

pub data Command { id: CommandId, payload: Payload }

// A command, and when its latest copy arrived.
pub data Arrival { command: Command, at: Micros }

// Stands for a list of commands. Only equal lists have the same one.
pub type Fingerprint = Size

// What a controller has delivered.
pub data Summary { count: Size, fingerprint: Fingerprint }

pub type Answer = refuse | replay(Arrival) | welcome

// A confirmation or an answer doesn't say who is sending it, so several controllers can send the
// same one at the same moment, and the bus carries it once.
pub type Frame =
  | command(Command)
  | confirmation(CommandId)
  | join(joiner: Address, Summary)
  | answer(joiner: Address, Answer)

const bit_time = 4

// These allow for the most stuff bits that a frame can need, and for the gap that follows it.
const header_bits = 80
const bits_per_byte = 10

pub const longest_frame = (header_bits + 8 * bits_per_byte) * bit_time

// What an error's flags and delimiter add to the frame that it hits.
pub const error_time = 20 * bit_time

pub fn Frame.duration(self) -> Micros {
  claim 0 < result <= longest_frame

  // At 250 kbit/s a bit takes 4 microseconds. A frame has 80 of them, and 10 for each byte.
  claim result
    == 4 * match self {
      :command(command) => 80 + 10 * command.payload.size
      :confirmation(_) => 80
      :join(_, _) | :answer(_, _) => 160
    }

  match self {
    :command(command) => (header_bits + command.payload.size * bits_per_byte) * bit_time
    :confirmation(_) => header_bits * bit_time
    :join(_, _) | :answer(_, _) => longest_frame
  }
}

// The lower priority number wins, then the controller that's declared first, then its older
// command.
pub spec fn is_more_urgent(a: CommandId, b: CommandId) -> Bool {
  if a.priority != b.priority { return a.priority < b.priority }
  if a.sender != b.sender { return a.sender < b.sender }
  a.sequence < b.sequence
}

// Every confirmation beats every command, so that no amount of traffic can hold one up. Catching up
// comes after both, and there every join beats every answer.
pub spec fn beats(a: Frame, b: Frame) -> Bool {
  match (a, b) {
    (:confirmation(first), :confirmation(second)) => is_more_urgent(first, second)
    (:command(first), :command(second)) => is_more_urgent(first.id, second.id)
    (:join(first, _), :join(second, _)) | (:answer(first, _), :answer(second, _)) => first < second
    (:confirmation(_), _) | (_, :answer(_, _)) | (:command(_), :join(_, _)) => true
    else => false
  }
}

pub fn Frame.outranks(self, other: Frame) -> Bool {
  claim result == beats(self, other)

  match (self, other) {
    (:confirmation(mine), :confirmation(theirs)) => mine < theirs
    (:command(mine), :command(theirs)) => mine.id < theirs.id
    (:join(mine, _), :join(theirs, _)) | (:answer(mine, _), :answer(theirs, _)) => mine < theirs
    else => rank_of_kind(self) < rank_of_kind(other)
  }
}

table rank_of_kind(frame: Frame) -> Int {
  :confirmation(_) => 0
  :command(_)      => 1
  :join(_, _)      => 2
  :answer(_, _)    => 3
}
