// What a run is given: its controllers, their traffic and the faults that strike them.
import ./bus { LateError }
import ./controller { FaultLimit, Reaction }
import ./frames { Address, Micros, Payload, Priority }

pub data Member { name: Text, reaction: Reaction = 0 }

// How long after falling due a command expires, in microseconds.
pub type Lifetime = Int where it >= 1

pub data Send {
  at: Micros,
  sender: Address,
  priority: Priority,
  payload: Payload,
  expires_after: Lifetime? = none,
}

// Frames are numbered in the order that the bus carries them, including those that an error hits.
pub type FrameNumber = Int where it >= 1

// Deaths and restarts wait for the frame that's on the bus to end. Then they come in the order of
// their own times, and a death wins a tie.
pub type Fault =
  | error(FrameNumber, LateError)
  | death_after(Address, FrameNumber)  // Its time is that frame's end.
  | death_at(Address, Micros)
  | restart(Address, Micros)

// How many faults of each kind may be added to a scenario.
pub data Budget { errors: Size, deaths: Size }

// A controller's address is its index in `members`.
pub data Scenario {
  members: List<Member>,
  fault_limit: FaultLimit,
  traffic: List<Send>,
  faults: List<Fault> = [],
}
