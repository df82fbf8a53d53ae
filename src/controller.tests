const lower = Command { id: CommandId { priority: 3, sender: 7, sequence: 0 }, payload: "lower" }
const stop = Command { id: CommandId { priority: 0, sender: 8, sequence: 0 }, payload: "stop" }

// It holds a command for 3 * (100 + 640) = 2220 microseconds of quiet time.
fn controller() -> Controller {
  Controller(1, reaction: 100, tuning: Tuning { fault_limit: 2, slowest_reaction: 100 })
}

fn Controller.payloads(self) -> List<Text> {
  @delivered.map(delivery => delivery.arrival.command.payload)
}

test "a command is held until its confirmation arrives" {
  var section = controller()
  section.observe(:received(:command(lower)), 520)
  expect section.delivered.is_empty()

  section.observe(:received(:confirmation(lower.id)), 840)
  expect section.delivered == [Delivery { arrival: Arrival { command: lower, at: 520 }, at: 840 }]
}

test "a confirmed command waits for an earlier one" {
  var section = controller()
  section.observe(:received(:command(lower)), 520)
  section.observe(:received(:command(stop)), 1000)
  section.observe(:received(:confirmation(stop.id)), 1320)
  expect section.delivered.is_empty()

  section.observe(:received(:confirmation(lower.id)), 1640)
  expect section.payloads() == ["lower", "stop"]
}

test "a duplicate moves to the back, and is delivered once" {
  var section = controller()
  section.observe(:received(:command(lower)), 600)
  section.observe(:received(:command(stop)), 1080)
  section.observe(:received(:confirmation(stop.id)), 1400)
  section.observe(:received(:command(lower)), 1920)
  expect section.payloads() == ["stop"]

  section.observe(:received(:confirmation(lower.id)), 2240)
  section.observe(:received(:confirmation(lower.id)), 2560)
  expect section.payloads() == ["stop", "lower"]
}

test "a sender retries its command, and then its confirmation, until each goes through" {
  var cab = controller()
  id = cab.issue(3, "lower")
  frame = Frame.command(Command { id, payload: "lower" })
  cab.observe(:spoiled(frame), 600)
  expect cab.offer(600) == frame

  cab.observe(:sent(frame), 1120)
  expect cab.offer(1219) is none
  expect cab.offer(1220) == :confirmation(id)

  cab.observe(:spoiled(:confirmation(id)), 1620)
  expect cab.offer(1620) == :confirmation(id) and cab.delivered.is_empty()

  cab.observe(:sent(:confirmation(id)), 1940)
  expect cab.offer(1940) is none and cab.payloads() == ["lower"]
}

test "a sender offers its most urgent command, and the oldest of those" {
  var cab = controller()
  _ = cab.issue(5, "slow")
  first = cab.issue(2, "first")
  _ = cab.issue(2, "second")
  expect cab.offer(0) == :command(Command { id: first, payload: "first" })
}

test "a receiver repeats a confirmation once" {
  var section = controller()
  section.observe(:received(:command(lower)), 520)
  section.observe(:received(:confirmation(lower.id)), 840)
  expect section.alarm(840) == 940
  expect section.offer(940) == :confirmation(lower.id)

  section.observe(:sent(:confirmation(lower.id)), 1260)
  section.observe(:received(:confirmation(lower.id)), 1580)
  expect section.offer(9000) is none and section.alarm(1580) is none
}

test "a receiver drops its repeat when it has heard more copies than the fault limit" {
  var section = controller()
  section.observe(:received(:command(lower)), 520)
  section.observe(:received(:confirmation(lower.id)), 840)
  section.observe(:received(:confirmation(lower.id)), 1160)
  expect section.offer(1160) == :confirmation(lower.id)

  section.observe(:received(:confirmation(lower.id)), 1480)
  expect section.offer(1480) is none
}

test "an unconfirmed command is discarded on time, which frees those behind it" {
  var section = controller()
  section.observe(:received(:command(lower)), 520)
  section.observe(:received(:command(stop)), 1000)
  section.observe(:received(:confirmation(stop.id)), 1320)
  section.observe(:sent(:confirmation(stop.id)), 1640)
  section.observe(:error, 2040)

  // So far, only the 480 microseconds of the second command have counted.
  expect section.alarm(2040) == 2040 + 2220 - 480
  section.observe(:silence(1739), 3779)
  expect section.discarded.is_empty() and section.delivered.is_empty()

  section.observe(:silence(1), 3780)
  expect section.discarded == [Discard { id: lower.id, at: 3780 }]
  expect section.payloads() == ["stop"]
}

test "a command whose copy was discarded is still delivered if it's retransmitted" {
  var section = controller()
  section.observe(:received(:command(lower)), 600)
  section.observe(:silence(2220), 2820)
  section.observe(:received(:command(lower)), 3340)
  section.observe(:received(:confirmation(lower.id)), 3660)
  expect section.discarded.size == 1 and section.payloads() == ["lower"]
}

test "a restart keeps the deliveries and the sequence number, and nothing else" {
  var section = controller()
  first = section.issue(3, "raise")
  section.observe(:received(:command(lower)), 520)
  section.observe(:received(:confirmation(lower.id)), 840)
  section.observe(:received(:command(stop)), 1320)
  section.forget()
  expect section.offer(9000) is none and section.alarm(1320) is none

  section.observe(:received(:confirmation(stop.id)), 9320)
  expect section.payloads() == ["lower"] and section.discarded.is_empty()
  expect section.issue(3, "raise") != first
}

test "a command that's withdrawn from the queue isn't sent, or retried" {
  var cab = controller()
  id = cab.issue(2, "speed=8")
  next = cab.issue(2, "speed=9")
  if each(false, true) {
    cab.observe(:spoiled(:command(Command { id, payload: "speed=8" })), 680)
  }

  expect cab.withdraw(id)
  expect cab.offer(680) == :command(Command { id: next, payload: "speed=9" })
}

// Returns a sender whose command has just gone through, at 520.
fn sender_of_lower() -> (Controller, CommandId) {
  var cab = controller()
  id = cab.issue(3, "lower")
  cab.observe(:sent(:command(Command { id, payload: "lower" })), 520)
  (cab, id)
}

test "a command that's withdrawn after it went through isn't confirmed, and is discarded on time" {
  (sender, id) = sender_of_lower()
  var cab = sender
  cab.observe(:spoiled(:confirmation(stop.id)), 920)
  expect cab.withdraw(id)
  expect cab.offer(920) is none and cab.alarm(920) == 920 + 2220

  cab.observe(:silence(2220), 3140)
  expect cab.discarded == [Discard { id, at: 3140 }] and cab.delivered.is_empty()
}

test "a command can't be withdrawn once its confirmation has been on the bus, even with an error" {
  (sender, id) = sender_of_lower()
  var cab = sender
  cab.observe(:spoiled(:confirmation(id)), 1020)
  expect not cab.withdraw(id) and cab.offer(1020) == :confirmation(id)

  cab.observe(:sent(:confirmation(id)), 1340)
  expect not cab.withdraw(id) and cab.payloads() == ["lower"]
}

test "a repeat can't be withdrawn" {
  var section = controller()
  section.observe(:received(:command(lower)), 520)
  section.observe(:received(:confirmation(lower.id)), 840)
  expect not section.withdraw(lower.id) and section.offer(940) == :confirmation(lower.id)
}
