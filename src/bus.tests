const cab: Address = 0
const left: Address = 1
const right: Address = 2

fn planter(fault_limit: FaultLimit = 1) -> Bus { Bus([0, 0, 0], fault_limit) }

fn Bus.send(edit self, sender: Address, priority: Priority, payload: Payload) -> CommandId {
  @issue(sender, priority, payload, due: @now)
}

// Carries one frame, which goes through unless somebody is named.
fn Bus.carry(edit self, rejected_by: List<Address> = []) -> ignorable Transmission {
  error: LateError? = if rejected_by.is_empty() { none } else { LateError { rejected_by } }
  @transmit(error) else panic("nobody had a frame to send")
}

fn Bus.settle(edit self) {
  loop {
    if @transmit(none) is none and not @wait(none) { return }
  }
}

fn Bus.payloads(self, address: Address) -> List<Text> {
  @stations[address].controller.delivered.map(delivery => delivery.arrival.command.payload)
}

test "the most urgent command wins" {
  var bus = planter()
  _ = bus.send(cab, 5, "lower")
  _ = bus.send(right, 1, "stop")
  bus.settle()
  expect bus.payloads(each(cab, left, right)) == ["stop", "lower"]
}

test "repeats that are ready together share one frame" {
  var bus = planter()
  id = bus.send(cab, 3, "lower")
  expect bus.carry().senders == [cab]
  expect bus.carry().senders == [cab]
  expect bus.carry() == Transmission {
    frame: :confirmation(id),
    start: 840,
    end: 1160,
    senders: [left, right],
    error: none,
  }

  expect bus.arbitrate() is none and bus.alarm() is none
}

test "a command that overtakes a retransmission is delivered first by everybody" {
  var bus = planter()
  _ = bus.send(cab, 3, "lower")
  bus.carry(rejected_by: [right])
  _ = bus.send(right, 0, "stop")
  bus.settle()
  expect bus.payloads(each(cab, left, right)) == ["stop", "lower"]
}

test "a command whose sender dies before retrying is discarded" {
  var bus = planter()
  _ = bus.send(cab, 3, "lower")
  bus.carry(rejected_by: [right])
  bus.kill(cab)
  bus.settle()
  expect bus.payloads(each(left, right)) == []
  expect bus.stations[left].controller.discarded.size == 1
}

test "a dead sender's confirmation is repeated, as long as the fault limit covers the error" {
  fault_limit = each(0, 1)
  var bus = planter(FaultLimit(fault_limit))
  _ = bus.send(cab, 3, "lower")
  bus.carry()
  bus.carry(rejected_by: [right])
  bus.kill(cab)
  bus.settle()
  expect bus.is_within_limit() == (fault_limit == 1)
  expect bus.payloads(left) == ["lower"]
  expect bus.payloads(right) == if fault_limit == 1 { ["lower"] } else { [] }
}

test "a confirmation that's relayed as late as possible still arrives in time" {
  var bus = Bus([1000, 1000, 1000, 1000], 2)
  _ = bus.send(0, 3, "lower")
  bus.carry()
  for relay in 0..=2 {
    // The longest command takes the bus just before the confirmation is ready. An error keeps
    // it from being confirmed itself, though the last controller accepts it.
    bus.wait(bus.now + 999)
    _ = bus.send(Address(relay), 0, "12345678")
    bus.carry(rejected_by: [Address(relay)])
    if relay < 2 {
      bus.carry(rejected_by: if relay == 0 { [2, 3] } else { [3] })
      bus.kill(Address(relay))
    }
  }

  bus.settle()
  expect bus.is_within_limit()
  expect bus.payloads(each(2, 3)) == ["lower", "12345678"]
}
