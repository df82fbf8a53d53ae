fn command(priority: Priority, sender: Address, sequence: Size, payload: Payload = "go") -> Frame {
  :command(Command { id: CommandId { priority, sender, sequence }, payload })
}

test "priority decides first, then the sender, then the command's age" {
  expect command(0, 9, 9).outranks(command(1, 0, 0))
  expect command(3, 1, 9).outranks(command(3, 2, 0))
  expect command(3, 1, 4).outranks(command(3, 1, 5))
}

test "the least urgent confirmation beats the most urgent command" {
  expect Frame.confirmation(command(7, 255, 9).id()).outranks(command(0, 0, 0))
}

test "of two frames with different identifiers, exactly one wins" (a: Frame, b: Frame) {
  expect not a.outranks(a)
  if a.id() != b.id() { expect a.outranks(b) != b.outranks(a) }
}

test "a frame takes 80 bits, and 10 more for each byte" {
  expect Frame.confirmation(command(0, 0, 0).id()).duration() == 320
  expect command(0, 0, 0, "x").duration() == 360
  expect command(0, 0, 0, "12345678").duration() == 640
}
