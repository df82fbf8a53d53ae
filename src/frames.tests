fn command(priority: Priority, sender: Address, sequence: Size, payload: Payload = "go") -> Frame {
  :command(Command { id: CommandId { priority, sender, sequence }, payload })
}

fn join(joiner: Address) -> Frame { :join(joiner, Summary { count: 0, fingerprint: 0 }) }

// Returns all that arbitration looks at, apart from the kind of frame.
fn Frame.id(self) -> CommandId {
  match self {
    :command(command) => command.id
    :confirmation(id) => id
    :join(joiner, _) | :answer(joiner, _) => CommandId { priority: 0, sender: joiner, sequence: 0 }
  }
}

test "priority decides first, then the sender, then the command's age" {
  expect command(0, 9, 9).outranks(command(1, 0, 0))
  expect command(3, 1, 9).outranks(command(3, 2, 0))
  expect command(3, 1, 4).outranks(command(3, 1, 5))
}

test "the least urgent confirmation beats the most urgent command" {
  expect Frame.confirmation(command(7, 255, 9).id()).outranks(command(0, 0, 0))
}

test "commands beat joins, which beat answers, and then the first-declared joiner wins" {
  in_order: List<Frame> = [
    command(7, 255, 9),
    join(0),
    join(255),
    :answer(0, :refuse),
    :answer(1, :welcome),
  ]
  (i, j) = (each(0..5), each(0..5))
  expect in_order[i].outranks(in_order[j]) == (i < j)
}

test "of two frames with different identifiers, exactly one wins" (a: Frame, b: Frame) {
  expect not a.outranks(a)
  if a.id() != b.id() { expect a.outranks(b) != b.outranks(a) }
}

test "a frame takes 80 bits, and 10 more for each byte" {
  expect Frame.confirmation(command(0, 0, 0).id()).duration() == 320
  expect command(0, 0, 0, "x").duration() == 360
  expect command(0, 0, 0, "12345678").duration() == 640
  expect each(join(0), :answer(0, :welcome)).duration() == 640
}
