import ./simulation

const two_controllers = "controller cab\ncontroller left\n"

const every_kind_of_line = """
  # A planter
  limit 3
  controller cab
  controller left reacts 250us  # a slow one

  send cab lower priority 3 at 1.5ms
  send left ok priority 7 at 0s every 1s times 2
  send cab rate=32 priority 5 at 1s expires after 1us
  send cab speed=9 priority 2 at 0s every 20ms times 2 expires after 30ms
  error frame 2 left
  error frame 3
  die cab after frame 2
  die left at 1m
  restart left at 2m
  """

test "every kind of line is read" {
  expect parse(every_kind_of_line) == Scenario {
    members: [Member { name: "cab" }, Member { name: "left", reaction: 250 }],
    fault_limit: 3,
    traffic: [
      Send { at: 1500, sender: 0, priority: 3, payload: "lower" },
      Send { at: 0, sender: 1, priority: 7, payload: "ok" },
      Send { at: 1_000_000, sender: 1, priority: 7, payload: "ok" },
      Send { at: 1_000_000, sender: 0, priority: 5, payload: "rate=32", expires_after: 1 },
      Send { at: 0, sender: 0, priority: 2, payload: "speed=9", expires_after: 30_000 },
      Send { at: 20_000, sender: 0, priority: 2, payload: "speed=9", expires_after: 30_000 },
    ],
    faults: [
      :error(2, LateError { rejected_by: [1] }),
      :error(3, LateError { rejected_by: [] }),
      :death_after(0, 2),
      :death_at(1, 60_000_000),
      :restart(1, 120_000_000),
    ],
  }
}

test "the fault limit is 2 unless it's given" { expect parse("").fault_limit == 2 }

test "a file from Windows is read" {
  expect parse("\u{feff}controller cab\r\n\tcontroller left\r\n") == parse(two_controllers)
}

test "a fault's line reads back" {
  scenario = parse(every_kind_of_line)
  lines = scenario.faults.map(fault => fault_line(fault, scenario.members))
  expect parse(two_controllers + lines.join("\n")).faults == scenario.faults
}

fn refusal(line: Str) -> Text {
  _ = parse(two_controllers + line) catch e { return "{e.line_number}: {e.message}" }
  "accepted"
}

test "a mistake is reported with its line" {
  expect refusal("plant")
    == "3: expected a line that starts with limit, controller, send, error, die or restart"
  expect refusal("error 2 left") == "3: expected error frame NUMBER [NAME ...]"
  expect refusal("restart left after frame 2") == "3: expected restart NAME at TIME"
  expect refusal("limit 1\nlimit 1") == "4: the limit is already set"
  expect refusal("controller cab") == "3: there's already a controller named cab"
  expect refusal("controller a\u{1b}b") == "3: the line has a control character"
  expect refusal("die right at 0s") == `3: expected a controller that's declared above, not "right"`
  expect refusal("die cab at soon") == `3: expected a time such as 1.5ms, not "soon"`
}

test "each number's range is checked" {
  expect refusal("limit 256") == `3: expected a limit from 0 to 255, not "256"`
  expect refusal("controller a reacts 1001ms")
    == `3: expected a reaction of at most 1s, not "1001ms"`
  expect refusal("error frame 0") == `3: expected a frame's number, counting from 1, not "0"`
  expect refusal("die cab at -1s") == `3: expected a time from 0s to 100 years, not "-1s"`
  expect refusal("die cab at 101y") == `3: expected a time from 0s to 100 years, not "101y"`
  expect refusal("send cab go priority 8 at 0s") == `3: expected a priority from 0 to 7, not "8"`
  expect refusal("send cab 123456789 priority 0 at 0s")
    == `3: expected a command of at most 8 bytes, not "123456789"`
  expect refusal("send cab go priority 0 at 0s every 1s times 0")
    == `3: expected a count from 1 to 1000000, not "0"`
  expect refusal("send cab go priority 0 at 0s every 100y times 1000000")
    == "3: the series goes on for over 100 years"
}

test "a command expires after a time from 1us to 100 years" {
  start = "send cab go priority 0 at 100y {each("", "every 0s times 2 ")}expires after"
  expect refusal("{start} {each("1us", "100y")}") == "accepted"
  expect refusal("{start} soon") == `3: expected a time such as 1.5ms, not "soon"`

  word = each("0ms", "0.9us", "-1s", "3153600000000001us", "101y")
  expect refusal("{start} {word}") == "3: expected a time from 1us to 100 years, not \"{word}\""
}

test "only a send line can expire, and only by its last three words" {
  form = "3: expected send NAME COMMAND priority 0-7 at TIME [every TIME times COUNT]"
  ending = each(
    "expires",
    "expires after",
    "expires 1s",
    "expires after 1s every 1s times 2",
    "expires after 1s expires after 1s",
  )
  expect refusal("send cab go priority 0 at 0s {ending}") == "{form} [expires after TIME]"
  expect refusal("send cab go") == form
  expect refusal("restart cab at 0s expires after 1s") == "3: expected restart NAME at TIME"
  expect refusal("controller expires\nsend expires after priority 0 at 0s") == "accepted"
}

test "a bus takes 256 controllers and no more" {
  more = List.filled_by(255, index => "controller c{index}")
  expect refusal(more[..254].join("\n")) == "accepted"
  expect refusal(more.join("\n")) == "257: a bus has addresses for only 256 controllers"
}

test "a damaged file is refused, or else it can be played" (position: u16, new_byte: u8?) {
  var bytes = copy every_kind_of_line.bytes
  index = Int(position) % bytes.size
  if new_byte is some(byte) { bytes[index] = byte } else { bytes.truncate(index) }
  scenario = parse(bytes.utf8_lossy()) catch _ { return }
  expect simulation.simulate(scenario).issued.size == scenario.traffic.size
}
