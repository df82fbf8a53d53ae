// Reads the reports of generated runs back, and compares them with what the controllers did.
import ./model { expiring, generated, restarting }
import ./scenario_file
import ./simulation { simulate }

// Returns the words of each row of a table, without its title and its heading.
fn rows_of(paragraph: Str) -> List<List<Text>> {
  lines = paragraph.lines()
  lines[min(2, lines.size)..].map(line => line.words().map(word => copy word))
}

test "a report gives each working controller's own deliveries, and accounts for the rest" (
  seed: u32,
) {
  for round in 0..120 {
    number = Int(seed) * 120 + round
    scenario = if round < 100 { generated(number) } else { restarting(number) }
    run = simulate(scenario)
    var listed = Map<Text, List<Text>>(), missing = List<Text>()
    for paragraph in paragraphs(run, scenario.members, false) {
      if paragraph.starts_with("No working controller") {
        missing = rows_of(paragraph).map(row => row[0])
      } else if not paragraph.contains(" died at ") {
        for name in paragraph.cut_text(" delivered ").0.split_text(", ") {
          expect not listed.has(name)
          listed[name] = rows_of(paragraph).map(row => row[1])
        }
      }
    }

    // No two generated commands have the same payload.
    var delivered = Map<Text, List<Text>>()
    for address, station in run.bus.stations {
      if not station.is_working() { continue }
      delivered[scenario.members[address].name] =
        station.controller.delivered.map(delivery => delivery.arrival.command.payload)
    }

    expect listed == delivered
    payloads = scenario.traffic.map(send => send.payload)
    expect missing.sorted()
      == payloads.filter(payload => not delivered.any((_, list) => list.has(payload))).sorted()
  }
}

test "a report's title counts the rows that say expired, and those are the commands that did" (
  seed: u32,
) {
  scenario = expiring(Int(seed))
  run = simulate(scenario)
  expired = run.issued.filter(entry => run.bus.expired.has(entry.command.id))
  last = paragraphs(run, scenario.members, false).last() else panic("a report has a paragraph")
  expect rows_of(last).filter(row => row[3] == "expired").map(row => row[0])
    == expired.map(entry => entry.command.payload)
  expect last.cut_text(", of which ").1?.cut_text(" expired:").0.to_int()
    == if expired.is_empty() { none } else { expired.size }
}

// Only left sees "lower" confirmed, and only right sees "raise" confirmed.
const crossed = """
  limit 0
  controller cab
  controller headland
  controller left
  controller right
  send cab lower priority 3 at 0ms
  error frame 2 headland right
  die cab after frame 2
  send headland raise priority 3 at 5ms
  error frame 4 left
  die headland after frame 4

  """

fn report_on(text: Str) -> List<Text> {
  scenario = scenario_file.parse(text)
  paragraphs(simulate(scenario), scenario.members, false)
}

test "controllers that delivered as many commands, but other ones, are listed apart" {
  [left, right, ..] = report_on(crossed) else panic("there's only one paragraph")
  expect left.starts_with("left delivered 1 command:") and rows_of(left)[0][1] == "lower"
  expect right.starts_with("right delivered 1 command:") and rows_of(right)[0][1] == "raise"
}

test "a dead controller isn't said to share a command that it didn't deliver" {
  expect report_on(crossed + "die left at 2ms")
    .has("left died at 2.000 ms, having delivered lower\n")
}

test "each death has a paragraph, and only the last says what was delivered" {
  scenario = """
    controller cab
    controller left
    die left at 1ms
    die cab at 2ms
    restart cab at 3ms
    die cab at 5ms
    """
  expect report_on(scenario) == [
    "cab died at 2.000 ms, restarted at 3.000 ms, and didn't rejoin\n",
    "cab died at 5.000 ms, having delivered nothing\n",
    "left died at 1.000 ms, having delivered nothing\n",
  ]
}

test "a list that differs is refused, even if it's as long and ends the same way" {
  more = """
    send left go priority 3 at 10ms
    die left at 15ms
    restart left at 20ms
    restart left at 25ms
    """
  expect report_on(crossed + more).has(
    "left died at 15.000 ms, restarted at 20.000 ms, and was refused at 21.280 ms, "
      + "having delivered lower, go\n"
  )
}
