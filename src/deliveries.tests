// Reads the reports of generated runs back, and compares them with what the controllers did.
import random
import ./bus { LateError }
import ./frames { Address, CommandId }
import ./generators { expiring, generated, restarting }
import ./scenario { Scenario }
import ./scenario_file
import ./simulation { simulate }

// Returns the words of each row of a table, without its title and its heading.
fn rows_of(paragraph: Str) -> List<List<Text>> {
  lines = paragraph.lines()
  lines[min(2, lines.size)..].map(line => line.words().map(word => copy word))
}

test "a report gives each working controller's own deliveries, and accounts for the rest" (
  seed: u32,
) {
  for round in 0..120 {
    number = Int(seed) * 120 + round
    scenario = if round < 100 { generated(number) } else { restarting(number) }
    run = simulate(scenario)
    var listed = Map<Text, List<Text>>(), missing = List<Text>()
    for paragraph in paragraphs(run, scenario.members, false) {
      if paragraph.starts_with("No working controller") {
        missing = rows_of(paragraph).map(row => row[0])
      } else if not paragraph.contains(" died at ") {
        for name in paragraph.cut_text(" delivered ").0.split_text(", ") {
          expect not listed.has(name)
          listed[name] = rows_of(paragraph).map(row => row[1])
        }
      }
    }

    // No two generated commands have the same payload.
    var delivered = Map<Text, List<Text>>()
    for address, station in run.bus.stations {
      if not station.is_working() { continue }
      delivered[scenario.members[address].name] =
        station.controller.delivered.map(delivery => delivery.arrival.command.payload)
    }

    expect listed == delivered
    payloads = scenario.traffic.map(send => send.payload)
    expect missing.sorted()
      == payloads.filter(payload => not delivered.any((_, list) => list.has(payload))).sorted()
  }
}

test "a report's title counts the rows that say expired, and those are the commands that did" (
  seed: u32,
) {
  scenario = expiring(Int(seed))
  run = simulate(scenario)
  expired = run.issued.filter(entry => run.bus.expired.has(entry.command.id))
  last = paragraphs(run, scenario.members, false).last() else panic("a report has a paragraph")
  expect rows_of(last).filter(row => row[3] == "expired").map(row => row[0])
    == expired.map(entry => entry.command.payload)
  expect last.cut_text(", of which ").1?.cut_text(" expired:").0.to_int()
    == if expired.is_empty() { none } else { expired.size }
}

// Kills a command's sender just after a copy of it, and then restarts controllers that may hold it.
fn orphaning(seed: Int) -> Scenario {
  var rng = random.new(seed + 3), scenario = expiring(seed)
  log = simulate(scenario).log
  if log.is_empty() { return scenario }
  index = rng.below(log.size)
  everybody = List.filled_by(scenario.members.size, address => Address(address))
  if rng.chance(0.7) {
    rejected_by = everybody.filter(_ => rng.chance(0.5))
    scenario.faults.push(:error(index + 1, LateError { rejected_by }))
  }

  for address in everybody {
    if log[index].senders.has(address) {
      scenario.faults.push(:death_after(address, index + 1))
    } else if rng.chance(0.7) {
      scenario.faults.push(:death_at(address, log[index].end + rng.below(1000)))
    }

    if rng.chance(0.8) {
      scenario.faults.push(:restart(address, log[index].end + rng.below(9000)))
    }
  }

  scenario
}

// This goes by the bus's frames for whom a command reached. One that took in a copy, and neither
// delivered nor discarded it, can only have lost it in a restart.
fn true_fate(id: CommandId, run: Run, members: [Member]) -> Text {
  copies = run.log.filter(carried => carried.frame is :command(command) and command.id == id)
  reached = run.working().filter(address => copies.any(carried => {
    run.bus.stations[address].lives.is_working_at(carried.start)
      and (carried.error is not some(late) or not (carried.senders + late.rejected_by).has(address))
  }))

  discarders =
    reached.filter(address => run.bus.stations[address].controller.discarded.any(it => it.id == id))
  if run.bus.expired.has(id) { return "expired" }
  if copies.is_empty() { return "never sent" }
  if reached.is_empty() { return "reached none of them" }
  if discarders.is_empty() { return "forgotten in a restart by {names(reached, members)}" }
  "discarded by {names(discarders, members)}"
}

// Returns the first word of each fate in the report, having checked all of it.
fn check_fates(scenario: Scenario) -> List<Text> {
  run = simulate(scenario)
  report = paragraphs(run, scenario.members, false)
  missing = report.first_where(it => it.starts_with("No working controller")) else return []
  for row in rows_of(missing) {
    entry = run.issued.first_where(it => it.command.payload == row[0]) else panic("it was issued")
    expect row[3..].join(" ") == true_fate(entry.command.id, run, scenario.members)
  }

  rows_of(missing).map(row => row[3])
}

test "each fate in a report is true to the frames" (seed: u32) {
  for round in 0..10 { _ = check_fates(orphaning(Int(seed) * 10 + round)) }
}

test "every kind of fate is true to the frames, in the first 1,000 scenarios" {
  fates = List.filled_by(1000, seed => seed).flat_map(seed => check_fates(orphaning(seed)))
  for kind in ["expired", "never", "reached", "forgotten", "discarded"] {
    expect fates.count(fate => fate == kind) > 20
  }
}

// Only left sees "lower" confirmed, and only right sees "raise" confirmed.
const crossed = """
  limit 0
  controller cab
  controller headland
  controller left
  controller right
  send cab lower priority 3 at 0ms
  error frame 2 headland right
  die cab after frame 2
  send headland raise priority 3 at 5ms
  error frame 4 left
  die headland after frame 4

  """

fn report_on(text: Str) -> List<Text> {
  scenario = scenario_file.parse(text)
  paragraphs(simulate(scenario), scenario.members, false)
}

test "controllers that delivered as many commands, but other ones, are listed apart" {
  [left, right, ..] = report_on(crossed) else panic("there's only one paragraph")
  expect left.starts_with("left delivered 1 command:") and rows_of(left)[0][1] == "lower"
  expect right.starts_with("right delivered 1 command:") and rows_of(right)[0][1] == "raise"
}

test "a dead controller isn't said to share a command that it didn't deliver" {
  expect report_on(crossed + "die left at 2ms")
    .has("left died at 2.000 ms, having delivered lower\n")
}

test "each death has a paragraph, and only the last says what was delivered" {
  scenario = """
    controller cab
    controller left
    die left at 1ms
    die cab at 2ms
    restart cab at 3ms
    die cab at 5ms
    """
  expect report_on(scenario) == [
    "cab died at 2.000 ms, restarted at 3.000 ms, and didn't rejoin\n",
    "cab died at 5.000 ms, having delivered nothing\n",
    "left died at 1.000 ms, having delivered nothing\n",
  ]
}

test "a list that differs is refused, even if it's as long and ends the same way" {
  more = """
    send left go priority 3 at 10ms
    die left at 15ms
    restart left at 20ms
    restart left at 25ms
    """
  expect report_on(crossed + more).has(
    "left died at 15.000 ms, restarted at 20.000 ms, and was refused at 21.280 ms, "
      + "having delivered lower, go\n"
  )
}
