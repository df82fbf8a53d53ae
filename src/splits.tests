// Looks for splits in the plainest way, at each moment in turn, and compares that with the report.
import ./audit
import ./model { often_split }
import ./report
import ./scenario_file
import ./simulation { Member, Run, Scenario, simulate }

// Returns the commands with the ends of their last copies, in the order of those copies.
fn last_ends(run: Run) -> List<(Command, Int)> {
  var ends = List<(Command, Int)>()
  for carried in run.log {
    :command(command) = carried.frame else continue
    ends.retain(((other, _)) => other != command)
    ends.push((command, carried.end))
  }

  ends
}

// Returns a line for each command that's split at that moment.
fn lines_at(now: Int, run: Run, members: [Member]) -> List<Text> {
  var lines = List<Text>()
  for (command, end) in last_ends(run) {
    var delivered = List<Text>(), discarded = List<Text>()
    for address, station in run.bus.stations {
      if station.lives.current.died_at is some(death) and death <= now { continue }
      for delivery in station.controller.delivered {
        if delivery.arrival.command == command and delivery.at <= now {
          delivered.push(members[address].name)
        }
      }

      for discard in station.controller.discarded {
        if discard.id == command.id and end < discard.at <= now {
          discarded.push(members[address].name)
        }
      }
    }

    if delivered.is_empty() or discarded.is_empty() { continue }
    lines.push(
      "  first at {(F64(now) / 1000.0).to_fixed(3)} ms, over {command.payload} from "
        + "{members[command.id.sender].name}: delivered by {delivered.join(", ")}; "
        + "discarded by {discarded.join(", ")}"
    )
  }

  lines
}

// Returns the lines for the first moment that has any.
fn first_lines(run: Run, members: [Member]) -> List<Text> {
  moments = run.bus.stations.flat_map(station => {
    station.controller.delivered.map(it => it.at) + station.controller.discarded.map(it => it.at)
  })

  for now in Set.of(moments).keys().sorted() {
    lines = lines_at(now, run, members)
    if not lines.is_empty() { return lines }
  }

  []
}

const broken_line = "BROKEN: working controllers deliver the same commands in the same order"

// Checks a scenario's report, and returns the lines for its first moment with a split.
fn compare(scenario: Scenario) -> ignorable List<Text> {
  run = simulate(scenario)
  lines = first_lines(run, scenario.members)
  printed = report.describe(run, scenario.members, audit.verdict(run), report.Detail {}).lines()
  ending = if lines is [first, ..] { [broken_line, first].join("\n") } else { "Every rule held" }
  expect printed.last_items(ending.lines().size).join("\n") == ending
  expect printed.count(line => line == broken_line) <= 1
  expect lines.is_empty() or not run.bus.is_within_limit()
  lines
}

test "a report gives the split that a plain look finds first" (seed: u32) {
  for round in 0..10 { compare(often_split(Int(seed) * 10 + round)) }
}

test "the generated scenarios have splits, some of which the survivors don't show" {
  var splits = 0, hidden = 0
  for seed in 0..2000 {
    scenario = often_split(seed)
    if compare(scenario) is [] { continue }
    splits += 1
    run = simulate(scenario)
    if Set.of(run.working().map(address => run.commands_of(address))).size <= 1 { hidden += 1 }
  }

  expect splits > 100 and hidden > 20
}

// Generated runs seldom have a tie. Here "a" and "b" both expire during the radar's long frame.
test "of two commands that split at once, the one whose last copy came first is given" {
  traffic = each(
    // The other one is more urgent.
    """
      send cab a priority 5 at 0us
      send headland b priority 1 at 100us
      error frame 2 left
      die cab after frame 2
      error frame 4 right
      die headland after frame 4
      """,
    // The other one's first copy came earlier.
    """
      send headland b priority 5 at 0us
      error frame 1 cab radar left right
      send cab a priority 1 at 100us
      error frame 3 left
      die cab after frame 3
      error frame 5 right
      die headland after frame 5
      """,
  )
  scenario = scenario_file.parse("""
    limit 0
    controller headland
    controller cab
    controller left
    controller right
    controller radar
    send radar speed=10 priority 7 at 100us
    {traffic}
    """)
  [first, second] = compare(scenario) else panic("there's no tie")
  expect first.ends_with("over a from cab: delivered by right, radar; discarded by left")
  expect second.contains("over b from headland")
}
