// Looks for splits in the plainest way, at each moment in turn, and compares that with the report.
import ./audit
import ./generators { often_split, restarting }
import ./lives { Life }
import ./report
import ./scenario { Member, Scenario }
import ./scenario_file
import ./simulation { Run, simulate }

// Returns the commands with the ends of their last copies, in the order of those copies.
fn last_ends(run: Run) -> List<(Command, Int)> {
  var ends = List<(Command, Int)>()
  for carried in run.log {
    :command(command) = carried.frame else continue
    ends.retain(((other, _)) => other != command)
    ends.push((command, carried.end))
  }

  ends
}

fn is_at_work(life: Life, now: Int) -> Bool {
  life.standing is :working(since) and since <= now and now < (life.died_at else now + 1)
}

// Returns a line for each command that's split at that moment.
fn lines_at(now: Int, run: Run, members: [Member]) -> List<Text> {
  var lines = List<Text>()
  for (command, end) in last_ends(run) {
    var delivered = List<Text>(), discarded = List<Text>()
    for address, station in run.bus.stations {
      if not station.lives.all().any(life => is_at_work(life, now)) { continue }
      var has_delivered = false
      for delivery in station.controller.delivered {
        if delivery.arrival.command == command and delivery.at <= now {
          delivered.push(members[address].name)
          has_delivered = true
        }
      }

      // Only a replay can deliver what was discarded for good.
      for discard in station.controller.discarded {
        if discard.id == command.id and end < discard.at <= now and not has_delivered {
          discarded.push(members[address].name)
        }
      }
    }

    if delivered.is_empty() or discarded.is_empty() { continue }
    lines.push(
      "  first at {(F64(now) / 1000.0).to_fixed(3)} ms, over {command.payload} from "
        + "{members[command.id.sender].name}: delivered by {delivered.join(", ")}; "
        + "discarded by {discarded.join(", ")}"
    )
  }

  lines
}

// Returns the lines for the first moment that has any.
fn first_lines(run: Run, members: [Member]) -> List<Text> {
  moments = run.bus.stations.flat_map(station => {
    station.controller.delivered.map(it => it.at) + station.controller.discarded.map(it => it.at)
  }) + run.log.map(carried => carried.end)

  for now in Set.of(moments).keys().sorted() {
    lines = lines_at(now, run, members)
    if not lines.is_empty() { return lines }
  }

  []
}

const broken_line = "BROKEN: working controllers deliver the same commands in the same order"

// Checks a scenario's report, and returns the lines for its first moment with a split.
fn compare(scenario: Scenario) -> ignorable List<Text> {
  run = simulate(scenario)
  lines = first_lines(run, scenario.members)
  printed = report.describe(run, scenario.members, audit.verdict(run), report.Detail {}).lines()
  ending = if lines is [first, ..] {
    [broken_line, first].join("\n")
  } else if Set.of(run.working().map(address => run.commands_of(address))).size > 1 {
    expect run.bus.stations.any(station => not station.lives.past.is_empty())
    broken_line
  } else {
    "Every rule held"
  }

  expect printed.last_items(ending.lines().size).join("\n") == ending
  expect printed.count(line => line == broken_line) <= 1
  expect lines.is_empty() or not run.bus.is_within_limit()
  lines
}

test "a report gives the split that a plain look finds first" (seed: u32) {
  for round in 0..10 { compare(often_split(Int(seed) * 10 + round)) }
}

test "it does so with restarts too" (seed: u32) {
  for round in 0..10 { compare(restarting(Int(seed) * 10 + round)) }
}

test "the generated scenarios have splits, some of which the survivors don't show" {
  var splits = 0, hidden = 0
  for seed in 0..2000 {
    scenario = often_split(seed)
    if compare(scenario) is [] { continue }
    splits += 1
    run = simulate(scenario)
    if Set.of(run.working().map(address => run.commands_of(address))).size <= 1 { hidden += 1 }
  }

  expect splits > 100 and hidden > 20
}

// Generated runs seldom have a tie. Here the holds on "a" and "b" both end during the radar's long
// frame.
test "of two commands that split at once, the one whose last copy came first is given" {
  traffic = each(
    // The other one is more urgent.
    """
      send cab a priority 5 at 0us
      send headland b priority 1 at 100us
      error frame 2 left
      die cab after frame 2
      error frame 4 right
      die headland after frame 4
      """,
    // The other one's first copy came earlier.
    """
      send headland b priority 5 at 0us
      error frame 1 cab radar left right
      send cab a priority 1 at 100us
      error frame 3 left
      die cab after frame 3
      error frame 5 right
      die headland after frame 5
      """,
  )
  scenario = scenario_file.parse("""
    limit 0
    controller headland
    controller cab
    controller left
    controller right
    controller radar
    send radar speed=10 priority 7 at 100us
    {traffic}
    """)
  [first, second] = compare(scenario) else panic("there's no tie")
  expect first.ends_with("over a from cab: delivered by right, radar; discarded by left")
  expect second.contains("over b from headland")
}

// Right discards "lower" at 1.560 ms, but dies just then, and so isn't in a split with left.
const near_split = """
  limit 0
  controller cab
  controller left
  controller right
  send cab lower priority 3 at 0us
  error frame 2 right
  die cab after frame 2
  die right at 1560us
  restart right at 5ms

  """

test "a replay cancels the joiner's discard" {
  scenario = scenario_file.parse(near_split)
  run = simulate(scenario)
  expect run.working() == [1, 2] and run.bus.stations[2].controller.discarded.size == 1
  expect compare(scenario) == []
}

// Right discards "lower", welcomes the spare and dies, just as left delivers it from behind the
// radar's command. The spare never held "lower", and so never discards it.
pub const handed_over = """
  limit 0
  controller cab
  controller radar
  controller spare reacts 1ms
  controller left
  controller right
  die spare at 0us
  send radar x priority 0 at 0us
  error frame 1 right
  die radar after frame 1
  send cab lower priority 3 at 0us
  error frame 3 right
  die cab after frame 3
  restart spare at 1ms
  error frame 4 left
  error frame 5 left
  die right after frame 7

  """

test "over the limit, a controller that rejoins can end with another list, and no split" {
  scenario = scenario_file.parse(handed_over)
  expect compare(scenario) == [] and audit.verdict(simulate(scenario)).broken == [:agreement]
}

test "a split can begin when a controller rejoins" {
  expect compare(scenario_file.parse(handed_over + "restart right at 5ms"))
    == ["  first at 6.280 ms, over lower from cab: delivered by left; discarded by right"]
}
