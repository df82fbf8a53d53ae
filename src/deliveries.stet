// The part of a report that says who delivered what, and what became of the other commands.
import ./bus { Station }
import ./frames { Command }
import ./layout { milliseconds, names, titled_table }
import ./lives { Life }
import ./outcomes { Evidence, Fate, Group }
import ./scenario { Member }
import ./simulation { Issued, Run }

// Returns the report's paragraphs. A summary counts the commands, and doesn't list them.
pub fn paragraphs(run: Run, members: [Member], is_summary: Bool) -> List<Text> {
  groups = outcomes.groups_of(run)
  var result = groups.map(group => describe_group(group, run, members, is_summary))
  for address, station in run.bus.stations {
    result.append(describe_deaths(members[address].name, station, groups, is_summary))
  }

  undelivered = outcomes.undelivered(run, groups)
  if not undelivered.is_empty() {
    result.push(describe_undelivered(undelivered, run, members, is_summary))
  }

  result
}

fn count_commands(count: Int) -> Text { count.with_noun("command", "commands") }

fn describe_group(group: Group, run: Run, members: [Member], is_summary: Bool) -> Text {
  title = "{names(group.addresses, members)} delivered {count_commands(group.commands.size)}"
  rows = if is_summary { [] } else { group_rows(group, run, members) }
  titled_table(title, rows, "rllrrr")
}

fn group_rows(group: Group, run: Run, members: [Member]) -> List<List<Text>> {
  issued_at = Map.of(run.issued, issued => (issued.command.id, issued.at))
  var rows: List<List<Text>> = [["#", "command", "from", "issued ms", "first ms", "last ms"]]
  for index, command in group.commands {
    times = group.addresses.map(address => run.bus.stations[address].controller.delivered[index].at)
    rows.push([
      "{index + 1}",
      command.payload,
      members[command.id.sender].name,
      milliseconds(issued_at[command.id]),
      milliseconds(times.min() else panic("a group has a member")),
      milliseconds(times.max() else panic("a group has a member")),
    ])
  }

  rows
}

// Returns a line for each of a controller's deaths, which says what came of any restart. If it
// isn't working at the end, the last line also says what it delivered.
fn describe_deaths(name: Str, station: Station, groups: [Group], is_summary: Bool) -> List<Text> {
  lives = station.lives.all()
  deaths = lives.filter_map(life => life.died_at)
  var lines = List<Text>()
  for index, died_at in deaths {
    sequel = if lives.get(index + 1) is some(next) { describe_restart(next) } else { "" }
    ending = if index == deaths.size - 1 and not station.is_working() {
      ", having delivered {describe_delivered(station.commands(), groups, is_summary)}"
    } else {
      ""
    }

    lines.push("{name} died at {milliseconds(died_at)} ms{sequel}{ending}\n")
  }

  lines
}

fn describe_restart(life: Life) -> Text {
  restarted_at = life.restarted_at else panic("only a first life has no restart")
  ending = match life.standing {
    :working(since) => "rejoined at {milliseconds(since)} ms"
    :refused(at) => "was refused at {milliseconds(at)} ms"
    :catching_up => "didn't rejoin"
  }

  ", restarted at {milliseconds(restarted_at)} ms, and {ending}"
}

// A dead controller's deliveries are usually the start of everybody else's.
fn describe_delivered(commands: [Command], groups: [Group], is_summary: Bool) -> Text {
  if commands.is_empty() { return "nothing" }
  if is_summary { return count_commands(commands.size) }

  shared = outcomes.count_shared(commands, groups)
  others = commands[shared..].map(command => command.payload).join(", ")
  if shared == 0 { return others }
  start = "the first {shared} of those"
  if others.is_empty() { start } else { "{start}, and then {others}" }
}

fn describe_undelivered(
  commands: [read Issued],
  run: Run,
  members: [Member],
  is_summary: Bool,
) -> Text {
  var title = "No working controller delivered {count_commands(commands.size)}"
  expired = run.bus.expired.size
  if expired > 0 { title.add(", of which {expired.with_commas()} expired") }
  rows = if is_summary { [] } else { fate_rows(commands, Evidence(run), members) }
  titled_table(title, rows, "llrl")
}

fn fate_rows(commands: [read Issued], evidence: Evidence, members: [Member]) -> List<List<Text>> {
  var rows: List<List<Text>> = [["command", "from", "issued ms", "fate"]]
  for issued in commands {
    id = issued.command.id
    fate = describe_fate(evidence.fate_of(id), members)
    rows.push([issued.command.payload, members[id.sender].name, milliseconds(issued.at), fate])
  }

  rows
}

fn describe_fate(fate: Fate, members: [Member]) -> Text {
  match fate {
    :expired => "expired"
    :discarded(by) => "discarded by {names(by, members)}"
    :forgotten(by) => "forgotten in a restart by {names(by, members)}"
    :reached_none => "reached none of them"
    :never_sent => "never sent"
  }
}
