// The part of a report that says who delivered what, and what became of the other commands.
import ./frames { Address, Command, CommandId }
import ./layout { milliseconds, names, titled_table }
import ./lives { Life }
import ./simulation { Member, Run }

// Working controllers that delivered the same commands in the same order. Within the fault limit,
// they're all in one group.
data Group { commands: List<Command>, addresses: List<Address> }

fn groups_of(run: Run) -> List<Group> {
  var groups = List<Group>()
  for address in run.working() {
    commands = run.commands_of(address)
    if edit groups.first_where(group => group.commands == commands) is some(group) {
      group.addresses.push(address)
    } else {
      groups.push(Group { commands, addresses: [address] })
    }
  }

  groups
}

// Returns the report's paragraphs. A summary counts the commands, and doesn't list them.
pub fn paragraphs(run: Run, members: [Member], is_summary: Bool) -> List<Text> {
  groups = groups_of(run)
  var result = List<Text>()
  for group in groups {
    title = "{names(group.addresses, members)} delivered {count_commands(group.commands.size)}"
    rows = if is_summary { [] } else { group_rows(group, run, members) }
    result.push(titled_table(title, rows, "rllrrr"))
  }

  for address, station in run.bus.stations {
    var lines = describe_deaths(members[address].name, station.lives.all())
    if not station.is_working() {
      edit last = lines.last() else panic("a controller works until it dies")
      last.add(", having delivered {describe_dead(station.commands(), groups, is_summary)}")
    }

    for line in lines { result.push("{line}\n") }
  }

  missing = missing_rows(run, groups, members)
  if missing.size > 1 {
    var title = "No working controller delivered {count_commands(missing.size - 1)}"
    expired = run.bus.expired.size
    if expired > 0 { title.add(", of which {expired.with_commas()} expired") }
    result.push(titled_table(title, if is_summary { [] } else { missing }, "llrl"))
  }

  result
}

fn count_commands(count: Int) -> Text { count.with_noun("command", "commands") }

fn group_rows(group: Group, run: Run, members: [Member]) -> List<List<Text>> {
  issued_at = Map.of(run.issued, issued => (issued.command.id, issued.at))
  var rows: List<List<Text>> = [["#", "command", "from", "issued ms", "first ms", "last ms"]]
  for index, command in group.commands {
    times = group.addresses.map(address => run.bus.stations[address].controller.delivered[index].at)
    rows.push([
      "{index + 1}",
      command.payload,
      members[command.id.sender].name,
      milliseconds(issued_at[command.id]),
      milliseconds(times.min() else panic("a group has a member")),
      milliseconds(times.max() else panic("a group has a member")),
    ])
  }

  rows
}

// Returns a line for each of a controller's deaths, which says what came of any restart.
fn describe_deaths(name: Str, lives: [Life]) -> List<Text> {
  var lines = List<Text>()
  for index, life in lives {
    died_at = life.died_at else continue
    sequel = if lives.get(index + 1) is some(next) { describe_restart(next) } else { "" }
    lines.push("{name} died at {milliseconds(died_at)} ms{sequel}")
  }

  lines
}

fn describe_restart(life: Life) -> Text {
  restarted_at = life.restarted_at else panic("only a first life has no restart")
  ending = match life.standing {
    :working(since) => "rejoined at {milliseconds(since)} ms"
    :refused(at) => "was refused at {milliseconds(at)} ms"
    :catching_up => "didn't rejoin"
  }

  ", restarted at {milliseconds(restarted_at)} ms, and {ending}"
}

// A dead controller's deliveries are usually the start of everybody else's.
fn describe_dead(commands: [Command], groups: [Group], is_summary: Bool) -> Text {
  if commands.is_empty() { return "nothing" }
  if is_summary { return count_commands(commands.size) }

  var shared = 0
  if groups is [only] {
    while shared < commands.size and only.commands.get(shared) == commands[shared] { shared += 1 }
  }

  others = commands[shared..].map(command => command.payload).join(", ")
  if shared == 0 { return others }
  start = "the first {shared} of those"
  if others.is_empty() { start } else { "{start}, and then {others}" }
}

fn missing_rows(run: Run, groups: [Group], members: [Member]) -> List<List<Text>> {
  delivered = Set.of(groups.flat_map(group => group.commands.map(command => command.id)))
  transmitted = Set.of(run.log.filter_map(carried => {
    if carried.frame is :command(command) { command.id } else { none }
  }))

  var discarded_by = Map<CommandId, List<Address>>(), forgotten_by = Map<CommandId, List<Address>>()
  for address in run.working() {
    controller = run.bus.stations[address].controller
    for discard in controller.discarded {
      discarded_by.get_or_insert(discard.id, []).push_unique(address)
    }

    for id in controller.forgotten { forgotten_by.get_or_insert(id, []).push_unique(address) }
  }

  var rows: List<List<Text>> = [["command", "from", "issued ms", "fate"]]
  for issued in run.issued {
    id = issued.command.id
    if delivered.has(id) { continue }
    fate = if run.bus.expired.has(id) {
      "expired"
    } else if discarded_by.get(id) is some(addresses) {
      "discarded by {names(addresses, members)}"
    } else if forgotten_by.get(id) is some(addresses) {
      "forgotten in a restart by {names(addresses, members)}"
    } else if transmitted.has(id) {
      "reached none of them"
    } else {
      "never sent"
    }

    rows.push([issued.command.payload, members[id.sender].name, milliseconds(issued.at), fate])
  }

  rows
}
