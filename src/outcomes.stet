// Works out what became of a run's commands. deliveries.stet puts that into words.
import ./bus { Expiries }
import ./frames { Address, Command, CommandId }
import ./simulation { Issued, Run }

// Working controllers that delivered the same commands in the same order. Within the fault limit,
// they're all in one group.
pub data Group { commands: List<Command>, addresses: List<Address> }

pub fn groups_of(run: Run) -> List<Group> {
  var groups = List<Group>()
  for address in run.working() {
    commands = run.commands_of(address)
    if edit groups.first_where(group => group.commands == commands) is some(group) {
      group.addresses.push(address)
    } else {
      groups.push(Group { commands, addresses: [address] })
    }
  }

  groups
}

// Counts how many of these commands are the start of the working controllers' list. That's none
// unless they have just one list.
pub fn count_shared(commands: [Command], groups: [Group]) -> Int {
  [only] = groups else return 0
  var shared = 0
  while shared < commands.size and only.commands.get(shared) == commands[shared] { shared += 1 }
  shared
}

// Returns the commands that no working controller delivered, in the order that they were issued.
pub fn undelivered(run: Run, groups: [Group]) -> List<read Issued> {
  delivered = Set.of(groups.flat_map(group => group.commands.map(command => command.id)))
  var result = List<read Issued>()
  for issued in run.issued {
    if not delivered.has(issued.command.id) { result.push(issued) }
  }

  result
}

// Why no working controller delivered a command.
pub type Fate =
  | expired
  | discarded(by: List<Address>)
  | forgotten(by: List<Address>)  // They held it when they died, and have since rejoined.
  | reached_none
  | never_sent

// What a run recorded about its commands. It only names controllers that are working at the end.
pub type Evidence {
  expired: read Expiries,
  transmitted: Set<CommandId>,
  discarded_by: Map<CommandId, List<Address>> = Map(),
  forgotten_by: Map<CommandId, List<Address>> = Map(),
}

pub fn Evidence.new(run: Run) -> Evidence {
  transmitted = Set.of(run.log.filter_map(carried => {
    if carried.frame is :command(command) { command.id } else { none }
  }))

  var evidence = Evidence { expired: run.bus.expired, transmitted }
  for address in run.working() {
    controller = run.bus.stations[address].controller
    for discard in controller.discarded {
      evidence.discarded_by.get_or_insert(discard.id, []).push_unique(address)
    }

    for id in controller.forgotten {
      evidence.forgotten_by.get_or_insert(id, []).push_unique(address)
    }
  }

  evidence
}

// Several fates can fit an undelivered command, and the first of those is given.
pub fn Evidence.fate_of(self, id: CommandId) -> Fate {
  if @expired.has(id) { return :expired }
  if @discarded_by.get(id) is some(addresses) { return :discarded(addresses) }
  if @forgotten_by.get(id) is some(addresses) { return :forgotten(addresses) }
  if @transmitted.has(id) { :reached_none } else { :never_sent }
}
