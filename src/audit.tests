import ./bus { LateError }
import ./controller { Controller, FaultLimit, Tuning }
import ./frames { Address, Frame, Payload }
import ./lives { Lives }
import ./scenario { Fault, Member, Scenario, Send }
import ./simulation { simulate }

fn run(fault_limit: FaultLimit, faults: List<Fault>) -> Run {
  members = ["cab", "left", "right"].map(name => Member { name })
  traffic: List<Send> = [Send { at: 0, sender: 0, priority: 3, payload: "lower" }]
  simulate(Scenario { members, fault_limit, traffic, faults })
}

test "a split over the fault limit is noticed" {
  faults: List<Fault> = [:error(2, LateError { rejected_by: [2] }), :death_after(0, 2)]
  expect verdict(run(1, faults)).broken == []
  expect verdict(run(0, faults)).broken == [:agreement]
}

// Left delivers the command at 920, and right discards it at 1560.
test "a split counts just if both controllers outlive its moment" {
  faults: List<Fault> = [:error(2, LateError { rejected_by: [2] }), :death_after(0, 2)]
  victim = Address(each(1, 2))
  expect verdict(run(0, faults + [:death_at(victim, each(1000, 1560))])).broken == []
  expect verdict(run(0, faults + [:death_at(victim, 1561)])).broken == [:agreement]
}

test "no rule is broken when everybody dies" {
  expect verdict(run(1, [:death_after(0, 1), :death_after(1, 1), :death_after(2, 1)])).broken == []
}

// Controllers don't break the other rules, so these tests falsify the record of a good run.
test "a delivery with no confirmation is noticed" {
  var result = run(1, [])
  result.log.truncate(2)
  result.log[1].error = LateError { rejected_by: [1, 2] }
  expect verdict(result).broken == [:confirmed]
}

// Left misses the command, and is replayed it in frame 4. Then the others die.
const replayed: List<Fault> = [
  :death_at(1, 0),
  :restart(1, 5000),
  :death_at(0, 9000),
  :death_at(2, 9000),
]

test "a replay counts as seeing a confirmation, but one sent while a controller was dead doesn't" {
  var result = run(0, replayed)
  expect result.working() == [1] and verdict(result).broken == []

  result.log[3].error = LateError { rejected_by: [1] }
  expect verdict(result).broken == [:confirmed]
}

test "a command is only lost if it fell due since its sender last rejoined" {
  var result = run(0, replayed)
  rejoined_at = 5000 + 4 * 640
  (at, broken) = each<(Int, List<Rule>)>((rejoined_at - 1, []), (rejoined_at, [:nothing_lost]))
  id = CommandId { priority: 3, sender: 1, sequence: 0 }
  result.issued.push(Issued { command: Command { id, payload: "ok" }, at })
  expect verdict(result).broken == broken
}

test "a lost command is noticed" {
  var result = run(1, [])
  var extra = result.issued[0]
  extra.command.id.sequence = 1
  result.issued.push(extra)
  expect verdict(result).broken == [:nothing_lost]
}

test "a command that expired isn't lost, but having a deadline doesn't excuse another" {
  members = ["cab", "left"].map(name => Member { name })
  traffic: List<Send> = [Send { at: 0, sender: 0, priority: 3, payload: "lower", expires_after: 1 }]
  var result = simulate(Scenario { members, fault_limit: 1, traffic })
  expect result.commands_of(1) == [] and verdict(result).broken == []

  var extra = result.issued[0]
  extra.command.id.sequence = 1
  result.issued.push(extra)
  expect verdict(result).broken == [:nothing_lost]
}

test "a changed command is noticed" {
  var result = run(1, [])
  result.issued[0].command.payload = "raise"
  expect verdict(result).broken == [:genuine]
}

test "a second delivery is noticed" {
  delivered = run(1, []).bus.stations[0].controller.delivered
  expect not has_duplicate(delivered)
  expect has_duplicate(delivered + [Delivery { ..delivered[0], at: 9000 }])
}

fn command(sequence: Size, payload: Payload) -> Command {
  Command { id: CommandId { priority: 3, sender: 0, sequence }, payload }
}

const lower = command(0, "lower")
const raise = command(1, "raise")

// No bus would feed controllers like this. Each one hears its own list of commands confirmed. The
// first controller is their sender, and is dead, so that none of them counts as lost.
fn verdict_on(lists: [List<Command>], dead: [Address] = []) -> List<Rule> {
  var stations = List<Station>(), log = List<Transmission>()
  for index, commands in [List<Command>()] + lists {
    address = Address(index)
    var section = Controller(address, 0, Tuning { fault_limit: 0, slowest_reaction: 0 })
    for turn, heard in commands {
      start = turn * 1000 + 520
      frame = Frame.confirmation(heard.id)
      section.observe(:received(:command(heard)), start)
      section.observe(:received(frame), start + 320)
      log.push(Transmission { frame, start, end: start + 320, senders: [0], error: none })
    }

    var lives = Lives()
    if address == 0 or dead.has(address) { lives.die(9000) }
    stations.push(Station { controller: section, lives })
  }

  judge(stations, [lower, raise].map(command => Issued { command, at: 0 }), Map(), log).broken
}

test "another order, or another command, is noticed in any one working controller" {
  (usual, odd) = each<(List<Command>, List<Command>)>(
    ([lower, raise], [raise, lower]),
    ([lower], [raise]),
    ([lower, raise], [lower]),
  )
  var lists = List.filled(3, usual)
  expect verdict_on(lists) == []

  index = each(0..3)
  lists[index] = odd
  expect verdict_on(lists) == [:agreement]
  expect verdict_on(lists, dead: [Address(index + 1)]) == []
}

test "a second delivery is noticed in any one controller, even a dead one" {
  var lists: List<List<Command>> = List.filled(3, [lower, raise])
  index = each(0..3)
  lists[index].push(lower)
  expect verdict_on(lists) == [:agreement, :only_once]
  expect verdict_on(lists, dead: [Address(index + 1)]) == [:only_once]
}

test "a changed command is noticed in any one controller, even a dead one" {
  var lists: List<List<Command>> = List.filled(3, [lower])
  index = each(0..3)
  lists[index][0].payload = "fold"
  expect verdict_on(lists) == [:agreement, :genuine]
  expect verdict_on(lists, dead: [Address(index + 1)]) == [:genuine]
}
