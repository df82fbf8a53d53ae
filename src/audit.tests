import ./bus { LateError }
import ./controller { FaultLimit }
import ./simulation { Fault, Member, Scenario, Send, simulate }

fn run(fault_limit: FaultLimit, faults: List<Fault>) -> Run {
  members = ["cab", "left", "right"].map(name => Member { name })
  traffic: List<Send> = [Send { at: 0, sender: 0, priority: 3, payload: "lower" }]
  simulate(Scenario { members, fault_limit, traffic, faults })
}

test "a split over the fault limit is noticed" {
  faults: List<Fault> = [:error(2, LateError { rejected_by: [2] }), :death_after(0, 2)]
  expect broken_rules(run(1, faults)) == []
  expect broken_rules(run(0, faults)) == [:agreement]
}

test "no rule is broken when everybody dies" {
  expect broken_rules(run(1, [:death_after(0, 1), :death_after(1, 1), :death_after(2, 1)])) == []
}

// Controllers don't break the other rules, so these tests falsify the record of a good run.
test "a delivery with no confirmation is noticed" {
  var result = run(1, [])
  result.log.truncate(2)
  result.log[1].error = LateError { rejected_by: [1, 2] }
  expect broken_rules(result) == [:confirmed]
}

test "a lost command is noticed" {
  var result = run(1, [])
  var extra = result.issued[0]
  extra.command.id.sequence = 1
  result.issued.push(extra)
  expect broken_rules(result) == [:nothing_lost]
}

test "a changed command is noticed" {
  var result = run(1, [])
  result.issued[0].command.payload = "raise"
  expect broken_rules(result) == [:genuine]
}

test "a second delivery is noticed" {
  delivered = run(1, []).bus.stations[0].controller.delivered
  expect not has_duplicate(delivered)
  expect has_duplicate(delivered + [Delivery { ..delivered[0], at: 9000 }])
}
