import ./scenario_file

fn planter(fault_limit: Int, more: Str = "") -> Scenario {
  scenario_file.parse("""
    limit {fault_limit}
    controller cab
    controller left reacts 700us
    controller right reacts 100us
    send cab lower priority 3 at 0ms
    {more}
    """)
}

const no_cap = 1_000_000

test "every subset comes up once" {
  var seen: List<List<Address>> = [[]]
  while next_subset(seen[seen.size - 1], [2, 5, 7]) is some(subset) { seen.push(subset) }
  expect seen == [[], [2], [5], [2, 5], [7], [2, 7], [5, 7], [2, 5, 7]]
}

test "every single fault is tried" {
  // The command, its confirmation and one repeat each have two receivers, and so four errors.
  expect search(planter(1), Budget { errors: 1, deaths: 0 }, no_cap)
    == Findings { within_limit: Tally { runs: 1 + 3 * 4 } }
  expect search(planter(1), Budget { errors: 0, deaths: 1 }, no_cap)
    == Findings { within_limit: Tally { runs: 1 + 3 * 3 } }
}

test "a search says when it stopped early" {
  budget = Budget { errors: 1, deaths: 0 }
  expect search(planter(1), budget, 13).is_complete
  expect search(planter(1), budget, 12)
    == Findings { within_limit: Tally { runs: 12 }, is_complete: false }
}

test "no two errors and two deaths break a rule of two crossing commands" {
  scenario = planter(2, "send right stop priority 0 at 0.1ms")
  findings = search(scenario, Budget { errors: 2, deaths: 2 }, no_cap)
  expect findings.is_complete and findings.example is none
  expect findings.within_limit.runs > 10_000 and findings.over_limit.runs == 0
}

test "one error more than the limit can split the controllers" {
  fault_limit = each(0..=2)
  findings = search(planter(fault_limit), Budget { errors: fault_limit + 1, deaths: 2 }, no_cap)
  expect findings.within_limit.broken == 0 and findings.over_limit.broken > 0

  example = findings.example else panic("no example was kept")
  expect example.added.count(fault => fault is :error(_, _)) == fault_limit + 1
  expect audit.broken_rules(simulate(Scenario { ..planter(fault_limit), faults: example.added }))
    == example.broken
}
