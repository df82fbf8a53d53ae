import ./bus { LateError }
import ./frames { Payload }
import ./scenario { Lifetime }

fn run(traffic: List<Send>, faults: List<Fault> = []) -> Run {
  members = ["cab", "left", "right"].map(name => Member { name })
  simulate(Scenario { members, fault_limit: 2, traffic, faults })
}

fn from_cab(at: Micros, payload: Payload) -> Send { Send { at, sender: 0, priority: 3, payload } }

fn Run.payloads(self, address: Int) -> List<Text> {
  @commands_of(address).map(command => command.payload)
}

test "a run with no traffic ends at once" { expect run([]).bus.now == 0 }

test "traffic is played in the order of its times, and ties keep their order" {
  result = run([from_cab(9000, "c"), from_cab(100, "a"), from_cab(100, "b")])
  expect result.payloads(each(0..3)) == ["a", "b", "c"]
  expect result.log.map(frame => frame.start) == [100, 460, 780, 1100, 1460, 1780, 9000, 9360, 9680]
}

test "two errors in one frame are one error with both lists" {
  faults: List<Fault> = [
    :error(1, LateError { rejected_by: [1] }),
    :error(1, LateError { rejected_by: [2] }),
  ]
  result = run([from_cab(0, "a")], faults)
  expect result.log[0].error == LateError { rejected_by: [1, 2] }
  expect result.log.size == 4
}

test "a death during a frame comes when that frame ends" {
  result = run([from_cab(0, "a")], [:death_at(0, 100)])
  expect result.bus.stations[0].lives.current.died_at == 360
  expect result.log.size == 1 and result.payloads(each(0..3)) == []
}

test "a controller that dies on an idle bus sends nothing more" {
  result = run([from_cab(0, "a"), from_cab(5000, "b")], [:death_at(0, 5000), :death_at(1, 2000)])
  expect result.bus.stations.map(station => station.lives.current.died_at) == [5000, 2000, none]
  expect result.payloads(2) == ["a"] and result.issued.size == 2
}

test "a controller that dies after a frame has still seen that frame" {
  result = run([from_cab(0, "a")], [:death_after(1, 2)])
  expect result.bus.stations[1].lives.current.died_at == 680 and result.payloads(1) == ["a"]
  expect result.log[2].senders == [2]
}

// Returns when each of a controller's later lives began, and when each life ended.
fn Run.life_spans(self, address: Int) -> List<(Micros?, Micros?)> {
  @bus.stations[address].lives.all().map(life => (life.restarted_at, life.died_at))
}

test "a restart does nothing to a live controller" {
  expect run([], [:restart(1, 0), :death_at(1, 1)]).life_spans(1) == [(none, 1)]
  expect run([], [:death_at(1, 0), :restart(1, 5), :restart(1, each(5, 6, 9000))]).life_spans(1)
    == [(none, 0), (5, none)]
}

test "a restart during a frame comes when that frame ends, and after any death that's no later" {
  death: Fault = each(:death_at(1, 50), :death_at(1, 200), :death_at(1, 360), :death_after(1, 1))
  expect run([from_cab(0, "a")], [:restart(1, 360), death]).life_spans(1)
    == [(none, 360), (360, none)]
  expect run([from_cab(0, "a")], [:restart(1, 100), death]).life_spans(1)
    == if death == :death_at(1, 50) { [(none, 360), (360, none)] } else { [(none, 360)] }
}

test "a controller can die again before it has rejoined" {
  faults: List<Fault> = [:death_at(1, 0), :restart(1, 10), :death_after(1, 1), :restart(1, 9000)]
  expect run([from_cab(10, "a")], faults).life_spans(1) == [(none, 0), (10, 370), (9000, none)]
}

test "a restart loses what was queued, and what falls due just then" {
  traffic = [from_cab(0, "a"), from_cab(0, "b"), from_cab(360, "c")]
  result = run(traffic, [:death_after(0, 1), :restart(0, 360)])
  expect result.log.count(carried => carried.frame is :command(_)) == 1
  expect result.payloads(each(0..3)) == []
}

test "a command is sent if it falls due just as its sender rejoins, and not if it's any sooner" {
  // The join and the welcome take 640 microseconds each.
  result = run([from_cab(1279, "a"), from_cab(1280, "b")], [:death_at(0, 0), :restart(0, 0)])
  expect result.bus.stations[0].lives.current.standing == :working(1280)
  expect result.payloads(each(0..3)) == ["b"]
}

test "a restarted controller is replayed what it missed, and nothing that it remembers" {
  traffic = [from_cab(0, "a"), from_cab(3000, "b"), from_cab(3000, "c")]
  result = run(traffic, [:death_at(1, 2000), :restart(1, 9000)])
  expect result.payloads(1) == ["a", "b", "c"] and result.working() == [0, 1, 2]
  expect result.log.count(carried => carried.frame is :answer(_, :replay(_))) == 2
}

fn perishable(at: Micros, payload: Payload, lifetime: Lifetime) -> Send {
  Send { ..from_cab(at, payload), expires_after: lifetime }
}

fn Run.expiries(self) -> List<Micros> { @bus.expired.values() }

// The command's frame ends at 360, and its confirmation would start then.
test "an expiry waits for the frame on the bus, and comes before one that would start then" {
  expired = run([perishable(0, "a", each(1, 359, 360))])
  expect expired.expiries() == [360] and expired.log.size == 1
  expect expired.payloads(each(0..3)) == []
}

test "a command doesn't expire once its confirmation has begun" {
  confirmed = run([perishable(0, "a", each(361, 680, 5000))])
  expect confirmed.expiries() == [] and confirmed.log == run([from_cab(0, "a")]).log
  expect confirmed.payloads(each(0..3)) == ["a"]
}

test "a command doesn't expire after an error in its confirmation, whoever rejected it" {
  rejected_by = each<List<Address>>([], [1], [1, 2])
  result = run([perishable(0, "a", 400)], [:error(2, LateError { rejected_by })])
  expect result.expiries() == [] and result.payloads(each(0..3)) == ["a"]
}

test "a death comes before an expiry that waited for the same frame" {
  death: Fault = each(:death_at(0, 50), :death_at(0, 360), :death_after(0, 1))
  expect run([perishable(0, "a", 100)], [death]).expiries() == []
  expect run([perishable(0, "a", 100)], [death, :restart(0, 360)]).expiries() == []
  expect run([perishable(0, "a", 100)], [:death_at(0, 361)]).expiries() == [360]
}

test "what a restart loses, or what falls due before a rejoin, doesn't expire" {
  traffic = [from_cab(0, "a"), perishable(0, "b", 9000), perishable(500, "c", 9000)]
  result = run(traffic, [:death_after(0, 1), :restart(0, 360)])
  expect result.working() == [0, 1, 2] and result.expiries() == []
}

// The hold time is 3 * 640, and starts when the first frame ends.
test "an expired command holds up the next one for as long as a dead sender's does" {
  next = Send { at: 0, sender: 1, priority: 3, payload: "b" }
  expired = run([perishable(0, "a", 100), next])
  orphaned = run([from_cab(0, "a"), next], [:death_after(0, 1)])
  times = expired.bus.stations[each(0..3)].controller.delivered.map(delivery => delivery.at)
  expect times == [360 + 3 * 640 + 2 * 320]
  expect times == orphaned.bus.stations[2].controller.delivered.map(delivery => delivery.at)
}
