// From agreement on each command to agreement on whole lists.
part of guarantees

spec fn is_in_order(list: [Delivery]) -> Bool {
  every i in 0..list.size {
    every j in i + 1..list.size { list[i].arrival.at < list[j].arrival.at }
  }
}

// The second list has each command of the first, as far as the second one has got.
spec fn covers(first: [Delivery], second: [Delivery]) -> Bool {
  every x in first {
    every y in second {
      if x.arrival.at <= y.arrival.at {
        any z in second { z.arrival == x.arrival }
      }
    }
  }
}

// What one working controller has delivered, another has too, or else it's holding that very copy.
proof fn is_shared(bus: Bus, a: Address, b: Address, id: CommandId) {
  require within_fault_limit(bus), is_working(bus, a), is_working(bus, b)
  require bus.stations[a].controller.has_delivered(id)
  claim bus.stations[b].controller.has_delivered(id)
    or (bus.history.through.get(id) is some(arrival) and bus.stations[b].controller.holds(arrival))
}

proof fn skips_nothing(bus: Bus, a: Address, b: Address) {
  require within_fault_limit(bus), is_working(bus, a), is_working(bus, b)
  claim covers(deliveries(bus, a), deliveries(bus, b))

  prove every x in deliveries(bus, a) {
    (any z in deliveries(bus, b) { z.arrival == x.arrival })
      or bus.stations[b].controller.holds(x.arrival)
  }
}

proof fn same_start(first: [Delivery], second: [Delivery], count: Size) {
  require is_in_order(first), is_in_order(second), covers(first, second), covers(second, first)
  require count <= first.size, count <= second.size
  claim every i in 0..count { first[i].arrival == second[i].arrival }

  if count > 0 { same_start(first, second, count - 1) }
}

proof fn catches_up(bus: Bus, a: Address, b: Address) {
  require within_fault_limit(bus), is_working(bus, a), is_working(bus, b)
  require not bus.stations[b].controller.is_busy()
  claim deliveries(bus, a).size <= deliveries(bus, b).size

  spec count = deliveries(bus, b).size
  if count < deliveries(bus, a).size {
    skips_nothing(bus, a, b)
    same_start(deliveries(bus, a), deliveries(bus, b), count)
    is_shared(bus, a, b, deliveries(bus, a)[count].arrival.command.id)
  }
}
