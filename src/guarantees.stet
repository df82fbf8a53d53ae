// The rules in NOTES.md, as theorems about every state that a bus can reach.
import ./bus { Bus, Station, saw_confirmed }
import ./frames { Address, CommandId }

// This holds for dead controllers too, and whatever the faults.
pub proof fn nothing_is_delivered_twice(bus: Bus, address: Address, i: Size, j: Size) {
  require address < bus.stations.size

  spec delivered = bus.stations[address].controller.delivered

  require i < j < delivered.size

  claim delivered[i].arrival.command.id != delivered[j].arrival.command.id
}

// So does this.
pub proof fn only_issued_commands_are_delivered(bus: Bus, address: Address) {
  require address < bus.stations.size
  claim every delivery in bus.stations[address].controller.delivered {
    bus.history.issued.get(delivery.arrival.command.id) == delivery.arrival.command.payload
  }
}

// And this, so a command that no working controller saw confirmed is delivered by none of them.
pub proof fn delivery_needs_a_confirmation(bus: Bus, address: Address, id: CommandId) {
  require address < bus.stations.size, not saw_confirmed(bus.history.log, address, id)
  claim not bus.stations[address].controller.has_delivered(id)
}
