import ./frames { Arrival, Command }

// The times differ from list to list, and mustn't matter.
fn deliveries_of(sequences: [Size], at: Size) -> List<Delivery> {
  sequences.map(sequence => {
    command = Command { id: CommandId { priority: 3, sender: 0, sequence }, payload: "go" }
    Delivery { arrival: Arrival { command, at }, at }
  })
}

test "fingerprints are equal just for the same commands in the same order" {
  lists: List<List<Size>> = [[0, 1, 2], [0, 1], [1, 0, 2], [3, 1, 2], [0, 1, 2, 3], []]
  var registry = Registry(), seen = List<(List<Size>, Fingerprint)>()
  for index, list in lists {
    // They're worked out in two goes, as a controller's are when it delivers more.
    var prints: List<Fingerprint> = [0]
    registry.update(edit prints, deliveries_of(list.first_items(1), index))
    registry.update(edit prints, deliveries_of(list, index))
    for count in 0..=list.size { seen.push((copy list[..count], prints[count])) }
  }

  for (list, print) in seen {
    for (other, other_print) in seen { expect (print == other_print) == (list == other) }
  }
}
