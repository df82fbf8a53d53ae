// Gives each list of deliveries a number, so that a join can say what its sender has delivered, and
// be compared with another list, in constant time. Real controllers would use a running hash. This
// stands for one that never collides.
import ./controller { Delivery }
import ./frames { CommandId, Fingerprint }

// The empty list has the fingerprint 0. The key for any other is the fingerprint of all but its
// last command, and that command.
pub type Registry { numbers: Map<(Fingerprint, CommandId), Fingerprint> = Map() }
  claim every _, number in @numbers { 0 < number <= @numbers.size }
  claim every key, number in @numbers {
    every other_key, other in @numbers { key == other_key or number != other }
  }

pub fn Registry.new() -> Registry { Registry {} }

// For each n so far, `prints[n]` is the fingerprint of the first n deliveries.
pub spec fn Registry.gave(self, prints: [Fingerprint], deliveries: [Delivery]) -> Bool {
  0 < prints.size <= deliveries.size + 1 and prints[0] == 0 and every n in 1..prints.size {
    @numbers.get((prints[n - 1], deliveries[n - 1].arrival.command.id)) == prints[n]
  }
}

pub spec fn Registry.is_kept_in(self, later: Registry) -> Bool {
  every key, number in @numbers { later.numbers.get(key) == number }
}

// Adds the fingerprints that are missing, since more has been delivered.
pub fn Registry.update(edit self, edit prints: List<Fingerprint>, deliveries: [Delivery]) {
  proved require @gave(prints, deliveries)
  claim @gave(prints, deliveries) and prints.size == deliveries.size + 1
  claim (old prints).is_prefix_of(prints) and (old self).is_kept_in(self)

  while prints.size <= deliveries.size {
    done = prints.size - 1
    key = (prints[done], deliveries[done].arrival.command.id)
    unused = @numbers.size + 1
    prints.push(@numbers.get_or_insert(key, unused))
  }
}

pub spec fn start_alike(a: [Delivery], b: [Delivery], count: Int) -> Bool {
  count <= a.size
    and count <= b.size
    and every i in 0..count { a[i].arrival.command.id == b[i].arrival.command.id }
}

// Two lists have the same fingerprint just if they have the same commands in the same order.
pub proof fn fingerprints_are_exact(
  registry: Registry,
  a: [Delivery],
  b: [Delivery],
  a_prints: [Fingerprint],
  b_prints: [Fingerprint],
  count: Size,
) {
  require registry.gave(a_prints, a), registry.gave(b_prints, b)
  require count < a_prints.size, count < b_prints.size
  claim (a_prints[count] == b_prints[count]) == start_alike(a, b, count)

  if count > 0 {
    fingerprints_are_exact(registry, a, b, a_prints, b_prints, count - 1)
  }
}
