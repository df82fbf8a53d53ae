// The rules by which a restarted controller catches up, and by which the working ones help it.
//
// The joiner says what it has delivered, and is sent the next command, until its list matches that
// of a working controller. That one only answers while it has no command in progress, so a joiner
// that's welcomed knows just what its welcomer does, and can go on in the same way.
//
// An answer doesn't say which join it's for. It needn't, since every join beats every answer. So a
// joiner's latest join has reached every working controller before any of them can answer.
part proofs/catch_up

import sorted { SortedMap }
import ./controller { Controller, Delivery, Observation }
import ./fingerprints { Registry, fingerprints_are_exact, start_alike }
import ./frames { Address, Answer, Fingerprint, Frame, Micros, Summary }
import ./lives { Lives }

// One controller's part in catching up, whether as a joiner or as a helper.
pub type CatchUp {
  pub readonly must_join: Bool = false,
  owed: SortedMap<Address, Summary> = SortedMap.new(),  // The latest join that it has to answer.
  prints: List<Fingerprint> = [0],  // For each n, the fingerprint of its first n deliveries.
}
  claim @owed.is_valid() and @prints.size > 0

// The answer is the right one for a joiner with the first list, from a helper with the second.
pub spec fn is_right(answer: Answer, joiner: [Delivery], helper: [Delivery]) -> Bool {
  is_start = start_alike(joiner, helper, joiner.size)
  match answer {
    :refuse => not is_start
    :replay(next) => is_start and joiner.size < helper.size and helper[joiner.size].arrival == next
    :welcome => is_start and joiner.size == helper.size
  }
}

pub fn CatchUp.new() -> CatchUp { CatchUp {} }

pub fn CatchUp.restart(edit self) {
  claim @must_join and @owes_nothing() and @prints == old @prints

  @must_join = true
  @owed = SortedMap.new()
}

// Fingerprints are only worked out when they're needed, so a run with no restart pays for none.
pub inline fn CatchUp.update_prints(edit self, delivered: [Delivery], edit registry: Registry) {
  proved require @is_registered(delivered, registry)
  claim @is_registered(delivered, registry) and (old registry).is_kept_in(registry)
  claim if @must_join or not @owes_nothing() { @is_up_to_date(delivered) }
  claim if (old self).is_up_to_date(delivered) { @prints == old @prints }
  claim identical(self, CatchUp { ..old self, prints: @prints })

  if @must_join or not @owed.is_empty() { registry.update(edit @prints, delivered) }
}

// Returns what its join says.
pub fn CatchUp.summary(self) -> Summary {
  count = @prints.size - 1
  Summary { count, fingerprint: @prints[count] }
}

// Returns the join that a controller enters in an arbitration while it's catching up.
pub fn CatchUp.offer_join(self, address: Address) -> Frame? {
  if @must_join { :join(address, @summary()) } else { none }
}

// Returns the answer that a working controller enters in an arbitration.
pub fn CatchUp.offer_answer(self, controller: Controller) -> Frame? {
  claim if result is some(frame) { @has_answer(frame, controller) }
  claim every frame: Frame {
    if @has_answer(frame, controller) { result is some(best) and not frames.beats(frame, best) }
  }

  claim (result is none) == (controller.is_busy() or @owes_nothing())

  if controller.is_busy() { return none }
  join = try @owed.first()
  :answer(join.key, @answer_to(join.value, controller.delivered))
}

fn CatchUp.answer_to(self, join: Summary, delivered: [Delivery]) -> Answer {
  if @prints.get(join.count) != join.fingerprint { return :refuse }
  if delivered.get(join.count) is some(next) { :replay(next.arrival) } else { :welcome }
}

// Takes in what a working controller observed. Another's answer doesn't let it off its own.
pub fn CatchUp.observe_as_helper(edit self, observation: Observation) {
  claim helps(old self, self, observation) and @prints == old @prints

  match observation {
    :received(:join(joiner, summary)) => _ = @owed.put(joiner, summary)
    :sent(:answer(joiner, _)) => _ = @owed.remove(joiner)
    else => {}
  }
}

// Takes in what a controller observed while it's catching up.
pub fn CatchUp.observe_as_joiner(
  edit self,
  edit controller: Controller,
  edit lives: Lives,
  observation: Observation,
  now: Micros,
) {
  proved require lives.is_catching_up() and lives.is_as_of(now)
  proved require can_heed(controller, observation)
  claim heeds(old controller, controller, old lives, lives, observation, now)
  claim joins(old self, self, old controller.address, observation) and @prints == old @prints

  match observation {
    :sent(:join(_, _)) => @must_join = false
    :received(:answer(joiner, answer)) if joiner == controller.address => match answer {
      :refuse => lives.stay_out(now)
      :replay(arrival) => {
        controller.deliver_replay(arrival, now)
        @must_join = true
      }
      :welcome => lives.rejoin(now)
    }
    else => {}
  }
}
