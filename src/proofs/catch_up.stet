// Catching up, as the bus's proof sees it.
part of catch_up

pub spec fn CatchUp.debt_to(self, joiner: Address) -> Summary? { @owed.get(joiner) }

pub spec fn CatchUp.debts(self) -> Int { @owed.size }

pub spec fn CatchUp.owes_nothing(self) -> Bool {
  every joiner: Address { @debt_to(joiner) is none }
}

pub spec fn CatchUp.is_registered(self, delivered: [Delivery], registry: Registry) -> Bool {
  registry.gave(@prints, delivered)
}

pub spec fn CatchUp.is_up_to_date(self, delivered: [Delivery]) -> Bool {
  @prints.size == delivered.size + 1
}

// This is what its join would say.
pub spec fn CatchUp.says(self, summary: Summary) -> Bool {
  summary.count == @prints.size - 1 and summary.fingerprint == @prints[summary.count]
}

pub spec fn CatchUp.has_answer(self, frame: Frame, controller: Controller) -> Bool {
  frame is :answer(joiner, answer)
    and not controller.is_busy()
    and @debt_to(joiner) is some(join)
    and answer == @answer_to(join, controller.delivered)
}

pub spec fn has_same_debts(before: CatchUp, after: CatchUp) -> Bool {
  after.debts() == before.debts()
    and every joiner: Address { after.debt_to(joiner) == before.debt_to(joiner) }
}

// What `observe_as_helper` does.
pub spec fn helps(before: CatchUp, after: CatchUp, observation: Observation) -> Bool {
  after.must_join == before.must_join and match observation {
    :received(:join(joiner, summary)) => every other: Address {
      after.debt_to(other) == if other == joiner { summary } else { before.debt_to(other) }
    }
    :sent(:answer(joiner, _)) => (every other: Address {
      after.debt_to(other) == if other == joiner { none } else { before.debt_to(other) }
    }) and after.debts() == before.debts() - if before.debt_to(joiner) is none { 0 } else { 1 }
    else => has_same_debts(before, after)
  }
}

pub spec fn answer_for(address: Address, observation: Observation) -> Answer? {
  if observation is :received(:answer(joiner, answer)) and joiner == address {
    answer
  } else {
    none
  }
}

// A joiner has nothing in progress, and a replay comes after all that it has delivered.
pub spec fn can_heed(joiner: Controller, observation: Observation) -> Bool {
  joiner.is_idle()
    and if answer_for(joiner.address, observation) is some(:replay(next)) {
      joiner.arrivals_are_before(next.at)
    }
}

// What `observe_as_joiner` does to the controller and its lives.
pub spec fn heeds(
  before: Controller,
  after: Controller,
  lives: Lives,
  later: Lives,
  observation: Observation,
  now: Micros,
) -> Bool {
  match answer_for(before.address, observation) {
    none => identical(after, before) and later == lives
    some(:refuse) => identical(after, before) and lives.comes_to_stand(later, :refused(now))
    some(:welcome) => identical(after, before) and lives.comes_to_stand(later, :working(now))
    some(:replay(next)) => controller.takes_replay(before, after, next, now) and later == lives
  }
}

// The rest of what it does.
pub spec fn joins(
  before: CatchUp,
  after: CatchUp,
  address: Address,
  observation: Observation,
) -> Bool {
  has_same_debts(before, after)
    and after.must_join
      == (answer_for(address, observation) is some(:replay(_))
        or (before.must_join and observation is not :sent(:join(_, _))))
}

// A helper that goes by the joiner's own summary gives the right answer.
pub proof fn answer_is_right(
  joiner: CatchUp,
  helper: CatchUp,
  delivered: [Delivery],
  helping: Controller,
  registry: Registry,
  address: Address,
  answer: Answer,
) {
  require joiner.is_registered(delivered, registry), joiner.is_up_to_date(delivered)
  require helper.is_registered(helping.delivered, registry), helper.is_up_to_date(helping.delivered)
  require helper.debt_to(address) is some(join) and joiner.says(join)
  require helper.has_answer(:answer(address, answer), helping)
  claim is_right(answer, delivered, helping.delivered)

  if delivered.size <= helping.delivered.size {
    fingerprints_are_exact(
      registry, delivered, helping.delivered, joiner.prints, helper.prints, delivered.size,
    )
  }
}

// Fingerprints stay true as more is delivered, and as others take theirs.
pub proof fn stays_registered(
  state: CatchUp,
  delivered: [Delivery],
  longer: [Delivery],
  registry: Registry,
  later: Registry,
) {
  require state.is_registered(delivered, registry)
  require delivered.is_prefix_of(longer), registry.is_kept_in(later)
  claim state.is_registered(longer, later)
}
