// The simulated bus: it picks the most urgent frame, and tells each live controller what that
// controller would observe. Its caller chooses the traffic and the faults.
part proofs/bus, proofs/agreement, proofs/discards, proofs/urgency, proofs/delay, proofs/progress
part proofs/rejoining, proofs/expiry

import sorted { SortedMap }
import ./catch_up { CatchUp }
import ./controller { Controller, Discard, FaultLimit, Observation, Reaction, Tuning, View }
import ./fingerprints { Registry }
import ./frames { Address, Answer, Arrival, Command, CommandId, Frame, Micros, Payload, Priority }
import ./lives { Life, Lives }
import ./splits { is_for_good }

// A controller's place on the bus. Its address is its index.
pub data Station { controller: Controller, lives: Lives = Lives(), catch_up: CatchUp = CatchUp() }

// An error so late in a frame that the receivers which aren't listed have already accepted it.
// Its senders notice the error either way.
pub data LateError { rejected_by: List<Address> }

pub data Transmission {
  frame: Frame,
  start: Micros,
  end: Micros,
  senders: List<Address>,
  error: LateError?,
}

// The log has a confirmation of this command from a time when the controller was working, or a
// replay of it to that controller. The controller accepted that frame, or sent it with no error.
pub spec fn saw_confirmed(
  log: [Transmission],
  address: Address,
  lives: Lives,
  id: CommandId,
) -> Bool {
  any carried in log { carried.confirms(address, lives, id) }
}

pub spec fn Transmission.confirms(self, address: Address, lives: Lives, id: CommandId) -> Bool {
  is_for_it = match @frame {
    :confirmation(confirmed) => confirmed == id and lives.works_at(@start)
    :answer(joiner, :replay(next)) => next.command.id == id and joiner == address
    else => false
  }

  is_for_it
    and if @error is some(late) {
      not @senders.has(address) and not late.rejected_by.has(address)
    }
}

// The log has a replay of this command to that controller, which ended at that time.
pub spec fn has_replay(log: [Transmission], address: Address, id: CommandId, time: Int) -> Bool {
  any carried in log {
    carried.frame is :answer(joiner, :replay(next))
      and joiner == address
      and next.command.id == id
      and carried.end == time
  }
}

// The log has a copy of this command that no error hit, and that had ended by that time.
pub spec fn went_through(log: [Transmission], id: CommandId, time: Int) -> Bool {
  any carried in log {
    carried.frame is :command(command)
      and command.id == id
      and carried.error is none
      and carried.end <= time
  }
}

// How much of the time between two frames' ends went to confirmations, and to frames with errors.
pub spec fn time_paused(log: [Transmission], from: Int, to: Int) -> Int {
  log.sum(carried => carried.pause_within(from, to))
}

spec fn Transmission.pause_within(self, from: Int, to: Int) -> Int {
  is_pause = @frame is :confirmation(_) or @error is not none
  if is_pause and from <= @start < @end <= to { @end - @start } else { 0 }
}

// This is what the fault limit counts.
pub spec fn confirmation_errors(log: [Transmission], id: CommandId) -> Int {
  log.count(carried => carried.spoils_confirmation(id))
}

spec fn Transmission.spoils_confirmation(self, id: CommandId) -> Bool {
  @frame == :confirmation(id) and @error is not none
}

// When each command expired, for those that did.
pub type Expiries = Map<CommandId, Micros>

pub type Bus {
  pub readonly tuning: Tuning,
  pub readonly stations: List<Station>,
  pub readonly now: Micros = 0,

  // The most errors that have hit the confirmations of one command.
  pub readonly most_errors: Size = 0,
  error_counts: Map<CommandId, Size> = Map(),
  registry: Registry = Registry(),
  pub readonly deadlines: SortedMap<(Micros, CommandId), ()> = SortedMap.new(),  // Those to come.
  pub readonly expired: Expiries = Map(),
  pub readonly history: ProofOnly<History> = proof_only(History.empty()),
}
  // The theorems in guarantees.stet rest on these, whose terms are defined in proofs/.
  claim is_wired(@stations, @tuning)
  claim @history.is_genuine()
  claim every station in @stations { station.fits(@history) }
  claim every id: CommandId { is_safe(@stations, id, @history, @tuning, @now) }
  claim every id: CommandId {
    confirmation_errors(@history.log, id) == (@error_counts.get(id) else 0)
  }
  claim every _, count in @error_counts { count <= @most_errors }
  claim @most_errors == 0 or any id: CommandId { @error_counts.get(id) == @most_errors }
  claim every station in @stations { station.controller.arrivals_are_before(@now + 1) }
  claim every station in @stations { station.lives.is_as_of(@now) }
  claim @history.is_before(@now)
  claim every station in @stations { station.is_prompt(@history.log, @now) }
  claim every station in @stations { station.has_backlog(@history, @now) }
  claim every carried in @history.log { was_fair(carried, @stations, @history) }
  claim every station in @stations { station.has_discarded_by(@now) }
  claim never_split(@stations, @history.log, @tuning)
  claim every station in @stations { station.records_replays(@history.log) }
  claim every station in @stations { station.is_in_step(@registry) }
  claim all_are_heard(@stations)
  claim every id: CommandId { @expired.get(id) == @history.expired_at.get(id) }
  claim every id: CommandId { is_sound(id, @stations, @history, @now) }
  claim @deadlines.is_valid() and @awaits_deadlines()

pub const max_controllers = 256

// Makes a bus with one controller for each reaction time.
pub fn Bus.new(reactions: [Reaction], fault_limit: FaultLimit) -> Bus {
  require reactions.size <= max_controllers
  claim result.tuning.fault_limit == fault_limit
  claim result.tuning.slowest_reaction == 0 or reactions.has(result.tuning.slowest_reaction)
  claim result.history.log.is_empty() and result.history.issued.is_empty() and result.now == 0
  claim result.stations.size == reactions.size and result.deadlines.is_empty()
  claim every address, station in result.stations {
    station.lives == Lives() and station.controller.reaction == reactions[address]
  }

  tuning = Tuning { fault_limit, slowest_reaction: reactions.max() else 0 }
  var stations = List<Station>()
  for index, reaction in reactions {
    stations.push(Station { controller: Controller(Address(index), reaction, tuning) })
  }

  Bus { tuning, stations }
}

pub fn Station.is_working(self) -> Bool { @lives.is_working() }

// The command's sender works all the time from when it falls due until then.
pub spec fn sender_works_on(
  id: CommandId,
  time: Int,
  stations: [Station],
  history: History,
) -> Bool {
  id.sender < stations.size
    and history.due_at.get(id) is some(due)
    and stations[id.sender].lives.works_through(due, time)
}

// The same controllers are on the bus, and none has died or restarted.
pub spec fn same_members(before: [Station], after: [Station]) -> Bool {
  after.size == before.size and every address, station in after {
    was = before[address]
    was.lives.comes_to_stand(station.lives, station.lives.current.standing)
      and station.controller.reaction == was.controller.reaction
  }
}

// Returns what its controller delivered, in order.
pub fn Station.commands(self) -> List<Command> {
  @controller.delivered.map(delivery => delivery.arrival.command)
}

pub fn Bus.is_within_limit(self) -> Bool { @most_errors <= @tuning.fault_limit }

// No live controller has anything left to send, to deliver or to discard.
pub spec fn Bus.is_settled(self) -> Bool {
  every station in @stations {
    (if station.is_working() {
      station.controller.is_idle() and station.catch_up.owes_nothing()
    }) and not station.has_join()
  }
}

// Issues a command that fell due now, or during the last frame. It's only ever sent if its sender
// has been working since then.
pub fn Bus.issue(
  edit self,
  sender: Address,
  priority: Priority,
  payload: Payload,
  due: Micros,
  deadline: Micros? = none,
) -> CommandId {
  require sender < @stations.size and due <= @now
  proved require deadline is not some(time) or due < time
  claim @history.deadline.get(result) == deadline and @deadlines.size <= old @deadlines.size + 1
  claim result.sender == sender and result.priority == priority
  claim every earlier: CommandId {
    if earlier.sender == sender and (old @history).issued.has(earlier) {
      earlier.sequence < result.sequence
    }
  }

  claim identical(@history, (old @history).with_command(result, payload, due, deadline, @now))
    and @tuning == old @tuning
  claim same_members(old @stations, @stations) and @now == old @now

  edit station = @stations[sender]
  id = if station.lives.has_worked_since(due) {
    station.controller.issue(priority, payload)
  } else {
    station.controller.new_id(priority)
  }

  prove never_split(@stations, @history.log, @tuning)
  if deadline is some(time) { _ = @deadlines.put((time, id), ()) }
  @history = proof_only(@history.with_command(id, payload, due, deadline, @now))
  id
}

pub fn Bus.next_deadline(self) -> Micros? { @deadlines.first()?.key.0 }

// Takes the next deadline, which is now or was during the last frame. Its command expires if the
// sender can still withdraw it.
pub fn Bus.pass_deadline(edit self) {
  proved require @has_deadline_due()
  claim identical(@history, History { ..old @history, expired_at: @history.expired_at })
  claim @tuning == old @tuning and @now == old @now and @deadlines.size < old @deadlines.size
  claim @stations.size == old @stations.size and every address, station in @stations {
    was = (old @stations)[address]
    station.lives == was.lives and station.controller.reaction == was.controller.reaction
  }

  (_, id) = (@deadlines.pop_first() else panic("a deadline is due")).key
  edit sender = @stations[id.sender]
  if sender.is_working() and sender.controller.withdraw(id) {
    @expired[id] = @now
    @history = proof_only(@history.with_expiry(id, @now))
  }
}

// A controller that's already dead keeps its time of death.
pub fn Bus.kill(edit self, victim: Address) {
  require victim < @stations.size
  claim identical(@history, old @history) and @tuning == old @tuning and @now == old @now
  claim @stations.size == old @stations.size and every address, station in @stations {
    was = (old @stations)[address]
    is_killed = was.lives.is_alive() and address == victim
    identical(station, Station { ..was, lives: station.lives })
      and station.lives.past == was.lives.past
      and station.lives.current
        == if is_killed { Life { ..was.lives.current, died_at: @now } } else { was.lives.current }
  }

  claim has_no_more_work(old self, self) and has_same_catching_up(old self, self)

  if @stations[victim].lives.is_alive() { @stations[victim].lives.die(@now) }
  proof losses_are_safe(old @stations, @stations, @history, @tuning, @now)
}

// Revives a dead controller, and does nothing to a live one.
pub fn Bus.restart(edit self, address: Address) {
  require address < @stations.size
  claim identical(@history, old @history) and @tuning == old @tuning and @now == old @now
  claim @stations.size == old @stations.size and every index, station in @stations {
    was = (old @stations)[index]
    if index != address or was.lives.is_alive() {
      identical(station, was)
    } else {
      station.lives.past == was.lives.past + [was.lives.current]
        and station.lives.current == Life { restarted_at: @now, standing: :catching_up }
        and station.controller.is_idle()
        and station.controller.delivered == was.controller.delivered
        and station.controller.reaction == was.controller.reaction
    }
  }

  edit station = @stations[address]
  if station.lives.is_alive() { return }
  station.lives.restart(@now)
  station.controller.forget()
  station.catch_up.restart()
  station.catch_up.update_prints(station.controller.delivered, edit @registry)

  prove every i in 0..@stations.size {
    if i != address { @stations[i].is_in_step(@registry) }
  } by {
    spec delivered = @stations[i].controller.delivered
    catch_up.stays_registered(@stations[i].catch_up, delivered, delivered, old @registry, @registry)
  }

  proof losses_are_safe(old @stations, @stations, @history, @tuning, @now)
}

inline fn Station.offer(self, now: Micros) -> Frame? {
  claim if result is some(frame) { @has_ready(frame, now) } else { @has_nothing_ready(now) }
  claim every frame: Frame {
    if @has_ready(frame, now) { result is some(best) and not frames.beats(frame, best) }
  }

  if @is_working() {
    return @controller.offer(now) else @catch_up.offer_answer(@controller)
  }

  if @lives.is_catching_up() { @catch_up.offer_join(@controller.address) } else { none }
}

fn Station.observe(edit self, observation: Observation, now: Micros, edit registry: Registry) {
  proved require @can_observe(observation, now) and @is_in_step(registry)
  claim (old self).reacts(self, observation, now) and (old self).keeps_up(self, observation)
  claim @is_in_step(registry) and (old registry).is_kept_in(registry)

  if @is_working() {
    @controller.observe(observation, now)
    @catch_up.observe_as_helper(observation)
  } else if @lives.is_catching_up() {
    @catch_up.observe_as_joiner(edit @controller, edit @lives, observation, now)
  }

  @catch_up.update_prints(@controller.delivered, edit registry)
}

// A controller has this frame ready, and none has a frame ready that beats it.
spec fn wins(frame: Frame, stations: [Station], now: Int) -> Bool {
  (any station in stations { station.has_ready(frame, now) }) and every station in stations {
    every other: Frame {
      if station.has_ready(other, now) { not frames.beats(other, frame) }
    }
  }
}

// Returns the frame that would win the bus now. Of two answers to one joiner, that's the one from
// the controller that's declared first.
pub fn Bus.arbitrate(self) -> Frame? {
  claim if result is some(frame) { wins(frame, @stations, @now) } else { @has_nothing_ready() }
  claim if result is not none {
    any station in @stations { station.offer(@now) == result }
  }

  var winner: Frame? = none
  for index, station in @stations {
    // The winner so far is one that's on offer, and nothing that's ready so far beats it.
    invariant winner is none or any i in 0..index { @stations[i].offer(@now) == winner }
    invariant every i in 0..index {
      if winner is some(best) {
        every other: Frame {
          if @stations[i].has_ready(other, @now) { not frames.beats(other, best) }
        }
      } else {
        @stations[i].has_nothing_ready(@now)
      }
    }

    offer = station.offer(@now) else continue
    if winner is not some(other) or offer.outranks(other) { winner = offer }
  }

  winner
}

// Carries the winning frame, or returns none if nobody has anything to send.
pub fn Bus.transmit(edit self, error: LateError?) -> Transmission? {
  proved require not @has_deadline_due()
  claim if result is none { identical(self, old self) and @has_nothing_ready() }
  claim if result is some(carried) {
    wins(carried.frame, old @stations, old @now)
      and carried.error == error
      and carried.start == old @now
      and carried.end == @now
      and @history.log == (old @history).log + [carried]
  }

  claim identical(@history.issued, (old @history).issued) and @tuning == old @tuning
  claim identical(@history.issued_at, (old @history).issued_at)
  claim identical(@history.due_at, (old @history).due_at)
  claim identical(@history.deadline, (old @history).deadline)
  claim same_members(old @stations, @stations)
  claim if result is not none and error is none {
    has_no_more_work(old self, self)
      and (has_progressed(old self, self) or has_caught_up_some(old self, self))
  }

  frame = try @arbitrate()
  end = @now + frame.duration() + if error is none { 0 } else { frames.error_time }
  transmission = Transmission { frame, start: @now, end, senders: @senders_of(frame), error }
  @pass(:frame(transmission), end)
  transmission
}

fn Bus.senders_of(self, frame: Frame) -> List<Address> {
  claim every address: Address {
    result.has(address) == (address < @stations.size and @stations[address].offer(@now) == frame)
  }

  var senders = List<Address>()
  for station in @stations {
    if station.offer(@now) == frame { senders.push(station.controller.address) }
  }

  senders
}

// Returns when a working controller will next have something to do if the bus stays idle.
pub fn Bus.alarm(self) -> Micros? {
  claim if result is none and @has_nothing_ready() { @is_settled() }
  claim every station in @stations {
    every id: CommandId {
      if station.is_working() and station.controller.view(id).debt is :owed(ready_at, _, _) {
        result is some(time) and time <= ready_at
      }
    }
  }

  claim every station in @stations {
    every id: CommandId {
      if station.is_working() and station.controller.timer(id) is :running(_, left) {
        result is some(time) and time <= @now + left
      }
    }
  }

  claim if result is some(time) { has_alarm_at(@stations, time, @now) }

  var alarm: Micros? = none
  for station in @stations {
    if station.is_working() {
      alarm = frames.earlier(alarm, station.controller.alarm(@now))
    }
  }

  alarm
}

// Leaves the bus idle until that time, or until a controller's alarm if that comes first. Returns
// false if there's neither.
pub fn Bus.wait(edit self, until: Micros?) -> ignorable Bool {
  proved require @has_nothing_ready() and (until is not some(time) or @now < time)
  claim identical(@history, old @history) and @tuning == old @tuning
  claim same_members(old @stations, @stations) and old @now <= @now <= (until else @now)
  claim if result {
    has_no_more_work(old self, self)
      and has_same_catching_up(old self, self)
      and (until == @now or has_progressed(old self, self))
  } else {
    until is none and @is_settled()
  }

  end = frames.earlier(until, @alarm()) else return false
  @pass(:silence(end - @now), end)
  true
}

// A stretch of the bus's time.
type Event = silence(Micros) | frame(Transmission)

fn Event.seen_from(self, address: Address) -> Observation {
  // An error reaches a frame's senders and the receivers that it names. The rest get the frame.
  claim if self is :frame(carried) {
    is_hit = carried.error is some(late) and (carried.senders + late.rejected_by).has(address)
    match result {
      :spoiled(frame) => is_hit and frame == carried.frame and carried.senders.has(address)
      :error => is_hit and not carried.senders.has(address)
      :sent(frame) => not is_hit and frame == carried.frame and carried.senders.has(address)
      :received(frame) => not is_hit and frame == carried.frame and not carried.senders.has(address)
      :silence(_) => false
    }
  }

  match self {
    :silence(length) => :silence(length)
    :frame(carried) => {
      is_sender = carried.senders.has(address)
      if carried.error is some(late) {
        if is_sender { return :spoiled(carried.frame) }
        if late.rejected_by.has(address) { return :error }
      }

      if is_sender { :sent(carried.frame) } else { :received(carried.frame) }
    }
  }
}

// Moves time on to the end of an event.
fn Bus.pass(edit self, event: Event, end: Micros) {
  proved require event.is_possible(@stations, @now, end)
  proved require event is :silence(_) or not @has_deadline_due()
  claim identical(@history, (old @history).after(event)) and @tuning == old @tuning
  claim all_follow(old @stations, @stations, event, end) and @now == end
  claim if event.is_clean() { has_no_more_work(old self, self) }
  claim if event.is_useful(old @stations, old @now) { has_progressed(old self, self) }
  claim if event is :silence(_) { has_same_catching_up(old self, self) }
  claim if event.is_clean_catching_up() and not event.is_useful(old @stations, old @now) {
    has_caught_up_some(old self, self)
  }

  proof history_allows(@stations, @history, event, @now, end)
  proof answers_are_right(@stations, @history, @registry, event, @now, end)
  if event is :frame(carried) and carried.error is not none and carried.frame is :confirmation(id) {
    errors = (@error_counts.get(id) else 0) + 1
    @error_counts[id] = errors
    @most_errors = max(@most_errors, errors)
  }

  broadcast(edit @stations, event, end, edit @registry)
  proof all_still_fit(old @stations, @stations, @history, event, @now, end)
  proof joiners_have_twins(old @stations, @stations, event, end)
  prove every i in 0..@stations.size { @stations[i].is_prompt(@history.after(event).log, end) } by {
    stays_prompt(old @stations, i, @stations[i], @history, event, @now, end)
  }

  proof work_goes_down(old @stations, @stations, @history, event, @now, end)
  proof stays_fair(old @stations, @stations, @history, event, @now, end)
  prove every id: CommandId { is_safe(@stations, id, @history.after(event), @tuning, end) } by {
    command_stays_safe(old @stations, @stations, id, @history, @tuning, event, @now, end)
  }

  proof stays_unsplit(old @stations, @stations, @history, @tuning, event, @now, end)
  prove every i in 0..@stations.size {
    @stations[i].records_replays(@history.after(event).log)
  } by {
    still_records_replays(old @stations[i], @stations[i], @history, event, end)
  }

  proof all_stay_heard(old @stations, @stations, old @registry, @tuning, event, @now, end)
  proof catching_up_goes_down(old @stations, @stations, event, @now, end)
  prove every id: CommandId {
    is_sound(id, @stations, @history.after(event), end) and every i in 0..@stations.size {
      if @stations[i].can_withdraw(id) { (old @stations)[i].can_withdraw(id) }
    }
  } by {
    stays_sound(old @stations, @stations, id, @history, @tuning, event, @now, end)
  }

  @history = proof_only(@history.after(event))
  @now = end
}

fn broadcast(edit stations: List<Station>, event: Event, end: Micros, edit registry: Registry) {
  proved require every station in stations {
    station.can_observe(event.seen_from(station.controller.address), end)
      and station.is_in_step(registry)
  }

  claim all_follow(old stations, stations, event, end)
    and all_keep_up(old stations, stations, event)
  claim every station in stations { station.is_in_step(registry) }

  for index, edit station in stations {
    // The stations so far have taken in the event, and the rest are untouched.
    invariant every i in 0..index { (old stations)[i].leads_to(stations[i], event, end) }
    invariant every i in 0..index {
      (old stations)[i].keeps_up(stations[i], event.seen_from((old stations)[i].controller.address))
    }

    invariant every i in 0..stations.size { stations[i].is_in_step(registry) }
    invariant every i in index..stations.size { identical(stations[i], (old stations)[i]) }

    station.observe(event.seen_from(station.controller.address), end, edit registry)
  }
}
