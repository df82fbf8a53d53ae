// When a controller was alive, and when it was working. Each restart begins another life.
import ./frames { Micros }

pub type Standing = working(since: Micros) | catching_up | refused(at: Micros)

// A life keeps the standing that it had when it ended.
pub data Life { restarted_at: Micros? = none, standing: Standing, died_at: Micros? = none }

pub fn Life.has_ended_by(self, time: Micros) -> Bool { @died_at is some(death) and death <= time }

// It's working at both times, and so all the time between them.
pub spec fn Life.works_through(self, from: Int, to: Int) -> Bool {
  @standing is :working(since) and since <= from <= to and (@died_at is not some(end) or to < end)
}

// Returns the first moment from this time on at which it's working.
fn Life.first_work_from(self, time: Micros) -> Micros? {
  :working(since) = @standing else return none
  first = max(since, time)
  if @has_ended_by(first) { none } else { first }
}

pub spec fn Life.began_at(self) -> Int { @restarted_at else 0 }

spec fn Life.stood_at(self) -> Int {
  match @standing {
    :working(at) | :refused(at) => at
    :catching_up => @began_at()
  }
}

spec fn Life.changed_at(self) -> Int {
  if @died_at is some(death) { death } else { @stood_at() }
}

spec fn Life.is_in_order(self) -> Bool { @began_at() <= @stood_at() <= @changed_at() }

spec fn Life.comes_before(self, later: Life) -> Bool {
  @died_at is some(death) and later.restarted_at is some(restart) and death <= restart
}

pub type Lives {
  pub readonly past: List<Life> = [],
  pub readonly current: Life = Life { standing: :working(0) },
}
  claim @current.is_in_order()
  claim every life in @past { life.is_in_order() and life.comes_before(@current) }
  claim every j in 0..@past.size {
    every i in 0..j { @past[i].comes_before(@past[j]) }
  }
  claim @current.restarted_at is not none or @current.standing == :working(0)
  claim @current.restarted_at is none or not @past.is_empty()

// A controller works from the start of a run.
pub fn Lives.new() -> Lives { Lives {} }

pub fn Lives.all(self) -> List<Life> { @past + [@current] }

pub fn Lives.is_alive(self) -> Bool { @current.died_at is none }

pub fn Lives.is_working(self) -> Bool { @is_alive() and @current.standing is :working(_) }

pub fn Lives.is_catching_up(self) -> Bool { @is_alive() and @current.standing is :catching_up }

pub fn Lives.has_worked_since(self, time: Micros) -> Bool {
  @is_alive() and @current.standing is :working(since) and since <= time
}

pub spec fn Lives.works_through(self, from: Int, to: Int) -> Bool {
  @current.works_through(from, to) or any life in @past { life.works_through(from, to) }
}

pub spec fn Lives.works_at(self, time: Int) -> Bool { @works_through(time, time) }

// Nothing is recorded for any later time.
pub spec fn Lives.is_as_of(self, now: Int) -> Bool { @current.changed_at() <= now }

// A change that's made now says nothing new about any earlier time.
pub spec fn Lives.leads_to(self, later: Lives, now: Int) -> Bool {
  later.is_as_of(now) and every from: Int {
    every to: Int {
      if to < now { later.works_through(from, to) == @works_through(from, to) }
    }
  }
}

pub spec fn Lives.comes_to_stand(self, later: Lives, standing: Standing) -> Bool {
  later.past == @past and later.current == Life { ..@current, standing }
}

pub fn Lives.die(edit self, now: Micros) {
  proved require @is_alive() and @is_as_of(now)
  claim @past == old @past and @current == Life { ..old @current, died_at: now }
  claim (old self).leads_to(self, now)

  @current.died_at = now
}

pub fn Lives.restart(edit self, now: Micros) {
  proved require not @is_alive() and @is_as_of(now)
  claim @past == old @past + [old @current]
  claim @current == Life { restarted_at: now, standing: :catching_up }
  claim (old self).leads_to(self, now)

  @past.push(replace(edit @current, Life { restarted_at: now, standing: :catching_up }))
}

pub fn Lives.rejoin(edit self, now: Micros) {
  proved require @is_catching_up() and @is_as_of(now)
  claim (old self).comes_to_stand(self, :working(now)) and (old self).leads_to(self, now)

  @current.standing = :working(now)
}

pub fn Lives.stay_out(edit self, now: Micros) {
  proved require @is_catching_up() and @is_as_of(now)
  claim (old self).comes_to_stand(self, :refused(now)) and (old self).leads_to(self, now)

  @current.standing = :refused(now)
}

fn Lives.count_ended_by(self, time: Micros) -> Size {
  claim result <= @past.size
  claim every index, life in @past { life.has_ended_by(time) == (index < result) }

  @past.partition_point(life => life.has_ended_by(time))
}

// Returns the life that it has once that moment's deaths and restarts are over, if it's alive.
pub fn Lives.life_at(self, time: Micros) -> Life? {
  life = @past.get(@count_ended_by(time)) else @current
  if life.has_ended_by(time) or time < (life.restarted_at else 0) { none } else { life }
}

pub fn Lives.is_working_at(self, time: Micros) -> Bool {
  claim result == @works_at(time)

  @life_at(time)?.standing is some(:working(since)) and since <= time
}

// Returns the first moment from this time on at which it's working.
fn Lives.first_work_from(self, time: Micros) -> Micros? {
  claim if result is some(first) { time <= first and @works_at(first) }
  claim every later: Int {
    if time <= later and @works_at(later) { result is some(first) and first <= later }
  }

  for index in @count_ended_by(time)..@past.size {
    if @past[index].first_work_from(time) is some(first) { return first }
  }

  @current.first_work_from(time)
}

// Returns the first moment from this time on at which both controllers are working.
pub fn Lives.first_work_with(self, other: Lives, time: Micros) -> Micros? {
  claim if result is some(first) { time <= first and @works_at(first) and other.works_at(first) }
  claim every later: Int {
    if time <= later and @works_at(later) and other.works_at(later) {
      result is some(first) and first <= later
    }
  }

  var earliest = time
  loop {
    // They don't work together at any moment that has been skipped.
    invariant time <= earliest
      and every t in time..earliest { not (@works_at(t) and other.works_at(t)) }

    mine = try @first_work_from(earliest)
    earliest = try other.first_work_from(mine)
    if earliest == mine { return mine }
  }
}
