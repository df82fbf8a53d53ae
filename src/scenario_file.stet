// Reads the text form of a scenario, which README.md describes, and writes faults in that form.
import time
import ./bus { LateError, max_controllers }
import ./controller { FaultLimit, Reaction }
import ./frames { Address, Micros, Payload, Priority }
import ./scenario { Fault, FrameNumber, Lifetime, Member, Scenario, Send }

pub data Mistake { line_number: Int, message: Text }

// What's wrong with a line, before its number is known.
data Problem { message: Text }

const default_fault_limit: FaultLimit = 2
const max_repeats = 1_000_000

// A hundred years, which leaves a run's clock far from overflowing.
pub const latest_time = 100 * 365 * 24 * 3600 * 1_000_000

data Draft {
  members: List<Member> = [],
  fault_limit: FaultLimit? = none,
  traffic: List<Send> = [],
  faults: List<Fault> = [],
}

pub fn parse(text: Str) -> Scenario {
  var draft = Draft {}
  for index, line in text.trim_prefix("\u{feff}").lines() {
    draft.add_line(line) catch e { fail Mistake { line_number: index + 1, message: e.message } }
  }

  Draft { members, fault_limit, traffic, faults } = take draft
  Scenario { members, fault_limit: fault_limit else default_fault_limit, traffic, faults }
}

fn Draft.add_line(edit self, line: Str) {
  words = line.cut('#').0.words().list()
  if words.any(word => word.char_list().any(c => c.is_unsafe_to_print())) {
    fail Problem { message: "the line has a control character" }
  }

  match words {
    [] => {}
    ["limit", count] => @set_limit(count)
    ["controller", name] => @add_member(name, 0)
    ["controller", name, "reacts", delay] => {
      reaction =
        Reaction.of(parse_time(delay)) else fail expected("a reaction of at most 1s", delay)
      @add_member(name, reaction)
    }
    ["send", ..] => @add_send(words)
    ["error", "frame", number, ..] => {
      rejected_by = words[3..].map(name => @address_of(name))
      @faults.push(:error(parse_frame_number(number), LateError { rejected_by }))
    }
    ["die", name, "after", "frame", number] =>
      @faults.push(:death_after(@address_of(name), parse_frame_number(number)))
    ["die", name, "at", at] => @faults.push(:death_at(@address_of(name), parse_time(at)))
    ["restart", name, "at", at] => @faults.push(:restart(@address_of(name), parse_time(at)))
    else => fail Problem { message: "expected {form_of(words[0])}" }
  }
}

table form_of(keyword: Str) -> Str {
  "limit"      => "limit COUNT"
  "controller" => "controller NAME [reacts TIME]"
  "send"       => "send NAME COMMAND priority 0-7 at TIME [every TIME times COUNT]"
  "error"      => "error frame NUMBER [NAME ...]"
  "die"        => "die NAME after frame NUMBER, or die NAME at TIME"
  "restart"    => "restart NAME at TIME"
  else         => "a line that starts with limit, controller, send, error, die or restart"
}

fn expected(what: Str, word: Str) -> Problem {
  Problem { message: "expected {what}, not \"{word}\"" }
}

fn Draft.set_limit(edit self, count: Str) {
  if @fault_limit is not none { fail Problem { message: "the limit is already set" } }
  @fault_limit = FaultLimit(parse_number(count, "a limit", 0, 255))
}

fn Draft.add_member(edit self, name: Str, reaction: Reaction) {
  if @members.any(member => member.name == name) {
    fail Problem { message: "there's already a controller named {name}" }
  }

  if @members.size == max_controllers {
    fail Problem { message: "a bus has addresses for only {max_controllers} controllers" }
  }

  @members.push(Member { name, reaction })
}

fn Draft.address_of(self, name: Str) -> Address {
  index = @members.find_where(member => member.name == name)
  Address(index else fail expected("a controller that's declared above", name))
}

fn Draft.add_send(edit self, words: [Str]) {
  var rest = words, lifetime: Lifetime? = none
  if words.last_items(3) is ["expires", "after", word] {
    rest = words[..words.size - 3]
    lifetime = parse_lifetime(word)
  }

  match rest {
    [_, name, payload, "priority", priority, "at", at] =>
      @traffic.push(@parse_send(name, payload, priority, at, lifetime))
    [_, name, payload, "priority", priority, "at", at, "every", period, "times", count] =>
      @add_series(@parse_send(name, payload, priority, at, lifetime), parse_time(period), count)
    else => {
      ending = if words.has("expires") { " [expires after TIME]" } else { "" }
      fail Problem { message: "expected {form_of("send")}{ending}" }
    }
  }
}

fn Draft.parse_send(
  self,
  name: Str,
  payload: Str,
  priority: Str,
  at: Str,
  expires_after: Lifetime?,
) -> Send {
  Send {
    sender: @address_of(name),
    payload: Payload.of(payload) else fail expected("a command of at most 8 bytes", payload),
    priority: Priority(parse_number(priority, "a priority", 0, 7)),
    at: parse_time(at),
    expires_after,
  }
}

fn Draft.add_series(edit self, first: Send, period: Micros, count: Str) {
  for index in 0..parse_number(count, "a count", 1, max_repeats) {
    at = first.at + index * period
    if at > latest_time {
      fail Problem { message: "the series goes on for over 100 years" }
    }

    @traffic.push(Send { ..first, at })
  }
}

fn parse_number(word: Str, what: Str, low: Int, high: Int) -> Int {
  if word.to_int() is some(number) and low <= number <= high { return number }
  fail expected("{what} from {low} to {high}", word)
}

fn parse_frame_number(word: Str) -> FrameNumber {
  if word.to_int() is some(number) and number >= 1 { return number }
  fail expected("a frame's number, counting from 1", word)
}

fn parse_micros(word: Str) -> Int {
  (time.parse_duration(word) else fail expected("a time such as 1.5ms", word)).micros()
}

fn parse_lifetime(word: Str) -> Lifetime {
  micros = parse_micros(word)
  if not 1 <= micros <= latest_time { fail expected("a time from 1us to 100 years", word) }
  micros
}

fn parse_time(word: Str) -> Micros {
  micros = parse_micros(word)
  if not 0 <= micros <= latest_time { fail expected("a time from 0s to 100 years", word) }
  micros
}

// Returns the line that asks for this fault.
pub fn fault_line(fault: Fault, members: [Member]) -> Text {
  match fault {
    :error(frame, error) =>
      "error frame {frame}" + error.rejected_by.map(address => " {members[address].name}").join("")
    :death_after(address, frame) => "die {members[address].name} after frame {frame}"
    :death_at(address, at) => "die {members[address].name} at {at}us"
    :restart(address, at) => "restart {members[address].name} at {at}us"
  }
}
