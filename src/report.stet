// Describes a finished run or search.
import ./audit { Verdict }
import ./bus { Bus }
import ./deliveries
import ./guarantees { within_fault_limit }
import ./layout { milliseconds, names }
import ./load
import ./scenario { Budget, Fault, Member, Scenario }
import ./scenario_file
import ./search { Findings, Tally }
import ./simulation { Run }
import ./splits { Split }
import ./timeline

pub data Detail { is_summary: Bool = false, lists_frames: Bool = false }

pub fn describe(run: Run, members: [Member], verdict: Verdict, detail: Detail) -> Text {
  var paragraphs = List<Text>()
  if detail.lists_frames { paragraphs.push(timeline.paragraph(run, members)) }
  paragraphs.append(deliveries.paragraphs(run, members, detail.is_summary))
  paragraphs.push(load.paragraph(run.log))
  paragraphs.push(fault_summary(run) + verdict_lines(verdict, members))
  paragraphs.join("\n")
}

pub fn describe_search(findings: Findings, scenario: Scenario, budget: Budget) -> Text {
  faults = count_faults(budget.errors, budget.deaths)
  start = if findings.is_complete { "Tried every way" } else { "GAVE UP before trying every way" }
  var text = "{start} of adding up to {faults}\n"
  text.add("Within the fault limit of {scenario.fault_limit}: {tally_line(findings.within_limit)}")
  text.add("Over it: {tally_line(findings.over_limit)}")
  example = findings.example else return text

  if example.added.is_empty() {
    text.add("\nThe scenario breaks a rule with nothing added\n")
  } else {
    text.add("\nThe shortest way found to break a rule is to add:\n")
    text.add(fault_lines(example.added, scenario.members))
  }

  text + verdict_lines(example.verdict, scenario.members)
}

fn tally_line(tally: Tally) -> Text {
  "{tally.runs.with_noun("run", "runs")}, of which {tally.broken.with_commas()} broke a rule\n"
}

fn count_faults(errors: Int, deaths: Int) -> Text {
  "{errors.with_noun("error", "errors")} and {deaths.with_noun("death", "deaths")}"
}

fn fault_summary(run: Run) -> Text {
  errors = run.log.count(transmission => transmission.error is not none)
  deaths =
    run.bus.stations.sum(station => station.lives.all().count(life => life.died_at is not none))
  "Faults: {count_faults(errors, deaths)}\n{limit_line(run.bus)}"
}

fn limit_line(bus: Bus) -> Text {
  claim result.starts_with(if within_fault_limit(bus) { "Within" } else { "OVER" })

  side = if bus.is_within_limit() { "Within" } else { "OVER" }
  "{side} the fault limit of {bus.tuning.fault_limit}: "
    + "the worst-hit command had {bus.most_errors.with_noun("error", "errors")} in its confirmations\n"
}

fn verdict_lines(verdict: Verdict, members: [Member]) -> Text {
  if verdict.broken.is_empty() { return "Every rule held\n" }
  var text = ""
  for rule in verdict.broken {
    text.add("BROKEN: {rule.promise}\n")
    if rule is :agreement and verdict.split is some(split) { text.add(split_line(split, members)) }
  }

  text
}

fn split_line(split: Split, members: [Member]) -> Text {
  "  first at {milliseconds(split.at)} ms, "
    + "over {split.command.payload} from {members[split.command.id.sender].name}: "
    + "delivered by {names(split.delivered_by, members)}; "
    + "discarded by {names(split.discarded_by, members)}\n"
}

// Lists faults as lines that can be pasted into a scenario.
pub fn fault_lines(faults: [Fault], members: [Member]) -> Text {
  faults.map(fault => "  {scenario_file.fault_line(fault, members)}\n").join("")
}
