// Describes a finished run.
import ./audit { Rule }
import ./deliveries
import ./load
import ./scenario_file
import ./simulation { Fault, Member, Run }
import ./timeline

pub data Detail { is_summary: Bool = false, lists_frames: Bool = false }

pub fn describe(run: Run, members: [Member], broken: [Rule], detail: Detail) -> Text {
  var paragraphs = List<Text>()
  if detail.lists_frames { paragraphs.push(timeline.paragraph(run, members)) }
  paragraphs.append(deliveries.paragraphs(run, members, detail.is_summary))
  paragraphs.push(load.paragraph(run.log))
  paragraphs.push(fault_summary(run) + verdict(broken))
  paragraphs.join("\n")
}

fn fault_summary(run: Run) -> Text {
  errors = run.log.count(transmission => transmission.error is not none)
  deaths = run.bus.stations.count(station => not station.is_working())
  side = if run.bus.is_within_limit() { "Within" } else { "OVER" }
  "Faults: {errors.with_noun("error", "errors")} and {deaths.with_noun("death", "deaths")}\n"
    + "{side} the fault limit of {run.bus.tuning.fault_limit}: "
    + "the worst-hit command had {run.bus.most_errors.with_noun("error", "errors")} in its confirmations\n"
}

pub fn verdict(broken: [Rule]) -> Text {
  if broken.is_empty() { return "Every rule held\n" }
  broken.map(rule => "BROKEN: {rule.promise}\n").join("")
}

// Lists faults as lines that can be pasted into a scenario.
pub fn fault_lines(faults: [Fault], members: [Member]) -> Text {
  faults.map(fault => "  {scenario_file.fault_line(fault, members)}\n").join("")
}
