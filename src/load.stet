// How much of the bus's time a run used, and on what.
import ./bus { Transmission }
import ./frames { CommandId, Micros }
import ./layout { milliseconds, titled_table }

table Purpose    | label: Str {
  command        | "commands"
  retransmission | "retransmitted commands"
  confirmation   | "confirmations"
  repeat         | "repeated confirmations"
  catching_up    | "catching up"
}

// A frame's time includes that of any error in it.
data Usage { frames: Size = 0, time: Micros = 0 }

// Returns the usage for each purpose, in the order of `Purpose.all`.
fn measure(log: [Transmission]) -> List<Usage> {
  var usages = List.filled(Purpose.all.size, Usage {})
  var commands = Set<CommandId>(), confirmations = Set<CommandId>()
  for transmission in log {
    purpose: Purpose = match transmission.frame {
      :command(command) => if commands.add(command.id) { :command } else { :retransmission }
      :confirmation(id) => if confirmations.add(id) { :confirmation } else { :repeat }
      :join(_, _) | :answer(_, _) => :catching_up
    }

    edit usage = usages[Int(purpose)]
    usage.frames += 1
    usage.time += transmission.end - transmission.start
  }

  usages
}

// The load is the busy share of the time from 0 to the end of the last frame.
pub fn paragraph(log: [Transmission]) -> Text {
  elapsed = log.last()?.end else return "Bus load was 0.0%, as nothing was sent\n"
  usages = measure(log)
  var rows: List<List<Text>> = [["use", "frames", "busy ms", "load"]]
  for index, usage in usages {
    purpose = Purpose.all[index]
    if purpose is :catching_up and usage.frames == 0 { continue }
    label = purpose.label
    rows.push([label, "{usage.frames}", milliseconds(usage.time), percent(usage.time, elapsed)])
  }

  load = percent(usages.sum(usage => usage.time), elapsed)
  titled_table("Bus load was {load} over {milliseconds(elapsed)} ms", rows, "lrrr")
}

fn percent(part: Micros, whole: Micros) -> Text {
  "{(100.0 * F64(part) / F64(whole)).to_fixed(1)}%"
}
