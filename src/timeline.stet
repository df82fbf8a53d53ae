// The part of a report that lists every frame. Its numbers are the ones that faults refer to.
import ./bus { Transmission }
import ./layout { milliseconds, names, titled_table }
import ./scenario { Member }
import ./simulation { Run }

pub fn paragraph(run: Run, members: [Member]) -> Text {
  payloads = Map.of(run.issued, issued => (issued.command.id, issued.command.payload))
  var rows: List<List<Text>> = [["frame", "start ms", "carries", "sent by", "error"]]
  for index, transmission in run.log {
    carries = match transmission.frame {
      :command(command) => command.payload
      :confirmation(id) => "confirm {payloads[id]}"
      :join(joiner, _) => "join {members[joiner].name}"
      :answer(joiner, :refuse) => "refuse {members[joiner].name}"
      :answer(joiner, :replay(next)) => "replay {next.command.payload} to {members[joiner].name}"
      :answer(joiner, :welcome) => "welcome {members[joiner].name}"
    }

    rows.push([
      "{index + 1}",
      milliseconds(transmission.start),
      carries,
      names(transmission.senders, members),
      describe_error(transmission, run, members),
    ])
  }

  titled_table("The bus carried {run.log.size.with_noun("frame", "frames")}", rows, "rrlll")
}

// A scenario may list senders and dead controllers in an error, but those can't reject the frame.
fn describe_error(transmission: Transmission, run: Run, members: [Member]) -> Text {
  error = transmission.error else return ""
  rejected_by = run.receivers(transmission).filter(address => error.rejected_by.has(address))
  if rejected_by.is_empty() { return "noticed only by the sender" }
  "rejected by {names(rejected_by, members)}"
}
