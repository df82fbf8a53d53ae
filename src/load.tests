import ./scenario_file
import ./simulation

fn log_of(lines: Str) -> List<Transmission> {
  simulation.simulate(scenario_file.parse("controller cab\ncontroller left\n{lines}")).log
}

test "each frame is counted under its purpose, with the time of its error" {
  log = log_of("send cab lower priority 3 at 0ms\nerror frame 1 left\nerror frame 3 left")
  expect measure(log) == [
    Usage { frames: 1, time: 520 + 80 },
    Usage { frames: 1, time: 520 },
    Usage { frames: 1, time: 320 + 80 },
    Usage { frames: 2, time: 320 + 320 },
    Usage { frames: 0, time: 0 },
  ]
}

test "idle time lowers the load" {
  // The command, its confirmation and one repeat take 360 + 320 + 320 microseconds.
  expect paragraph(log_of("send cab x priority 3 at 0ms")).contains("100.0% over 1.000 ms")
  expect paragraph(log_of("send cab x priority 3 at 3ms")).contains("25.0% over 4.000 ms")
  expect paragraph(log_of("")) == "Bus load was 0.0%, as nothing was sent\n"
}
