// The faults that --errors and --deaths add to a run.
import server/scenarios { run_command }
import ../main { planter, with_tool }

test "random faults are printed as lines that repeat the run" (seed: u8) with scenarios {
  with_tool(() => {
    printed = run_command("run planter --errors 3 --deaths 1 --seed {seed}").stdout
    (added, some(rest)) = printed.cut_text("\n\n") else panic("there's only one paragraph")
    lines = added.strip_prefix("Faults added at random:") else panic("no faults were listed")
    expect run_command("run -", input: planter + lines).stdout == rest
  })
}
