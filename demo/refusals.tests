// This runs the demo as a simulated process, since it's the runtime that reports a failed `main`.
import server/scenarios { run_command }
import ./round
import /src/main as relay

test "a player who is refused says why, and prints no page" with scenarios {
  (options, reason) = each(("--name Ann", "malformed"), ("--name ann --canon 'ann 8'", "bad_part"))
  arguments: [Str] = ["--listen", "127.0.0.1:8090"]
  scenarios.run(relay.main, settings: arguments, other_programs: _ => round.main(), () => {
    run = run_command("--relay 127.0.0.1:8090 {options}", program: "round")
    expect run.exit_code == 1 and run.stdout == "" and run.stderr.contains(reason)
  })
}
