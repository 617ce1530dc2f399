// These tests run the real main on a simulated machine.
import server/scenarios { CommandResult, run_command }
import ./sketches { cove }

fn with_harbor(text: Str, scene: fn()) {
  scenarios.run(main, autostart: false, files: [("harbor", text)], scene)
}

fn refusal(message: Str) -> CommandResult {
  CommandResult { exit_code: 1, stderr: "calm-berths: {message}\n" }
}

test "short waves are refused, and the cell size that's asked for is accepted" with scenarios {
  with_harbor(cove.replace("cell 2", "cell 5"), () => {
    expect run_command("harbor") == refusal(
      "the waves of sea wind are 24.444 m long, which is less than 10 cells. "
        + "Redraw the map with cells of at most 2.444 m"
    )

    scenarios.write_file("harbor", cove.replace("cell 2", "cell 2.444"))
    expect run_command("harbor").stdout.contains("Calm berths today: ")
  })
}

test "a mistake is refused, with its line" with scenarios {
  with_harbor(cove.replace("0.9", "9"), () => {
    expect run_command("harbor")
      == refusal("line 5: expected a reflection from 0 to 1, but found `9`")
  })
}

test "berths that are already cut off are refused" with scenarios {
  with_harbor(cove.replace("passage 4", "passage 10"), () => {
    expect run_command("harbor")
      == refusal("even today, no passage 10 m wide leads from open water to these berths: A B")
  })
}

test "a missing file is reported" with scenarios {
  with_harbor(cove, () => {
    expect run_command("x")
      == CommandResult { exit_code: 2, stderr: "calm-berths: \"x\": no such file or folder\n" }
  })
}
