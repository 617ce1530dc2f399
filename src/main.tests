// Runs the real main on a simulated machine. The tests that do so are in command/, by subject.
import server/scenarios { CommandResult, run_command }
import ./sketches { cove, three_walls }

pub fn with_harbor(text: Str, scene: fn()) {
  scenarios.run(main, autostart: false, files: [("harbor", text)], scene)
}

pub fn refusal(message: Str) -> CommandResult {
  CommandResult { exit_code: 1, stderr: "calm-berths: {message}\n" }
}

const saved_reports = embed "command/reports/"

// Checks all that the command prints against command/reports/NAME.txt. It returns that report, so
// that a test can point out the lines that it's about.
pub fn whole_report(name: Str, text: Str, options: Str = "") -> Text {
  (_, saved) = saved_reports.first_where(((file, _)) => file == "{name}.txt")
    else panic("no report is saved under that name")
  stdout = saved.utf8_lossy()
  with_harbor(text, () => {
    expect run_command("harbor {options}") == CommandResult { exit_code: 0, stdout }
  })

  stdout
}

test "short waves are refused, and the cell size that's asked for is accepted" with scenarios {
  with_harbor(cove.replace("cell 2", "cell 5"), () => {
    expect run_command("harbor") == refusal(
      "the waves of sea wind are 24.444 m long, which is less than 10 cells. "
        + "Redraw the map with cells of at most 2.444 m"
    )

    scenarios.write_file("harbor", cove.replace("cell 2", "cell 2.444"))
    expect run_command("harbor").stdout.contains("Calm berths today: ")
  })
}

test "the smallest cell is asked for if it will do, and none is if it won't" with scenarios {
  with_harbor("", () => {
    ripples = cove.replace("period 4.5", "period 0.1").replace("passage 4", "passage 0.002")
    scenarios.write_file("harbor", ripples.replace("depth 4", "depth 0.001"))
    expect run_command("harbor") == refusal(
      "the waves of sea wind are 0.009 m long, which is less than 10 cells. "
        + "They need cells smaller than 0.001 m, which a map can't have"
    )

    scenarios.write_file("harbor", ripples)
    expect run_command("harbor").stderr.ends_with("cells of at most 0.001 m\n")
    scenarios.write_file("harbor", ripples.replace("cell 2", "cell 0.001"))
    expect run_command("harbor").exit_code == 0
  })
}

test "a mistake is refused, with its line" with scenarios {
  with_harbor(cove.replace("0.9", "9"), () => {
    expect run_command("harbor")
      == refusal("line 5: expected a reflection from 0 to 1, but found `9`")
  })
}

test "berths that are already cut off are refused" with scenarios {
  with_harbor(cove.replace("passage 4", "passage 10"), () => {
    expect run_command("harbor")
      == refusal("even today, no passage 10 m wide leads from open water to these berths: A B")
  })
}

test "a wrong option exits with 2" with scenarios {
  with_harbor(cove, () => {
    run = run_command("harbor --every-sea")
    expect run.exit_code == 2 and run.stdout == "" and run.stderr.contains("--every-sea")
  })
}

test "a missing file is reported" with scenarios {
  with_harbor(cove, () => {
    expect run_command("x")
      == CommandResult { exit_code: 2, stderr: "calm-berths: \"x\": no such file or folder\n" }
  })
}

test "the recommended candidate is mapped, unless another is asked for" with scenarios {
  mole = "breakwater mole from 6,5 to 10,5 reflects 0.3\n"
  dam = "breakwater dam from 6,5 to 12,5 reflects 0.3\n"
  with_harbor(dam + mole + cove, () => {
    plain = run_command("harbor").stdout
    expect plain.contains("\ndam from 6,5 to 12,5 reflects 0.3: ruled out, cuts off A B C\n")
    expect plain.contains("\nHighest wave in any sea, with mole (●)\n")
    expect plain.ends_with(
      "Recommended: mole from 6,5 to 10,5 reflects 0.3\nCalm berths: 2 of 3, up from 0\nStill rough: C\n"
    )

    dammed = run_command("harbor --show dam --each-sea").stdout
    expect dammed.count("Wave height in sea ") == 4
    expect dammed.count("\n4 #B···········#\n5 ######●●●●●●●#\n") == 2
    expect dammed.count("with dam (●), which is ruled out\n") == 2
    expect dammed.contains("Recommended: mole ")
    expect run_command("harbor --show pier") == refusal("no candidate is named pier")
  })
}

test "a map says that its candidate is ruled out only if that one is" with scenarios {
  mole = "breakwater mole from 6,5 to 10,5 reflects 0.3\n"
  dams =
    "breakwater dam from 6,5 to 12,5 reflects 0.3\nbreakwater slit from 6,5 to 11,5 reflects 0.3\n"
  with_harbor(mole + cove, () => {
    expect run_command("harbor").stdout.contains("with mole (●)\n")
    scenarios.write_file("harbor", dams + mole + cove)
    expect run_command("harbor --show slit").stdout.contains("with slit (●), which is ruled out\n")
  })
}

test "a breakwater that's built across a berth is drawn whole" with scenarios {
  with_harbor("breakwater pier from 9,1 to 12,1 reflects 0.3\n" + cove, () => {
    expect run_command("harbor --show pier").stdout.contains("●●●●#\n")
  })
}

const klippviken: [u8] = embed "../examples/klippviken.harbor"

test "the example gives the advice that the README shows" with scenarios {
  set_time_limit(120s)
  with_harbor(klippviken.utf8_lossy(), () => {
    printed = run_command("harbor").stdout
    expect printed.contains("157 solved, 107 ruled out")
    expect printed.ends_with("""
      Recommended: arm-54 from 26,19 to 33,12 reflects 0.4
      Calm berths: 7 of 11, up from 3
      Still rough: E J K L
      Close to the limit: C D H

      """)
  })
}

test "a budget is written like any other length, or it's a wrong option" with scenarios {
  with_harbor(cove, () => {
    for word in [
      "0", "-1", "0.0001", "1.0000", "100000.001", "1e2", "5m", "5,5", "+5", ".5", "5.", "inf",
      "0.001", "007", "100000",
    ] {
      scenarios.write_file("limited", cove.replace("limit 0.2", "limit {word}"))
      run = run_command("harbor --budget {word}")
      if run_command("limited").exit_code == 0 {
        expect run.exit_code == 0 and word != "0"
      } else {
        expect run.exit_code == 2 and run.stdout == "" and run.stderr.contains("--budget")
      }
    }

    expect run_command("harbor --budget").exit_code == 2
  })
}

test "a budget of 0 is a wrong option" with scenarios {
  with_harbor(three_walls, () => {
    run = run_command("harbor --budget 0")
    expect run.exit_code == 2 and run.stdout == "" and run.stderr.contains("--budget")
  })
}

test "each sea's last map has the whole plan built" with scenarios {
  with_harbor(three_walls, () => {
    printed = run_command("harbor --budget 26.5 --each-sea").stdout
    expect printed.contains("\nWave height in sea wind, with west + east + reef (●)\n")
    expect printed.contains("\n6 ###●●●···░░▒●##\n7 ▒▒▒░░░···░░▒▒▒▒\n8 ▒▒░░●●●●●●▒▒▒▒▒\n")
  })
}
