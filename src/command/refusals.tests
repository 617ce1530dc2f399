// What the command says, and exits with, if it can't give a report.
import server/scenarios { CommandResult, run_command }
import ../main { refusal, with_harbor }
import ../sketches { cove, three_walls }

test "short waves are refused, and the cell size that's asked for is accepted" with scenarios {
  with_harbor(cove.replace("cell 2", "cell 5"), () => {
    expect run_command("harbor") == refusal(
      "the waves of sea wind are 24.444 m long, which is less than 10 cells. "
        + "Redraw the map with cells of at most 2.444 m"
    )

    scenarios.write_file("harbor", cove.replace("cell 2", "cell 2.444"))
    expect run_command("harbor").stdout.contains("Calm berths today: ")
  })
}

test "the smallest cell is asked for if it will do, and none is if it won't" with scenarios {
  with_harbor("", () => {
    ripples = cove.replace("period 4.5", "period 0.1").replace("passage 4", "passage 0.002")
    scenarios.write_file("harbor", ripples.replace("depth 4", "depth 0.001"))
    expect run_command("harbor") == refusal(
      "the waves of sea wind are 0.009 m long, which is less than 10 cells. "
        + "They need cells smaller than 0.001 m, which a map can't have"
    )

    scenarios.write_file("harbor", ripples)
    expect run_command("harbor").stderr.ends_with("cells of at most 0.001 m\n")
    scenarios.write_file("harbor", ripples.replace("cell 2", "cell 0.001"))
    expect run_command("harbor").exit_code == 0
  })
}

test "a mistake is refused, with its line" with scenarios {
  with_harbor(cove.replace("0.9", "9"), () => {
    expect run_command("harbor")
      == refusal("line 5: expected a reflection from 0 to 1, but found `9`")
  })
}

test "berths that are already cut off are refused" with scenarios {
  with_harbor(cove.replace("passage 4", "passage 10"), () => {
    expect run_command("harbor")
      == refusal("even today, no passage 10 m wide leads from open water to these berths: A B")
  })
}

test "a missing file is reported" with scenarios {
  with_harbor(cove, () => {
    expect run_command("x")
      == CommandResult { exit_code: 2, stderr: "calm-berths: \"x\": no such file or folder\n" }
  })
}

test "a wrong option exits with 2" with scenarios {
  with_harbor(cove, () => {
    run = run_command("harbor --every-sea")
    expect run.exit_code == 2 and run.stdout == "" and run.stderr.contains("--every-sea")
  })
}

test "a budget is written like any other length, or it's a wrong option" with scenarios {
  with_harbor(cove, () => {
    for word in [
      "0", "-1", "0.0001", "1.0000", "100000.001", "1e2", "5m", "5,5", "+5", ".5", "5.", "inf",
      "0.001", "007", "100000",
    ] {
      scenarios.write_file("limited", cove.replace("limit 0.2", "limit {word}"))
      run = run_command("harbor --budget {word}")
      if run_command("limited").exit_code == 0 {
        expect run.exit_code == 0 and word != "0"
      } else {
        expect run.exit_code == 2 and run.stdout == "" and run.stderr.contains("--budget")
      }
    }

    expect run_command("harbor --budget").exit_code == 2
  })
}

test "a budget of 0 is a wrong option" with scenarios {
  with_harbor(three_walls, () => {
    run = run_command("harbor --budget 0")
    expect run.exit_code == 2 and run.stdout == "" and run.stderr.contains("--budget")
  })
}
