// What the command says, and exits with, if it can't give a report.
import server/scenarios { CommandResult, run_command }
import ../main { refusal, with_harbor }
import ../sketches { cove, three_walls }

test "short waves are refused, and the cell size that's asked for is accepted" with scenarios {
  with_harbor(cove.replace("cell 2", "cell 5"), () => {
    expect run_command("harbor") == refusal(
      "the waves of sea wind are 24.444 m long, which is less than 10 cells. "
        + "Redraw the map with cells of at most 2.444 m"
    )

    scenarios.write_file("harbor", cove.replace("cell 2", "cell 2.444"))
    expect run_command("harbor").stdout.contains("Calm berths today: ")
  })
}

test "if several seas are too short, the cell size that's asked for suits the shortest"
    with scenarios {
  bay = """
    cell 3
    depth 4
    limit 0.2
    passage 4
    shore # reflects 0.9
    shore : reflects 0.2
    sea wind period 5 from 160 height 0.3
    sea chop period 3.5 from 200 height 0.1
    sea ripple period 4 from 180 height 0.1
    map
    ###::::#####
    #A.......C.#
    #..........#
    #..........#
    #B.........#
    #####......#
    ............
    """
  with_harbor(bay, () => {
    expect run_command("harbor") == refusal(
      "the waves of sea chop are 17.179 m long, which is less than 10 cells. "
        + "Redraw the map with cells of at most 1.717 m"
    )
  })
}

test "the smallest cell is asked for if it will do, and none is if it won't" with scenarios {
  with_harbor("", () => {
    ripples = cove.replace("period 4.5", "period 0.1").replace("passage 4", "passage 0.002")
    scenarios.write_file("harbor", ripples.replace("depth 4", "depth 0.001"))
    expect run_command("harbor") == refusal(
      "the waves of sea wind are 0.009 m long, which is less than 10 cells. "
        + "They need cells smaller than 0.001 m, which a map can't have"
    )

    scenarios.write_file("harbor", ripples)
    expect run_command("harbor").stderr.ends_with("cells of at most 0.001 m\n")
    scenarios.write_file("harbor", ripples.replace("cell 2", "cell 0.001"))
    expect run_command("harbor").exit_code == 0
  })
}

test "a mistake is refused, with its line" with scenarios {
  with_harbor(cove.replace("0.9", "9"), () => {
    expect run_command("harbor")
      == refusal("line 5: expected a reflection from 0 to 1, but found `9`")
  })
}

test "berths that are already cut off are refused" with scenarios {
  with_harbor(cove.replace("passage 4", "passage 10"), () => {
    expect run_command("harbor")
      == refusal("even today, no passage 10 m wide leads from open water to these berths: A B")
  })
}

test "a harbor is refused if its entrance is narrower than the passage" with scenarios {
  bay = """
    cell 2
    depth 4
    limit 0.2
    passage 4
    shore # reflects 0.9
    shore : reflects 0.2
    sea wind period 5 from 160 height 0.3
    map
    ###::::#####
    #A.......C.#
    #..........#
    #..........#
    #B.........#
    ##########.#
    ............
    """
  with_harbor(bay, () => {
    expect run_command("harbor")
      == refusal("even today, no passage 4 m wide leads from open water to these berths: A B C")
  })
}

test "a name to show is refused if no candidate has it" with scenarios {
  bay = """
    cell 2
    depth 4
    limit 0.2
    passage 4
    shore # reflects 0.9
    shore : reflects 0.2
    sea wind period 5 from 160 height 0.3
    breakwater dam from 5,5 to 10,5 reflects 0.3
    breakwater mole from 5,5 to 8,5 reflects 0.3
    map
    ###::::#####
    #A.......C.#
    #..........#
    #..........#
    #B.........#
    #####......#
    ............
    """
  with_harbor(bay, () => {
    expect run_command("harbor --show pier") == refusal("no candidate is named pier")
  })
}

test "a missing file is reported" with scenarios {
  with_harbor(cove, () => {
    expect run_command("x")
      == CommandResult { exit_code: 2, stderr: "calm-berths: \"x\": no such file or folder\n" }
  })
}

test "a wrong option exits with 2" with scenarios {
  with_harbor(cove, () => {
    run = run_command("harbor --every-sea")
    expect run.exit_code == 2 and run.stdout == "" and run.stderr.contains("--every-sea")
  })
}

test "a budget is written like any other length, or it's a wrong option" with scenarios {
  with_harbor(cove, () => {
    for word in [
      "0", "-1", "0.0001", "1.0000", "100000.001", "1e2", "5m", "5,5", "+5", ".5", "5.", "inf",
      "0.001", "007", "100000",
    ] {
      scenarios.write_file("limited", cove.replace("limit 0.2", "limit {word}"))
      run = run_command("harbor --budget {word}")
      if run_command("limited").exit_code == 0 {
        expect run.exit_code == 0 and word != "0"
      } else {
        expect run.exit_code == 2 and run.stdout == "" and run.stderr.contains("--budget")
      }
    }

    expect run_command("harbor --budget").exit_code == 2
  })
}

test "a budget of 0 is a wrong option" with scenarios {
  with_harbor(three_walls, () => {
    run = run_command("harbor --budget 0")
    expect run.exit_code == 2 and run.stdout == "" and run.stderr.contains("--budget")
  })
}
