// Runs the real main on a simulated machine. Apart from the example's, the tests that do so are in
// command/, with a file for each subject.
import server/scenarios { CommandResult, run_command }

pub fn with_harbor(text: Str, scene: fn()) {
  scenarios.run(main, autostart: false, files: [("harbor", text)], scene)
}

pub fn refusal(message: Str) -> CommandResult {
  CommandResult { exit_code: 1, stderr: "calm-berths: {message}\n" }
}

const saved_reports = embed "command/reports/"

// Checks all that the command prints against command/reports/NAME.txt. It returns that report, so
// that a test can point out the lines that it's about.
pub fn whole_report(name: Str, text: Str, options: Str = "") -> Text {
  (_, saved) = saved_reports.first_where(((file, _)) => file == "{name}.txt")
    else panic("no report is saved under that name")
  stdout = saved.utf8_lossy()
  with_harbor(text, () => {
    expect run_command("harbor {options}") == CommandResult { exit_code: 0, stdout }
  })

  stdout
}

const klippviken: [u8] = embed "../examples/klippviken.harbor"

test "the example gives the advice that the README shows" with scenarios {
  set_time_limit(120s)
  with_harbor(klippviken.utf8_lossy(), () => {
    printed = run_command("harbor").stdout
    expect printed.contains("157 solved, 107 ruled out")
    expect printed.ends_with("""
      Recommended: arm-54 from 26,19 to 33,12 reflects 0.4
      Calm berths: 7 of 11, up from 3
      Still rough: E J K L
      Close to the limit: C D H

      """)
  })
}
