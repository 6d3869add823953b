// The tests in this folder run the real main, and the real Go code, on a simulated machine. Each
// file has one subject, and these are the helpers that they share.
import server/scenarios { CommandResult, run_command, write_file }
import ../lists { SampleList, owner_list }
import ../main
import ../samples { passing, report_xml }

// Runs a test's commands on a machine that has this list, and a folder with no reports yet.
pub fn with_list(json: Str, scene: fn()) {
  scenarios.run(
    main.main,
    autostart: false,
    files: [("list.json", json), ("reports/.keep", "")],
    scene,
  )
}

// Runs them on one that has `owner_list` and one good report.
pub fn with_tool(scene: fn()) {
  with_list(owner_list.json(), () => {
    write_file("reports/a.xml", report_xml(5, [passing("192.0.2.1", 1000)]))
    scene()
  })
}

pub fn digest_until(day: Int, options: Str = "") -> CommandResult {
  run_command("list.json reports --until 2027-01-{day.zero_pad(2)} {options}")
}

// The reports are a.xml, b.xml and so on, and the advice is as of 2027-01-06.
pub fn expect_digest(
  list: SampleList,
  reports: [Text],
  exit_code: Int,
  stdout: Str,
  options: Str = "",
) {
  with_list(list.json(), () => {
    for at, xml in reports { write_file("reports/{Char(u8('a' + at))}.xml", xml) }
    expect digest_until(6, options) == CommandResult { exit_code, stdout }
  })
}

// Returns the lines under the first heading that starts this way, without their indents.
pub fn section(output: Str, heading: Str) -> List<Text> {
  rest = output.cut_text("\n{heading}").1 else return []
  rest.cut_text("\n\n").0.lines()[1..].map(line => "{line.trim()}")
}
