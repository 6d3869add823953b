import time { Date }
import ./period { Period }
import ./samples { january, read_report, report_xml }

// Each of one day's reports has p and then any other tags, as in "none sp=reject".
fn policy_from(reports: Str) -> Text {
  var intake =
    Intake.new("example.com", Period { since: none, until: Date.from_day_number(january(5)) })
  for at, words in reports.split_text(", ").list() {
    tags = "p={words}".words().map(tag => {
      (name, value) = tag.cut('=')
      "<{name}>{value else panic("a tag has a value")}</{name}>"
    })

    intake.add("file", read_report(report_xml(5, [], id: "{at}", policy: tags.join(""))))
  }

  policy = current_policy(intake)?.policy else panic("there's a report")
  policy.tags(policy)
}

test policy_from {
  "none, none np=reject"                     => "p=none; sp=none; np=reject"
  "none, none sp=reject, none sp=quarantine" => "p=none; sp=quarantine"
  "none, quarantine sp=reject np=reject"     => "p=none; sp=none"
  "none sp=none, none sp=reject np=reject"   => "p=none; sp=none"
  "none np=quarantine, none sp=reject"       => "p=none; sp=reject; np=quarantine"
  "reject pct=5, reject sp=none"             => "p=reject; sp=none; pct=5"
  "reject sp=reject pct=5, reject sp=none"   => "p=reject; sp=none"
  "reject testing=y, reject np=none"         => "p=reject; sp=reject; np=none; t=y"
  "reject testing=y, reject pct=5"           => "p=reject; sp=reject; pct=5"
}
