// Compares the whole command with the plain model in model.tests, on what worlds.tests draws.
import server/scenarios { CommandResult, write_file }
import ../model { Outcome, Sender, World, outcome_of }
import ../worlds { draw_world, file_xml, list_json }
import ./harness { digest_until, section, with_list }

fn printed_sender(line: Str) -> Sender {
  (name, some(rest)) = line.cut_text("  ") else panic("two spaces follow the name")
  cells = rest.words().map(cell => cell.replace(",", ""))
  Sender {
    name,
    messages: cells[0].to_int() else panic("that's a number"),
    failed: cells[1].to_int() else panic("that's a number"),
    is_misconfigured: cells.has("misconfigured"),
  }
}

fn expect_outcome(actual: CommandResult, expected: Outcome) {
  expect actual.exit_code == if expected.obstacles() == 0 { 0 } else { 1 }
  expect actual.stdout.lines()[0].contains(" in {expected.reports} report")
  expect section(actual.stdout, "SENDERS")[1..].map(line => printed_sender(line))
    == expected.senders

  offers = section(actual.stdout, "SENDERS YOU COULD LIST")
  rows = offers.filter(line => line.starts_with("domain ") or line.starts_with("selector "))
  expect rows.map(line => printed_sender(line)) == expected.offers.first_items(10)
  expect offers.any(line => line.ends_with("which --all lists")) == (expected.offers.size > 10)

  not_counted = section(actual.stdout, "NOT COUNTED")
  expect not_counted.count(line => line.contains(".xml ")) == expected.problems

  advice = section(actual.stdout, "ADVICE")
  before_cautions = advice[..advice.find("Bear in mind:") else advice.size]
  expect before_cautions.count(line => line.starts_with("- ")) == expected.obstacles()

  dispute = advice.find("- The newest reports disagree about your policy. Check your DNS record.")
  expect dispute == if expected.is_policy_disputed { some(before_cautions.size + 1) } else { none }

  if not expected.has_enough_days {
    expect advice.any(line => line.starts_with("- There are reports for {expected.days} day"))
  }

  gaps =
    section(actual.stdout, "GAPS").filter_map(line => line.strip_prefix("No reports at all for "))
  expect (gaps.first()?.cut(' ').0 else "0") == "{expected.silent_days}"

  quiet = advice.filter(line => line.contains(" has sent nothing since "))
  expect quiet.map(line => "{line.words().list()[1]}") == expected.quiet_services

  named = advice
    .filter(line => line.contains(" is named, without proof, by "))
    .map(line => line.words().list())
  expect named.map(words => "{words[1]} {words[7].replace(",", "")}")
    == expected.named.map(((service, messages)) => "{service} {messages}")

  unverified = advice.filter_map(line => line.strip_prefix("- The newest mail that names "))
  expect unverified.map(rest => "{rest.cut(' ').0}") == expected.unverified_services

  untested = advice.filter(line => line.ends_with("no mail since shows that it's fixed."))
  expect untested.map(line => "{line.words().list()[1]}") == expected.untested_fixes

  level = expected.level else return
  expect advice[0] == "Your policy is {level.words(level)}."
  expect advice[1] == match (expected.obstacles(), level.next()) {
    (0, some(next)) => "Ready to tighten it to {next.words(level)}."
    (0, none) => "It's as strict as it can be, and your services are healthy."
    (_, some(_)) => "Don't tighten yet:"
    (_, none) => "Failures are already rejected, but:"
  }
}

fn with_world(world: World, scene: fn(Str)) {
  with_list(list_json(world.list), () => {
    for index, file in world.files {
      write_file("reports/{index.zero_pad(2)}.xml", file_xml(file))
    }

    options = if world.since is some(day) { "--since 2027-01-{day.zero_pad(2)}" } else { "" }
    scene(options)
  })
}

fn compare_with_model(world: World) {
  with_world(
    world,
    options => expect_outcome(digest_until(model.today, options), outcome_of(world)),
  )
}

test "the groups and the advice match a plain model" (seed: Int) with scenarios {
  compare_with_model(draw_world(seed))
}

const fixed_worlds = 400

test "they match it on a fixed set of lists and folders" with scenarios {
  set_time_limit(120s)
  compare_with_model(draw_world(each(0..fixed_worlds)))
}

test "in that set, each reason to wait is sometimes the only one, and often there's none" {
  outcomes = List.filled_by(fixed_worlds, seed => outcome_of(draw_world(seed)))
  expect outcomes.count(outcome => outcome.obstacles() == 0) >= fixed_worlds / 5

  alone = outcomes.filter(outcome => outcome.obstacles() == 1)
  expect alone.any(outcome => outcome.senders.any(sender => sender.is_misconfigured))
  expect alone.any(outcome => outcome.unverified_services.size > 0)
  expect alone.any(outcome => outcome.untested_fixes.size > 0)
  expect alone.any(outcome => outcome.problems > 0)
  expect alone.any(outcome => not outcome.has_enough_days)
  expect alone.any(outcome => not outcome.has_recent_report)
  expect alone.any(outcome => outcome.level is none)
  expect alone.any(outcome => not outcome.has_known_mail)
  expect alone.any(
    outcome => outcome.has_recent_report and outcome.has_known_mail and not outcome.has_recent_mail
  )
  expect outcomes.any(outcome => outcome.obstacles() == 0 and outcome.quiet_services.size > 0)
  expect outcomes.any(outcome => outcome.obstacles() == 0 and outcome.named.size > 0)
  expect outcomes.any(outcome => outcome.obstacles() == 0 and outcome.is_policy_disputed)
  expect alone.any(outcome => outcome.is_policy_disputed)
  expect outcomes.any(
    outcome => outcome.obstacles() == 0
      and outcome.senders.any(sender => sender.name.contains(" before ") and sender.failed > 0)
  )
}

// Returns what's printed, without the lines that one service's fixed_on may change. It closes up
// spaces, since a longer name widens its table.
fn apart_from(service: Str, output: Str) -> List<Text> {
  var kept = List<Text>(), heading = "", is_its_own = false
  for line in output.lines() {
    words = line.words().list().join(" ")
    if not line.starts_with(" ") { heading = words }
    if not line.starts_with("    ") { is_its_own = words.trim_prefix("- ").starts_with(service) }
    is_reason = words.contains(" fails ") or words.contains(" failed more than ")
    may_change = if heading.starts_with("ADVICE") {
      (is_its_own and is_reason) or not words.starts_with("- ")
    } else {
      (is_its_own and heading is "SENDERS" | "WHAT TO FIX") or words is "" | "WHAT TO FIX"
    }

    if not may_change { kept.push(words) }
  }

  kept
}

test "a fixed_on changes nothing about other senders, the total, the trends, the cautions or the gaps" (
  seed: Int,
) with scenarios {
  world = draw_world(seed)
  service = world.list.services()[0]
  var undated = copy world.list, dated = copy world.list
  _ = undated.fixed_on.swap_remove(service)
  dated.fixed_on[service] = [5, 11, 12][seed.floor_mod(3)]

  with_world(World { ..world, list: undated }, options => {
    before = digest_until(model.today, options).stdout
    write_file("list.json", list_json(dated))
    after = digest_until(model.today, options).stdout
    expect apart_from(service, after) == apart_from(service, before)

    lines = section(after, "SENDERS")[1..].map(line => printed_sender(line))
    (parts, total) = (lines[..lines.size - 1], lines[lines.size - 1])
    expect parts.sum(part => part.messages) == total.messages
    expect parts.sum(part => part.failed) == total.failed
  })
}
