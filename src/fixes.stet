// Says which mail a stricter policy would hurt, why it fails, and what to do about it.
import addr { Net }
import time { Date }
import ./advice { Advice }
import ./alignment { Finding, Findings, Passes }
import ./layout { Page, counted, messages, tally_cells }
import ./owner { Owner }
import ./traffic { Batch, Group, Tally, Traffic }

pub fn write_services(edit page: Page, owner: Owner, traffic: Traffic, advice: Advice) {
  var has_heading = false
  for name in owner.services.sorted_by(name => not advice.blames(name)) {
    mail = traffic.mail_to_judge(owner, name)
    tally = Tally.of(mail)
    by_spf_alone = mail.filter(batch => passes_by_spf_alone(batch.findings))
    if tally.failed == 0 and by_spf_alone.is_empty() { continue }

    if not has_heading { page.heading("What to fix") }
    has_heading = true
    standing = if advice.blames(name) { "must be fixed first" } else { "within your allowance" }
    page.line(
      "  {name}: {tally.failed.with_commas()} of {messages(tally.messages)} failed, {standing}"
    )
    write_causes(edit page, owner, mail.filter(batch => not batch.findings.is_pass()))
    write_spf_alone(edit page, owner, by_spf_alone)
  }
}

fn write_spf_alone(edit page: Page, owner: Owner, mail: [Batch]) {
  causes = largest_first(
    mail.group_by(batch => diagnosis(:dkim, batch.findings.dkim, owner.domain, batch.strict_from))
  )
  for cause in causes.first_items(page.list_limit) {
    count = messages(Tally.of(cause.value).messages)
    page.line("    {count} passed by SPF alone, and would fail if forwarded")
    page.line("      DKIM {cause.key}")
  }

  page.note_unlisted(causes.size, "    ")
}

fn passes_by_spf_alone(findings: Findings) -> Bool {
  findings.spf is :aligned and findings.dkim is not :aligned
}

fn write_causes(edit page: Page, owner: Owner, failures: [Batch]) {
  causes = largest_first(failures.group_by(batch => (batch.findings, batch.strict_from)))
  for cause in causes.first_items(page.list_limit) {
    count = messages(Tally.of(cause.value).messages)
    page.line("    {count} from {sources(cause.value)}, last on {last_seen(cause.value)}")
    (findings, strict_from) = cause.key
    page.line("      DKIM {diagnosis(:dkim, findings.dkim, owner.domain, strict_from)}")
    page.line("      SPF {diagnosis(:spf, findings.spf, owner.domain, strict_from)}")
  }

  page.note_unlisted(causes.size, "    ")
}

// Lists the domains and selectors that would claim mail for a service, with the most failures
// first.
pub fn write_listable(edit page: Page, traffic: Traffic) {
  groups = traffic.batches.filter(batch => batch.listable is not none).group_by(title_to_list)
  if groups.is_empty() { return }

  var senders = groups.map((title, mail) => (title, Tally.of(mail), last_seen(mail)))
  senders.sort_by(((title, tally, _)) => (-tally.failed, -tally.messages, title[..]))
  var rows: List<List<Text>> = [["Sender", "Messages", "Failed", "Rate", "Last seen"]]
  for (title, tally, last) in senders.first_items(page.list_limit) {
    rows.push(tally_cells(shortened(title), tally) + ["{last}"])
  }

  page.heading("Senders you could list")
  page.columns(rows, [:left, :right, :right, :right])
  page.note_unlisted(senders.size, "  ")
}

// A stranger can send a selector of any length, and every row is padded to the longest. This is far
// more than the DNS allows, so a real one is never cut.
const max_title_size = 1000

fn shortened(title: Str) -> Text {
  if title.size <= max_title_size { title } else { "{title.first_bytes(max_title_size)}..." }
}

expect shortened("a".repeat(1000)) == "a".repeat(1000)
expect shortened("a".repeat(1001)) == "a".repeat(1000) + "..."

fn title_to_list(batch: Batch) -> Text {
  batch.listable?.title() else panic("only mail that can be listed is grouped")
}

// Lists a group that isn't a known service, by network, with the most failures first.
pub fn write_networks(edit page: Page, traffic: Traffic, group: Group) {
  networks = largest_first(traffic.mail_of(group).group_by(network_of))
  if networks.is_empty() { return }

  var rows: List<List<Text>> = [
    ["Network", "Messages", "Failed", "Rate", "Last seen", "Main finding"],
  ]
  for network in networks.first_items(page.list_limit) {
    usual = largest_first(network.value.group_by(batch => batch.findings))[0].key
    rows.push(
      tally_cells("{network.key}", Tally.of(network.value))
        + ["{last_seen(network.value)}", "DKIM {describe(usual.dkim)}, SPF {describe(usual.spf)}"]
    )
  }

  page.heading(group.title())
  page.columns(rows, [:left, :right, :right, :right])
  page.note_unlisted(networks.size, "  ")
}

// One sender's servers tend to share a /24 or a /48.
fn network_of(batch: Batch) -> Net {
  Net.new(batch.source, if batch.source is :v4(_) { 24 } else { 48 })
    else panic("each length suits its kind of address")
}

// Sorts by failures, and then by messages.
fn largest_first<K: Key + Copy>(groups: Map<K, List<Batch>>) -> List<MapEntry<K, List<Batch>>> {
  var ranked = groups.map((key, mail) => (Tally.of(mail), MapEntry { key, value: mail }))
  ranked.sort_by(((tally, _)) => (-tally.failed, -tally.messages))
  var entries = List<MapEntry<K, List<Batch>>>()
  for (_, entry) in take ranked { entries.push(entry) }
  entries
}

// Names the address that sent the most.
fn sources(mail: [Batch]) -> Text {
  require mail.size > 0

  addresses = largest_first(mail.group_by(batch => batch.source))
  if addresses.size == 1 { return "{addresses[0].key}" }
  "{addresses[0].key} and {counted(addresses.size - 1, "other address", "other addresses")}"
}

fn last_seen(mail: [Batch]) -> Date {
  Date.from_day_number(mail.map(batch => batch.day).max() else panic("a group is never empty"))
}

fn describe(finding: Finding) -> Text {
  match finding {
    :aligned => "passes"
    :foreign_from(domain) => "is for mail from {domain}"
    :uncredited => "passes, but the receiver didn't count it"
    :inexact(passes) => "passes only for {domains(passes)}, and your policy is strict"
    :broken(domain) => "fails for {domain}"
    :unrelated(passes) => "passes only for {domains(passes)}"
    :absent => "has no pass"
  }
}

fn domains(passes: Passes) -> Text {
  if passes.others == 0 { return passes.domain }
  "{passes.domain} and {counted(passes.others, "other domain", "other domains")}"
}

type Mechanism = dkim | spf

fn diagnosis(mechanism: Mechanism, finding: Finding, domain: Str, strict_from: Text?) -> Text {
  "{describe(finding)}. {remedy(mechanism, finding, domain, strict_from)}"
}

fn remedy(mechanism: Mechanism, finding: Finding, domain: Str, strict_from: Text?) -> Text {
  place = if strict_from is some(from) { "at {from} itself" } else { "in {domain}" }
  match (mechanism, finding) {
    (_, :aligned) => "Nothing needs to change."
    (_, :foreign_from(_)) => "Check the From address, which isn't in {domain}."
    (_, :uncredited) => "Check that it's for the same domain as the From address."
    (:dkim, :inexact(_)) => "Sign as the From domain itself, or set adkim=r."
    (:dkim, :broken(_)) => "Check the key in your DNS, and that nothing edits signed mail."
    (:dkim, :unrelated(_) | :absent) => "Have the service sign as {strict_from else domain}."
    (:spf, :inexact(_)) => "Use the From domain itself for bounces, or set aspf=r."
    (:spf, :broken(_)) => "Check that its SPF record is valid and lists the service."
    (:spf, :unrelated(_) | :absent) => "Give the service a bounce address {place}."
  }
}
