// Says which mail a stricter policy would hurt, why it fails, and what to do about it.
import addr { Net }
import ./advice { Advice }
import ./alignment { Finding, Findings, Passes }
import ./clusters { Cluster, clusters_by, largest_first }
import ./layout { Page, counted, messages, tally_cells }
import ./owner { Owner }
import ./traffic { Batch, Group, Tally, Traffic }

pub fn write_services(edit page: Page, owner: Owner, traffic: Traffic, advice: Advice) {
  var has_heading = false
  for name in owner.services.sorted_by(name => not advice.blames(name)) {
    mail = traffic.mail_to_judge(owner, name)
    tally = Tally.of(mail)
    by_spf_alone = mail.filter(batch => passes_by_spf_alone(batch.findings))
    if tally.failed == 0 and by_spf_alone.is_empty() { continue }

    if not has_heading { page.heading("What to fix") }
    has_heading = true
    standing = if advice.blames(name) { "must be fixed first" } else { "within your allowance" }
    page.line(
      "  {name}: {tally.failed.with_commas()} of {messages(tally.messages)} failed, {standing}"
    )
    write_failures(edit page, owner, mail.filter(batch => not batch.findings.is_pass()))
    write_spf_alone(edit page, owner, by_spf_alone)
  }
}

fn write_failures(edit page: Page, owner: Owner, mail: [Batch]) {
  causes = clusters_by(mail, batch => (batch.findings, batch.strict_from))
  write_causes(edit page, causes, cause => {
    (findings, strict_from) = cause.key
    Entry {
      summary: "from {sources(cause.mail)}, last on {cause.last_seen()}",
      diagnoses: [
        "DKIM {diagnosis(:dkim, findings.dkim, owner.domain, strict_from)}",
        "SPF {diagnosis(:spf, findings.spf, owner.domain, strict_from)}",
      ],
    }
  })
}

fn write_spf_alone(edit page: Page, owner: Owner, mail: [Batch]) {
  causes = clusters_by(
    mail,
    batch => diagnosis(:dkim, batch.findings.dkim, owner.domain, batch.strict_from),
  )
  write_causes(edit page, causes, cause => Entry {
    summary: "passed by SPF alone, and would fail if forwarded",
    diagnoses: ["DKIM {cause.key}"],
  })
}

// What's said of one cause. The summary follows its number of messages.
data Entry { summary: Text, diagnoses: List<Text> }

fn write_causes<K>(edit page: Page, causes: [Cluster<K>], entry_for: fn(Cluster<K>) -> Entry) {
  for cause in causes.first_items(page.list_limit) {
    entry = entry_for(cause)
    page.line("    {messages(cause.tally.messages)} {entry.summary}")
    for line in entry.diagnoses { page.line("      {line}") }
  }

  page.note_unlisted(causes.size, "    ")
}

fn passes_by_spf_alone(findings: Findings) -> Bool {
  findings.spf is :aligned and findings.dkim is not :aligned
}

// Lists the domains and selectors that would claim mail for a service, with the most failures
// first.
pub fn write_listable(edit page: Page, traffic: Traffic) {
  senders = largest_first(listable_by_title(traffic.batches))
  if senders.is_empty() { return }

  var rows: List<List<Text>> = [["Sender", "Messages", "Failed", "Rate", "Last seen"]]
  for sender in senders.first_items(page.list_limit) {
    rows.push(tally_cells(shortened(sender.key), sender.tally) + ["{sender.last_seen()}"])
  }

  page.heading("Senders you could list")
  page.columns(rows, [:left, :right, :right, :right])
  page.note_unlisted(senders.size, "  ")
}

// The titles are in byte order, which settles ties.
fn listable_by_title(mail: [Batch]) -> List<(Text, List<Batch>)> {
  var groups = Map<Text, List<Batch>>()
  for batch in mail {
    alias = batch.listable else continue
    groups.get_or_insert(alias.title(), []).push(batch)
  }

  var titled = groups.into_list()
  titled.sort_by(((title, _)) => title[..])
  titled
}

// A stranger can send a selector of any length, and every row is padded to the longest. This is far
// more than the DNS allows, so a real one is never cut.
const max_title_size = 1000

fn shortened(title: Str) -> Text {
  if title.size <= max_title_size { title } else { "{title.first_bytes(max_title_size)}..." }
}

expect shortened("a".repeat(1000)) == "a".repeat(1000)
expect shortened("a".repeat(1001)) == "a".repeat(1000) + "..."

// Lists a group that isn't a known service, by network, with the most failures first.
pub fn write_networks(edit page: Page, traffic: Traffic, group: Group) {
  networks = clusters_by(traffic.mail_of(group), network_of)
  if networks.is_empty() { return }

  var rows: List<List<Text>> = [
    ["Network", "Messages", "Failed", "Rate", "Last seen", "Main finding"],
  ]
  for network in networks.first_items(page.list_limit) {
    usual = clusters_by(network.mail, batch => batch.findings)[0].key
    rows.push(
      tally_cells("{network.key}", network.tally)
        + ["{network.last_seen()}", "DKIM {describe(usual.dkim)}, SPF {describe(usual.spf)}"]
    )
  }

  page.heading(group.title())
  page.columns(rows, [:left, :right, :right, :right])
  page.note_unlisted(networks.size, "  ")
}

// One sender's servers tend to share a /24 or a /48.
fn network_of(batch: Batch) -> Net {
  Net.new(batch.source, if batch.source is :v4(_) { 24 } else { 48 })
    else panic("each length suits its kind of address")
}

// Names the address that sent the most.
fn sources(mail: [Batch]) -> Text {
  require mail.size > 0

  addresses = clusters_by(mail, batch => batch.source)
  if addresses.size == 1 { return "{addresses[0].key}" }
  "{addresses[0].key} and {counted(addresses.size - 1, "other address", "other addresses")}"
}

fn describe(finding: Finding) -> Text {
  match finding {
    :aligned => "passes"
    :foreign_from(domain) => "is for mail from {domain}"
    :uncredited => "passes, but the receiver didn't count it"
    :inexact(passes) => "passes only for {domains(passes)}, and your policy is strict"
    :broken(domain) => "fails for {domain}"
    :unrelated(passes) => "passes only for {domains(passes)}"
    :absent => "has no pass"
  }
}

fn domains(passes: Passes) -> Text {
  if passes.others == 0 { return passes.domain }
  "{passes.domain} and {counted(passes.others, "other domain", "other domains")}"
}

type Mechanism = dkim | spf

fn diagnosis(mechanism: Mechanism, finding: Finding, domain: Str, strict_from: Text?) -> Text {
  "{describe(finding)}. {remedy(mechanism, finding, domain, strict_from)}"
}

fn remedy(mechanism: Mechanism, finding: Finding, domain: Str, strict_from: Text?) -> Text {
  place = if strict_from is some(from) { "at {from} itself" } else { "in {domain}" }
  match (mechanism, finding) {
    (_, :aligned) => "Nothing needs to change."
    (_, :foreign_from(_)) => "Check the From address, which isn't in {domain}."
    (_, :uncredited) => "Check that it's for the same domain as the From address."
    (:dkim, :inexact(_)) => "Sign as the From domain itself, or set adkim=r."
    (:dkim, :broken(_)) => "Check the key in your DNS, and that nothing edits signed mail."
    (:dkim, :unrelated(_) | :absent) => "Have the service sign as {strict_from else domain}."
    (:spf, :inexact(_)) => "Use the From domain itself for bounces, or set aspf=r."
    (:spf, :broken(_)) => "Check that its SPF record is valid and lists the service."
    (:spf, :unrelated(_) | :absent) => "Give the service a bounce address {place}."
  }
}
