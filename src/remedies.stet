// Writes WHAT TO FIX: which of the services' mail a stricter policy would hurt, and why.
import ./advice { Advice }
import ./alignment { Findings }
import ./clusters { Cluster, clusters_by }
import ./layout { Page, counted, messages }
import ./owner { Owner }
import ./traffic { Batch, Tally, Traffic }
import ./wording { diagnosis }

pub fn write(edit page: Page, owner: Owner, traffic: Traffic, advice: Advice) {
  var has_heading = false
  for name in owner.services.sorted_by(name => not advice.blames(name)) {
    mail = traffic.mail_to_judge(owner, name)
    tally = Tally.of(mail)
    by_spf_alone = mail.filter(batch => passes_by_spf_alone(batch.findings))
    if tally.failed == 0 and by_spf_alone.is_empty() { continue }

    if not has_heading { page.heading("What to fix") }
    has_heading = true
    standing = if advice.blames(name) { "must be fixed first" } else { "within your allowance" }
    page.line(
      "  {name}: {tally.failed.with_commas()} of {messages(tally.messages)} failed, {standing}"
    )
    write_failures(edit page, owner, mail.filter(batch => not batch.findings.is_pass()))
    write_spf_alone(edit page, owner, by_spf_alone)
  }
}

fn write_failures(edit page: Page, owner: Owner, mail: [Batch]) {
  causes = clusters_by(mail, batch => (batch.findings, batch.strict_from))
  write_causes(edit page, causes, cause => {
    (findings, strict_from) = cause.key
    Entry {
      summary: "from {sources(cause.mail)}, last on {cause.last_seen()}",
      diagnoses: [
        "DKIM {diagnosis(:dkim, findings.dkim, owner.domain, strict_from)}",
        "SPF {diagnosis(:spf, findings.spf, owner.domain, strict_from)}",
      ],
    }
  })
}

fn write_spf_alone(edit page: Page, owner: Owner, mail: [Batch]) {
  causes = clusters_by(
    mail,
    batch => diagnosis(:dkim, batch.findings.dkim, owner.domain, batch.strict_from),
  )
  write_causes(edit page, causes, cause => Entry {
    summary: "passed by SPF alone, and would fail if forwarded",
    diagnoses: ["DKIM {cause.key}"],
  })
}

// What's said of one cause. The summary follows its number of messages.
data Entry { summary: Text, diagnoses: List<Text> }

fn write_causes<K>(edit page: Page, causes: [Cluster<K>], entry_for: fn(Cluster<K>) -> Entry) {
  for cause in causes.first_items(page.list_limit) {
    entry = entry_for(cause)
    page.line("    {messages(cause.tally.messages)} {entry.summary}")
    for line in entry.diagnoses { page.line("      {line}") }
  }

  page.note_unlisted(causes.size, "    ")
}

fn passes_by_spf_alone(findings: Findings) -> Bool {
  findings.spf is :aligned and findings.dkim is not :aligned
}

// Names the address that sent the most.
fn sources(mail: [Batch]) -> Text {
  require mail.size > 0

  addresses = clusters_by(mail, batch => batch.source)
  if addresses.size == 1 { return "{addresses[0].key}" }
  "{addresses[0].key} and {counted(addresses.size - 1, "other address", "other addresses")}"
}
