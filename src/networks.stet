// Writes LIKELY FORWARDING and UNKNOWN SENDERS.
import addr { Net }
import ./clusters { clusters_by }
import ./layout { Page, tally_cells }
import ./traffic { Batch, Group, Traffic }
import ./wording { describe }

// Lists a group that isn't a known service, by network, with the most failures first.
pub fn write(edit page: Page, traffic: Traffic, group: Group) {
  networks = clusters_by(traffic.mail_of(group), network_of)
  if networks.is_empty() { return }

  var rows: List<List<Text>> = [
    ["Network", "Messages", "Failed", "Rate", "Last seen", "Main finding"],
  ]
  for network in networks.first_items(page.list_limit) {
    usual = clusters_by(network.mail, batch => batch.findings)[0].key
    rows.push(
      tally_cells("{network.key}", network.tally)
        + ["{network.last_seen()}", "DKIM {describe(usual.dkim)}, SPF {describe(usual.spf)}"]
    )
  }

  page.heading(group.title())
  page.columns(rows, [:left, :right, :right, :right])
  page.note_unlisted(networks.size, "  ")
}

// One sender's servers tend to share a /24 or a /48.
fn network_of(batch: Batch) -> Net {
  Net.new(batch.source, if batch.source is :v4(_) { 24 } else { 48 })
    else panic("each length suits its kind of address")
}
