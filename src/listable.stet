// Writes SENDERS YOU COULD LIST.
import ./clusters { largest_first }
import ./layout { Page, tally_cells }
import ./traffic { Batch, Traffic }

// Lists the domains and selectors that would claim mail for a service, with the most failures
// first.
pub fn write(edit page: Page, traffic: Traffic) {
  senders = largest_first(by_title(traffic.batches), (title, other) => title < other)
  if senders.is_empty() { return }

  var rows: List<List<Text>> = [["Sender", "Messages", "Failed", "Rate", "Last seen"]]
  for sender in senders.first_items(page.list_limit) {
    rows.push(tally_cells(shortened(sender.key), sender.tally) + ["{sender.last_seen()}"])
  }

  page.heading("Senders you could list")
  page.columns(rows, [:left, :right, :right, :right])
  page.note_unlisted(senders.size, "  ")
}

fn by_title(mail: [Batch]) -> Map<Text, List<Batch>> {
  var groups = Map<Text, List<Batch>>()
  for batch in mail {
    title = batch.listable?.title() else continue
    groups.get_or_insert(title, []).push(batch)
  }

  groups
}

// A stranger can send a selector of any length, and every row is padded to the longest. This is far
// more than the DNS allows, so a real one is never cut.
const max_title_size = 1000

fn shortened(title: Str) -> Text {
  if title.size <= max_title_size { title } else { "{title.first_bytes(max_title_size)}..." }
}

expect shortened("a".repeat(1000)) == "a".repeat(1000)
expect shortened("a".repeat(1001)) == "a".repeat(1000) + "..."
