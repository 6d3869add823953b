import ./lists { owner_list }
import ./networks
import ./samples { passing, record, traffic_of }

test "each cause of a service's failures gets its remedy, the largest first" {
  traffic = traffic_of([
    record("192.0.2.1", 900, spf: "pass example.com", credited: "spf"),
    passing("192.0.2.200", 50),
    record("198.51.100.1", 3, dkim: "fail example.com", spf: "softfail example.com"),
    record("198.51.100.2", 10, dkim: "pass mailer.example"),
    record("198.51.100.3", 20, dkim: "pass mailer.example"),
  ])

  var page = Page.new(list_limit: 10)
  write(edit page, owner_list.owner(), traffic, :wait(none, [:failing("News")]))
  expect page.text == """

    WHAT TO FIX
      News: 33 of 33 messages failed, must be fixed first
        30 messages from 198.51.100.3 and 1 other address, last on 2027-01-05
          DKIM passes only for mailer.example. Have the service sign as example.com.
          SPF has no pass. Give the service a bounce address in example.com.
        3 messages from 198.51.100.1, last on 2027-01-05
          DKIM fails for example.com. Check the key in your DNS, and that nothing edits signed mail.
          SPF fails for example.com. Check that its SPF record is valid and lists the service.
      Office: 0 of 900 messages failed, within your allowance
        900 messages passed by SPF alone, and would fail if forwarded
          DKIM has no pass. Have the service sign as example.com.

    """
}

fn fixes_for(row: Str, policy: Str) -> Text {
  var page = Page.new(list_limit: 10)
  write(edit page, owner_list.owner(), traffic_of([row], policy), :wait(none, []))
  page.text
}

test "under strict alignment, a service is told to sign as its From domain" {
  row = record("192.0.2.1", 1, dkim: "pass mailer.example", from: "news.example.com")
  expect fixes_for(row, "<p>none</p><adkim>s</adkim>").contains("sign as news.example.com.")
}

// Returns each domain that the text offers after these words. "in" offers any subdomain too.
fn offered(text: Str, words: Str) -> List<Text> {
  rest = text.cut_text(words).1 else return []
  [preposition, name, ..] = rest.words().list() else panic("a domain follows")
  domain = name.trim_suffix(".")
  if preposition == "in" { [domain, "bounces.{domain}"] } else { [domain] }
}

test "mail passes once the service uses a domain that its remedy offers" {
  from = each("example.com", "news.example.com")
  policy = "<p>none</p><adkim>{each("r", "s")}</adkim><aspf>{each("r", "s")}</aspf>"
  dkim = each("", "pass mailer.example")
  spf = each("", "pass mailer.example", "pass {from}")
  text = fixes_for(record("192.0.2.1", 1, dkim, spf, "spf", from), policy)

  signers = offered(text, "Have the service sign")
  bounces = offered(text, "a bounce address")
  expect not signers.is_empty() and bounces.is_empty() == (spf == "pass {from}")

  mended = signers.map(domain => record("192.0.2.1", 1, "pass {domain}", "", "dkim", from))
    + bounces.map(domain => record("192.0.2.1", 1, "", "pass {domain}", "spf", from))
  expect Tally.of(traffic_of(mended, policy).batches).failed == 0
}

table Signer | domain: Str {
  own        | "example.com"
  subdomain  | "mx.example.com"
  mailer     | "mailer.example"
  cloud      | "cloud.example"
}

// One signature or SPF result. The tests say what it is to be marked.
data Drawn { signer: Signer, is_pass: Bool, is_marked: Bool, is_in_capitals: Bool }

// Returns the results as `record` takes them.
fn in_words(results: [Drawn], marked: fn(Drawn) -> Text) -> Text {
  results
    .map(drawn => {
      words = if drawn.is_marked { marked(drawn) } else { drawn.plainly() }
      if drawn.is_in_capitals { words.upper_ascii() } else { words }
    })
    .join(", ")
}

fn Drawn.plainly(self) -> Text { "{if @is_pass { "pass" } else { "fail" }} {@signer.domain}" }

fn signatures(results: [Drawn]) -> Text { in_words(results, drawn => "none {drawn.signer.domain}") }

fn lookups(results: [Drawn]) -> Text { in_words(results, drawn => "{drawn.plainly()} helo") }

fn policy_with(is_strict: Bool) -> Text {
  if is_strict { "<p>none</p><adkim>s</adkim><aspf>s</aspf>" } else { "<p>none</p>" }
}

// Returns what's said of such mail from a service, and from an unknown sender.
fn descriptions(dkim: Str, spf: Str, credited: Str, is_strict: Bool) -> Text {
  rows = ["192.0.2.1", "203.0.113.1"].map(source => record(source, 1, dkim, spf, credited))
  traffic = traffic_of(rows, policy_with(is_strict))
  var page = Page.new(list_limit: 10)
  write(edit page, owner_list.owner(), traffic, :wait(none, []))
  networks.write(edit page, traffic, :unknown)
  page.text
}

test "mail is described as if its DKIM results of none weren't there" (
  results: List<Drawn>,
  is_strict: Bool,
) {
  signed = results.filter(drawn => not drawn.is_marked)
  expect descriptions(signatures(results), "", "", is_strict)
    == descriptions(signatures(signed), "", "", is_strict)
}

test "SPF that doesn't count is described without its helo results, unless it has no others" (
  results: List<Drawn>,
  is_credited: Bool,
  is_strict: Bool,
) {
  credited = if is_credited { "spf" } else { "" }
  unscoped = results.map(drawn => Drawn { ..drawn, is_marked: false })
  others = results.filter(drawn => not drawn.is_marked)
  counts = descriptions("", lookups(unscoped), credited, is_strict).contains("by SPF alone")
  described = if counts or others.is_empty() { unscoped } else { others }
  expect descriptions("", lookups(results), credited, is_strict)
    == descriptions("", lookups(described), credited, is_strict)
}

test "\"passes only for\" accounts for every domain that passes" (
  results: List<Drawn>,
  is_dkim: Bool,
  is_strict: Bool,
) {
  words = in_words(results, drawn => drawn.plainly())
  (dkim, spf) = if is_dkim { (words[..], "") } else { ("", words[..]) }
  passed = Set.of(results.filter(drawn => drawn.is_pass).map(drawn => drawn.signer.domain)).keys()
  others = ["", " and 1 other domain", " and 2 other domains", " and 3 other domains"]
  for rest in descriptions(dkim, spf, "", is_strict).split_text("passes only for ").list()[1..] {
    said = rest.cut_text(". ").0.cut(',').0.cut('\n').0
    expect passed.any(domain => said == "{domain}{others[passed.size - 1]}")
  }
}

// Returns each DKIM line, with the number of messages in the entry that it's under.
fn dkim_lines(rows: [Text], is_strict: Bool) -> List<(Text, Int)> {
  var page = Page.new(list_limit: rows.size)
  write(edit page, owner_list.owner(), traffic_of(rows, policy_with(is_strict)), :wait(none, []))
  var found = List<(Text, Int)>(), count = 0
  for line in page.text.lines() {
    first_word = line.words().first() else continue
    if first_word.replace(",", "").to_int() is some(number) { count = number }
    if first_word == "DKIM" { found.push((line, count)) }
  }

  found
}

data Sending { dkim: List<Drawn>, count: Int where 1 <= it <= 9, is_from_subdomain: Bool }

test "mail that passes by SPF alone gets the DKIM lines that it would if it failed, largest first" (
  sendings: List<Sending>,
  is_strict: Bool,
) {
  var by_spf = List<Text>(), expected = Map<Text, Int>()
  for sent in sendings {
    from = if sent.is_from_subdomain { "mx.example.com" } else { "example.com" }
    dkim = signatures(sent.dkim)
    by_spf.push(record("192.0.2.1", sent.count, dkim, "pass {from}", "spf", from))
    (line, _) = dkim_lines([record("192.0.2.1", 1, dkim, from: from)], is_strict)[0]
    expected.get_or_insert(line, 0) += sent.count
  }

  expect dkim_lines(by_spf, is_strict)
    == expected.map((line, count) => (line, count)).sorted_by(((_, count)) => -count)
}
