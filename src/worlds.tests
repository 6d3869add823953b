// Draws lists and folders for the model in model.tests, and writes them as the command reads them.
//
// Each choice has a usual value. If all were equally likely, something would always hold the advice
// back, and would hide a mistake in any other reason to wait.
import random { Rng }
import ./model {
  Address, Attempt, Block, Damage, File, Mail, Mechanism, Name, OwnerList, Sent, Tags, World,
  actions, date_text,
}
import ./owner { Percent }
import ./lists { SampleList, SampleService }
import ./samples { record, report_xml }

const domains: List<Text> = [
  "example.com",
  "shop.example.com",
  "eu.shop.example.com",
  "mail.example.com",
  "notexample.com",
  "example.com.evil.test",
]

// A list may give any of these to a service. Some are below others, and some are the owner's.
const providers: List<Text> = [
  "cloud.example",
  "billing.cloud.example",
  "eu.billing.cloud.example",
  "helpdesk.example",
  "notexample.com",
  "mail.example.com",
  "eu.shop.example.com",
]

const selectors: List<Text> = ["crm1", "crm10", "bill", "cloud.example"]

fn pick<T: Copy>(edit rng: Rng, choices: [T]) -> T { choices[rng.below(choices.size)] }

fn is_rare(edit rng: Rng) -> Bool { rng.below(6) == 0 }

fn draw_domain(edit rng: Rng, usual: Str) -> Text {
  if rng.below(4) == 0 { pick(edit rng, domains) } else { usual }
}

fn draw_address(edit rng: Rng) -> Address {
  Address { is_v6: is_rare(edit rng), number: rng.below(16) }
}

fn draw_names(edit rng: Rng) -> List<Name> {
  var names = List<Name>()
  for _ in 0..pick(edit rng, [0, 1, 3, 5, 8]) {
    is_selector = rng.below(3) == 0
    text = if is_selector { pick(edit rng, selectors) } else { pick(edit rng, providers) }
    if names.any(name => name.is_selector == is_selector and name.text == text) { continue }
    names.push(Name { service: pick(edit rng, ["Office", "Helpdesk", "CRM"]), is_selector, text })
  }

  names
}

fn draw_list(edit rng: Rng) -> OwnerList {
  var blocks = List<Block>()
  for _ in 0..1 + rng.below(6) {
    size = pick(edit rng, [1, 2, 4, 8, 8, 16])
    inside = draw_address(edit rng)
    first = Address { ..inside, number: inside.number / size * size }
    if blocks.any(block => block.first == first and block.size == size) { continue }
    blocks.push(Block { service: pick(edit rng, ["Office", "Billing", "News"]), first, size })
  }

  OwnerList {
    domain: pick(edit rng, domains[..2]),
    organization: if rng.below(2) == 0 { "example.com" } else { none },
    allowed_percent: pick(edit rng, [0, 2, 2, 50, 50, 100, 100]),
    min_days: pick(edit rng, [1, 1, 1, 1, 2, 2, 3, 8]),
    blocks,
    names: draw_names(edit rng),
  }
}

fn draw_attempt(edit rng: Rng, usual_domain: Str, is_signature: Bool) -> Attempt {
  Attempt {
    domain: draw_domain(edit rng, usual_domain),
    selector: if is_signature and rng.below(2) == 0 { pick(edit rng, selectors) } else { "" },
    is_pass: not is_rare(edit rng),
  }
}

fn draw_mechanism(edit rng: Rng, from: Str, is_signature: Bool) -> Mechanism {
  var attempts = List<Attempt>()
  for _ in 0..pick(edit rng, [0, 1, 1, 1, 1, 1, 2, 2]) {
    attempts.push(draw_attempt(edit rng, from, is_signature))
  }

  for _ in 0..pick(edit rng, [0, 0, 1, 3]) {
    provider = pick(edit rng, providers + ["a.b.helpdesk.example", "example", "a..cloud.example"])
    attempts.push(draw_attempt(edit rng, provider, is_signature))
  }

  Mechanism { attempts, is_credited: not is_rare(edit rng) }
}

// Returns a signature that failed, for a name that's listed.
fn broken_signature(list: OwnerList, name: Name) -> Mechanism {
  attempt = Attempt {
    domain: if name.is_selector { list.domain } else { name.text },
    selector: if name.is_selector { name.text } else { "" },
    is_pass: false,
  }

  Mechanism { attempts: [attempt], is_credited: false }
}

fn draw_mail(edit rng: Rng, list: OwnerList, domain: Str) -> Mail {
  from: Text = if is_rare(edit rng) { draw_domain(edit rng, list.domain) } else { domain }
  var mail = Mail {
    source: draw_address(edit rng),
    count: pick(edit rng, [1, 1, 49, 49, 5000]),  // 49 passes and 1 failure meet 2% exactly.
    from,
    dkim: draw_mechanism(edit rng, from, is_signature: true),
    spf: draw_mechanism(edit rng, from, is_signature: false),
    is_marked_forwarded: is_rare(edit rng),
  }

  if list.names.size > 0 and rng.below(10) == 0 {
    mail.dkim = broken_signature(list, pick(edit rng, list.names))
    mail.spf.is_credited = false
  }

  mail
}

fn draw_tags(edit rng: Rng) -> Tags {
  Tags {
    p: rng.below(3),
    sp: if is_rare(edit rng) { none } else { pick(edit rng, [0, 1, 2, 2]) },
    np: if is_rare(edit rng) { none } else { pick(edit rng, [0, 1, 2, 2]) },
    pct: if is_rare(edit rng) { 50 } else { 100 },
  }
}

// Most receivers saw what's published, and any may leave out a tag.
fn draw_sighting(edit rng: Rng, published: Tags) -> Tags {
  other = draw_tags(edit rng)
  var tags = pick(edit rng, [published, published, Tags { ..other, p: published.p }, other])
  if rng.below(3) == 0 { tags.sp = none }
  if rng.below(3) == 0 { tags.np = none }
  tags
}

fn draw_report(edit rng: Rng, list: OwnerList, usual_domain: Str, published: Tags) -> Sent {
  domain = draw_domain(edit rng, usual_domain)
  Sent {
    reporter: pick(edit rng, ["big.example", "small.example"]),
    id: rng.below(12),
    domain,
    day: pick(edit rng, [-19, -19, -18, 3, 4, 5, 5, 5, 5, 10, 10, 11, 11, 11, 11, 12]),
    length: if rng.below(4) == 0 { pick(edit rng, [2, 6, 7, 7, 8, 20_000]) } else { 1 },
    tags: draw_sighting(edit rng, published),
    is_dkim_strict: rng.below(3) == 0,
    is_spf_strict: rng.below(3) == 0,
    mail: List.filled_by(rng.below(5), _ => draw_mail(edit rng, list, domain)),
  }
}

// Returns a resend, a conflict, or another report that only looks like this one.
fn draw_copy(edit rng: Rng, first: Sent) -> Sent {
  level = first.tags.level()
  match rng.below(11) {
    0 => Sent { ..first, tags: draw_sighting(edit rng, first.tags) }
    1 => Sent { ..first, mail: first.mail + copy first.mail.first_items(1) }
    2 => Sent { ..first, reporter: "other.example" }
    3 => Sent { ..first, id: first.id + 1 }
    4 => Sent { ..first, day: first.day + 1 }
    5 => Sent { ..first, domain: "eu.shop.example.com" }
    // A long report covers this, but doesn't give it.
    6 => Sent { ..first, day: first.day - 8, length: 1 }
    7 => Sent { ..first, tags: Tags { ..first.tags, sp: level.sp, np: level.np } }
    else => Sent { ..first, mail: first.mail.reversed() }
  }
}

// These days are on, before and after those that reports end on.
fn draw_fix_dates(edit rng: Rng, list: OwnerList) -> Map<Text, Int> {
  var dates = Map<Text, Int>()
  for service in list.services() {
    if rng.below(2) == 0 {
      dates[service] = pick(edit rng, [-19, -18, 4, 5, 5, 6, 10, 11, 11, 12])
    }
  }

  dates
}

pub fn draw_world(seed: Int) -> World {
  var rng = random.new(seed), files = List<File>()
  list = draw_list(edit rng)
  usual_domain: Text = if rng.below(12) == 0 { "eu.shop.example.com" } else { list.domain }
  published = draw_tags(edit rng)
  for _ in 0..rng.below(6) + rng.below(6) {
    is_copy = files.size > 0 and rng.below(4) == 0
    earlier = if is_copy { some(pick(edit rng, files).report) } else { none }
    files.push(File {
      report: if earlier is some(first) {
        draw_copy(edit rng, first)
      } else {
        draw_report(edit rng, list, usual_domain, published)
      },
      is_respelt: is_rare(edit rng),
      is_detailed: rng.below(2) == 0,
      damage: if rng.below(40) == 0 { pick(edit rng, Damage.all) } else { none },
    })
  }

  since: Int? = if is_rare(edit rng) { pick(edit rng, [4, 5]) } else { none }
  fixed_on = if rng.below(2) == 0 { draw_fix_dates(edit rng, list) } else { Map<Text, Int>() }
  World { list: OwnerList { ..list, fixed_on }, since, files }
}

fn address_text(address: Address, is_respelt: Bool = false) -> Text {
  if address.is_v6 { return "2001:db8::{address.number.hex(1)}" }
  "{if is_respelt { "::ffff:" } else { "" }}192.0.2.{address.number}"
}

fn range_text(block: Block) -> Text {
  bits = if block.first.is_v6 { 128 } else { 32 }
  host_bits = [1, 2, 4, 8, 16].find(block.size) else panic("a block has one of those sizes")
  "{address_text(block.first)}/{bits - host_bits}"
}

fn unless_empty(items: [Text]) -> List<Text>? {
  if items.is_empty() { none } else { copy items }
}

fn sample_service(list: OwnerList, service: Text) -> SampleService {
  names = list.names.filter(name => name.service == service)
  SampleService {
    name: service,
    ranges: unless_empty(list.blocks.filter(block => block.service == service).map(range_text)),
    domains: unless_empty(names.filter(name => not name.is_selector).map(name_text)),
    selectors: unless_empty(names.filter(name => name.is_selector).map(name_text)),
    fixed_on: list.fixed_on.get(service).map(day => date_text(day)),
  }
}

fn name_text(name: Name) -> Text { spelt(name.text, is_respelt: name.service == "CRM") }

pub fn list_json(list: OwnerList) -> Text {
  SampleList {
    domain: list.domain,
    organization: list.organization,
    allowed_failure_percent: Percent(list.allowed_percent),
    min_days: list.min_days,
    services: list.services().map(service => sample_service(list, service)),
  }.json()
}

fn spelt(name: Str, is_respelt: Bool) -> Text {
  if is_respelt { name.upper_ascii() } else { name }
}

// This and `lookups` return the results as `record` takes them.
fn signatures(dkim: Mechanism, file: File) -> Text {
  failure = if file.is_detailed { "none" } else { "fail" }
  results = dkim.attempts.map(attempt => in_words(attempt, failure, attempt.selector))
  spelt(results.join(", "), file.is_respelt)
}

fn lookups(spf: Mechanism, file: File) -> Text {
  var results = List<Text>()
  for at, attempt in spf.attempts {
    results.push(in_words(attempt, "fail", if file.is_detailed and at == 0 { "helo" } else { "" }))
  }

  spelt(results.join(", "), file.is_respelt)
}

fn in_words(attempt: Attempt, failure: Str, third_word: Str) -> Text {
  "{if attempt.is_pass { "pass" } else { failure }} {attempt.domain} {third_word}".trim()
}

fn mail_xml(mail: Mail, file: File) -> Text {
  dkim = if mail.dkim.is_credited { "dkim" } else { "" }
  spf = if mail.spf.is_credited { "spf" } else { "" }
  record(
    address_text(mail.source, file.is_respelt),
    mail.count,
    dkim: signatures(mail.dkim, file),
    spf: lookups(mail.spf, file),
    credited: "{dkim} {spf}",
    from: spelt(mail.from, file.is_respelt),
    reason: if mail.is_marked_forwarded { "forwarded" } else { "" },
  )
}

fn policy_xml(report: Sent) -> Text {
  tags = report.tags
  var xml = "<p>{actions[tags.p]}</p>"
  if tags.sp is some(sp) { xml.add("<sp>{actions[sp]}</sp>") }
  if tags.np is some(np) { xml.add("<np>{actions[np]}</np>") }
  if tags.pct < 100 { xml.add("<pct>{tags.pct}</pct>") }
  if report.is_dkim_strict { xml.add("<adkim>s</adkim>") }
  if report.is_spf_strict { xml.add("<aspf>s</aspf>") }
  xml
}

pub fn file_xml(file: File) -> Text {
  report = file.report
  xml = report_xml(
    report.day,
    report.mail.map(mail => mail_xml(mail, file)),
    reporter: spelt(report.reporter, file.is_respelt),
    id: "{report.id}",
    domain: spelt(report.domain, file.is_respelt),
    policy: policy_xml(report),
    length: report.length,
  )

  damage = file.damage else return xml
  match damage {
    :torn => xml.replace("</feedback>", "")
    :misspelt_record => xml.replace("</feedback>", "<Record></Record></feedback>")
    :repeated_domain => xml.replace("</domain>", "</domain><domain>other.example</domain>")
  }
}
