// A plain model of the whole command, written from SPEC.md and NOTES.md. It calls none of the
// command's code. worlds.tests draws its inputs, and command/comparison.tests compares the two.
import time { Date }
import ./samples { january }

pub const today = 11

pub fn date_text(day: Int) -> Text { "{Date.from_day_number(january(day))}" }

// Addresses are numbered from 0 to 15 within one IPv4 network and one IPv6 network.
pub data Address { is_v6: Bool, number: Int }

// It has `size` addresses, from `first` on.
pub data Block { service: Text, first: Address, size: Int }

// A domain or a selector that's listed for a service.
pub data Name { service: Text, is_selector: Bool, text: Text }

pub data OwnerList {
  domain: Text,
  organization: Text?,
  allowed_percent: Int,
  min_days: Int,
  blocks: List<Block>,
  names: List<Name>,
  fixed_on: Map<Text, Int> = Map(),
}

// An action is a position in this list.
pub const actions: List<Text> = ["none", "quarantine", "reject"]

// The tags that a report gives.
pub data Tags { p: Int, sp: Int?, np: Int?, pct: Int }

pub data Level { p: Int, sp: Int, np: Int, pct: Int }

pub fn Tags.level(self) -> Level {
  Level { p: @p, sp: @sp else @p, np: @np else @sp else @p, pct: @pct }
}

pub fn Level.next(self) -> Level? {
  if @pct < 100 and @p > 0 { return Level { ..self, pct: 100 } }
  goal = min(@p, min(@sp, @np)) + 1
  if goal == actions.size { return none }
  Level { p: max(@p, goal), sp: max(@sp, goal), np: max(@np, goal), pct: 100 }
}

pub fn Level.words(self, current: Level) -> Text {
  np = if current.np == current.sp { "" } else { "; np={actions[@np]}" }
  pct = if @pct == 100 { "" } else { "; pct={@pct}" }
  "p={actions[@p]}; sp={actions[@sp]}{np}{pct}"
}

pub data Attempt { domain: Text, selector: Text, is_pass: Bool }
pub data Mechanism { attempts: List<Attempt>, is_credited: Bool }

pub data Mail {
  source: Address,
  count: Int,
  from: Text,
  dkim: Mechanism,
  spf: Mechanism,
  is_marked_forwarded: Bool,
}

pub data Sent {
  reporter: Text,
  id: Int,
  domain: Text,
  day: Int,
  length: Int,  // It covers this many days, which end with `day`.
  tags: Tags,
  is_dkim_strict: Bool,
  is_spf_strict: Bool,
  mail: List<Mail>,
}

pub type Damage = torn | misspelt_record | repeated_domain

// A report that's respelt has its names in capitals, and its IPv4 addresses written as IPv6.
// One that's detailed gives none for the signatures that don't pass, and the scope helo for each
// record's first SPF result. That only bears on how failures are described, so the model ignores
// it.
pub data File {
  report: Sent,
  is_respelt: Bool = false,
  is_detailed: Bool = false,
  damage: Damage? = none,
}

// The files are in the order of their names.
pub data World { list: OwnerList, since: Int?, files: List<File> }

pub data Sender { name: Text, messages: Int, failed: Int, is_misconfigured: Bool }

pub data Outcome {
  reports: Int,
  problems: Int,
  level: Level?,
  is_policy_disputed: Bool,
  senders: List<Sender>,
  days: Int,
  silent_days: Int,  // No report gives these, though one is due.
  has_enough_days: Bool,
  has_recent_report: Bool,
  has_known_mail: Bool,
  has_recent_mail: Bool,
  quiet_services: List<Text>,  // These have sent mail, but not for 30 days.
  named: List<(Text, Int)>,    // Each service that failed mail names, with how many messages do.
  unverified_services: List<Text>,
  untested_fixes: List<Text>,  // These services were failing, and have no mail since their fix.
  offers: List<Sender>,        // These are the rows of SENDERS YOU COULD LIST.
}

pub fn Outcome.obstacles(self) -> Int {
  needs = [
    @problems == 0,
    @has_enough_days,
    @has_recent_report,
    @level is not none,
    @has_known_mail,
    @has_recent_mail or not @has_recent_report or not @has_known_mail,
  ]
  @senders.count(sender => sender.is_misconfigured)
    + @unverified_services.size
    + @untested_fixes.size
    + needs.count(is_met => not is_met)
}

pub fn OwnerList.services(self) -> List<Text> {
  Set.of(@blocks.map(block => block.service) + @names.map(name => name.service)).keys()
}

fn is_under(name: Str, parent: Str) -> Bool { ".{name}".ends_with(".{parent}") }

fn passes(list: OwnerList, from: Str, mechanism: Mechanism, is_strict: Bool) -> Bool {
  own = mechanism.attempts.filter(
    attempt => is_under(attempt.domain, list.organization else list.domain)
  )
  is_under(from, list.domain)
    and mechanism.is_credited
    and own.any(attempt => attempt.is_pass and (attempt.domain == from or not is_strict))
}

// Returns the listed names that these checks show, by the first rule that finds any.
fn names_in(list: OwnerList, dkim: [Attempt], spf: [Attempt]) -> List<Name> {
  own = dkim.filter(attempt => is_under(attempt.domain, list.organization else list.domain))
  selectors = list.names.filter(
    name => name.is_selector and own.any(attempt => attempt.selector == name.text)
  )
  if selectors.size > 0 { return selectors }

  for attempts in [dkim, spf] {
    found = list.names.filter(
      name => not name.is_selector and attempts.any(attempt => is_under(attempt.domain, name.text))
    )
    most = found.map(name => name.text.split('.').count()).max() else continue
    return found.filter(name => name.text.split('.').count() == most)
  }

  []
}

fn service_in(list: OwnerList, dkim: [Attempt], spf: [Attempt]) -> Text? {
  names = names_in(list, dkim, spf)
  list.services().first_where(service => names.any(name => name.service == service))
}

fn Mechanism.passed(self) -> List<Attempt> { @attempts.filter(attempt => attempt.is_pass) }

fn is_listable(list: OwnerList, domain: Str) -> Bool {
  labels = domain.split('.').list()
  labels.size > 1 and not labels.has("") and not is_under(list.domain, domain)
}

fn offer_for(list: OwnerList, mail: Mail) -> Text? {
  var offers = List<(Int, Text)>()
  for attempt in mail.dkim.passed() {
    if attempt.selector != "" and is_under(attempt.domain, list.organization else list.domain) {
      offers.push((1, "selector {attempt.selector}"))
    }

    if is_listable(list, attempt.domain) { offers.push((2, "domain {attempt.domain}")) }
  }

  for attempt in mail.spf.passed() {
    if is_listable(list, attempt.domain) { offers.push((3, "domain {attempt.domain}")) }
  }

  (try offers.min()).1
}

data Judged { sender: Text, day: Int, count: Int, failed: Int, named: Text?, offer: Text? }

fn judge(list: OwnerList, report: Sent, mail: Mail) -> Judged {
  by_dkim = passes(list, mail.from, mail.dkim, report.is_dkim_strict)
  by_spf = passes(list, mail.from, mail.spf, report.is_spf_strict)
  holders = list.blocks.filter(
    block => block.first.is_v6 == mail.source.is_v6
      and 0 <= mail.source.number - block.first.number < block.size
  )

  is_forwarded = mail.is_marked_forwarded or (by_dkim and not by_spf)
  unlisted: Text = if is_forwarded { "Likely forwarding" } else { "Unknown senders" }
  signer = if mail.is_marked_forwarded {
    none
  } else {
    service_in(list, mail.dkim.passed(), mail.spf.passed())
  }

  whose: Text = holders.min_by(block => block.size)?.service else signer else unlisted
  can_name = whose == "Unknown senders" and not by_dkim and not by_spf
  can_offer = whose == unlisted and not mail.is_marked_forwarded
  Judged {
    sender: whose,
    day: report.day,
    count: mail.count,
    failed: if by_dkim or by_spf { 0 } else { mail.count },
    named: if can_name { service_in(list, mail.dkim.attempts, mail.spf.attempts) } else { none },
    offer: if can_offer { offer_for(list, mail) } else { none },
  }
}

fn is_same_report(a: Sent, b: Sent) -> Bool {
  a.reporter == b.reporter
    and a.id == b.id
    and a.domain == b.domain
    and (a.covers(b.day) or b.covers(a.day))
}

fn Sent.covers(self, day: Int) -> Bool { 0 <= @day - day < @length }

fn Sent.gives(self, day: Int) -> Bool { @covers(day) and day >= @day - 6 }

// No report ends as early as this.
const long_ago = -100

fn days_from(first: Int, last: Int) -> List<Int> {
  List.filled_by(max(last - first + 1, 0), at => first + at)
}

// Alignment is only compared if there's mail for it to apply to.
fn contents(report: Sent) -> (Int, Int, Level, List<Text>) {
  rows = report.mail.map(mail => "{mail} {report.is_dkim_strict} {report.is_spf_strict}")
  (report.day, report.length, report.tags.level(), rows.sorted())
}

fn is_over(list: OwnerList, mail: [Judged]) -> Bool {
  mail.sum(row => row.failed) * 100 > mail.sum(row => row.count) * list.allowed_percent
}

fn sender(list: OwnerList, name: Str, all_mail: [Judged]) -> Sender {
  mail = all_mail.filter(row => name == "Total" or row.sender == name)
  latest = mail.map(row => row.day).max() else today
  Sender {
    name,
    messages: mail.sum(row => row.count),
    failed: mail.sum(row => row.failed),
    is_misconfigured: list.services().has(name)
      and (is_over(list, mail) or is_over(list, mail.filter(row => row.day >= latest - 6))),
  }
}

// Returns a sender's line, and below it the one for any mail from before its fix.
fn lines_of(list: OwnerList, name: Str, all_mail: [Judged]) -> List<Sender> {
  day = list.fixed_on.get(name) else return [sender(list, name, all_mail)]
  later = sender(list, name, all_mail.filter(row => row.day >= day))
  earlier = sender(list, name, all_mail.filter(row => row.day < day))
  if earlier.messages == 0 { return [later] }
  [later, Sender { ..earlier, name: "{name} before {date_text(day)}", is_misconfigured: false }]
}

fn offers_in(all_mail: [Judged]) -> List<Sender> {
  offers = Set.of(all_mail.filter_map(row => row.offer)).keys().sorted().map(name => {
    mail = all_mail.filter(row => row.offer == name)
    (messages, failed) = (mail.sum(row => row.count), mail.sum(row => row.failed))
    Sender { name, messages, failed, is_misconfigured: false }
  })

  offers.sorted_by(offer => (-offer.failed, -offer.messages))
}

fn newest_tags(list: OwnerList, counted: [Sent]) -> List<Tags> {
  own = counted.filter(report => report.domain == list.domain)
  own.filter(report => own.all(other => other.day <= report.day)).map(report => report.tags)
}

fn differ(a: Int?, b: Int?) -> Bool { a is not none and b is not none and a != b }

fn current_level(newest: [Tags]) -> Level? {
  p = try newest.map(tags => tags.p).min()
  by_p = newest.filter(tags => tags.p == p)
  sp = by_p.filter_map(tags => tags.sp).min() else p
  by_sp = by_p.filter(tags => tags.sp is none or tags.sp == sp)
  np = by_sp.filter_map(tags => tags.np).min() else sp
  by_np = by_sp.filter(tags => tags.np is none or tags.np == np)
  Level { p, sp, np, pct: try by_np.map(tags => tags.pct).min() }
}

pub fn outcome_of(world: World) -> Outcome {
  list = world.list
  var counted = List<Sent>(), problems = 0
  for file in world.files {
    is_ours = is_under(file.report.domain, list.domain)
    our_mail = file.report.mail.filter(mail => is_ours or is_under(mail.from, list.domain))
    report = Sent { ..file.report, mail: our_mail }
    if file.damage is not none {
      problems += 1
    } else if (is_ours or report.mail.size > 0)
        and (world.since else report.day) <= report.day <= today {
      match counted.find_where(earlier => is_same_report(earlier, report)) {
        some(first) => if contents(counted[first]) != contents(report) { problems += 1 }
        none => counted.push(report)
      }
    }
  }

  mail = counted.flat_map(report => report.mail.map(row => judge(list, report, row)))
  names = list.services() + ["Likely forwarding", "Unknown senders", "Total"]
  days = days_from(world.since else long_ago, today)
    .filter(day => counted.any(report => report.gives(day)))
  due = days_from(world.since else days.first() else today, today - 2)
  newest = newest_tags(list, counted)
  Outcome {
    reports: counted.size,
    problems,
    level: current_level(newest),
    is_policy_disputed: newest.any(
      a => newest.any(b => differ(a.p, b.p) or differ(a.sp, b.sp) or differ(a.np, b.np))
    ),
    senders: names.flat_map(name => lines_of(list, name, mail)),
    days: days.size,
    silent_days: due.count(day => not days.has(day)),
    has_enough_days: days.size >= list.min_days,
    has_recent_report: counted.any(report => report.day >= today - 6),
    has_known_mail: mail.any(row => list.services().has(row.sender)),
    has_recent_mail: mail.any(row => list.services().has(row.sender) and row.day >= today - 6),
    quiet_services: list.services().filter(name => {
      sent = mail.filter(row => row.sender == name)
      sent.size > 0 and sent.all(row => row.day <= today - 30)
    }),
    named: list.services()
      .map(name => (name, mail.filter(row => row.named == name).sum(row => row.count)))
      .filter(((_, messages)) => messages > 0),
    unverified_services: list.services().filter(name => {
      own = mail.filter(row => row.sender == name)
      recent = mail.filter(row => row.named == name and row.day >= today - 6)
      recent.any(row => own.all(other => other.day < row.day))
    }),
    untested_fixes: list.services().filter(
      name => sender(list, name, mail).is_misconfigured
        and lines_of(list, name, mail)[0].messages == 0
    ),
    offers: offers_in(mail),
  }
}
