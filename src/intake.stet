// Decides what becomes of each file in the folder: its report counts, or it's set aside for a
// reason.
import time { Date, DayNumber }
import ./domains
import ./ledger { Ledger }
import ./report { Report }

pub data Period { since: Date?, until: Date }

fn Period.has(self, day: DayNumber) -> Bool {
  date = Date.from_day_number(day)
  date <= @until and not (@since is some(since) and date < since)
}

pub type Reason =
  | resent
  | outside_period
  | other_domain(Text)
  | conflicting(first_file: Text)
  | unreadable(why: Text)

// Returns whether the file may hold failures of the owner's that weren't counted.
pub table Reason.is_problem(self) -> Bool {
  :resent or :outside_period or :other_domain(_) => false
  :conflicting(_) or :unreadable(_)              => true
}

pub data SetAside { file: Text, reason: Reason }

pub type Intake {
  pub readonly domain: Text,
  pub readonly period: Period,
  pub readonly ledger: Ledger = Ledger.new(),
  pub readonly set_aside: List<SetAside> = [],
}

pub fn Intake.new(domain: Str, period: Period) -> Intake { Intake { domain, period } }

pub fn Intake.add(edit self, file: Str, report: Report) {
  // The report is either counted or set aside.
  claim @ledger.entries.size + @set_aside.size == old (@ledger.entries.size + @set_aside.size) + 1

  reason: Reason = if not domains.is_within(report.domain, @domain) {
    :other_domain(report.domain)
  } else if not @period.has(report.days.last) {
    :outside_period
  } else {
    match @ledger.add(file, report) {
      :accepted => return
      :resent => :resent
      :conflicting(first_file) => :conflicting(first_file)
      :too_many_messages => :unreadable("it has more messages than can be added up")
    }
  }

  @set_aside.push(SetAside { file, reason })
}

pub fn Intake.add_unreadable(edit self, file: Str, why: Str) {
  @set_aside.push(SetAside { file, reason: :unreadable(why) })
}
