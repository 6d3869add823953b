// Finds the domain's current policy, which is known only from the reports.
import ./intake { Intake }
import ./policy { Policy, Reported, disagree, weakest }
import ./report { Report }

pub data CurrentPolicy {
  policy: Policy,
  is_disputed: Bool,  // The newest reports give different values for p, sp or np.
}

// On the day of a change receivers disagree, and the weakest policy is taken.
pub fn current_policy(intake: Intake) -> CurrentPolicy? {
  claim (result is not none)
    == intake.ledger.entries.values().any(entry => entry.report.domain == intake.domain)
  claim if result is some(current) { current.policy.is_weakest_of(newest_policies(intake)) }

  policies = newest_policies(intake)
  CurrentPolicy { policy: try weakest(policies), is_disputed: disagree(policies) }
}

// Returns what the newest day's reports on the domain itself say, since a subdomain may have its
// own policy.
pub fn newest_policies(intake: Intake) -> List<Reported> {
  claim result.is_empty()
    != intake.ledger.entries.values().any(entry => entry.report.domain == intake.domain)
  claim every _, entry in intake.ledger.entries {
    if is_newest_own(intake, entry.report) { result.has(entry.report.policy) }
  }

  claim every policy in result {
    any _, entry in intake.ledger.entries {
      is_newest_own(intake, entry.report) and entry.report.policy == policy
    }
  }

  sightings = intake.ledger.entries.filter_map(
    (_, entry) => if entry.report.domain == intake.domain {
      some((entry.report.days.last, entry.report.policy))
    } else {
      none
    }
  )
  (newest, _) = sightings.max_by(((day, _)) => day) else return []
  sightings.filter_map(((day, policy)) => if day == newest { some(policy) } else { none })
}

pub spec fn is_newest_own(intake: Intake, report: Report) -> Bool {
  report.domain == intake.domain and every _, other in intake.ledger.entries {
    other.report.domain != intake.domain or other.report.days.last <= report.days.last
  }
}
