// A row as it's compared with another, to tell a resend from a conflict. It leaves out each check's
// role in describing a failure, since a receiver may describe one differently the second time.
import ./report { Check, Evidence, Row }

// The row is private, so that it can't be taken for a whole one and have its failures described.
pub type ComparedRow { row: Row }

pub fn ComparedRow.of(row: Row) -> ComparedRow {
  claim result.row == Row { ..row, dkim: result.row.dkim, spf: result.row.spf }
  claim is_without_roles(result.row.dkim, row.dkim) and is_without_roles(result.row.spf, row.spf)

  ComparedRow { row: Row { ..row, dkim: without_roles(row.dkim), spf: without_roles(row.spf) } }
}

fn without_roles(evidence: Evidence) -> Evidence {
  Evidence { ..evidence, checks: evidence.checks.map(check => Check { ..check, role: :usual }) }
}

spec fn is_without_roles(bare: Evidence, whole: Evidence) -> Bool {
  bare.is_credited == whole.is_credited
    and bare.is_strict == whole.is_strict
    and bare.checks.size == whole.checks.size
    and every i, check in whole.checks {
      bare.checks[i]
        == Check { domain: check.domain, selector: check.selector, is_pass: check.is_pass }
    }
}

// Measures the work of comparing the row. Reports of different bulk aren't compared, or a stranger
// could have one long report gone over again for each of many short ones.
pub fn ComparedRow.bulk(self) -> Int {
  var bulk: Int = 1 + @row.header_from.size  // As in a checksum, it does no harm if this wraps.
  for check in @row.dkim.checks { bulk = bulk +% (1 + check.domain.size + check.selector.size) }
  for check in @row.spf.checks { bulk = bulk +% (1 + check.domain.size) }
  bulk
}
