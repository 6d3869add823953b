// mail-readiness LIST FOLDER [--since DATE] [--until DATE] [--all] [--max-unpacked MB]
//
// Digests a folder of DMARC aggregate reports for the owner of a domain. Exits with 0 if nothing
// stands in the way of a stricter policy, 1 if something does, 2 for a mistake in the command or
// the list, and 3 if output was lost.
import cli
import io
import system
import time { Date }
import ./advice { Advice, advise, has_evidence, is_safe }
import ./digest
import ./folder
import ./intake { Intake }
import ./owner { InvalidList, Owner }
import ./period { Period }
import ./traffic { Traffic, counted_mail }

const megabyte = 1_000_000

type Megabytes = Int where 1 <= it <= Size.largest() / megabyte

// Says which senders a stricter DMARC policy would hurt. LIST is a JSON file that names your domain
// and its services, and FOLDER holds the reports.
data Options {
  list: cli.File,
  reports: cli.File,
  since: Date?,  // leave out reports before this day
  until: Date?,  // leave out reports after this day, and advise as of it (default: today)
  all: Bool,  // list everything, and not just the first ten of each kind
  max_unpacked: Megabytes = 50,  // refuse a file that's larger or unpacks to more than this
}

Options is cli.Cli {
  list as "LIST",
  reports as "FOLDER",
  since as "--since DATE",
  until as "--until DATE",
  max_unpacked as "--max-unpacked MB"
}

data BadInput { message: Text }

fn read_owner(list: cli.File) -> Owner {
  Owner.read(io.read(list.path())) catch e {
    fail match e {
      io.Error(error) => BadInput { message: "{error.unquoted()}" }
      InvalidList(invalid) => BadInput { message: "{list}: {invalid.message}" }
    }
  }
}

// The owner and the reports were read from the list, the folder and the period that were asked for.
spec fn was_read(options: Options, owner: Owner, intake: Intake) -> Bool {
  intake.domain == owner.domain
    and intake.period.since == options.since
    and (options.until is none or options.until == intake.period.until)
    and (options.until is not none
      or any Clock.now() returned now { intake.period.until == time.date(now) })
    and any read_owner(list) returned listed { list == options.list and identical(listed, owner) }
    and any folder.read_reports(reports, _, _, _) returned found {
      reports == options.reports.path() and identical(found, intake)
    }
}

// The text is the digest of what was read, and its advice is to go ahead exactly if that's safe and
// there's evidence enough.
spec fn is_digest(options: Options, text: [u8], is_ready: Bool) -> Bool {
  any digest.write(owner, intake, traffic, advice, _) returned written {
    written.bytes == text
      and was_read(options, owner, intake)
      and traffic.batches == counted_mail(owner, intake.ledger)
      and is_ready == (advice is not :wait(_, _))
      and is_ready == (is_safe(owner, intake) and has_evidence(owner, intake))
  }
}

fn run(options: Options) -> (Text, Advice) {
  claim if succeeds {
    is_digest(options, result.0.bytes, result.1 is not :wait(_, _))
  }

  period = Period { since: options.since, until: options.until else time.date(Clock.now()) }
  if period.since is some(since) and since > period.until {
    fail BadInput { message: "--since is after {period.until}" }
  }

  owner = read_owner(options.list)
  max_unpacked_bytes = options.max_unpacked * megabyte
  intake = folder.read_reports(
    options.reports.path(),
    max_unpacked_bytes,
    owner.domain,
    period,
  ) catch e {
    fail BadInput { message: "{e.unquoted()}" }
  }

  traffic = Traffic.of(owner, intake.ledger)
  advice = advise(owner, intake, traffic)
  list_limit = if options.all { Size.largest() } else { 10 }
  (digest.write(owner, intake, traffic, advice, list_limit), advice)
}

fn report_error(exit_code: u8, message: Str) -> u8 {
  io.report(exit_code, "mail-readiness: {system.unquoted_line(message)}")
}

fn main() -> u8 {
  // The exit code and what's printed give the same advice, on the reports that were read.
  claim if result <= 1 {
    any cli.read<Options>(_, _, _, _, _) returned options {
      io.printed() is some(text) and is_digest(options, text, result == 0)
    }
  }

  // Once the reports are read, only lost output keeps it from giving that advice.
  claim folder.read_reports never returned _ or result <= 1 or io.write_stdout failed _

  options = cli.read<Options>("mail-readiness") catch e { return cli.report(e) }
  (text, advice) = run(options) catch e { return report_error(2, e.message) }
  io.write_stdout(text) catch e {
    return report_error(3, "the output is incomplete: {e.text()}")
  }

  if advice is :wait(_, _) { 1 } else { 0 }
}
