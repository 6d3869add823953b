// mail-readiness LIST FOLDER [--since DATE] [--until DATE] [--all] [--max-unpacked MB]
//
// Digests a folder of DMARC aggregate reports for the owner of a domain. Exits with 0 if nothing
// stands in the way of a stricter policy, 1 if something does, 2 for a mistake in the command or
// the list, and 3 if output was lost.
import cli
import io
import system
import time { Date }
import ./advice { Advice, advise }
import ./digest
import ./folder
import ./intake { Period }
import ./owner { InvalidList, Owner }
import ./traffic { Traffic }

const megabyte = 1_000_000

type Megabytes = Int where 1 <= it <= Size.largest() / megabyte

// Says which senders a stricter DMARC policy would hurt. LIST is a JSON file that names your domain
// and its services, and FOLDER holds the reports.
data Options {
  list: cli.File,
  reports: cli.File,
  since: Date?,  // leave out reports before this day
  until: Date?,  // leave out reports after this day, and advise as of it (default: today)
  all: Bool,  // list everything, and not just the first ten of each kind
  max_unpacked: Megabytes?,  // refuse an archive that unpacks to more than this
}

Options is cli.Cli {
  list as "LIST",
  reports as "FOLDER",
  since as "--since DATE",
  until as "--until DATE",
  max_unpacked as "--max-unpacked MB"
}

data BadInput { message: Text }

fn read_owner(list: cli.File) -> Owner {
  Owner.read(io.read(list.path())) catch e {
    fail match e {
      io.Error(error) => BadInput { message: "{error.unquoted()}" }
      InvalidList(invalid) => BadInput { message: "{list}: {invalid.message}" }
    }
  }
}

fn run(options: Options) -> (Text, Advice) {
  period = Period { since: options.since, until: options.until else time.date(Clock.now()) }
  if period.since is some(since) and since > period.until {
    fail BadInput { message: "--since is after {period.until}" }
  }

  owner = read_owner(options.list)
  max_unpacked_bytes = options.max_unpacked.map(count => count * megabyte) else Size.largest()
  intake = folder.read_reports(
    options.reports.path(),
    max_unpacked_bytes,
    owner.domain,
    period,
  ) catch e {
    fail BadInput { message: "{e.unquoted()}" }
  }

  traffic = Traffic.of(owner, intake.ledger)
  advice = advise(owner, intake, traffic)
  list_limit = if options.all { Size.largest() } else { 10 }
  (digest.write(owner, intake, traffic, advice, list_limit), advice)
}

fn report_error(exit_code: u8, message: Str) -> u8 {
  io.report(exit_code, "mail-readiness: {system.unquoted_line(message)}")
}

fn main() -> u8 {
  options = cli.read<Options>("mail-readiness") catch e { return cli.report(e) }
  (text, advice) = run(options) catch e { return report_error(2, e.message) }
  io.write_stdout(text) catch e {
    return report_error(3, "the output is incomplete: {e.text()}")
  }

  if advice is :wait(_) { 1 } else { 0 }
}
