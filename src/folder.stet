// Reads the folder of reports. Every file in it or below it is taken for a report, whatever its
// name, unless it's hidden.
import glue
import io
import ./attachment { Attachment }
import ./feedback { Xml }
import ./intake { Intake, own_part }
import ./period { Period }
import ./report { Invalid, Report }

fn is_hidden(path: Str) -> Bool { path.starts_with(".") or path.contains("/.") }

// Each file that was listed has been read and unpacked, each document in it has been parsed, and
// each of those reports counts if it's relevant. If any of that isn't so, the advice is held back.
pub spec fn accounts_for_files(intake: Intake, entries: [io.WalkEntry]) -> Bool {
  every entry in entries {
    entry.stat.kind == :folder
      or entry.name.starts_with(".")
      or entry.name.contains("/.")
      or accounts_for_file(intake, entry.path)
  }
}

spec fn accounts_for_file(intake: Intake, file: Path) -> Bool {
  intake.has_problem() or any io.read(path, _) returned content {
    path == file
      and any Attachment.unpack(packed, _) returned documents {
        packed == content
          and every document in documents { accounts_for_xml(intake, document.content) }
      }
  }
}

spec fn accounts_for_xml(intake: Intake, xml: [u8]) -> Bool {
  intake.has_problem()
    or any Xml.parse(parsed) returned feedback {
      parsed == xml
        and any Report.read(checked) returned report {
          checked == feedback and intake.accounts_for(report)
        }
    }
}

// Fails only if a folder can't be listed. A file that can't be read is set aside.
pub fn read_reports(folder: Path, max_unpacked_bytes: Size, domain: Str, period: Period) -> Intake {
  claim if succeeds { result.domain == domain and result.period == period }
  claim if succeeds {
    any io.walk(walked, _, _) returned entries {
      walked == folder and accounts_for_files(result, entries)
    }
  }

  // No file is read past the limit, and Go never gets more than that.
  claim before io.read(_, max_bytes) { max_bytes <= max_unpacked_bytes }
  claim before Attachment.unpack(file, _) { file.size <= max_unpacked_bytes }

  // Nothing counts but what was read.
  claim if succeeds {
    every _, entry in result.ledger.entries {
      any Report.read(_) returned report { entry.report == own_part(report, domain) }
    }
  }

  var intake = Intake.new(domain, period)
  entries = io.walk(folder, below => not is_hidden(below))
  for at, entry in entries {
    // A later file can't undo this, since an Intake never drops a report or clears a problem.
    invariant accounts_for_files(intake, entries[..at])

    if entry.stat.kind == :folder or is_hidden(entry.name) { continue }

    documents = Attachment.unpack(
      io.read(entry.path, max_unpacked_bytes),
      max_unpacked_bytes,
    ) catch e {
      intake.add_unreadable(entry.name, match e {
        io.Error(error) if error.reason is :too_large => "it's larger than --max-unpacked allows"
        io.Error(error) => "{error.reason}"
        glue.LibraryError(error) => error.message
      })

      continue
    }

    for done, document in documents {
      invariant accounts_for_files(intake, entries[..at])
      invariant every earlier in documents[..done] { accounts_for_xml(intake, earlier.content) }

      name = if document.name.is_empty() { entry.name } else { "{entry.name}/{document.name}" }
      read_report(name, document.content, edit intake)
    }
  }

  intake
}

fn read_report(name: Str, xml: [u8], edit intake: Intake) {
  report = Report.read(Xml.parse(xml)) catch e {
    return intake.add_unreadable(name, match e {
      glue.LibraryError(error) => error.message
      Invalid(invalid) => invalid.message()
    })
  }

  intake.add(name, report)
}
