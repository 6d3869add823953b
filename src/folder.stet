// Reads the folder of reports. Every file in it or below it is taken for a report, whatever its
// name, unless it's hidden.
import glue
import io
import ./attachment { Attachment }
import ./feedback { Xml }
import ./intake { Intake }
import ./report { Invalid, Report }

fn is_hidden(path: Str) -> Bool { path.starts_with(".") or path.contains("/.") }

// Fails only if a folder can't be listed. A file that can't be read is set aside.
pub fn read_reports(folder: Path, max_unpacked_bytes: Size, edit intake: Intake) {
  for entry in io.walk(folder, below => not is_hidden(below)) {
    if entry.stat.kind == :folder or is_hidden(entry.name) { continue }

    documents = Attachment.unpack(io.read(entry.path), max_unpacked_bytes) catch e {
      intake.add_unreadable(entry.name, match e {
        io.Error(error) => "{error.reason}"
        glue.LibraryError(error) => error.message
      })

      continue
    }

    for document in documents {
      name = if document.name.is_empty() { entry.name } else { "{entry.name}/{document.name}" }
      read_report(name, document.content, edit intake)
    }
  }
}

fn read_report(name: Str, xml: [u8], edit intake: Intake) {
  report = Report.read(Xml.parse(xml)) catch e {
    return intake.add_unreadable(name, match e {
      glue.LibraryError(error) => error.message
      Invalid(invalid) => invalid.message()
    })
  }

  intake.add(name, report)
}
