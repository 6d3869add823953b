// Reads the folder of reports. Every file in it or below it is taken for a report, whatever its
// name, unless it's hidden.
import glue
import io
import ./feedback { Xml }
import ./intake { Intake }
import ./report { Invalid, Report }

fn is_hidden(path: Str) -> Bool { path.starts_with(".") or path.contains("/.") }

// Fails only if a folder can't be listed. A file that can't be read is set aside.
pub fn read_reports(folder: Path, edit intake: Intake) {
  for entry in io.walk(folder, below => not is_hidden(below)) {
    if entry.stat.kind == :folder or is_hidden(entry.name) { continue }

    report = Report.read(Xml.parse(io.read(entry.path))) catch e {
      intake.add_unreadable(entry.name, match e {
        io.Error(error) => "{error.reason}"
        glue.LibraryError(error) => error.message
        Invalid(invalid) => invalid.message()
      })

      continue
    }

    intake.add(entry.name, report)
  }
}
