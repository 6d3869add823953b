#!/usr/bin/env python3
# Every character reads as it does in UTF-8, in each encoding that a report may have. Python's
# codecs say which byte is which. It runs in an empty folder.
import html
from support import report, run, write_list, write_report


# The character is in the middle of the id, and at the end of the name, where spaces are trimmed.
def report_with(character, encoding):
    text = html.escape(character)
    return report(reporter=f"a{text}", report_id=f"1{text}1", encoding=encoding)


write_list()
for number, encoding in enumerate(["US-ASCII", "ISO-8859-1", "windows-1252", "Windows-1252"]):
    characters = bytes(range(32, 256)).decode(encoding, errors="ignore")
    folder = f"in-{number}"
    for character in characters:
        for written_in in ["UTF-8", encoding]:
            name = f"{ord(character)}-{written_in}.xml"
            write_report(name, report_with(character, written_in), folder)

    output = run(folder=folder).stdout
    assert f" in {len(characters)} reports," in output, (encoding, output)
    assert output.endswith(f"NOT COUNTED\n  {len(characters)} resent reports\n"), (encoding, output)
