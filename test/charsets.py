#!/usr/bin/env python3
# Every character reads as it does in UTF-8, in each encoding that a report may have. Python's
# codecs say which byte is which. It runs in an empty folder.
import html, os, subprocess


# The character is in the middle of the id, and at the end of the name, where spaces are trimmed.
def report(character, encoding):
    text = html.escape(character)
    return f"""<?xml version="1.0" encoding="{encoding}"?><feedback><report_metadata>
      <org_name>a{text}</org_name><report_id>1{text}1</report_id>
      <date_range><begin>0</begin><end>86399</end></date_range></report_metadata>
      <policy_published><domain>example.com</domain><p>none</p></policy_published>
      </feedback>""".encode(encoding)


with open("list.json", "w") as file:
    file.write('{"domain": "example.com", "services": []}')

for encoding in ["US-ASCII", "ISO-8859-1", "windows-1252", "Windows-1252"]:
    characters = bytes(range(32, 256)).decode(encoding, errors="ignore")
    folder = f"in-{len(os.listdir())}"
    os.mkdir(folder)
    for character in characters:
        for written_in in ["UTF-8", encoding]:
            with open(f"{folder}/{ord(character)}-{written_in}.xml", "wb") as file:
                file.write(report(character, written_in))

    command = [os.environ["PROGRAM"], "list.json", folder]
    output = subprocess.run(command, capture_output=True, text=True).stdout
    assert f" in {len(characters)} reports," in output, (encoding, output)
    assert output.endswith(f"NOT COUNTED\n  {len(characters)} resent reports\n"), (encoding, output)
