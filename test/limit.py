#!/usr/bin/env python3
# An archive is read if all that it holds is within the limit, however that's divided up, and is
# refused otherwise. The limit is 50 MB unless it's given. It runs in an empty folder.
import gzip, io, os, subprocess, zipfile

megabyte = 1_000_000
report = b"""<feedback><report_metadata><org_name>a</org_name><report_id>1</report_id>
  <date_range><begin>0</begin><end>86399</end></date_range></report_metadata>
  <policy_published><domain>example.com</domain><p>none</p></policy_published></feedback>"""


def zipped(documents):
    packed = io.BytesIO()
    with zipfile.ZipFile(packed, "w", zipfile.ZIP_DEFLATED, compresslevel=1) as archive:
        for number, document in enumerate(documents):
            archive.writestr(f"{number}.xml", document)
    return packed.getvalue()


# Yields each kind of archive, which unpacks to exactly `size` bytes.
def archives(size):
    whole, half = report.ljust(size), size // 2
    yield "gzip", gzip.compress(whole, 1)
    yield "gzip members", gzip.compress(whole[:half], 1) + gzip.compress(whole[half:], 1)
    yield "zip", zipped([whole])
    yield "zip entries", zipped([report.ljust(half), report.ljust(size - half)])


def outcome(content, options):
    with open("reports/file", "wb") as file:
        file.write(content)
    command = [os.environ["PROGRAM"], "list.json", "reports", *options]
    output = subprocess.run(command, capture_output=True, text=True).stdout
    if output.endswith("  file can't be read: it unpacks to more than --max-unpacked allows\n"):
        return "refused"
    return "read" if " in 1 report," in output and "can't be read" not in output else output


os.mkdir("reports")
with open("list.json", "w") as file:
    file.write('{"domain": "example.com", "services": []}')

wrong = []
for limit, options in [(50, []), (1, ["--max-unpacked", "1"]), (51, ["--max-unpacked", "51"])]:
    for size, expected in [(limit * megabyte, "read"), (limit * megabyte + 1, "refused")]:
        for kind, content in archives(size):
            if outcome(content, options) != expected:
                wrong.append(f"{kind} of {size} bytes with {options} isn't {expected}")
assert not wrong, wrong
assert outcome(report.ljust(50 * megabyte + 1), []) == "read", "plain XML has no limit"
