#!/usr/bin/env python3
# Anyone can mail a report, so a small file mustn't hold the program up.
# Each file here has one part that's very long or repeated, beside another that might make the
# program go over it again. It runs in an empty folder.
import gzip, io, os, resource, struct, subprocess, zipfile

size = 1_000_000  # This is about the size of each part.
max_seconds = 20  # This is processor time, and no file needs more than 3 s.


def repeated(piece):
    return piece * (size // len(piece))


def report(records=b"", name=b"a"):
    return (
        b"<feedback><report_metadata><org_name>%s</org_name><report_id>1</report_id>"
        b"<date_range><begin>0</begin><end>1</end></date_range></report_metadata>"
        b"<policy_published><domain>example.com</domain><p>none</p></policy_published>%s</feedback>"
    ) % (name, records)


def record(count=1, rest=b""):
    return b"<record><row><source_ip>::1</source_ip><count>%d</count></row>%s</record>" % (count, rest)


def signed(domain, selector=b"", result=b"pass"):
    fields = b"<domain>%s</domain><selector>%s</selector><result>%s</result>" % (domain, selector, result)
    return record(rest=b"<auth_results><dkim>%s</dkim></auth_results>" % fields)


def zipped(documents):
    packed = io.BytesIO()
    with zipfile.ZipFile(packed, "w", zipfile.ZIP_DEFLATED) as archive:
        for number, document in enumerate(documents):
            archive.writestr(f"{number}.xml", document)
    return packed.getvalue()


# Every line of its directory points at the same data, which unpacks to nothing.
def overlapping_zip():
    data = repeated(b"\0\0\0\xff\xff") + b"\1\0\0\xff\xff"
    fields = struct.pack("<5H3I2H", 20, 0, 8, 0, 0, 0, len(data), 0, 1, 0)
    entry = b"PK\3\4" + fields + b"a" + data
    line = b"PK\1\2\x14\0" + fields + bytes(14) + b"a"
    count = size // len(line)
    trailer = struct.pack("<4H2IH", 0, 0, count, count, count * len(line), len(entry), 0)
    return entry + line * count + b"PK\5\6" + trailer


def files():
    markup = {
        "declarations": b'<?xml version="1.0" encoding="ISO-8859-1"?>',
        "instructions": b"<?a?>",
        "comments": b"<!-- -->",
        "directives": b"<!DOCTYPE a>",
        "character data": b"<![CDATA[a]]>",
        "entities": b"&amp;",
        "open elements": b"<a xmlns:a='a'>",
        "closed elements": b"<a/>",
    }
    long_text = repeated("é".encode())
    for name, piece in markup.items():
        yield f"{name} before a report", repeated(piece) + report(name=long_text)
        yield f"{name} in a value", report(name=repeated(piece) + long_text)

    long_name = repeated(b"a.") + b"example.com"
    check = b"<dkim><domain>example.com</domain><result>pass</result></dkim>"
    checks = b"<auth_results>%s</auth_results>" % (repeated(check) * 3)
    sender = b"<identifiers><header_from>%s</header_from></identifiers>" % long_name
    yield "a long reporter and many records", report(repeated(record()), name=long_name)
    yield "a long sender and many checks", report(record(rest=sender + checks))

    distinct_records = b"".join(record(count) for count in range(size // 40))
    conflicts = [report(record())] * 8000
    unsigned = [report(record(rest=b"<auth_results><dkim/></auth_results>"))] * 8000
    yield "a long report and many conflicts", zipped([report(distinct_records)] + conflicts)
    yield "a long record and many conflicts", zipped([report(record(rest=checks))] + conflicts)
    signature = b"<auth_results><dkim><selector>%s</selector></dkim></auth_results>" % (long_name * 30)
    yield "a long selector and many conflicts", zipped([report(record(rest=signature))] + unsigned)
    yield "a long signer that passes", report(signed(long_name * 30 + b".test"))
    yield "a long signer that fails", report(signed(long_name * 30 + b".test", result=b"fail"))
    signers = b"".join(signed(b"%d.test" % number) for number in range(size // 2000))
    yield "a long selector and many signers", report(signed(b"example.com", long_name) + signers)
    yield "gzip members and padding", repeated(gzip.compress(b"")) + repeated(b" ") * 2
    yield "zip entries and padding", zipped([b""] * 10_000) + repeated(b" ")
    yield "zip entries that overlap", overlapping_zip()


# The processes that run Go inherit this.
def limit_time():
    resource.setrlimit(resource.RLIMIT_CPU, (max_seconds, max_seconds))


def is_digested(content):
    with open("reports/file", "wb") as file:
        file.write(content)
    command = [os.environ["PROGRAM"], "list.json", "reports", "--all"]
    run = subprocess.run(command, preexec_fn=limit_time, capture_output=True)
    return run.returncode == 1 and len(run.stdout) < 100 * size


os.mkdir("reports")
with open("list.json", "w") as file:
    file.write('{"domain": "example.com", "services": [{"name": "A", "domains": ["a.example"]}]}')
failed = [name for name, content in files() if not is_digested(content)]
assert not failed, f"these ran out of time, crashed or printed too much: {failed}"
