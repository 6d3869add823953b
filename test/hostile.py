#!/usr/bin/env python3
# Anyone can mail a report, so a small file mustn't hold the program up.
# Each file here has one part that's very long or repeated, beside another that might make the
# program go over it again. It runs in an empty folder.
import gzip, resource, struct
from support import check, record, report, run, write_list, write_report, zipped

size = 1_000_000  # This is about the size of each part.
max_seconds = 20  # This is processor time, and no file needs more than 3 s.


def repeated(piece):
    return piece * (size // len(piece))


def signed(domain, selector="", result="pass"):
    return record(checks=check("dkim", domain, result, selector))


# Every line of its directory points at the same data, which unpacks to nothing.
def overlapping_zip():
    data = repeated(b"\0\0\0\xff\xff") + b"\1\0\0\xff\xff"
    fields = struct.pack("<5H3I2H", 20, 0, 8, 0, 0, 0, len(data), 0, 1, 0)
    entry = b"PK\3\4" + fields + b"a" + data
    line = b"PK\1\2\x14\0" + fields + bytes(14) + b"a"
    count = size // len(line)
    trailer = struct.pack("<4H2IH", 0, 0, count, count, count * len(line), len(entry), 0)
    return entry + line * count + b"PK\5\6" + trailer


def files():
    markup = {
        "declarations": '<?xml version="1.0" encoding="ISO-8859-1"?>',
        "instructions": "<?a?>",
        "comments": "<!-- -->",
        "directives": "<!DOCTYPE a>",
        "character data": "<![CDATA[a]]>",
        "entities": "&amp;",
        "open elements": "<a xmlns:a='a'>",
        "closed elements": "<a/>",
    }
    long_text = repeated("é".encode()).decode()
    for name, piece in markup.items():
        yield f"{name} before a report", repeated(piece).encode() + report(reporter=long_text)
        yield f"{name} in a value", report(reporter=repeated(piece) + long_text)

    long_name = repeated("a.") + "example.com"
    checks = repeated(check("dkim", "example.com", "pass")) * 3
    yield "a long reporter and many records", report(repeated(record()), reporter=long_name)
    yield "a long sender and many checks", report(record(sender=long_name, checks=checks))

    distinct_records = "".join(record(count=count) for count in range(size // 40))
    conflicts = [report(record())] * 8000
    unsigned = [report(record(checks=check("dkim")))] * 8000
    yield "a long report and many conflicts", zipped([report(distinct_records)] + conflicts)
    yield "a long record and many conflicts", zipped([report(record(checks=checks))] + conflicts)
    signature = check("dkim", selector=long_name * 30)
    yield "a long selector and many conflicts", zipped([report(record(checks=signature))] + unsigned)
    yield "a long signer that passes", report(signed(long_name * 30 + ".test"))
    yield "a long signer that fails", report(signed(long_name * 30 + ".test", result="fail"))
    signers = "".join(signed(f"{number}.test") for number in range(size // 2000))
    yield "a long selector and many signers", report(signed("example.com", long_name) + signers)
    yield "gzip members and padding", repeated(gzip.compress(b"")) + repeated(b" ") * 2
    yield "zip entries and padding", zipped([b""] * 10_000) + repeated(b" ")
    yield "zip entries that overlap", overlapping_zip()


# The processes that run Go inherit this.
def limit_time():
    resource.setrlimit(resource.RLIMIT_CPU, (max_seconds, max_seconds))


def is_digested(content):
    write_report("file", content)
    outcome = run("--all", preexec_fn=limit_time)
    return outcome.returncode == 1 and len(outcome.stdout.encode()) < 100 * size


write_list([{"name": "A", "domains": ["a.example"]}])
failed = [name for name, content in files() if not is_digested(content)]
assert not failed, f"these ran out of time, crashed or printed too much: {failed}"
