#!/usr/bin/env python3
# A file is read if its own size, and all that it holds, are within the limit, however that's
# divided up, and is refused otherwise. The limit is 50 MB unless it's given. It runs in an empty
# folder.
import gzip, os, zipfile
from support import report, run, write_list, write_report, zipped

megabyte = 1_000_000
xml = report()


# Yields each kind of archive, which unpacks to exactly `size` bytes.
def archives(size):
    whole, half = xml.ljust(size), size // 2
    yield "gzip", gzip.compress(whole, 1)
    yield "gzip members", gzip.compress(whole[:half], 1) + gzip.compress(whole[half:], 1)
    yield "zip", zipped([whole])
    yield "zip entries", zipped([xml.ljust(half), xml.ljust(size - half)])


# Yields each kind of file, which is itself exactly `size` bytes.
def files(size):
    yield "XML", xml.ljust(size)
    yield "padded gzip", gzip.compress(xml).ljust(size)
    overhead = len(zipped([b""], zipfile.ZIP_STORED))
    yield "uncompressed zip", zipped([xml.ljust(size - overhead)], zipfile.ZIP_STORED)


# Returns "read", or why the file wasn't.
def outcome(options):
    output = run(*options).stdout
    if " in 1 report," in output and "can't be read" not in output:
        return "read"
    return output.split("\nNOT COUNTED\n  file can't be read: ")[-1].strip()


write_list()
too_much = "it unpacks to more than --max-unpacked allows"
too_large = "it's larger than --max-unpacked allows"
wrong = []
for limit, options in [(50, []), (1, ["--max-unpacked", "1"]), (51, ["--max-unpacked", "51"])]:
    for kinds, refusal in [(archives, too_much), (files, too_large)]:
        for size, expected in [(limit * megabyte, "read"), (limit * megabyte + 1, refusal)]:
            for kind, content in kinds(size):
                write_report("file", content)
                if outcome(options) != expected:
                    wrong.append(f"{kind} of {size} bytes with {options} didn't get: {expected}")
assert not wrong, wrong

# A disk image, which takes no room here.
write_report("file", b"")
os.truncate("reports/file", 1500 * megabyte)
assert outcome([]) == too_large

# A link goes by the file that it leads to, which is hidden so that only the link is read.
os.rename("reports/file", "reports/.target")
os.symlink(".target", "reports/file")
assert outcome([]) == too_large
for size, expected in [(megabyte, "read"), (megabyte + 1, too_large)]:
    write_report(".target", xml.ljust(size))
    assert outcome(["--max-unpacked", "1"]) == expected
