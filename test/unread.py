#!/usr/bin/env python3
# No part of a file is passed over in silence. Each file here holds a healthy report, and a failing
# one in some other place or form. That has to be counted or refused, unless its name is hidden.
# It runs in an empty folder.
import base64, gzip, html, itertools, stat, zipfile
from support import check, record, report, run, write_list, write_report, zipped


def report_that(outcome):
    row = record("192.0.2.1", dkim=outcome, checks=check("dkim", "example.com", outcome))
    return report(row, report_id=outcome)


healthy, failing = report_that("pass"), report_that("fail")


# An entry that's made this way isn't compressed.
def entry(name, mode=stat.S_IFREG):
    info = zipfile.ZipInfo(name)
    info.external_attr = mode << 16
    return info


def forms(xml):
    return {"XML": xml, "gzip": gzip.compress(xml), "zip": zipped([xml], entries=[entry("a.xml")])}


# Yields what each file is, its bytes, and the exit code that it should get.
def files():
    extras = forms(failing) | {
        "base64": base64.encodebytes(gzip.compress(failing)),
        "escaped XML": html.escape(failing.decode()).encode(),
        "character data": b"<![CDATA[%s]]>" % failing,
    }
    for host, content in forms(healthy).items():
        yield f"{host} alone", content + b"\r\n", 0
        for form, extra in extras.items():
            yield f"{form} before {host}", extra + content, 1
            yield f"{form} after {host}", content + extra, 1
    for form, extra in extras.items():
        yield f"{form} among the records", healthy.replace(b"<record>", extra + b"<record>"), 1

    folders = ["", "./", ".\\", "..\\", "/", "d/", "d\\"]
    names = ["b.xml", "b/", ".b.xml"]
    for folder, name, mode in itertools.product(folders, names, [stat.S_IFREG, stat.S_IFDIR]):
        entries = [entry("a.xml"), entry("d/", stat.S_IFDIR), entry(folder + name, mode)]
        content = zipped([healthy, b"", failing], entries=entries)
        yield f"the entry {folder}{name} with mode {mode:o}", content, 0 if name == ".b.xml" else 1


def exit_code(content):
    write_report("file", content)
    return run("--until", "1970-01-02").returncode


write_list([{"name": "Office", "ranges": ["192.0.2.1"]}], min_days=1)
wrong = [name for name, content, expected in files() if exit_code(content) != expected]
assert not wrong, f"{len(wrong)} got the wrong advice: {wrong}"
