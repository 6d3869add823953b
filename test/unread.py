#!/usr/bin/env python3
# No part of a file is passed over in silence. Each file here holds a healthy report, and a failing
# one in some other place or form. That has to be counted or refused, unless its name is hidden.
# It runs in an empty folder.
import base64, gzip, html, io, itertools, os, stat, subprocess, zipfile


def report(outcome):
    return f"""<feedback><report_metadata><org_name>a</org_name><report_id>{outcome}</report_id>
      <date_range><begin>0</begin><end>86399</end></date_range></report_metadata>
      <policy_published><domain>example.com</domain><p>none</p></policy_published>
      <record><row><source_ip>192.0.2.1</source_ip><count>1</count>
      <policy_evaluated><dkim>{outcome}</dkim></policy_evaluated></row><auth_results>
      <dkim><domain>example.com</domain><result>{outcome}</result></dkim></auth_results></record>
      </feedback>""".encode()


healthy, failing = report("pass"), report("fail")


def zipped(*entries):
    packed = io.BytesIO()
    with zipfile.ZipFile(packed, "w") as archive:
        for name, mode, content in entries:
            entry = zipfile.ZipInfo(name)
            entry.external_attr = mode << 16
            archive.writestr(entry, content)
    return packed.getvalue()


def forms(xml):
    return {"XML": xml, "gzip": gzip.compress(xml), "zip": zipped(("a.xml", stat.S_IFREG, xml))}


# Yields what each file is, its bytes, and the exit code that it should get.
def files():
    extras = forms(failing) | {
        "base64": base64.encodebytes(gzip.compress(failing)),
        "escaped XML": html.escape(failing.decode()).encode(),
        "character data": b"<![CDATA[%s]]>" % failing,
    }
    for host, content in forms(healthy).items():
        yield f"{host} alone", content + b"\r\n", 0
        for form, extra in extras.items():
            yield f"{form} before {host}", extra + content, 1
            yield f"{form} after {host}", content + extra, 1
    for form, extra in extras.items():
        yield f"{form} among the records", healthy.replace(b"<record>", extra + b"<record>"), 1

    folders = ["", "./", ".\\", "..\\", "/", "d/", "d\\"]
    names = ["b.xml", "b/", ".b.xml"]
    for folder, name, mode in itertools.product(folders, names, [stat.S_IFREG, stat.S_IFDIR]):
        others = ("a.xml", stat.S_IFREG, healthy), ("d/", stat.S_IFDIR, b"")
        content = zipped(*others, (folder + name, mode, failing))
        yield f"the entry {folder}{name} with mode {mode:o}", content, 0 if name == ".b.xml" else 1


def exit_code(content):
    with open("reports/file", "wb") as file:
        file.write(content)
    command = [os.environ["PROGRAM"], "list.json", "reports", "--until", "1970-01-02"]
    return subprocess.run(command, capture_output=True).returncode


os.mkdir("reports")
with open("list.json", "w") as file:
    file.write("""{"domain": "example.com", "min_days": 1,
      "services": [{"name": "Office", "ranges": ["192.0.2.1"]}]}""")
wrong = [name for name, content, expected in files() if exit_code(content) != expected]
assert not wrong, f"{len(wrong)} got the wrong advice: {wrong}"
