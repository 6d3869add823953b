# What the scripts share: writing a list and reports, and running the built program on them. Each
# script starts in an empty folder.
import io, json, os, subprocess, zipfile

day_seconds = 86400


# Here and below, an element that's None is left out.
def element(name, content):
    return "" if content is None else f"<{name}>{content}</{name}>"


# One result of "dkim" or "spf".
def check(mechanism, domain=None, result=None, selector=None):
    fields = element("domain", domain) + element("selector", selector) + element("result", result)
    return element(mechanism, fields)


# `dkim` and `spf` are the receiver's own verdicts, and `sender` is the From domain.
def record(source="::1", count=1, dkim=None, spf=None, sender=None, checks=None):
    verdicts = element("dkim", dkim) + element("spf", spf)
    row = element("source_ip", source) + element("count", count)
    row += element("policy_evaluated", verdicts or None)
    identifiers = element("identifiers", element("header_from", sender) or None)
    return element("record", element("row", row) + identifiers + element("auth_results", checks))


# Returns the bytes of one day's report on example.com. Day 0 is 1970-01-01.
def report(records="", reporter="a", report_id=1, day=0, encoding=None):
    declaration = f'<?xml version="1.0" encoding="{encoding}"?>' if encoding else ""
    begin = day * day_seconds
    return f"""{declaration}<feedback><report_metadata>
      <org_name>{reporter}</org_name><report_id>{report_id}</report_id>
      <date_range><begin>{begin}</begin><end>{begin + day_seconds - 1}</end></date_range>
      </report_metadata>
      <policy_published><domain>example.com</domain><p>none</p></policy_published>
      {records}</feedback>""".encode(encoding or "UTF-8")


# The entries are 0.xml, 1.xml and so on, unless `entries` has a name or a ZipInfo for each.
def zipped(documents, method=zipfile.ZIP_DEFLATED, entries=None):
    packed = io.BytesIO()
    with zipfile.ZipFile(packed, "w", method, compresslevel=1) as archive:
        for number, document in enumerate(documents):
            archive.writestr(entries[number] if entries else f"{number}.xml", document)
    return packed.getvalue()


def write_list(services=(), **fields):
    with open("list.json", "w") as file:
        json.dump({"domain": "example.com", "services": services, **fields}, file)


def write_report(name, content, folder="reports"):
    os.makedirs(folder, exist_ok=True)
    with open(f"{folder}/{name}", "wb") as file:
        file.write(content)


def run(*options, folder="reports", preexec_fn=None):
    command = [os.environ["PROGRAM"], "list.json", folder, *options]
    return subprocess.run(command, capture_output=True, encoding="UTF-8", preexec_fn=preexec_fn)
