#!/usr/bin/env python3
# Runs the built program on a year of daily reports, one of them very large, and checks its sums.
# It runs in an empty folder. An argument multiplies the number of records.
import gzip, json, os, random, subprocess, sys, time

scale = int(sys.argv[1]) if len(sys.argv) > 1 else 1
services = [f"Service{n}" for n in range(70)]  # The last 20 are known by what they sign as.
fixed, fixed_on, fix_day = services[::3], "2026-07-01", 181
earlier = {name: f"{name} before {fixed_on}" for name in fixed}
totals = {name: [0, 0] for name in [*services, *earlier.values(), "Unknown senders", "Total"]}
rng = random.Random(1)
new_year = 1767225600  # 2026-01-01


def record(day):
    number, count, passes = rng.randrange(100), rng.randrange(1, 1000), rng.random() < 0.9
    sender = services[number] if number < 70 else "Unknown senders"
    for name in (earlier.get(sender, sender) if day < fix_day else sender, "Total"):
        totals[name][0] += count
        totals[name][1] += 0 if passes else count
    domain = "example.com" if passes else f"host{rng.randrange(1000)}.provider{number}.example"
    check = f"<domain>{domain}</domain><result>pass</result>"
    return f"""<record><row><source_ip>10.{number}.{rng.randrange(256)}.{rng.randrange(256)}</source_ip>
      <count>{count}</count><policy_evaluated><dkim>pass</dkim><spf>pass</spf></policy_evaluated></row>
      <identifiers><header_from>example.com</header_from></identifiers>
      <auth_results><dkim>{check}<selector>s{number}</selector></dkim><spf>{check}</spf></auth_results></record>"""


def write_report(reporter, day, size):
    begin = new_year + day * 86400
    xml = f"""<feedback><report_metadata><org_name>{reporter}</org_name><report_id>{day}</report_id>
      <date_range><begin>{begin}</begin><end>{begin + 86399}</end></date_range></report_metadata>
      <policy_published><domain>example.com</domain><p>none</p></policy_published>
      {"".join(record(day) for _ in range(size))}</feedback>"""
    packed = gzip.compress(xml.encode(), 1)
    for copy in range(2 if day % 10 == 0 else 1):
        with open(f"reports/{reporter}-{day}-{copy}.xml.gz", "wb") as file:
            file.write(packed)


os.mkdir("reports")
with open("list.json", "w") as file:
    listed = [{"name": name, "ranges": [f"10.{n}.0.0/16"]} for n, name in enumerate(services[:50])]
    for n in range(50, 70):
        listed.append({"name": services[n], "domains": [f"provider{n}.example"], "selectors": [f"s{n}"]})
    for service in listed:
        if service["name"] in fixed:
            service["fixed_on"] = fixed_on
    json.dump({"domain": "example.com", "services": listed}, file)
for day in range(365):
    for reporter in range(10):
        write_report(f"receiver{reporter}", day, 20 * scale)
write_report("giant", 100, 30_000 * scale)

start = time.monotonic()
command = [os.environ["PROGRAM"], "list.json", "reports", "--until", "2027-01-01", "--all"]
if scale > 1:
    command += ["--max-unpacked", str(50 * scale)]
run = subprocess.run(command, capture_output=True, text=True)
print(f"{103_000 * scale} records took {time.monotonic() - start:.1f} s")

assert run.returncode == 1, run.stderr
assert " in 3,651 reports, 2026-01-01 to 2026-12-31\n" in run.stdout
assert run.stdout.endswith("NOT COUNTED\n  371 resent reports\n")
table = run.stdout.split("\nSENDERS\n")[1].split("\n\n")[0]
for name, (messages, failed) in totals.items():
    cells = table.split(f"\n  {name} ")[1].split()
    assert cells[:2] == [f"{messages:,}", f"{failed:,}"], (name, cells[:2])

# Every unknown sender here shows a name that could be listed.
table = run.stdout.split("\nSENDERS YOU COULD LIST\n")[1].split("\n\n")[0]
rows = [line.replace(",", "").split() for line in table.splitlines()[1:]]
assert [sum(int(row[at]) for row in rows) for at in (2, 3)] == totals["Unknown senders"]
