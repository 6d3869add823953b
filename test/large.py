#!/usr/bin/env python3
# Runs the built program on a year of daily reports, one of them very large, and checks its sums.
# It runs in an empty folder. An argument multiplies the number of records.
import gzip, random, sys, time
from support import check, record, report, run, write_list, write_report

scale = int(sys.argv[1]) if len(sys.argv) > 1 else 1
services = [f"Service{n}" for n in range(70)]  # The last 20 are known by what they sign as.
fixed, fixed_on, fix_day = services[::3], "2026-07-01", 181
earlier = {name: f"{name} before {fixed_on}" for name in fixed}
totals = {name: [0, 0] for name in [*services, *earlier.values(), "Unknown senders", "Total"]}
rng = random.Random(1)
new_year = 20454  # This is the day of 2026-01-01.


def draw_record(day):
    number, count, passes = rng.randrange(100), rng.randrange(1, 1000), rng.random() < 0.9
    sender = services[number] if number < 70 else "Unknown senders"
    for name in (earlier.get(sender, sender) if day < fix_day else sender, "Total"):
        totals[name][0] += count
        totals[name][1] += 0 if passes else count
    domain = "example.com" if passes else f"host{rng.randrange(1000)}.provider{number}.example"
    source = f"10.{number}.{rng.randrange(256)}.{rng.randrange(256)}"
    checks = check("dkim", domain, "pass", f"s{number}") + check("spf", domain, "pass")
    return record(source, count, dkim="pass", spf="pass", sender="example.com", checks=checks)


def send_report(reporter, day, size):
    records = "".join(draw_record(day) for _ in range(size))
    packed = gzip.compress(report(records, reporter, report_id=day, day=new_year + day), 1)
    for copy in range(2 if day % 10 == 0 else 1):
        write_report(f"{reporter}-{day}-{copy}.xml.gz", packed)


listed = [{"name": name, "ranges": [f"10.{n}.0.0/16"]} for n, name in enumerate(services[:50])]
for n in range(50, 70):
    listed.append({"name": services[n], "domains": [f"provider{n}.example"], "selectors": [f"s{n}"]})
for service in listed:
    if service["name"] in fixed:
        service["fixed_on"] = fixed_on
write_list(listed)
for day in range(365):
    for reporter in range(10):
        send_report(f"receiver{reporter}", day, 20 * scale)
send_report("giant", 100, 30_000 * scale)

start = time.monotonic()
limit = ["--max-unpacked", str(50 * scale)] if scale > 1 else []
outcome = run("--until", "2027-01-01", "--all", *limit)
print(f"{103_000 * scale} records took {time.monotonic() - start:.1f} s")

assert outcome.returncode == 1, outcome.stderr
assert " in 3,651 reports, 2026-01-01 to 2026-12-31\n" in outcome.stdout
assert outcome.stdout.endswith("NOT COUNTED\n  371 resent reports\n")
table = outcome.stdout.split("\nSENDERS\n")[1].split("\n\n")[0]
for name, (messages, failed) in totals.items():
    cells = table.split(f"\n  {name} ")[1].split()
    assert cells[:2] == [f"{messages:,}", f"{failed:,}"], (name, cells[:2])

# Every unknown sender here shows a name that could be listed.
table = outcome.stdout.split("\nSENDERS YOU COULD LIST\n")[1].split("\n\n")[0]
rows = [line.replace(",", "").split() for line in table.splitlines()[1:]]
assert [sum(int(row[at]) for row in rows) for at in (2, 3)] == totals["Unknown senders"]
