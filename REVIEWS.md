# Reviews

## 2027-01-07, of 58841d8
Two bugs were found. Everything below was seen in the built program.

### Bugs
**1. `dmarc=pass` in a receiver's comment is taken for an ARC pass, and a failing service is cleared.**

Use this list:

    {"domain": "example.com", "min_days": 1, "services": [
      {"name": "Office mail", "ranges": ["192.0.2.0/24"]},
      {"name": "Newsletter", "domains": ["mailer.example"]}]}

Put a copy of example/reports/2027-01-03.xml alone in a folder. Add this to the `<policy_evaluated>` of its record of 850 messages, and run with `--until 2027-01-05`:

    <reason><type>local_policy</type><comment>arc=fail dmarc=pass</comment></reason>

- The right answer: "Don't tighten yet", since Newsletter fails 100.00%, and exit 1. That's what it says when the comment is just `arc=fail`. By NOTES.md this mail is forwarding only if the receiver says that it was forwarded, came through a list or passed ARC, and here it says that ARC failed. SPEC.md rules out tightening while a known service fails.
- What it did: "Ready to tighten it to p=quarantine; sp=quarantine", and exit 0. The 850 failures are under Likely forwarding, and the cautions say that Newsletter "sent nothing that was reported".
- The comments `dmarc=pass` and `arc=none (upstream dmarc=pass)` do the same. They were written for this review, so how often receivers send such text isn't known. Mail from a listed address isn't affected.

**2. A report in ASCII or Latin-1 is refused if it declares that by another usual name.** This one is minor, since the file is named and nothing is hidden.

In the same report, change `encoding="UTF-8"` to `encoding="ASCII"` or `encoding="latin1"`.

- The right answer: its 1,445 messages count, as they do with `US-ASCII` or `ISO-8859-1`. NOTES.md says that XML may be in ASCII or Latin-1.
- What it did: `can't be read: xml: opening charset "ASCII": that encoding isn't supported`. The advice is then to wait, until the file is edited or removed.
- `cp1252`, `ISO_8859-1` and `utf8` are refused too. So is a Latin-1 report with an `ü` in it that declares `encoding = "ISO-8859-1"`, with the spaces that XML allows.

### For the owner to decide
These follow README.md or NOTES.md, so they aren't counted as bugs, but each could hurt. The worst are first. All but the last give exit 0.

1. **A service that's known only by a selector can fail most of its mail and show 0.00%.** With 10 passes and 90 broken signatures a day for 17 days, the advice is to tighten, with a caution. The same goes for a monthly sender whose last 900 messages all failed, eight days ago. README.md recommends selectors. Should failures that name a service hold the advice back when there are many?
2. **One passing message after `fixed_on` clears a service.** With 5,000 failures on one day and one pass on the next, the advice is to tighten, with no caution. Should a fix need some days, or some amount of mail?
3. **A step can loosen the real policy.** If one of the day's reports has `p=none; sp=reject` and another leaves out `sp`, the step is `p=quarantine; sp=quarantine`, with no word that they disagree. The same happens to `np=reject`. README.md's limits warn only of `np`.
4. **"As strict as it can be" can rest on a report that's a year old,** if the recent ones are all on a subdomain. It's also said when a subdomain's own report shows `p=none`. Neither gets a caution.
5. **A step can follow the last at once.** After one day's report with `p=quarantine`, the advice is to go on to reject, since `min_days` doesn't start again. And from `p=none; sp=reject; pct=5`, one step takes the subdomains from 5% rejected to all.
6. **Extra passes can hide failures, with no caution.** One forged record of 1,000,000,000 passes cleared a service with 5,000 failures. A report sent again under a new id took a service from 1.10% to within 1%.
7. **Some of a service's failures hold nothing back.** That was so for 500 that showed its listed domain but were marked as forwarded, and 500 from an address next to its listed one. Each gets a caution. A weekly report that ends tomorrow, with 5,000 failures, gets only a line under NOT COUNTED.
8. **Two reports for different hours, with the same id and rows, count once.** The second is called a resend.
9. **Following WHAT TO FIX can leave a service waiting for good.** One that's listed only by its provider's domain stops showing that domain once it signs and bounces as yours. With `fixed_on`, six days of passes still gave "no mail since shows that it's fixed". Its new selector is under SENDERS YOU COULD LIST, but nothing says to add it.

### What else was tried, and was right
- `fixed_on`: 20 odd or malformed values, a repeated field, the years 0000 and 9999, and two services with different dates, followed through every section.
- The list and the options: odd allowances and ranges, a byte order mark, no services, and the extremes of `--since`, `--until` and `--max-unpacked`.
- Files: an XML, a gzip and a zip cut short at every byte, a zip with each byte damaged, joined and nested reports and archives, repeats, namespaces, and odd counts.
- The folder: links to files, to folders, out of it and to themselves, a pipe, names that aren't UTF-8, and 300 levels of folders.
- The output: line breaks and control characters in a stranger's names and in a service's, and a full disk.
- Size: 50,000 files took 12 s. With 51 services, one file of 600,000 records took 22 s, and a million records over a year took 48 s with `--all`.
