# Reviews

## 2027-01-07, of 58841d8
Two bugs were found. Everything below was seen in the built program.

### Bugs
**1. `dmarc=pass` in a receiver's comment is taken for an ARC pass, and a failing service is cleared.**

Use this list:

    {"domain": "example.com", "min_days": 1, "services": [
      {"name": "Office mail", "ranges": ["192.0.2.0/24"]},
      {"name": "Newsletter", "domains": ["mailer.example"]}]}

Put a copy of example/reports/2027-01-03.xml alone in a folder. Add this to the `<policy_evaluated>` of its record of 850 messages, and run with `--until 2027-01-05`:

    <reason><type>local_policy</type><comment>arc=fail dmarc=pass</comment></reason>

- The right answer: "Don't tighten yet", since Newsletter fails 100.00%, and exit 1. That's what it says when the comment is just `arc=fail`. By NOTES.md this mail is forwarding only if the receiver says that it was forwarded, came through a list or passed ARC, and here it says that ARC failed. SPEC.md rules out tightening while a known service fails.
- What it did: "Ready to tighten it to p=quarantine; sp=quarantine", and exit 0. The 850 failures are under Likely forwarding, and the cautions say that Newsletter "sent nothing that was reported".
- The comments `dmarc=pass` and `arc=none (upstream dmarc=pass)` do the same. They were written for this review, so how often receivers send such text isn't known. Mail from a listed address isn't affected.

**2. A report in ASCII or Latin-1 is refused if it declares that by another usual name.** This one is minor, since the file is named and nothing is hidden.

In the same report, change `encoding="UTF-8"` to `encoding="ASCII"` or `encoding="latin1"`.

- The right answer: its 1,445 messages count, as they do with `US-ASCII` or `ISO-8859-1`. NOTES.md says that XML may be in ASCII or Latin-1.
- What it did: `can't be read: xml: opening charset "ASCII": that encoding isn't supported`. The advice is then to wait, until the file is edited or removed.
- `cp1252`, `ISO_8859-1` and `utf8` are refused too. So is a Latin-1 report with an `ü` in it that declares `encoding = "ISO-8859-1"`, with the spaces that XML allows.

### For the owner to decide
These follow README.md or NOTES.md, so they aren't counted as bugs, but each could hurt. The worst are first. All but the last give exit 0.

1. **A service that's known only by a selector can fail most of its mail and show 0.00%.** With 10 passes and 90 broken signatures a day for 17 days, the advice is to tighten, with a caution. The same goes for a monthly sender whose last 900 messages all failed, eight days ago. README.md recommends selectors. Should failures that name a service hold the advice back when there are many?
2. **One passing message after `fixed_on` clears a service.** With 5,000 failures on one day and one pass on the next, the advice is to tighten, with no caution. Should a fix need some days, or some amount of mail?
3. **A step can loosen the real policy.** If one of the day's reports has `p=none; sp=reject` and another leaves out `sp`, the step is `p=quarantine; sp=quarantine`, with no word that they disagree. The same happens to `np=reject`. README.md's limits warn only of `np`.
4. **"As strict as it can be" can rest on a report that's a year old,** if the recent ones are all on a subdomain. It's also said when a subdomain's own report shows `p=none`. Neither gets a caution.
5. **A step can follow the last at once.** After one day's report with `p=quarantine`, the advice is to go on to reject, since `min_days` doesn't start again. And from `p=none; sp=reject; pct=5`, one step takes the subdomains from 5% rejected to all.
6. **Extra passes can hide failures, with no caution.** One forged record of 1,000,000,000 passes cleared a service with 5,000 failures. A report sent again under a new id took a service from 1.10% to within 1%.
7. **Some of a service's failures hold nothing back.** That was so for 500 that showed its listed domain but were marked as forwarded, and 500 from an address next to its listed one. Each gets a caution. A weekly report that ends tomorrow, with 5,000 failures, gets only a line under NOT COUNTED.
8. **Two reports for different hours, with the same id and rows, count once.** The second is called a resend.
9. **Following WHAT TO FIX can leave a service waiting for good.** One that's listed only by its provider's domain stops showing that domain once it signs and bounces as yours. With `fixed_on`, six days of passes still gave "no mail since shows that it's fixed". Its new selector is under SENDERS YOU COULD LIST, but nothing says to add it.

### What else was tried, and was right
- `fixed_on`: 20 odd or malformed values, a repeated field, the years 0000 and 9999, and two services with different dates, followed through every section.
- The list and the options: odd allowances and ranges, a byte order mark, no services, and the extremes of `--since`, `--until` and `--max-unpacked`.
- Files: an XML, a gzip and a zip cut short at every byte, a zip with each byte damaged, joined and nested reports and archives, repeats, namespaces, and odd counts.
- The folder: links to files, to folders, out of it and to themselves, a pipe, names that aren't UTF-8, and 300 levels of folders.
- The output: line breaks and control characters in a stranger's names and in a service's, and a full disk.
- Size: 50,000 files took 12 s. With 51 services, one file of 600,000 records took 22 s, and a million records over a year took 48 s with `--all`.

## 2027-01-07, a second review, of 787209c
This looked where the first didn't: at the remedies, the other sections that the model leaves out, subdomains, and how the program is started. Four more bugs were found, and none of them cleared a failing service. Everything below was seen in the built program. The code hasn't changed since the first review, so its bugs are still open.

### Bugs
"The report" is a copy of example/reports/2027-01-03.xml, run with example/list.json and `--until 2027-01-05`.

**1. WHAT TO FIX gives the wrong remedy in three cases.** SPEC.md says that the output shows what to fix, and doing what it says here fixes nothing.

*A broken key, while SPF passes.* In the report's record of 455 messages, change both `<dkim>pass</dkim>` and the signature's `<result>` to `fail`.
- The right answer: "DKIM fails for example.com. Check the key in your DNS…", as it says when SPF doesn't count either. The service already signs as example.com.
- What it did: "455 messages passed by SPF alone… Have the service sign with DKIM as example.com." Nothing says that the signature fails. If the other services are healthy, the advice is to tighten, and the owner has no reason to look at the key.

*Unsigned mail.* In the record of 850, change the signature's domain to `example.com` and its result to `none`, which is the standard's word for mail that wasn't signed.
- The right answer: "Have the service sign as example.com."
- What it did: "DKIM fails for example.com. Check the key in your DNS, and that nothing edits signed mail."

*An SPF result for the server's own name.* In the record of 850, add this before the SPF result that's there:

    <spf><domain>mx.example.com</domain><scope>helo</scope><result>none</result></spf>

- The right answer: "Give the service a bounce address in example.com", as it says without that line. DMARC goes by the bounce address, which is still at mailer.example.
- What it did: "SPF fails for mx.example.com. Check that its SPF record is valid and lists the service." Once that's done, and the result is `pass`, the mail still fails, and it says "the receiver didn't count it". Neither time does it mention the bounce address.

**2. A very large file that isn't a report ends the run with a panic.**

Put two good reports in a folder, and add a stand-in for a disk image, with `truncate -s 4294967301 b.iso`.

- The right answer: the digest, with "b.iso can't be read" under NOT COUNTED, and exit 1. That's NOTES.md's rule 5, and it's what happens at 1 GB and 2.1 GB, though those take 27 s and 66 s.
- What it did: after 30 s, "The process for src/attachment was killed by signal 9", then "Panic at std/foreign.stet:193", and exit 101. There's no digest, and the file isn't named.
- This was run once, with 24 GiB, and was probably for lack of memory. A stray mailbox of 500 MB took 1.5 GB, so a smaller machine should meet it sooner.

**3. Some characters of Windows-1252 are misread, so a resend can count twice.** This one is minor, since the copies have to differ in their encoding.

Change the report's `org_name` to `O’Brien Mail`, with a curly apostrophe. Save it once in UTF-8, and once in Windows-1252 with `encoding="windows-1252"`.

- The right answer: 1,445 messages and "1 resent report", as with an `ü` in that place. NOTES.md allows the encoding, and its rule 1 says that a report counts once.
- What it did: "2,890 messages in 2 reports". Under GAPS IN REPORTING, such a reporter's name is printed as `o�brien mail`.

**4. In a zip, the conflicting copy that counts isn't the first by name.** This one is minor, since the conflict is shown and the advice is to wait either way.

Zip `b.xml`, which is the report with 455 changed to 456, and then `a.xml`, which is the report.

- The right answer: 1,445 messages. NOTES.md says that the first by file name counts.
- What it did: 1,446 messages, and "z.zip/a.xml is the same report as z.zip/b.xml, but differs".

### For the owner to decide
These aren't counted as bugs, since they follow README.md or NOTES.md, or need a report that breaks the standard. The worst are first. All but the last two give exit 0.

1. **One passing message clears a failed week, even with no `fixed_on`.** A service passed 500,000 messages on December 1 and failed all 4,000 on December 29, so the advice was to wait. After one pass on January 5 it's to tighten, with no caution, and the trend is "steady". Should a latest week need some amount of mail?
2. **A small service can fail all its mail inside a large one's rate.** Helpdesk is listed by domain, but sends through Office's listed addresses. Its 900 failures are 0.90% of Office's mail, so the advice is to tighten, and it's said to have "sent nothing that was reported". WHAT TO FIX does show them, as within Office's allowance.
3. **A common selector takes in another sender's passes.** A CRM that's listed with `s1` and its provider's domain failed all its 500 messages. An unlisted shop signed 100,000 as shop.example.com, also with `s1`. The CRM shows 0.50%, with no caution. README.md warns of this for a provider's domain, and recommends selectors instead.
4. **`min_days` can be met by old, empty reports.** Thirteen with no records, from March 2025, and one new report of one message give "Ready to tighten". Only the gaps hint at it.
5. **If your `domain` is a subdomain, its mail in the parent's report can drop out.** That happened to 500 failures when `header_from` was blank, was written as `news@shop.example.com`, or was inside `<identities>` in place of `<identifiers>`. The advice went from wait to tighten, and NOT COUNTED says only "1 report about example.com".
6. **"As strict as it can be" is said in two more doubtful cases.** One is shop.example.com with `p=reject`, when the parent's report shows mail from eu.shop.example.com under `sp=none`. The other is `<testing>yes</testing>`, which is taken for no, though a malformed `pct` gets the report refused.
7. **An unusable report holds the advice back even when it plainly doesn't matter.** That was so for one from two years before `--since`, and for one on an unrelated domain. Each is named. A gzip padded with zero bytes, and a zip packed with bzip2, are also refused.
8. **`--max-unpacked` doesn't bound the memory for a folder.** Each gzip of 44 KB, well within the limit and full of empty `<spf/>` elements, added 8 s and about 240 MB. Four were tried. At that rate, a stranger who mails a hundred would use up 24 GB.

### What else was tried, and was right
- The gaps, both tables of trends, both tables of networks and the counts under WHAT TO FIX agreed with a separately written model on 2,500 random folders. Those had reports of 1 to 12 days in four time zones, `--since` and `fixed_on`.
- Starting it: through a link or the PATH, with no environment, with closed streams, without main.foreign, in far time zones, and with the list on a pipe.
- The folder: given as `.`, `..`, a link, a file or a hidden folder, and with the program's own output in it. A report that was deleted, moved or cut short during the run was named, and held the advice back.
- Zips: streamed, zip64, with a comment, with repeated names, with `../` in a name, and with macOS's extra entries.
- Size: a zip of 70,000 reports took 30 s, XML nested 3,000,000 deep took 4 s, and 100,000 records with 200 services and 20,000 ranges took 6 s.
