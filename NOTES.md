# Notes

## Rules that must always hold
1. A report counts once, however often it was sent and whatever its file is called.
2. The groups' message counts, and the lines under SENDERS, add up to the accepted total. No message is lost or counted twice, and no `fixed_on` or listed domain or selector changes the total.
3. A pass for a domain that isn't mine never counts as my pass, and listing a domain or selector never turns a failure into a pass.
4. Mail from an unlisted address is a service's only on a passing check that matches what I listed for it.
5. A receiver's comment marks mail as forwarded only if it says that ARC passed.
6. I'm never told to tighten my policy while one of my known services fails more than I allow. Its `fixed_on` sets its earlier failures aside only once it has mail from that day on, and never changes how another service is judged.
7. A file that can't be read is never passed over in silence, and I'm not told to tighten until it's dealt with.
8. I'm never told to go ahead unless one of my services sent mail in the last seven days, or while mail from those days names a service and is newer than all its own.
9. No report gives more than seven days toward `min_days`, or fills more than seven days of a gap.
10. My policy is called as strict as it can be only if `p`, `sp` and `np` all reject everything that fails, and no step loosens any of them.
11. A report that leaves out `sp` or `np` never overrules one of that day that gives it and otherwise agrees.
12. How a failure is described never changes whether mail passes, whose it is, whom it names, what's a resend, or the advice.

## Other rules
These are the ones that neither SPEC.md nor README.md gives.

### The list
- A `fixed_on` is any real date written as YYYY-MM-DD, even one in the future. Anything else, `null` included, is refused.
- A list that gives one range, domain or selector to two services, in any spelling, is refused. One service may repeat its own. An IPv4 address or range that's written as IPv6, such as `::ffff:192.0.2.0/120`, is the same as its usual form.
- A listed selector isn't trimmed, so one with a space around it matches nothing.
- Only one mistake in a list is named. A malformed field comes first, and then a `domain` that isn't part of `organization`. Next is the first service that repeats a name or another's range, with its name before its ranges. Mistakes among the domains and selectors come last.

### Files
- A file or folder is hidden if its name starts with a dot. In a zip, only the entry's own name matters.
- A file that's larger than `--max-unpacked` is unreadable, and its size adds nothing to the time or the memory. The limit is also on all the files that are read from one archive together. XML has no limit on its shape.
- Pipes, links that lead out of the folder, and a zip that's joined to another file, or whose entries hold more than it does, are unreadable files. A folder that can't be listed ends the run with 2.

### Reports
- A report with any unusable value is refused whole, and a record's count over 1,000,000,000 is unusable. A report that would take the total past 2^63 - 1 is refused too. A report's domain has to be a well-formed name in ASCII, whoever's it is. A record of 0 messages is ignored.
- A report is also refused whole if an element that's read appears twice where one belongs, is spelt with capitals, or has markup in its value, if a `record`, `row` or `source_ip` is out of its place, or if there's text around the report or between its records. Other unknown elements are skipped, such as a `selector` in an SPF result. An SPF result's `scope` never gets a report refused, by rule 12: of several the last is read, and `Scope` is an unknown element.
- In each encoding that's known, every character reads as it does in UTF-8.
- A report with no `org_name` goes by its `email`, and a blank From domain is the report's domain. A blank `sp` or `np` is one that's left out. A signature's selector may be missing or blank.
- Reports on the domain's subdomains count. Of a report on any other domain, such as its parent, only the mail from the owner's domain counts. One that has none, or is outside the period, is set aside and holds nothing back.
- A report covers each day whose noon, in UTC, it includes, or else the day on which it begins.
- Of a report's copies, the first by file name counts, and only that one supplies `sp` or `np`. After a conflict, the advice is to wait until one is removed. Copies are found and compared by all the days that they cover, and not just the last seven. A missing `sp` is compared as its own report's `p`, and a missing `np` as its `sp`. Selectors are compared, but the case of their ASCII letters isn't.

### Whose mail it is
- Mail from an unlisted address is likely forwarding if the receiver says that it was forwarded, came through a mailing list or passed ARC, whatever it's signed as. Other mail that's no service's is likely forwarding if it passes by DKIM alone. Otherwise it's from an unknown sender, even if it passes.
- A receiver says that ARC passed by a `local_policy` reason whose comment has "arc=pass", in capitals or not, with no ASCII letter or digit straight before it.
- Mail from before a service's `fixed_on` is still its own when asking whether any service sent mail, whether one did in the last seven days, and whether mail that names it is newer than all its own.

### The advice
- The last seven days end with the advice's date, but a service's latest week is the seven days that end with its own newest mail. A rate equal to the allowance is allowed.
- A service that's waiting for mail to show its fix isn't marked misconfigured, or listed under WHAT TO FIX.
- The reasons to wait start with the failing services, then those whose mail can't be verified, and then those whose fix hasn't been shown, each in the list's order. "None of your services sent mail in the last 7 days" comes last, and is left out if there's no recent report, or no mail from any service at all.
- Silent services, those whose newest mail is 30 or more days before the advice's date, gaps, and failures by forwarders and unknown senders are shown, but hold nothing back. The cautions on services that failed mail names follow those on silent and quiet ones, in the list's order.
- The caution that the newest reports disagree is given whatever the advice. A tag that's left out disagrees with nothing.
- A step first drops `pct` and `t=y` from a policy whose `p` is enforced. After that it raises any of `p`, `sp` and `np` that are none to quarantine, and then all to reject.
- `np` is printed, in both the policy and the step, only if the current `np` differs from the current `sp`.

### The other sections
- Printed rates are rounded up.
- Under WHAT TO FIX and as a "Main finding", mail is described as if its DKIM results of `none` weren't there. SPF that doesn't count as a pass is described without the results whose scope is `helo`, unless it has no others. Both words may have capitals. For all else, `none` is a failed check and the scope is ignored.
- A service's mail that passed by SPF alone gets the DKIM line that it would if it had failed. There's one entry for each different line, with the most messages first.
- "Passes only for" names the first passing domain that's related to the owner's, or else the first that passes. If different ones pass too, it adds how many, as in "and 2 other domains".
- SENDERS YOU COULD LIST covers mail that's neither a service's nor marked as forwarded, which the network tables show too. A record counts once at most: under a selector that would claim it, or else the whole domain of a passing signature, or else that of a passing SPF check. Names that the list would refuse as malformed or the owner's are skipped, and of several the first in byte order is taken. The table is sorted by most failures, then most messages, then its first column in byte order. A selector that takes that column past 1,000 bytes, far more than the DNS allows, is printed cut short with "...", but is counted and matched whole.
- A service's trend compares its latest week with its earlier mail. Weeks in the table start on Monday.
- A report fills a gap only with its last seven days. Without `--since`, gaps start from the first day that's filled. Today's and yesterday's reports aren't missing yet. A reporter's own gaps are listed only if it covers at least three days, and half of those from its first report to its last.
