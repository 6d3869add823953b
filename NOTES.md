# Notes

## Open questions
- Should a resend's `sp` or `np` count, if the first copy leaves that tag out? The ticket says that resends don't change, so for now only the first copy by file name is looked at. That matters only if the resend spells out a default, and another report of that day gives a different policy.

## Rules that must always hold
1. A report counts once, however often it was sent and whatever its file is called.
2. The groups' message counts add up to the accepted total. No message is lost or counted twice.
3. A pass for a domain that isn't mine never counts as my pass.
4. I'm never told to tighten my policy while one of my known services fails more than I allow. Its `fixed_on` sets its earlier failures aside only once it has mail from that day on.
5. A file that can't be read is never passed over in silence, and I'm not told to tighten until it's dealt with.
6. I'm never told to go ahead unless one of my services sent mail in the last seven days.
7. My policy is called as strict as it can be only if `p`, `sp` and `np` all reject everything that fails, and no step loosens any of them.
8. No report gives more than seven days toward `min_days`, or fills more than seven days of a gap.
9. Mail from an unlisted address is a service's only on a passing check that matches what I listed for it.
10. Listing a domain or selector never turns a failure into a pass, or changes the total.
11. I'm never told to go ahead while mail from the last seven days names a service and is newer than all its own.
12. One service's `fixed_on` never changes how another service is judged.
13. `fixed_on` never changes the total, and the lines under SENDERS add up to it.
14. A list with no `fixed_on` has each service judged on all its mail.
15. A receiver's comment marks mail as forwarded only if it says that ARC passed.
16. A report that leaves out `sp` or `np` never overrules one of that day that gives it and otherwise agrees.
17. How a failure is described never changes whether mail passes, whose it is, whom it names, what's a resend, or the advice.

## Other rules
- The allowance is 1% unless the owner sets it. A service has to meet it over the whole period, and in its latest week too. If it has a `fixed_on`, both rates go by its mail from that day on, as do its line under SENDERS and its part of WHAT TO FIX.
- A `fixed_on` is any real date written as YYYY-MM-DD, even one in the future. Anything else, `null` included, is refused.
- Mail from before a service's `fixed_on` is still its own when asking whether any service sent mail, whether one did in the last seven days, and whether mail that names it is newer than all its own.
- If a service has no mail from its `fixed_on` on, and its earlier mail is over the allowance, overall or in its latest week, the advice is to wait. It isn't marked misconfigured, or listed under WHAT TO FIX. These reasons follow those about mail that can't be verified, in the list's order.
- There's no list of public suffixes. The owner names the domain, and a pass also needs the receiver's own verdict.
- A report is a resend if it has the same reporter, id and domain as another, and covers a day in common. A report under a new id is a new report.
- Every usable report is believed.
- A report that ends after the advice's date is set aside, and holds nothing back.
- If a resend differs from the first copy in its days, policy or rows, other than in their order, an SPF result's scope or the way in which a check failed, it's a conflict. The first by file name counts, and the advice is to wait until one is removed.
- A report with any unusable value is refused whole, and a record's count over 1,000,000,000 is unusable. A report that would take the total past 2^63 - 1 is refused too. A report's domain has to be a well-formed name in ASCII, whoever's it is. A record of 0 messages is ignored.
- A report is also refused whole if an element that's read appears twice where one belongs, is spelt with capitals, or has markup in its value, or if a `record`, `row` or `source_ip` is out of its place, or if there's text around the report or between its records. Other unknown elements are skipped. An SPF result's `scope` never gets a report refused, by rule 17: of several the last is read, and `Scope` is an unknown element.
- A file or folder is hidden if its name starts with a dot. In a zip, only the entry's own name matters.
- `--max-unpacked` limits the size of each file in the folder, or of the one that a link leads to. A larger one is unreadable, and its size adds nothing to the time or the memory. It also limits all the files that are read from one archive together, and a megabyte is 1,000,000 bytes. XML has no limit on its shape.
- Pipes, links that lead out of the folder, and a zip that's joined to another file, or whose entries hold more than it does, are unreadable files. A folder that can't be listed ends the run with 2.
- XML may be in UTF-8, ASCII, Latin-1 or Windows-1252, and every character reads as it does in UTF-8. A report with no `org_name` goes by its `email`, and a blank From domain is the report's domain.
- Reports on the domain's subdomains count. Of a report on any other domain, such as its parent, only the mail from the owner's domain counts. One that has none, or is outside the period, is set aside and holds nothing back.
- A report covers each day whose noon, in UTC, it includes, or else the day on which it begins. Its messages count on the last of those days.
- For `min_days` and the gaps, a report gives at most the last seven days that it covers. Resends and conflicts go by all of them. Without `--since`, gaps start from the first day that's given.
- An IPv4 address or range that's written as IPv6, such as `::ffff:192.0.2.0/120`, is the same as its usual form. A list that gives one range to two services, in either form, is refused.
- A list that gives one domain or selector to two services, in any spelling, is refused. One service may repeat its own.
- A signature's selector may be missing or blank. It counts for conflicts, but the case of its ASCII letters doesn't. A `selector` in an SPF result is an unknown element. A listed selector isn't trimmed, so one with a space around it matches nothing.
- Mail from an unlisted address is likely forwarding if the receiver says that it was forwarded, came through a mailing list or passed ARC, whatever it's signed as. Other mail that's no service's is likely forwarding if it passes by DKIM alone. Otherwise it's from an unknown sender, even if it passes.
- A receiver says that ARC passed by a `local_policy` reason whose comment has "arc=pass", in capitals or not, with no ASCII letter or digit straight before it.
- An unknown sender's failed mail names one service at most: the one that would have had it if all its checks had passed. The cautions about that follow those on silent and quiet services, and the reasons to wait follow the failing services. Both go in the list's order.
- Under WHAT TO FIX and as a "Main finding", mail is described as if its DKIM results of `none` weren't there. SPF that doesn't count as a pass is described without the results whose scope is `helo`, unless it has no others. Both words may have capitals. For all else, `none` is a failed check and the scope is ignored.
- A service's mail that passed by SPF alone gets the DKIM line that it would if it had failed. There's one entry for each different line, with the most messages first.
- "Passes only for" names the first passing domain that's related to the owner's, or else the first that passes. If different ones pass too, it adds how many, as in "and 2 other domains".
- SENDERS YOU COULD LIST covers mail that's neither a service's nor marked as forwarded, which the network tables show too. A record counts once at most: under a selector that would claim it, or else the whole domain of a passing signature, or else that of a passing SPF check. Names that the list would refuse as malformed or the owner's are skipped, and of several the first in byte order is taken. The table is sorted by most failures, then most messages, then its first column in byte order. A selector that takes that column past 1,000 bytes, far more than the DNS allows, is printed cut short with "...", but is counted and matched whole.
- A service's latest week is the seven days that end with its own newest mail. A rate equal to the allowance is allowed. Printed rates are rounded up.
- The advice is also to wait if there's no report for the last seven days, none on the domain itself, or no mail from any known service in those seven days, which end with the advice's date. "None of your services sent mail in the last 7 days" comes last, and is left out if there's no recent report, or no mail from any service at all.
- Silent services, those whose newest mail is 30 or more days before the advice's date, gaps, and failures by forwarders and unknown senders are shown, but hold nothing back.
- The current policy is the one in the newest report on the domain itself. If that day has several, it goes by the weakest `p`, then `sp`, then `np`, then `pct`. Among the reports that are still tied, an `sp` or `np` that's missing or blank ties with the weakest that's given, and takes its value. If none gives it, `sp` is the same as `p`, and `np` as `sp`. Only the copy of a report that counts is looked at.
- If two of that day's reports give different values for `p`, `sp` or `np`, the first caution says so, whatever the advice. A tag that's left out disagrees with nothing.
- For resends and conflicts, a report's missing `sp` is the same as its own `p`, and its missing `np` as its own `sp`.
- `np` is printed, in both the policy and the step, only if the current `np` differs from the current `sp`.
- A step first drops `pct` and `t=y` from a policy whose `p` is enforced. After that it raises any of `p`, `sp` and `np` that are none to quarantine, and then all to reject. If `p` is none, one step may both drop `pct` and raise `p`.
- Today's and yesterday's reports aren't missing yet. A reporter's own gaps are listed only if it covers at least three days, and half of those from its first report to its last.
- A service is better or worse if its latest week differs from its earlier mail by a percentage point or more. Weeks in the table start on Monday.
