# Notes

## Open questions
- **What failure rate is allowed, and over what time?** SPEC.md gives neither. The owner sets the rate, and it's 1% otherwise. A service has to meet it over the whole period, and over its latest seven days too, so that a long good record can't hide a new fault.
- **Which domains are related to the owner's?** There's no list of public suffixes here, so the owner names the domain, and a pass also needs the receiver's own verdict.

## Rules that must always hold
1. A report counts once, however often it was sent and whatever its file is called.
2. The groups' message counts add up to the accepted total. No message is lost or counted twice.
3. A pass for a domain that isn't mine never counts as my pass.
4. I'm never told to tighten my policy while one of my known services fails more than I allow.
5. A file that can't be read is never passed over in silence, and I'm not told to tighten until it's dealt with.
