# Notes

## Open questions
None.

## Rules that must always hold
1. Every site listens on the repeater's output plus its offset, exactly, in hertz.
2. Every site uses the repeater's tone, and that tone is in the standard table.
3. A repeater's offset is one that its band allows, and its input is in that band.
4. No two links in a system share a frequency.
5. A system always has at least one enabled receiver site, and no enabled site needs retuning.
6. No change puts a link on its repeater's input or output, or either of those on a link. Nor does
   one give a link a frequency at or below 1300 MHz that's outside the seven bands.
7. A system that was saved before rule 6 can still be read and mended, and the other rules hold for
   it.
8. A change is saved for the whole system or not at all. It alters nothing that it didn't name,
   apart from the settings that the sites copy and the marks that rule 11 clears. Only a cutover, or
   adding or removing a system, changes a site's own details along with the repeater's or another
   site's. A PATCH of a site's part in the plan changes nothing about any other site.
9. A plan changes nothing on the air until its cutover, which enables and disables no site.
10. A saved plan stays lawful, whatever changes afterwards, so only a site that isn't ready can hold
    up its cutover. Its pair, tone and links keep rules 2, 3, 4 and 6 among themselves, with no
    allowance for an old link.
11. A site's mark never outlives a later change to its pair, tone or link, whether planned or on the
    air, or a later word that it needs retuning. A mark that's sent with a new planned link is for
    that link.
12. Only a trustee changes anything or sees the accounts, and nobody outside the club sees anything.
13. Once a trustee's removal has been answered, nothing that they sent is saved.
14. A token is never stored or logged.
15. A search finds a site by the county that it has now, whenever it was saved.
16. No text in the listing runs as a formula.

## Other rules
**Systems and sites**
- A pair may be anywhere in its band, even at 28.2 MHz.
- The standard table is the 50 CTCSS tones from 67.0 to 254.1 Hz. Every system has a tone, and there
  are no digital codes.
- Two frequencies are the same only if they're equal, so a link may be 1 Hz from another, or from
  the pair.
- Systems aren't compared with each other. They may share a name, a pair or a link frequency, and
  one's link may be on another's pair.
- A disabled site still follows the shared settings, keeps its link frequency from other sites, and
  counts in a search by county.
- A system's or a site's text can't be blank. A zero-width space isn't blank, so a county may have
  nothing else, and a search for one finds it.

**Plans**
- A site that a plan lists keeps that planned link when its link on the air moves, even if the two
  were equal. The reply doesn't say which sites were listed.
- A plan whose pair is on a planned link is refused with the lowest such site's id in its `error`.
- A plan may be the same as what's on the air. Its cutover then only clears `needs_retuning` for the
  ready sites, and removes the plan.
- The plan's routes give 404 `no_such_system` for a system that isn't there. A PATCH of a site's
  part in the plan with neither `link_hz` nor `ready` gets 400, even if there's no such plan.

**Accounts**
- The service holds one club, and any trustee may change any system. Every member sees all of a
  system, including its link frequencies.
- ADMIN_TOKEN is taken as it's written, even if it begins with `hex:`, and has to be UTF-8. Only
  U+0020 counts as a space at its ends, since a token with a no-break space can sign in.
- An account's name may be blank, but not empty.
- A read that began before its account was removed may still be answered. A write gets 401, or else
  the removal waits for it.

**The listing**
- An added ' goes after any opening quotes, and a typed ' doesn't stand in for it. So `"=1"` is
  listed as `"'=1"`, and `'007` as `''007`.
- A frequency is listed as a plain number, so Excel rounds a link of 100 GHz or more.

**Edits by hand that Postgres lets through**
- Whoever edits a county has to set its `county_key` too. If the key is left stale, searches go by
  the old county until that site or its repeater is next changed.
- A system that was given an unlisted tone or pair refuses every change that doesn't mend or remove
  it, with 500 if the change is to a site.
- A plan that was made unlawful can't be cut over. Its system gets 500 for any other change, until
  the plan is mended, replaced or dropped. But a planned link that doesn't mend it is refused as a
  PUT would be.
- A text or a frequency that's put outside its limits, such as an empty antenna, has to be mended by
  hand. Until then its system gets 500, even for a DELETE. So does the whole listing if it's a
  site's, and any search that finds the system if it's the repeater's.
