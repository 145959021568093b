# Notes

## Open questions
None.

## Rules that must always hold
1. Every site listens on the repeater's output plus its offset, exactly, in hertz.
2. Every site uses the repeater's tone, and that tone is in the standard table.
3. A repeater's offset is one that its band allows, and its input is in that band.
4. No two links in a system share a frequency.
5. A system always has at least one enabled receiver site.
6. A change is saved for the whole system or not at all, and alters nothing that it didn't name,
   apart from the settings that the sites copy and the marks that rule 15 clears. Only a cutover, or
   adding or removing a system, changes a site's own details along with the repeater's or another
   site's.
7. Only a trustee changes anything, and nobody outside the club sees anything.
8. A search finds a site by its county, whenever it was saved. The key that it goes by is made from
   the county that the site has now.
9. A token is never stored or logged, and only a trustee sees the accounts.
10. Once a trustee's removal has been answered, nothing that they sent is saved.
11. No change puts a link on its repeater's input or output, or either of those on a link.
12. No change gives a link a frequency at or below 1300 MHz that's outside the seven bands.
13. A system that was saved before the rules for links can still be read and mended, and rules 1 to
    10 hold for it.
14. A saved plan stays lawful, whatever changes afterwards, so only a site that isn't ready can hold
    up its cutover. Its pair, tone and links keep rules 2 to 4, 11 and 12 among themselves, with no
    allowance for an old link.
15. A site's mark never outlives a later change to its pair, tone or link, whether planned or on the
    air, or a later word that it needs retuning. A mark that's sent with a new planned link is for
    that link.
16. No enabled site needs retuning.
17. A plan changes nothing on the air until its cutover, which enables and disables no site.
18. A PATCH of a site's part in the plan changes nothing about any other site. If it's refused, it
    saves neither the link nor the mark.
19. No text in the listing runs as a formula.

## Other rules
- The band plan is README.md's table, which has the usual offsets in the United States, and no odd
  splits. A pair may be anywhere in its band, even at 28.2 MHz, but 147.900 MHz with +600 kHz is
  refused, since its input is outside.
- The standard table is the 50 CTCSS tones from 67.0 to 254.1 Hz. Every system has a tone, and there
  are no digital codes.
- Two frequencies are the same only if they're equal, so a link may be 1 Hz from another, or from
  the pair.
- Systems aren't compared with each other. They may share a name, a pair or a link frequency, and
  one's link may be on another's pair.
- The service holds one club, and any trustee may change any system. Every member sees all of a
  system, including its link frequencies.
- ADMIN_TOKEN is read only from the environment, and not from a file in /run/secrets. It's taken as
  it's written, even if it begins with `hex:`, and has to be UTF-8. Only U+0020 counts as a space at
  its ends, since a token with a no-break space can sign in.
- An account outlives the trustee who added it, and nothing records who that was.
- A read that began before its account was removed may still be answered. A write gets 401, or else
  the removal waits for it.
- A disabled site still follows the shared settings, keeps its link frequency from other sites, and
  counts in a search by county.
- Two sites trade link frequencies by a plan, or by way of a spare one.
- A site that a plan lists keeps that planned link when its link on the air moves, even if the two
  were equal. The reply doesn't say which sites were listed.
- A plan whose pair is on a planned link is refused with the lowest such site's id in its `error`.
- A plan may be the same as what's on the air. Its cutover then only clears `needs_retuning` for the
  ready sites, and removes the plan.
- A PATCH of the system's pair or tone, or of a site's link, doesn't set `needs_retuning`.
- A change on the air clears a mark even if the new pair, tone or link is the planned one.
- A PATCH that gives a ready site a different planned link clears its mark, unless it also sends
  `"ready": true`. Any other field that a PATCH leaves out keeps its value, but here rule 15 wins.
- The plan's routes give 404 `no_such_system` for a system that isn't there. A PATCH of a site's
  part in the plan with neither `link_hz` nor `ready` gets 400, even if there's no such plan.
- A system's or a site's text can't be blank. An account's name can be, if it isn't empty.
- A zero-width space isn't blank, so a county may have nothing else. A search for one finds it.
- In the listing, a text that a spreadsheet would run, or would take for a number or a date in
  figures, begins with ', as =1+1, 007, 3-4 and 47.49,-121.95 do. A spreadsheet may still turn May
  5, Oct-1 or 1 PM into a date or a time. Excel also rounds a link of 100 GHz or more.
- A comma inside a text is never a reason for a '. But what looks like a formula gets one after a
  semicolon, a tab or a line break, so x;=1+1 is listed as x;'=1+1.
- A ' goes after any opening quotes, and a typed ' doesn't stand in for it. So "=1" is listed as
  "'=1", and '007 as ''007.
- Editing the tables by hand isn't supported. Postgres refuses only the mistakes that README.md
  lists, and the lines below say what comes of some others.
- Whoever edits a county by hand has to set its `county_key` too. If Postgres lets a stale key
  through, searches go by the old county until that site or its repeater is next changed.
- A system that was given an unlisted tone or pair by hand refuses every change that doesn't mend or
  remove it, with 500 if the change is to a site.
- A plan that was made unlawful by hand can't be cut over. Its system gets 500 for any other change,
  until the plan is mended, replaced or dropped. But a planned link that doesn't mend it is refused
  as a PUT would be.
- A text or a frequency that's put outside its limits by hand, such as an empty antenna, has to be
  mended by hand. Until then its system gets 500, even for a DELETE. So does the whole listing if
  it's a site's, and any search that finds the system if it's the repeater's.
