# Reviews

## 2027-01-07, at 3bd5979
One small bug, in the listing. No request broke a rule about pairs, tones, links or plans, lost
data, or got past its role.

### Tried
All of this was on the built server and Postgres 15, most of it with two copies running.
- 36,000 random edits, plans, marks and cutovers, against a model written from the tickets.
- Odd JSON, numbers, ids, queries and texts, and paging through tied, long and non-ASCII names.
- Each route as a stranger, a removed trustee, a member and a coordinator.
- Repeats under one `Idempotency-Key`, 50 callers on one system, `kill -9` during 12 cutovers, and a
  dropped database connection.
- A full club with the longest texts, and 20 unread listings under `STET_MEMORY=512M`.
- An upgrade from the build before the rules for links, with bad links then mended by a plan.

Not tried: opening the listing in a spreadsheet, and a database whose collation isn't C.

### Bugs
**1. The listing puts a ' in the middle of some ordinary texts.** This is minor, and what's stored
isn't harmed.
- Input: add a site whose `location` is `Tiger Mountain (47.49,-121.95)`, and `GET /listing.csv`.
- Right answer: the cell has that text as it was typed. NOTES.md says that a text which a
  spreadsheet would run or take for a number *begins* with ', and that no other text is marked.
- It gave `Tiger Mountain (47.49,'-121.95)`, so the coordinator's coordinates are altered. Likewise
  `Yagi,+10 dBd` became `Yagi,'+10 dBd`, and `DB-224;@120 ft` became `DB-224;'@120 ft`. A line that
  starts with `- ` inside a text got one too. With a space after the comma, none was added.

### For the owner to decide
Each was seen, and none is counted as a bug.
1. **A cutover can undo a later assignment without warning.** On 444.1 MHz with tone 100.0, plan a
   new link with the same pair and tone, and mark the site. Then PATCH the system to 442.2 MHz and
   103.5. The cutover gets 200, goes back to 444.1 MHz and 100.0, and flags no site. Should a PATCH
   of the pair or tone clear the marks, or hold up the cutover?
2. **A mark doesn't say which plan it's for.** One trustee tunes a site for a planned 442.2 MHz.
   Another replaces the plan with 443.0 MHz, and the first then sends `{"ready": true}`. It gets
   200, and so does the cutover, which leaves that hilltop enabled and deaf. Should a mark be able
   to name the pair and tone that it was made for?
3. **A PATCH of the pair flags no site.** A site that was disabled during the change can be enabled
   at once, with `needs_retuning` false. After a cutover it would have been refused.
4. **A ready site loses its mark when only its planned `link_hz` is sent.** The last ticket says
   that a field left out keeps its value, and the one before says that a new link clears the mark.
   NOTES.md follows the earlier one, which is the safer.
5. **A link with an extra zero is accepted.** 4,202,000,000, typed for 420,200,000, passes as a
   microwave link.
6. **A search can mislead.** A misspelled parameter is ignored, so `?country=Nowhere` lists every
   system. `?county=King County` finds none of the sites in `King`. On a database with the C
   collation, the order by name has `Zulu` before `alpha`.
7. **The listing marks `$5`, but not `€5` or `5 €`,** which a spreadsheet may also take for numbers.

Already settled by the owner, and still so: a link may be 1 Hz from the input.

## 2027-01-07, again, at e5a9e04
No new bug. The code is as the review above saw it, so its bug and its seven points are still open.
This one looked at running the service, and didn't repeat the random edits or the roles.

### Tried
All of this was on the built server and Postgres 15.
- Paging through 52 tied and near-tied names from two copies, with the name column in English,
  Turkish and case-blind collations, and with each page's last system removed on the way.
- The database's connection cut or stalled partway through a 42 MB listing, and cut at each reply
  of a write. No listing came back short or with a row twice, and no system was saved in part.
- One copy frozen in the middle of a change. The other waited 3 s at most, and lost nothing.
- An upgrade from the first release, killed at six different migrations, and finished by three
  copies that started at once. Also the last two releases running side by side.
- `pg_dump` and `pg_restore` with a plan and marks saved, and then the cutover.
- Under `STET_MEMORY=512M`, 200 full systems added 16 at a time, 100 marks at once, and 40 listings
  read at once. All succeeded, and the copy that served the listings held 265 MB at most.
- An `Idempotency-Key` after a refusal, a new plan, a removed site, an upgrade and a restore.
- README.md's commands, HOSTS, a changed ADMIN_TOKEN, 229 accounts, odd headers, 69 texts in the
  listing, and each kind of edit by hand that NOTES.md describes.

Not tried: opening the listing in a spreadsheet, a whole database whose collation isn't C, a pooler,
and TLS.

### More cases of bug 1
A text of `"=1+1"`, with its quotes, is listed as `"'=1+1"`. And `'007` is listed as `''007`, and
`sep=;` as `'sep=;`, though NOTES.md marks only what would run or be taken for a number or a date.

### For the owner to decide
Each was seen, and none is counted as a bug. The numbers go on from the list above.

8. **An ADMIN_TOKEN that ends in a newline or a space locks the club out,** as one that's read whole
   from a file may. The server starts with no warning, and the token gets 401. On a new installation
   nobody can then sign in. Should it refuse to start, as it does for a short token?
9. **A cutover clears a `needs_retuning` that was set after the mark.** Mark a site ready, and later
   PATCH it with `{"enabled": false, "needs_retuning": true}`, as when its receiver is replaced.
   The cutover clears the flag, and `{"enabled": true}` then gets 200. The ticket's rule says so,
   but the older word wins. Should flagging a site clear its mark?
10. **A restored backup lets a removed trustee back in,** if it's from before the removal. README.md
    says nothing of backups. The log wouldn't help to repeat the removal, since it doesn't say which
    account or system a request was for: `DELETE /accounts/:id caller ADMIN_TOKEN on -`. After a
    restore, a new system also got the id of one that the restore had lost.
11. **A condition on a write is ignored.** A PATCH with `If-Match: "nope"` gets 200. A PUT of a plan
    with `If-None-Match: *` gets 200 when there's a plan already. A cutover whose body names 441.0
    MHz gets 200, and puts the plan's 442.2 MHz on the air. So a careful client can't guard against
    points 1 and 2, and isn't told so.
12. **A 503 doesn't always mean that nothing was saved.** With the reply to its commit lost,
    `POST /systems` got 503 with no `Retry-After`, and the system was there. Systems may be alike,
    so a retry without an `Idempotency-Key` would add it twice. README.md could say so.
13. **Counties that look alike don't match.** `St. Mary’s`, with a phone's curly apostrophe, doesn't
    find `St. Mary's`. Nor does `San Juan` find one with two spaces or a no-break space in it, or
    `King` one that ends in a zero-width space. A name that's only a zero-width space isn't refused
    as blank.
14. **An old copy that's left running does the harm that README.md warns of, and nothing stops it.**
    It moved a ready site's link, and the site stayed ready. It then put a link on the planned
    input, and the new copy gave 500 for a PATCH of that system's name. The plan could be dropped.
