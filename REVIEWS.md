# Reviews

## 2027-01-07, at 3bd5979
One small bug, in the listing. No request broke a rule about pairs, tones, links or plans, lost
data, or got past its role.

### Tried
All of this was on the built server and Postgres 15, most of it with two copies running.
- 36,000 random edits, plans, marks and cutovers, against a model written from the tickets.
- Odd JSON, numbers, ids, queries and texts, and paging through tied, long and non-ASCII names.
- Each route as a stranger, a removed trustee, a member and a coordinator.
- Repeats under one `Idempotency-Key`, 50 callers on one system, `kill -9` during 12 cutovers, and a
  dropped database connection.
- A full club with the longest texts, and 20 unread listings under `STET_MEMORY=512M`.
- An upgrade from the build before the rules for links, with bad links then mended by a plan.

Not tried: opening the listing in a spreadsheet, and a database whose collation isn't C.

### Bugs
**1. The listing puts a ' in the middle of some ordinary texts.** This is minor, and what's stored
isn't harmed.
- Input: add a site whose `location` is `Tiger Mountain (47.49,-121.95)`, and `GET /listing.csv`.
- Right answer: the cell has that text as it was typed. NOTES.md says that a text which a
  spreadsheet would run or take for a number *begins* with ', and that no other text is marked.
- It gave `Tiger Mountain (47.49,'-121.95)`, so the coordinator's coordinates are altered. Likewise
  `Yagi,+10 dBd` became `Yagi,'+10 dBd`, and `DB-224;@120 ft` became `DB-224;'@120 ft`. A line that
  starts with `- ` inside a text got one too. With a space after the comma, none was added.

### For the owner to decide
Each was seen, and none is counted as a bug.
1. **A cutover can undo a later assignment without warning.** On 444.1 MHz with tone 100.0, plan a
   new link with the same pair and tone, and mark the site. Then PATCH the system to 442.2 MHz and
   103.5. The cutover gets 200, goes back to 444.1 MHz and 100.0, and flags no site. Should a PATCH
   of the pair or tone clear the marks, or hold up the cutover?
2. **A mark doesn't say which plan it's for.** One trustee tunes a site for a planned 442.2 MHz.
   Another replaces the plan with 443.0 MHz, and the first then sends `{"ready": true}`. It gets
   200, and so does the cutover, which leaves that hilltop enabled and deaf. Should a mark be able
   to name the pair and tone that it was made for?
3. **A PATCH of the pair flags no site.** A site that was disabled during the change can be enabled
   at once, with `needs_retuning` false. After a cutover it would have been refused.
4. **A ready site loses its mark when only its planned `link_hz` is sent.** The last ticket says
   that a field left out keeps its value, and the one before says that a new link clears the mark.
   NOTES.md follows the earlier one, which is the safer.
5. **A link with an extra zero is accepted.** 4,202,000,000, typed for 420,200,000, passes as a
   microwave link.
6. **A search can mislead.** A misspelled parameter is ignored, so `?country=Nowhere` lists every
   system. `?county=King County` finds none of the sites in `King`. On a database with the C
   collation, the order by name has `Zulu` before `alpha`.
7. **The listing marks `$5`, but not `€5` or `5 €`,** which a spreadsheet may also take for numbers.

Already settled by the owner, and still so: a link may be 1 Hz from the input.
