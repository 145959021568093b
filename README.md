# Linked Receiver System Editor

This is an HTTP service for a radio club that runs wide-area repeaters. Such a repeater listens
through several receiver sites on hilltops, and each site sends what it hears to the controller over
a radio link. Every site has to listen on the same input frequency, for the same access tone.

The service keeps a repeater and its sites in Postgres as one record, called a *system*. When the
club is assigned a new *pair*, which is an output frequency and the offset to its input, the trustee
changes it once and every site follows. A trustee can also plan a new pair, and cut over when the
sites are ready. Members search the systems, and the coordinator downloads a listing of them.

## A first run
You need `stet`, Postgres 14 or later, `openssl`, `jq`, and `curl` 7.82 or later. Run these commands
in one shell, from the project's top folder. They build the server, start it on a new, empty
database, and wait until it answers. ADMIN_TOKEN signs you in as a trustee.

```sh
stet build
export ADMIN_TOKEN=$(openssl rand -hex 16)
DATA=$(mktemp -d) kit/bin/with-database tmp/main > server.log 2>&1 &
curl -s -o /dev/null --retry 60 --retry-delay 1 --retry-connrefused 127.0.0.1:8080/healthz
api() { curl -s -H "Authorization: Bearer $ADMIN_TOKEN" "127.0.0.1:8080$@"; }
```

Add a system on 146.940 MHz with one site. Frequencies are in hertz. Here `jq` picks out a few
fields of each reply.

```sh
api /systems --json '{"name": "W7ABC", "output_hz": 146940000, "offset_hz": -600000,
  "tone_hz": 100.0, "sites": [{"location": "Tiger Mountain", "county": "King",
  "antenna": "Four dipoles", "link_path": "Yagi to the main site", "link_hz": 420100000}]}' |
  jq -c '{id, band, output_hz, input_hz}'
```
```text
{"id":1,"band":"2m","output_hz":146940000,"input_hz":146340000}
```

Add a second site. It copies the input, the offset and the tone from its system.

```sh
api /systems/1/sites --json '{"location": "Gold Mountain", "county": "Kitsap",
  "antenna": "Collinear", "link_path": "Yagi across the sound", "link_hz": 420200000}' |
  jq -c '{id, input_hz, offset_hz}'
```
```text
{"id":2,"input_hz":146340000,"offset_hz":-600000}
```

Now give the system a new pair and tone. Both sites follow.

```sh
api /systems/1 -X PATCH --json '{"output_hz": 147080000, "offset_hz": 600000, "tone_hz": 103.5}' |
  jq -c '.sites[] | {location, input_hz, offset_hz, tone_hz}'
```
```text
{"location":"Tiger Mountain","input_hz":147680000,"offset_hz":600000,"tone_hz":103.5}
{"location":"Gold Mountain","input_hz":147680000,"offset_hz":600000,"tone_hz":103.5}
```

From here you can search, download the listing, or give a member a token. When you're done,
`kill $!` stops the server and its database.

```sh
api '/systems?band=2m&county=kitsap'
api /listing.csv
api /accounts --json '{"name": "Ann", "role": "member"}'
```

## Running it for a club
Give the server a UTF8 database on Postgres 14 or later, and it makes its own tables.

    STET_MEMORY=512M DATABASE_URL=postgres://localhost/repeaters tmp/main

It listens on 127.0.0.1:8080, unless you set HOST or PORT. Set HOSTS to the names that it's called
by. It refuses to start if the environment variable ADMIN_TOKEN is under 16 bytes, begins or ends
with a space, or has a control character anywhere, such as a newline.

**Limit its memory** with STET_MEMORY, as above. Otherwise it may use all of the machine's or the
container's. Each listing stays in memory until its client has read it, and 60 unread ones have held
2.5 GB. With 512M, the largest listing still downloads, and those that don't fit get 503 while the
other routes keep working. In a container, set it to two thirds of the container's limit.

**After you remove a trustee, go through `GET /accounts`.** The accounts that they added still work,
they saw each one's token, and nothing records who added which. Remove any that you don't know, and
replace any whose token they may have kept. If they knew ADMIN_TOKEN, restart the server with a new
one.

**A restored backup lets back in a trustee who was removed after it was made.** So after a restore,
go through `GET /accounts` and remove them again. The log doesn't say which accounts were removed.

**To upgrade,** stop every old copy first. One that's still running would keep sites marked as ready
when it shouldn't, miss counties in searches, and get 500 when it saves some. If it's from before
plans, it would also change links with no regard for a plan. It can't restart once the tables are
upgraded.

The upgrade keeps every mark, since nothing records what happened to a site after it was marked. So
check a plan's older marks before its cutover. If ADMIN_TOKEN was a file in /run/secrets, set the
variable instead.

## Routes
The roles are `member`, `coordinator` and `trustee`, and each may do all that those before it may.

| Route | Role | What it does |
|-|-|-|
| `GET /systems?band=&county=` | member | Lists the systems, by name, that are on that band and have a site in that county. Both are optional |
| `GET /systems/:id` | member | Shows a system, its sites and its `plan`, which is null if it has none |
| `GET /listing.csv` | coordinator | Downloads every site and its frequencies, on the air and planned, in order of output |
| `POST /systems` | trustee | Adds a system with its first sites |
| `PATCH /systems/:id` | trustee | Changes any of `name`, `output_hz`, `offset_hz` and `tone_hz`. Every site follows |
| `DELETE /systems/:id` | trustee | Removes a system and its sites |
| `POST /systems/:id/sites` | trustee | Adds a site, which copies the shared settings. It's enabled unless `enabled` is false |
| `PATCH /systems/:id/sites/:site_id` | trustee | Changes any of `location`, `county`, `antenna`, `link_path`, `link_hz`, `enabled` and `needs_retuning` |
| `DELETE /systems/:id/sites/:site_id` | trustee | Removes a site |
| `PUT /systems/:id/plan` | trustee | Sets or replaces the plan: `output_hz`, `offset_hz`, `tone_hz` and optionally `links` |
| `DELETE /systems/:id/plan` | trustee | Drops the plan and its marks |
| `PATCH /systems/:id/plan/sites/:site_id` | trustee | Changes a site's planned `link_hz`, whether it's `ready` for the plan, or both |
| `POST /systems/:id/plan/cutover` | trustee | Puts the plan on the air, and removes it |
| `POST /accounts` | trustee | Adds an account, and shows its token this once |
| `GET /accounts`, `DELETE /accounts/:id` | trustee | Lists the accounts, or removes one and ends its token |
| `GET /healthz` | anyone | Says whether the server is taking requests. It doesn't ask the database |

A list has up to 100 `items`, or `limit` of them. Pass its `next` as `after` to get more. A text has
up to 100 characters, a system up to 100 sites, and the club up to 200 systems.

**A write that got 503 may have been saved.** So send each write with an `Idempotency-Key` header of
its own, and retry it with the same one. A write that's repeated with its key isn't done twice.

A malformed request gets 400. A pair, tone or link that isn't allowed gets 422, and a change that
clashes with the rest of its system or a quota gets 409, each with an `error` and a `code`.

These are the bands and the offsets that each allows, which are the usual ones in the United States.

| Band | MHz | Offsets |
|-|-|-|
| `10m` | 28 to 29.7 | -100 kHz |
| `6m` | 50 to 54 | -500 kHz, -1 MHz, -1.7 MHz |
| `2m` | 144 to 148 | ±600 kHz |
| `1.25m` | 222 to 225 | -1.6 MHz |
| `70cm` | 420 to 450 | ±5 MHz |
| `33cm` | 902 to 928 | -12 MHz, -25 MHz |
| `23cm` | 1240 to 1300 | -12 MHz, -20 MHz |

## Searching by county
A county matches by its whole name, so other spellings, such as `King County` for `King` or
`St. Marys` for `St. Mary's`, don't match. In both the search and the site's county:
- Case is ignored, and so is whether an accent was typed apart from its letter.
- A zero-width space (U+200B) is ignored, and so is white space at either end.
- Any other run of white space counts as one space.
- U+2018, U+2019, U+02BB and U+02BC count as a plain apostrophe.

A county is still shown and listed as it was typed.

## Links
A link has to be inside one of those seven bands, edges included, or above 1300 MHz. It needn't be
on its repeater's band. Any other gets 422 `link_in_no_band`.

No link may be exactly on its own system's input or output, even if its site is disabled. A request
that would put it there gets 409 `link_on_repeater_pair`. So a link can stand in the way of a new
pair, and has to be moved first. The `error` then gives its site's id, or the lower id of two.

A system that was saved earlier may have links that break these two rules. It keeps them until a
trustee mends them, which can be done one at a time. A link is judged only when its site is added or
its `link_hz` gets a different value. The pair is compared with every link when the output or the
offset does.

## Plans
A plan is for a change that needs someone to visit the sites first. A system may have one, which
changes nothing on the air or in searches until its cutover. These requests go on from the first
run. They plan a new pair and a new link for site 2, mark site 1 as ready, disable site 2 since
nobody could reach it, and cut over.

```sh
api /systems/1/plan -X PUT --json '{"output_hz": 442200000, "offset_hz": 5000000,
  "tone_hz": 67.0, "links": [{"site_id": 2, "link_hz": 420300000}]}'
api /systems/1/plan/sites/2 -X PATCH --json '{"link_hz": 420400000}'
api /systems/1/plan/sites/1 -X PATCH --json '{"ready": true}'
api /systems/1/sites/2 -X PATCH --json '{"enabled": false}'
api /systems/1/plan/cutover -X POST
```

**What's planned.** A site that `links` doesn't list has whatever link it has on the air as its
planned one. The planned pair, tone and links are judged together by the rules above, and not
against those on the air, so two links can swap. An old link gets no allowance here. While there's a
plan, a new site or a changed link that would make it unlawful gets 409 `clashes_with_plan`. A PATCH
of the system leaves the planned pair, tone and links alone. Without a plan, dropping it, changing a
site's part in it and cutting over each get 404 `no_plan`.

**One site's planned link.** PATCH the site in the plan with a `link_hz` to list it, even on the
link that it has on the air, or with null to take it off the list. The planned link that results is
judged as a PUT would judge it, and a refusal saves neither it nor a `ready` beside it. A later PUT
still replaces the whole list.

**Ready sites.** A *mark* is a trustee's word that a site is ready for the plan, and every site
begins without one. A site loses its mark when the planned pair, the planned tone or its own planned
link gets a different value, even by a PATCH that leaves `ready` out. If it's already set for its
new link, send `"ready": true` with that link.

It also loses its mark when its pair, tone or link on the air gets a different value, even the
planned one. So a changed output, offset or tone clears every mark in the system, and a changed link
clears that site's, even if the plan lists it. Changing it back restores no mark.

A PATCH of the site that sends `"needs_retuning": true` clears its mark too, even if it was flagged
already. Sending false doesn't. A flagged site can be marked afterwards.

**The cutover.** Every site follows, and none is enabled or disabled. `needs_retuning` becomes false
for a ready site, and true for any other whose pair, tone or link changes. A request that would
leave an enabled site needing retuning gets 409 `site_not_ready`, and a cutover's `error` gives the
lowest such id. So mark that site, or disable it. Once it's retuned, PATCH it with
`{"enabled": true, "needs_retuning": false}`.

**The listing** ends with `needs_retuning`, `planned_output_hz`, `planned_offset_hz`,
`planned_input_hz`, `planned_tone_hz`, `planned_link_hz` and `ready`. The last six are empty without
a plan.

## Texts in the listing
A text is listed as it was typed, except that a ' is added in two places. Most spreadsheets show it.
- One goes at the start of a text that a spreadsheet would run, or take for a number or a date in
  figures. So `=1+1` is listed as `'=1+1`, and `007`, `3-4` and `47.49,-121.95` get one too. A date
  or a time with letters, such as `May 5` or `1 PM`, gets none, and a spreadsheet may convert it.
- One goes before what looks like a formula after a semicolon, a tab or a line break. So `x;=1+1` is
  listed as `x;'=1+1`, which protects a spreadsheet that's set to another separator.

A comma inside a text is never a reason for one, so `Tiger Mountain (47.49,-121.95)` is unchanged.

## What's proved, and what's only tested
`stet prove` checks the proofs, which cover every input. `stet test --scripts` runs the tests, which
cover only the cases that they try.

**Proved.** If a system keeps these seven rules, it still does after any change that a route makes:
- Every site has the repeater's offset, and an input of the output plus that offset.
- Every site has the repeater's tone, which is in the tone table.
- The offset is one that the table above allows on the output's band, and the input is in that band.
- No two links share a frequency.
- At least one site is enabled, unless the whole system is removed.
- No enabled site is flagged `needs_retuning`.
- A plan's pair and tone are allowed. Its links all differ, and keep both rules under Links.

So some enabled site is always set to the repeater's input and tone, and none to its output. These
are proved of every change too:
- It doesn't put a link on its repeater's input or output, or either of those on a link. A link
  that's there already can stay only while both it and the pair are unchanged.
- It doesn't give a link a frequency at or below 1300 MHz that's outside the seven bands.
- It alters the repeater or one site's own details at most, and never both. The exceptions are
  adding or removing a system, and a cutover, which puts exactly the saved plan on the air.
- It doesn't take a system past 100 sites.
- A site is ready afterwards only if this change marked it, or if it was ready before with the same
  pair, tone and link, both planned and on the air, and hasn't just been flagged `needs_retuning`
  when it wasn't before.
- A site that it adds or edits is filed for searches under the county that the site now has.

These are proved of the edits that the routes call, which are in src/edits.stet:
- Each does what it's asked. It's refused only if it would break one of the seven rules or a rule
  under Links, would pass 100 sites, or names something that isn't there.
- Setting or dropping a plan alters nothing on the air.
- Changing one site's planned link or its mark alters nothing on the air, and no other site.
- A cutover succeeds if every enabled site is ready. After it, a site that wasn't ready is set just
  as it was, or else is disabled and flagged `needs_retuning`.

And these are proved of the routes:
- Every route that saves is declared as a trustee's, and every route but `GET /healthz` as needing a
  token. That a token gets the right role is only tested.
- Every write first calls the check that its trustee's account is still there. The check itself is
  only tested.
- They write only by changing a system, or by adding or removing an account. That leaves out the
  migrations and the server library's own records, such as idempotency keys.

**Where the proofs stop.** They're about one system in memory, between loading and saving it. It's
only tested that a route makes the edit that was asked for and no other, on the right system and
site. The seven rules and the cutover's promises aren't proved for a system that was broken by hand.

They're also about the record, and not the radios. Only a cutover or a trustee sets
`needs_retuning`, so a PATCH of the pair, the tone or a link flags no site. And a mark counts for
whatever is planned when it arrives, even if the plan has changed since the site was tuned.

**Checked at run time.** The seven rules are tested again before each save. Editing the tables by
hand isn't supported, but Postgres refuses an edit that puts a site out of step, shares a link
frequency, leaves no site enabled, leaves an enabled one needing retuning, or parts a county in
printable ASCII from its search key. It doesn't know the band plan, the tone table, the rules under
Links or for a plan and its marks, the limits on a text or a frequency, or the key of any other
county, such as Doña Ana.

**Only tested.** No proof covers any of these:
- The 50 tones match a second listing of them.
- Reading requests, merging a PATCH, replies, searches and the listing agree with a plain list of
  systems, on generated requests.
- Sending `"needs_retuning": true` clears the mark of a site that's already flagged.
- A refusal has the right status and code, and names the right site. No plan lists a site twice.
- A system that was saved before the rules for links is still shown, found, listed and removed. The
  upgrade leaves it with no plan, and no site that needs retuning.
- The spellings of a county match as described, and the upgrade refiles the sites that were already
  saved.
- The listing adds a ' just where "Texts in the listing" says.
- A token signs in with its own role, and the server refuses to start with an ADMIN_TOKEN that's
  short or couldn't sign in.
- Removing a trustee waits for any change that they have under way, and stops any later one.
- No token is stored or logged. A stranger can't tell when a system is added, and only a trustee can
  tell when an account is.
- A refused request saves nothing.
- A system is loaded and saved whole, even when changes race, are repeated or are cut off by a
  crash. The club can't pass 200 systems.
