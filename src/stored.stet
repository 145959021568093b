// Loads and saves a system as one record.

import error
import sql { Row }
import server/db { Tx }
import server/db_group
import server/row
import ./access { Member, Trustee }
import ./changes { Mark, keep_rules }
import ./edits { Refusal }
import ./linked { Plan, Repeater, Site, System }
import ./refusals

// Locks the system, calls `change` on it, and saves the difference. Returns the system as it's now
// stored. A system that doesn't exist is given as an empty one, so this also creates and deletes.
// Only `mark` can make a site ready. It's applied last, so it's for what `change` leaves planned.
pub fn update(
  trustee: Trustee,
  edit tx: Tx,
  id: Int,
  mark: Mark? = none,
  change: pure fn(edit System) fails Refusal | error.Error,
) -> System {
  access.hold_account(trustee, edit tx)
  key = db_group.key(["{id}"])
  (_, saved) = db_group.update(edit tx, key, System {}, tables_of, System.is_valid, system => {
    // `keep_rules` gets what was loaded and leaves what's saved, so no edit goes around its claims.
    claim before keep_rules(given, given_mark, _) { given == old system and given_mark == mark }
    claim if succeeds {
      any keep_rules(kept, _, _) returned _ { kept == system }
    }

    keep_rules(edit system, mark, change)
  }) catch Refusal(refusal) {
    fail refusals.error_for(refusal)
  }

  saved
}

fn tables_of(edit system: System, edit tables: db_group.Tables) {
  tables.row("repeater (id)", edit system.repeater)
  tables.rows("site (repeater_id, id)", edit system.sites)
  tables.row("plan (repeater_id)", edit system.plan)
}

// A quota, since the coordinator's listing is built in memory.
const max_systems = 200

// Reserves the id for a new system, if there's room for one.
pub fn next_id(trustee: Trustee, edit tx: Tx) -> Int {
  count = row.required(tx.one<Int>("select count(*) from {access.repeaters_for_trustee(trustee)}"))
  if count >= max_systems { fail refusals.too_many_systems(max_systems) }

  db_group.next_id(edit tx, "repeater (id)")
}

data SiteRow is Row { id: Int, site: Site }

// Reads a system without locking it, so `tx` has to be a snapshot.
pub fn load(member: Member, edit tx: Tx, id: Int) -> System {
  repeater = tx.one<Repeater>("select * from {access.repeaters(member)} where id = {id}")
    else fail refusals.error_for(:no_such_system)
  rows =
    tx.all<SiteRow>("select * from {access.sites(member)} where repeater_id = {id} order by id")
  plan = tx.one<Plan>("select * from {access.plans(member)} where repeater_id = {id}")
  System { repeater, sites: Map.of(rows, found => (found.id, copy found.site)), plan }
}
