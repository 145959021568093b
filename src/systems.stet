// The routes that show and change one system.
import error
import format { Flat }
import json { Json }
import server/db { Tx }
import server/http { Created, Patch }
import server/verbs { Verbs }
import ./access { Member, Trustee }
import ./edits
import ./linked { Repeater, SiteDetails }
import ./stored
import ./views { SystemView }

pub fn add_routes(edit router: http.Router<Text>) {
  // This leaves room for the most sites, with the longest texts, escaped in the longest way.
  router.with(http.Options { max_body: 1 << 20 }, group => {
    group.change("POST /systems", add_system)
  })

  router.query("GET /systems/:id", show_system)
  router.change("PATCH /systems/:id", change_system)
  router.change("DELETE /systems/:id", remove_system)
}

data NewSystem is Json { repeater: Flat<Repeater>, sites: List<SiteDetails> }

fn add_system(trustee: Trustee, edit tx: Tx, new: NewSystem) -> Created<SystemView> {
  id = stored.next_id(trustee, edit tx)
  saved = stored.update(trustee, edit tx, id, system => {
    if system.repeater is not none { fail error.other("a new system's id was already in use") }
    system = edits.new_system(new.repeater.value, new.sites)
  })

  Created(views.of_system(id, saved))
}

fn show_system(member: Member, edit tx: Tx, id: Int) -> SystemView {
  views.of_system(id, stored.load(member, edit tx, id))
}

// The patch is applied under the system's lock, so it can't undo another that came at the same
// time.
fn change_system(trustee: Trustee, edit tx: Tx, id: Int, patch: Patch<Repeater>) -> SystemView {
  saved = stored.update(trustee, edit tx, id, system => {
    edits.set_repeater(edit system, patch.applied_to(edits.repeater_of(system)))
  })

  views.of_system(id, saved)
}

fn remove_system(trustee: Trustee, edit tx: Tx, id: Int) {
  _ = stored.update(trustee, edit tx, id, system => edits.remove_system(edit system))
}
