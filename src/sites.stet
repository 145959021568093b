// The routes that change a system's receiver sites.
import json
import maps
import server/db { Tx }
import server/http { Created, Later, Patch }
import server/verbs { Verbs }
import ./access { Trustee }
import ./edits
import ./linked { SiteDetails }
import ./stored
import ./views { SiteView }

pub fn add_routes(edit router: http.Router<Text>) {
  router.change("POST /systems/:id/sites", add_site)
  router.change("PATCH /systems/:id/sites/:site_id", change_site)
  router.change("DELETE /systems/:id/sites/:site_id", remove_site)
}

fn add_site(trustee: Trustee, edit tx: Tx, id: Int, details: SiteDetails) -> Created<SiteView> {
  saved = stored.update(trustee, edit tx, id, system => edits.add_site(edit system, details))
  site_id = maps.last_key(saved.sites)
  Created(views.of_site(site_id, saved.sites[site_id]))
}

// `body` and `patch` are the same JSON. The patch merges it and words its faults, but can't say
// which fields were sent. It comes last, since tests make up a body for the last input.
fn change_site(
  trustee: Trustee,
  edit tx: Tx,
  id: Int,
  site_id: Int,
  body: Later<json.Doc>,
  patch: Patch<SiteDetails>,
) -> SiteView {
  saved = stored.update(trustee, edit tx, id, system => {
    details = patch.applied_to(edits.site_of(system, site_id).details)
    sends_flag = body.read().at("needs_retuning").as_bool() == true
    edits.set_site(edit system, site_id, details, sends_flag)
  })

  views.of_site(site_id, saved.sites[site_id])
}

fn remove_site(trustee: Trustee, edit tx: Tx, id: Int, site_id: Int) {
  _ = stored.update(trustee, edit tx, id, system => edits.remove_site(edit system, site_id))
}
