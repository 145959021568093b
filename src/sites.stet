// The routes that change a system's receiver sites.
import maps
import server/db { Tx }
import server/http { Created, Patch }
import server/verbs { Verbs }
import ./access { Trustee }
import ./edits
import ./linked { SiteDetails }
import ./stored
import ./views { SiteView }

pub fn add_routes(edit router: http.Router<Text>) {
  router.change("POST /systems/:id/sites", add_site)
  router.change("PATCH /systems/:id/sites/:site_id", change_site)
  router.change("DELETE /systems/:id/sites/:site_id", remove_site)
}

fn add_site(trustee: Trustee, edit tx: Tx, id: Int, details: SiteDetails) -> Created<SiteView> {
  saved = stored.update(trustee, edit tx, id, system => edits.add_site(edit system, details))
  site_id = maps.last_key(saved.sites)
  Created(views.of_site(site_id, saved.sites[site_id]))
}

fn change_site(
  trustee: Trustee,
  edit tx: Tx,
  id: Int,
  site_id: Int,
  patch: Patch<SiteDetails>,
) -> SiteView {
  saved = stored.update(trustee, edit tx, id, system => {
    was = edits.site_of(system, site_id).details

    // Only a patch that sends the flag sets it on a site that doesn't have it.
    sends_flag = patch.applied_to(SiteDetails { ..copy was, needs_retuning: false }).needs_retuning
    edits.set_site(edit system, site_id, patch.applied_to(was), sends_flag)
  })

  views.of_site(site_id, saved.sites[site_id])
}

fn remove_site(trustee: Trustee, edit tx: Tx, id: Int, site_id: Int) {
  _ = stored.update(trustee, edit tx, id, system => edits.remove_site(edit system, site_id))
}
