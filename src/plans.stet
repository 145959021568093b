// The routes that plan a system's new pair, and cut over to it.
import error
import format { Flat }
import json { Json }
import server/db { Tx }
import server/http
import server/verbs { Verbs }
import ./access { Trustee }
import ./bands { Hertz }
import ./changes { Mark }
import ./edits
import ./linked { Plan }
import ./stored
import ./views { SystemView }

pub fn add_routes(edit router: http.Router<Text>) {
  router.change("PUT /systems/:id/plan", set_plan)
  router.change("DELETE /systems/:id/plan", drop_plan)
  router.change("PATCH /systems/:id/plan/sites/:site_id", change_site_plan)
  router.change("POST /systems/:id/plan/cutover", cut_over)
}

data NewPlan is Json { plan: Flat<Plan>, links: ListedLinks = [] }
data ListedLink is Json { site_id: Int, link_hz: Hertz }

type ListedLinks = List<ListedLink>
  where Set.of(it.map(link => link.site_id)).size == it.size, "can't list a site twice"

fn set_plan(trustee: Trustee, edit tx: Tx, id: Int, new: NewPlan) -> SystemView {
  links = Map.of(new.links, link => (link.site_id, link.link_hz))
  saved = stored.update(trustee, edit tx, id, system => {
    edits.set_plan(edit system, new.plan.value, links)
  })

  views.of_system(id, saved)
}

fn drop_plan(trustee: Trustee, edit tx: Tx, id: Int) {
  _ = stored.update(trustee, edit tx, id, system => edits.drop_plan(edit system))
}

// A field that's left out is none. A null `link_hz` is `some(none)`, and a null `ready` is refused.
data SitePlanPatch { link_hz: Hertz??, ready: Bool? }
SitePlanPatch is Json { null_is_none = false }

fn change_site_plan(
  trustee: Trustee,
  edit tx: Tx,
  id: Int,
  site_id: Int,
  patch: SitePlanPatch,
) -> SystemView {
  if patch.link_hz is none and patch.ready is none {
    fail error.bad_request("send link_hz, ready or both")
  }

  mark = patch.ready.map(ready => Mark { site_id, ready })
  saved = stored.update(trustee, edit tx, id, mark, system => {
    if patch.link_hz is some(link_hz) { edits.set_planned_link(edit system, site_id, link_hz) }
  })

  views.of_system(id, saved)
}

fn cut_over(trustee: Trustee, edit tx: Tx, id: Int) -> SystemView {
  saved = stored.update(trustee, edit tx, id, system => edits.cut_over(edit system))
  views.of_system(id, saved)
}
