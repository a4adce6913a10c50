// The routes for plans.
import json { Json }
import server/http { Created, Reply, Request, Response }
import server/saved_state { Tx }
import server/verbs { Verbs }
import ./content { StagingId }
import ./gather
import ./plan { Plan, Stamp }
import ./plan_view { PlanView, Summary }
import ./records { Paging }
import ./roles { Editor }
import ./state { database }

pub fn add_routes(edit router: http.Router<Text>) {
  router.read("GET /plans", list)
  router.read("GET /plans/:id", show)
  router.write("POST /plans", prepare)
}

data PlansView is Json { plans: List<Summary>, next: Text? }

fn list(_: Editor, request: Request, paging: Paging) -> PlansView {
  database.read(request, state => {
    newest_first = state.plans.all().reversed()
    page =
      newest_first.page(paging.from, paging.limit, (id, header) => plan_view.summary(id, header))
    PlansView { plans: page.items, next: page.next }
  })
}

fn show(_: Editor, request: Request, id: Str) -> PlanView {
  database.read(request, state => plan_view.of(state, id))
}

fn stamp(tx: Tx) -> Stamp {
  member = tx.members.get(tx.user_id) else panic("a change by someone who isn't a member")
  Stamp { member_id: member.id, name: member.name, at: tx.now }
}

type Selection = List<StagingId> where not it.is_empty(), "must name at least one record"
data NewPlan is Json { records: Selection }

fn prepare(caller: Editor, request: Request, new: NewPlan) -> Response {
  database.write(request, caller, (state, tx) => {
    id = tx.new_id()
    state.plans.insert(id, Plan { prepared: stamp(tx) })
    for live_id, step in gather.steps_for(state, new.records) {
      state.steps.insert((id, live_id), step)
    }

    Created(plan_view.of(state, id)).respond()
  })
}
