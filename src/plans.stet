// The routes for plans, apart from the one in reversal.stet.
import error
import json { Json }
import server/http { Created, Reply, Request, Response }
import server/saved_state { Tx }
import server/verbs { Verbs }
import ./content { LiveId, StagingId }
import ./gather
import ./plan { Plan, Resolution, Stamp, Steps }
import ./plan_view { PlanView, Summary }
import ./promotion
import ./records { Expected, Paging }
import ./refreshing
import ./refusal
import ./roles { Editor, Publisher, Role }
import ./state { database, State }

pub fn add_routes(edit router: http.Router<Text>) {
  router.read("GET /plans", list)

  router.with(gather.plan_sized, group => {
    group.read("GET /plans/:id", show)
    group.write("POST /plans", prepare)
    group.write("DELETE /plans/:id", discard)
    group.write("POST /plans/:id/refresh", refresh)
    group.write("POST /plans/:id/resolve", resolve)
    group.write("POST /plans/:id/apply", apply)
  })
}

data PlansView is Json { plans: List<Summary>, next: Text? }

fn list(_: Editor, request: Request, paging: Paging) -> PlansView {
  database.read(request, state => {
    newest_first = state.plans.all().reversed()
    page =
      newest_first.page(paging.from, paging.limit, (id, header) => plan_view.summary(id, header))
    PlansView { plans: page.items, next: page.next }
  })
}

fn show(_: Editor, request: Request, id: Str) -> PlanView {
  database.read(request, state => plan_view.of(state, id))
}

pub fn stamp(tx: Tx) -> Stamp {
  member = tx.members.get(tx.user_id) else panic("a change by someone who isn't a member")
  Stamp { member_id: member.id, name: member.name, at: tx.now }
}

type Selection = List<StagingId> where not it.is_empty(), "must name at least one record"
data NewPlan is Json { records: Selection }

fn prepare(caller: Editor, request: Request, new: NewPlan) -> Response {
  database.write(request, caller, (state, tx) => {
    id = tx.new_id()
    add(edit state, id, stamp(tx), gather.steps_for(state, new.records))
    Created(plan_view.of(state, id)).respond()
  })
}

fn add(edit state: State, id: Str, take prepared: Stamp, steps: Steps) {
  claim every live_id, step in steps { identical(state.steps.row((id, live_id)), some(step)) }

  // Staging, production and the plans that were already there don't change.
  claim identical(state, State { ..old state, plans: state.plans, steps: state.steps })
  claim every other: Text, live_id: LiveId {
    if (old state).plans.row(other) is not none {
      identical(state.plans.row(other), (old state).plans.row(other))
        and identical(state.steps.row((other, live_id)), (old state).steps.row((other, live_id)))
    }
  }

  state.plans.insert(id, Plan { prepared })
  for live_id, step in steps { state.steps.insert((id, live_id), step) }
}

fn unapplied(state: State, id: Str) -> Plan {
  header = error.found(state.plans.get(id))
  if header.progress is not :prepared {
    fail error.conflict("the plan has already been applied", code: "already_applied")
  }

  header
}

fn refresh(publisher: Publisher, request: Request, id: Str) -> Response {
  database.write(request, publisher.caller, (state, tx) => {
    _ = unapplied(state, id)
    steps = refreshing.steps_for(state, state.steps_of(id))
    new_id = tx.new_id()
    add(edit state, new_id, stamp(tx), steps)
    Created(plan_view.of(state, new_id)).respond()
  })
}

fn discard(caller: Editor, request: Request, id: Str) -> Response {
  database.write(request, caller, (state, tx) => {
    if unapplied(state, id).prepared.member_id != tx.user_id and tx.role < Role.publisher.level {
      fail error.forbidden("only a publisher may discard someone else's plan")
    }

    state.plans.remove(id)
    _ = state.steps.remove_range(:under(id))
    http.empty(204)
  })
}

data Resolutions is Json { resolutions: List<Resolution> }

fn resolve(
  publisher: Publisher,
  request: Request,
  id: Str,
  expected: Expected,
  given: Resolutions,
) -> Response {
  choices = plan.last_choices(given.resolutions)
  database.write(request, publisher.caller, (state, _) => {
    header = unapplied(state, id)
    expected.check(header.version)

    var steps = state.steps_of(id)
    refusal.if_any(plan.choose_all(edit steps, choices), :no_such_conflict)
    changed = steps.filter((record, step) => state.steps.get((id, record)) != step)
    for record, step in changed { state.steps.put((id, record), step) }
    if not changed.is_empty() {
      state.plans.put(id, Plan { ..header, version: header.version + 1 })
    }

    http.json_of(200, plan_view.of(state, id))
  })
}

fn apply(publisher: Publisher, request: Request, id: Str, expected: Expected) -> Response {
  database.write(request, publisher.caller, (state, tx) => {
    header = unapplied(state, id)
    expected.check(header.version)
    promotion.apply(edit state, id, state.steps_of(id))
    applied = Plan { ..header, progress: :applied(stamp(tx)) }
    state.plans.put(id, applied)
    http.json_of(200, plan_view.summary(id, applied))
  })
}
