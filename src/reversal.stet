// The route that reverses a plan. A plan's records may have grown to any size since it was applied,
// so a reversal has no limit but the room in memory and on disk. That takes three things, which are
// all here: the route's options, the store's options, and the answer when memory runs out.
import error
import system
import server/http { Request, Response }
import server/saved_state
import server/verbs { Verbs }
import ./plan { Plan }
import ./plan_view
import ./plans
import ./promotion
import ./roles { Publisher }
import ./state { database }

const route = "POST /plans/:id/reverse"

// With a `time_limit`, `cpu` only limits how long the request goes without giving others a turn.
const route_options = http.Options { cpu: 60s, memory: system.no_limit, time_limit: forever }

// A reversal is one change, and the store can't lift its limit for one route. The other routes have
// limits of their own.
pub const store_options = saved_state.Options { max_change_bytes: system.no_limit }

pub fn add_routes(edit router: http.Router<Text>) {
  router.with(route_options, group => group.write(route, reverse_plan))
}

// Returns a 507 to send in place of this failure, if it's that of a reversal which ran out of
// memory. The library says 503 if most of the memory is in use elsewhere, as by the store. Only the
// server's own function for errors is given such a failure, and not a handler or a group.
pub fn out_of_memory(request: Request, failure: error.Error) -> error.Error? {
  had_no_room = failure.cause is :no_memory and failure.had_no_effect()
  if not had_no_room or "POST {request.route()}" != route { return none }

  error.with_client_message(
    error.new(507, code: "memory"),
    "memory has no room for the reversal, so nothing was changed",
  )
}

fn reverse_plan(publisher: Publisher, request: Request, id: Str) -> Response {
  database.write(request, publisher.caller, (state, tx) => {
    header = error.found(state.plans.get(id))
    applied = match header.progress {
      :applied(applied) => applied
      :prepared => fail error.conflict("the plan hasn't been applied", code: "not_applied")
      :reversed(_, _) =>
        fail error.conflict("the plan has already been reversed", code: "already_reversed")
    }

    promotion.reverse_plan(edit state, id, state.steps_of(id))
    reversed = Plan { ..header, progress: :reversed(applied, plans.stamp(tx)) }
    state.plans.put(id, reversed)
    http.json_of(200, plan_view.summary(id, reversed))
  })
}
