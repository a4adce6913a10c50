// The route that lists what differs between staging and production.
import json { Json }
import server/http { Request }
import server/verbs { Verbs }
import ./content { Kind, LiveId, StagingId }
import ./live
import ./merge { Comparison, Side }
import ./plan_view { FieldView }
import ./records { Paging }
import ./roles { Editor }
import ./state { database, Staged, State }

pub fn add_routes(edit router: http.Router<Text>) {
  // If little differs, one page compares the whole site. Writers don't wait for it.
  router.with(http.Options { cpu: 10s }, group => group.read("GET /differences", list))
}

type Status = new | live | taken_down

data Difference {
  staging_id: StagingId,
  live_id: LiveId,
  kind: Kind,
  status: Status,
  staging_version: Int,
  live_version: Int?,
  fields: List<FieldView>,
}

data DifferencesView is Json { records: List<Difference>, next: Text? }

data Filter { side: Side? }
Filter is http.Query { null_is_none = false }

fn list(_: Editor, request: Request, paging: Paging, filter: Filter) -> DifferencesView {
  database.read(request, state => {
    page = state.staging.all().page(paging.from, paging.limit, (id, record) => {
      found = compare(state, id, record)
      if found.is_listed(filter.side) { found } else { none }
    })

    DifferencesView { records: page.items, next: page.next }
  })
}

fn compare(state: State, staging_id: StagingId, record: Staged) -> Difference {
  staged = state.with_live_ids(record.fields)
  current = state.production.get(record.live_id) else live.never_published(record.kind)
  comparison = Comparison { baseline: current.baseline, staged, live: current.fields }
  Difference {
    staging_id,
    live_id: record.live_id,
    kind: record.kind,
    status: match current.status {
      :unpublished => :new
      :published => :live
      :taken_down => :taken_down
    },
    staging_version: record.version,
    live_version: if current.is_published() { current.version } else { none },
    fields: comparison.differing().map(name => plan_view.field_view(comparison, name, none)),
  }
}

fn Difference.is_listed(self, side: Side?) -> Bool {
  match side {
    none => @status is not :live or not @fields.is_empty()
    some(:staging) =>
      @status is :new or @fields.any(field => field.change is :staging_only | :conflict)
    some(:production) =>
      @status is :taken_down or @fields.any(field => field.change is not :staging_only)
  }
}
