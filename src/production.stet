// The routes for live records. Any member may read them, and a publisher makes emergency edits.
import error
import server/http { Created, Reply, Request, Response }
import server/verbs { Verbs }
import ./content { LiveId }
import ./live { Live }
import ./records { Expected, NewRecord, Paging, RecordEdit, RecordView, RecordsView }
import ./refusal
import ./roles { Editor, Publisher }
import ./state { database, Staged, State }

pub fn add_routes(edit router: http.Router<Text>) {
  router.read("GET /production/records", list)
  router.read("GET /production/records/:id", show)
  router.write("POST /production/records", create)
  router.write("PATCH /production/records/:id", update)
  router.write("DELETE /production/records/:id", take_down)
}

fn view(id: LiveId, record: Live) -> RecordView<LiveId> {
  RecordView { id, version: record.version, kind: record.kind, fields: record.fields }
}

fn published(state: State, id: LiveId) -> Live {
  record = error.found(state.production.get(id))
  if not record.is_published() { fail error.not_found() }
  record
}

// Call this at the end of a change, with each live record that it wrote.
pub fn check_links(state: State, changed: [LiveId]) {
  claim succeeds == every id in changed { state.links_hold_at(id) }

  var missing = List<LiveId>(), referrers = List<LiveId>()
  for at, id in changed {
    invariant (missing.is_empty() and referrers.is_empty())
      == every done in 0..at { state.links_hold_at(changed[done]) }

    if state.production.get(id) is some(record) and record.is_published() {
      missing.append(content.links_in(record.fields).filter(target => not state.is_live(target)))
    } else {
      referrers.append(state.production.all_with_key(it => it.links_to, id).keys())
    }
  }

  refusal.if_any(referrers, :linked_to)
  refusal.if_any(missing, :broken_link)
}

fn list(_: Editor, request: Request, paging: Paging) -> RecordsView<LiveId> {
  database.read(request, state => {
    page = state.production.all().page(paging.from, paging.limit, (id, record) => {
      if record.is_published() { view(id, record) } else { none }
    })

    RecordsView { records: page.items, next: page.next }
  })
}

fn show(_: Editor, request: Request, id: LiveId) -> RecordView<LiveId> {
  database.read(request, state => view(id, published(state, id)))
}

// Staging gets a copy at once, so that editors can link to the record and go on working on it.
fn create(publisher: Publisher, request: Request, new: NewRecord<LiveId>) -> Response {
  NewRecord { kind, fields } = new
  records.check_size(fields)
  database.write(request, publisher.caller, (state, tx) => {
    id = content.new_live_id(tx.new_id())
    record = Live { version: 1, kind, status: :published, fields, baseline: fields }
    state.production.insert(id, record)
    check_links(state, [id])

    copied = state.with_staging_ids(fields)
    state.staging.insert(content.new_staging_id(tx.new_id()), Staged {
      live_id: id,
      kind,
      fields: copied,
    })

    Created(view(id, record)).respond()
  })
}

fn update(
  publisher: Publisher,
  request: Request,
  id: LiveId,
  expected: Expected,
  edits: RecordEdit<LiveId>,
) -> Response {
  database.write(request, publisher.caller, (state, _) => {
    record = published(state, id)
    expected.check(record.version)
    fields = content.edited(record.fields, edits.fields)
    if fields == record.fields { return http.json_of(200, view(id, record)) }

    records.check_size(fields, content.size_of(record.fields))
    updated = Live { ..record, version: record.version + 1, fields }
    state.production.put(id, updated)
    check_links(state, [id])
    http.json_of(200, view(id, updated))
  })
}

fn take_down(publisher: Publisher, request: Request, id: LiveId, expected: Expected) -> Response {
  database.write(request, publisher.caller, (state, _) => {
    record = published(state, id)
    expected.check(record.version)
    version = record.version + 1
    down = Live { ..record, version, status: :taken_down, takedown_version: version }
    state.production.put(id, down)
    check_links(state, [id])
    http.empty(204)
  })
}
