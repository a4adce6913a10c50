// The routes for records in staging, which any member may edit.
import error
import server/http { Created, Reply, Request, Response }
import server/verbs { Verbs }
import ./content { Fields, LiveId, StagingId }
import ./records { Expected, NewRecord, Paging, RecordEdit, RecordView, RecordsView }
import ./refusal
import ./roles { Editor }
import ./state { database, Staged, State }

pub fn add_routes(edit router: http.Router<Text>) {
  router.read("GET /staging/records", list)
  router.read("GET /staging/records/:id", show)
  router.read("GET /staging/copies/:id", show_copy)
  router.write("POST /staging/records", create)
  router.write("PATCH /staging/records/:id", update)
  router.write("DELETE /staging/records/:id", delete)
}

fn view(id: StagingId, record: Staged) -> RecordView<StagingId> {
  Staged { version, live_id, kind, fields } = record
  RecordView { id, live_id, version, kind, fields }
}

fn list(_: Editor, request: Request, paging: Paging) -> RecordsView<StagingId> {
  database.read(request, state => {
    page = state.staging.all().page(paging.from, paging.limit, (id, record) => view(id, record))
    RecordsView { records: page.items, next: page.next }
  })
}

fn show(_: Editor, request: Request, id: StagingId) -> RecordView<StagingId> {
  database.read(request, state => view(id, error.found(state.staging.get(id))))
}

fn show_copy(_: Editor, request: Request, id: LiveId) -> RecordView<StagingId> {
  database.read(request, state => {
    (staging_id, record) = error.found(state.staging.find(it => it.live_id, id))
    view(staging_id, record)
  })
}

pub fn check_links(state: State, fields: Fields<StagingId>) {
  refusal.if_any(content.links_in(fields).filter(id => not state.staging.has(id)), :broken_link)
}

fn create(caller: Editor, request: Request, new: NewRecord<StagingId>) -> Response {
  records.check_size(new.fields)
  database.write(request, caller, (state, tx) => {
    check_links(state, new.fields)
    id = content.new_staging_id(tx.new_id())
    record = Staged {
      live_id: content.new_live_id(tx.new_id()),
      kind: new.kind,
      fields: new.fields,
    }

    state.staging.insert(id, record)
    Created(view(id, record)).respond()
  })
}

fn update(
  caller: Editor,
  request: Request,
  id: StagingId,
  expected: Expected,
  edits: RecordEdit<StagingId>,
) -> Response {
  database.write(request, caller, (state, _) => {
    record = error.found(state.staging.get(id))
    expected.check(record.version)
    fields = content.edited(record.fields, edits.fields)

    // Saving the same content again leaves the version alone, so it spoils nobody's plan.
    if fields == record.fields { return http.json_of(200, view(id, record)) }

    records.check_size(fields)
    check_links(state, fields)
    updated = Staged { ..record, version: record.version + 1, fields }
    state.staging.put(id, updated)
    http.json_of(200, view(id, updated))
  })
}

fn delete(caller: Editor, request: Request, id: StagingId, expected: Expected) -> Response {
  database.write(request, caller, (state, _) => {
    record = error.found(state.staging.get(id))
    expected.check(record.version)
    if state.is_live(record.live_id) {
      fail error.conflict(
        "the record is live, so a publisher has to take it down first",
        code: "live",
      )
    }

    state.staging.remove(id)
    refusal.if_any(state.staging.all_with_key(it => it.links_to, id).keys(), :linked_to)
    http.empty(204)
  })
}
