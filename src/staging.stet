// The routes for records in staging, which any member may edit.
import json { Json }
import server/http { Created, Reply, Request, Response }
import server/verbs { Verbs }
import ./content { Fields, Kind, StagingId }
import ./refusal
import ./roles { Editor }
import ./state { database, Staged }

pub fn add_routes(edit router: http.Router<Text>) { router.write("POST /staging/records", create) }

data NewRecord is Json { kind: Kind, fields: Fields<StagingId> }
data RecordView is Json { id: StagingId, kind: Kind, fields: Fields<StagingId> }

fn create(caller: Editor, request: Request, new: NewRecord) -> Response {
  database.write(request, caller, (state, tx) => {
    missing = content.links_in(new.fields).filter(target => not state.staging.has(target))
    refusal.if_any(missing, :broken_link)
    id = content.new_staging_id(tx.new_id())
    state.staging.insert(id, Staged { kind: new.kind, fields: new.fields })
    Created(RecordView { id, kind: new.kind, fields: new.fields }).respond()
  })
}
