// Refusals that name the records which are in the way.
import error
import json { Json }
import server/http { Request, Response }

pub table Reason   | message: Literal {
  broken_link      | "a link would lead to a record that isn't there"
  linked_to        | "other records link to one that would be removed"
  no_such_record   | "a selected record isn't in staging"
  stale            | "records have changed since the plan was prepared, so prepare another"
  unresolved       | "the plan has conflicts that aren't resolved"
  no_such_conflict | "the plan has no such conflict"
  superseded       | "a later plan has promoted the same records, so reverse that one first"
  edited_since     | "reversing the plan would lose edits that were made in production since"
}

// Fails with 409 unless `records` is empty. A `message` replaces the reason's usual one.
pub fn if_any<Id: Key + Copy + Shown>(records: [Id], reason: Reason, message: Literal? = none) {
  claim succeeds == records.is_empty()

  if records.is_empty() { return }
  named: List<(Text, Text)> = Set.of(records).map(id => ("record", "{id}"))
  fail error.with_sentence(error.conflict(code: "{reason}"), message else reason.message, named)
}

data RefusalView is Json { error: Text, message: Text, records: List<Text> }

// Makes the response for a failure. The library's may have sentences too, which it fills in.
pub fn respond(request: Request, failure: error.Error) -> Response {
  code = failure.client_code()
  if Reason.from_name(code) is not none and failure.sentence() is some((message, named)) {
    view = RefusalView { error: code, message, records: named.map(pair => pair.1) }
    return http.json(failure.status, json.encode(view))
  }

  http.coded_errors(request, failure)
}
