// The inputs, replies and checks that the routes of staging and production have in common.
import error
import json { Json }
import server/http
import ./content { Edits, Fields, Kind, LiveId }

pub data NewRecord<Id> { kind: Kind, fields: Fields<Id> }
pub NewRecord<Id: Json> is Json

pub data RecordEdit<Id> { fields: Edits<Id> }
pub RecordEdit<Id: Json> is Json

// A staging record shows the id that it has in production, or will have once it's promoted.
pub data RecordView<Id> {
  id: Id,
  live_id: LiveId? = none,
  version: Int,
  kind: Kind,
  fields: Fields<Id>,
}

pub RecordView<Id: Json> is Json

pub data RecordsView<Id> { records: List<RecordView<Id>>, next: Text? }
pub RecordsView<Id: Json> is Json

pub type PageSize = Int where 1 <= it <= 200
pub data Paging is http.Query { from: Text = "", limit: PageSize = 50 }

// With `?version=N`, a write is refused unless that's still the version of what it changes.
pub data Expected { version: Int? }
pub Expected is http.Query { null_is_none = false }  // so that a blank doesn't skip the check

pub fn Expected.check(self, current: Int) {
  if @version is some(seen) and seen != current {
    fail error.conflict("the version is now {current}", code: "wrong_version")
  }
}

const max_record_size = 500_000

// A merge can leave a live record over the limit, so an edit that doesn't enlarge one is allowed.
pub fn check_size<Id>(fields: Fields<Id>, size_before: Int = 0) {
  if content.size_of(fields) > max(max_record_size, size_before) {
    fail error.new(413, "a record's size may be at most {max_record_size}", code: "too_large")
  }
}
