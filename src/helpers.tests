// Steps for the scenes, which run the real server on a simulated network, disk and clock.
import json
import server/scenarios { Reply, TestClient, anonymous, as_user }
import ./main
import ./roles { Role }

pub fn with_server(scene: fn()) {
  scenarios.run(main.main, settings: ["ADMIN_NAME=admin", "ADMIN_PASSWORD=admin password"], scene)
}

pub fn log_in(name: Str) -> Reply {
  body = json.object().put("name", name).put("password", "{name} password").finish()
  anonymous().post("/login", body)
}

pub fn signed_in(name: Str) -> TestClient { as_user(name).with_login(log_in(name)) }

pub fn add_member(name: Str, role: Role) -> TestClient {
  body = json.object().put("name", name).put("password", "{name} password").put("role", role)
  expect signed_in("admin").post("/members", body.finish()).status() == 201
  signed_in(name)
}

// Returns the JSON of a link.
pub fn link(id: Str) -> Text { json.object().put("link", id).finish() }

// Returns a JSON object with one field, whose value is already JSON.
pub fn field(name: Str, value: Str) -> Text { "\{\"{name}\":{value}}" }

pub fn path_of(id: Str) -> Text {
  if id.starts_with("stg_") { "/staging/records/{id}" } else { "/production/records/{id}" }
}

pub fn post_page(client: TestClient, environment: Str, fields: Str) -> Reply {
  client.post("/{environment}/records", "\{\"kind\":\"page\",\"fields\":{fields}}")
}

// Adds a page to staging, and returns its id.
pub fn stage(client: TestClient, fields: Str) -> Text {
  post_page(client, "staging", fields).text_at("id")
}

pub fn patch(client: TestClient, id: Str, fields: Str) -> Reply {
  client.patch(path_of(id), field("fields", fields))
}

// Makes an edit that has to succeed.
pub fn set(client: TestClient, id: Str, fields: Str) {
  expect patch(client, id, fields).status() == 200
}

pub fn fields_of(client: TestClient, id: Str) -> Text { client.get(path_of(id)).json_at("fields") }

pub fn expect_refusal(reply: Reply, code: Str, records: [Text]) {
  expect reply.status() == 409 and reply.text_at("error") == code
  expect reply.json_at("records") == json.encode(records.map(id => Text(id)))
}

pub fn live_id(client: TestClient, staging_id: Str) -> Text {
  client.get(path_of(staging_id)).text_at("live_id")
}

// Adds a page straight to production, and returns its live id and that of its copy in staging.
pub fn add_live(publisher: TestClient, fields: Str) -> (Text, Text) {
  id = post_page(publisher, "production", fields).text_at("id")
  (id, publisher.get("/staging/copies/{id}").text_at("id"))
}

pub fn take_down(publisher: TestClient, id: Str) {
  expect publisher.delete(path_of(id)).status() == 204
}

pub fn live_count(client: TestClient) -> Int {
  client.get("/production/records").int_at("records.size")
}

pub fn plan_for(client: TestClient, ids: [Text]) -> Reply {
  client.post("/plans", field("records", json.encode(ids.map(id => Text(id)))))
}

// Returns one member of each of a plan's records, which are in the order that they were made.
pub fn column(plan: Reply, name: Str) -> List<Text> {
  List.filled_by(plan.int_at("records.size"), at => plan.text_at("records.{at}.{name}"))
}

// Follows a list's `next` to the end, and returns one member of each record. The path has a query.
pub fn paged_column(client: TestClient, path: Str, name: Str) -> List<Text> {
  var values = List<Text>(), cursor: Text? = ""
  while cursor is some(from) {
    page = client.get("{path}&from={from}")
    values.append(column(page, name))
    cursor = json.parse(page.body).at("next").opt_text()
  }

  values
}

// Describes the fields of each record in a plan or the differences, as "a conflict, b
// staging_only".
pub fn changes(reply: Reply) -> List<Text> {
  json.parse(reply.body).at("records").items().map(record => {
    fields = record.at("fields").items()
    fields.map(shown => "{shown.at("name").text()} {shown.at("change").text()}").join(", ")
  })
}

// Prepares a plan, and returns its path.
pub fn prepare(client: TestClient, ids: [Text]) -> Text { plan_path(plan_for(client, ids)) }

pub fn refresh(client: TestClient, plan: Str) -> Reply { client.post("{plan}/refresh", "") }

pub fn plan_path(plan: Reply) -> Text { "/plans/{plan.text_at("id")}" }

pub fn apply(client: TestClient, plan: Str) -> Reply { client.post("{plan}/apply", "") }

// Prepares and applies a plan that has no conflicts, and returns its path.
pub fn promote(publisher: TestClient, ids: [Text]) -> Text {
  plan = prepare(publisher, ids)
  expect apply(publisher, plan).text_at("status") == "applied"
  plan
}

// Stages and promotes a page, and returns its live id and its staging id.
pub fn promoted_page(publisher: TestClient, fields: Str) -> (Text, Text) {
  staged = stage(publisher, fields)
  _ = promote(publisher, [staged])
  (live_id(publisher, staged), staged)
}

// Returns the live id and the staging id of a page whose title was "Hi", and is now "Welcome" in
// staging and "Hello" in production. One that isn't promoted is made in production. That takes
// fewer requests, so a race gets to try more orders.
pub fn page_in_conflict(publisher: TestClient, is_promoted: Bool = true) -> (Text, Text) {
  fields = `{"title":"Hi"}`
  (page, staged) = if is_promoted {
    promoted_page(publisher, fields)
  } else {
    add_live(publisher, fields)
  }

  set(publisher, staged, `{"title":"Welcome"}`)
  set(publisher, page, `{"title":"Hello"}`)
  (page, staged)
}

// Returns a resolution's JSON. With no field, it resolves the record's having been taken down.
pub fn choice(record: Str, name: Str?, side: Str) -> Text {
  var resolution = json.object().put("record", record).put("choice", side)
  if name is some(named) { resolution = resolution.put("field", named) }
  resolution.finish()
}

pub fn choose(client: TestClient, plan: Str, record: Str, name: Str?, side: Str) -> Reply {
  client.post("{plan}/resolve", field("resolutions", "[{choice(record, name, side)}]"))
}

// Prepares a plan of one record, chooses a side for a field or its takedown, and returns its path.
pub fn plan_choosing(publisher: TestClient, staged: Text, name: Str?, side: Str) -> Text {
  made = plan_for(publisher, [staged])
  at = column(made, "staging_id").find(staged) else panic("the plan lacks its selected record")
  expect choose(publisher, plan_path(made), column(made, "live_id")[at], name, side).status() == 200
  plan_path(made)
}

// Promotes a record that was taken down, and returns the plan's path.
pub fn bring_back(publisher: TestClient, staged: Text) -> Text {
  plan = plan_choosing(publisher, staged, none, "staging")
  expect apply(publisher, plan).status() == 200
  plan
}

pub fn undo(client: TestClient, plan: Str) -> Reply { client.post("{plan}/reverse", "") }

pub fn version_of(client: TestClient, id: Str) -> Int { client.get(path_of(id)).int_at("version") }

// Returns the JSON that names a live record for copying back.
pub fn seen_at(id: Str, live_version: Int, staging_version: Int) -> Text {
  json.object()
    .put("live_id", id)
    .put("live_version", live_version)
    .put("staging_version", staging_version)
    .finish()
}

pub fn seen_now(client: TestClient, id: Str) -> Text {
  seen_at(id, version_of(client, id), client.get("/staging/copies/{id}").int_at("version"))
}

pub fn copy_back_at(client: TestClient, seen: [Text], choices: List<Text> = []) -> Reply {
  resolutions = if choices.is_empty() { "" } else { ",\"resolutions\":[{choices.join(",")}]" }
  client.post("/copy-back", "\{\"records\":[{seen.join(",")}]{resolutions}}")
}

pub fn copy_back_now(client: TestClient, ids: [Text], choices: List<Text> = []) -> Reply {
  copy_back_at(client, ids.map(id => seen_now(client, id)), choices)
}
