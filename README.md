# Staging to Production Content

An HTTP service that promotes selected pages, forms and menus from a site's staging copy to
production. It brings along the missing records that they link to, and preserves the emergency edits
that were made in production. NOTES.md has the open questions and the finer rules.

## Running it

    stet build
    ADMIN_NAME=admin ADMIN_PASSWORD='a long password' tmp/main

It listens on `HOST` and `PORT` (127.0.0.1:8080), and keeps its data in the folder `DATA` (data/).
Once it's deployed, set `HOSTS` to the names that it answers to.

This promotes a page and the form that it needs, makes an emergency edit, and promotes again:

```sh
get() { python3 -c "import json, sys; print(json.load(sys.stdin)['$1'])"; }
api() { curl -s -X "$1" "127.0.0.1:8080$2" -H "Authorization: Bearer $token" ${3:+--json "$3"}; echo; }
token=$(curl -s 127.0.0.1:8080/login --json '{"name":"admin","password":"a long password"}' | get token)

form=$(api POST /staging/records '{"kind":"form","fields":{"to":"sales"}}' | get id)
page=$(api POST /staging/records '{"kind":"page","fields":{"title":"Hi","phone":"111","form":{"link":"'$form'"}}}' | get id)
plan=$(api POST /plans '{"records":["'$page'"]}' | get id)
api POST /plans/$plan/apply

live=$(api GET /staging/records/$page | get live_id)
api PATCH /production/records/$live '{"fields":{"phone":"999","title":"Hello"}}'
api PATCH /staging/records/$page '{"fields":{"title":"Welcome"}}'
plan=$(api POST /plans '{"records":["'$page'"]}' | get id)
api GET /plans/$plan                 # The title is in conflict.
api POST /plans/$plan/resolve '{"resolutions":[{"record":"'$live'","field":"title","choice":"staging"}]}'
api POST /plans/$plan/apply
api GET /production/records/$live    # The title is "Welcome", and the phone is still "999".
api POST /plans/$plan/reverse
api GET /production/records/$live    # The title is "Hello" again.
```

## The API

An **editor** works in staging, reads production and prepares plans. A **publisher** can also change
production, and an **admin** can also manage members.

| Route | Who | Body, or what it does |
|-|-|-|
| `POST /login` | anyone | `{name, password}`, for a bearer `token` |
| `POST /logout`, `POST /password` | editor | The second takes `{password, new_password}` |
| `GET`, `POST /members` | admin | `{name, password, role}` |
| `PATCH`, `DELETE /members/:id` | admin | `{role}` |
| `GET`, `POST /staging/records` | editor | `{kind, fields}`, where `kind` is `page`, `form` or `menu` |
| `GET`, `PATCH`, `DELETE /staging/records/:id` | editor | `{fields}` sets those fields, and a null removes one |
| `GET /staging/copies/:id` | editor | Finds a staging record by its live id |
| `GET /production/records`, `GET /production/records/:id` | editor | Reads what's live |
| `POST /production/records`, `PATCH`, `DELETE /production/records/:id` | publisher | Emergency edits, with the same bodies as in staging |
| `GET`, `POST /plans` | editor | `{records}`, a list of staging ids |
| `GET`, `DELETE /plans/:id` | editor | Only its maker or a publisher may discard a plan |
| `POST /plans/:id/resolve` | publisher | `{resolutions: [{record, field, choice}]}`, where `choice` is `staging` or `production` |
| `POST /plans/:id/apply`, `POST /plans/:id/reverse` | publisher | No body |
| `GET /healthz` | anyone | Says whether the server is ready |

- **A field** is text, a whole number, a boolean, a link such as `{"link": ID, "label": "Home"}`
  (the label is optional), or a list of texts and links. Staging ids begin with `stg_`, and live
  ones with `live_`.
- **A plan** lists its open `conflicts`, the ids that have gone `stale`, and its `records`. Each
  record has an `action` (`create`, `update`, `restore`, `unchanged` or `skip`), which assumes that
  production wins an open conflict over a field. Each field that differs has its `baseline` (its
  value at the last promotion), `staging` and `production` values. A conflict with no `field` means
  that the record was taken down in production, and choosing `staging` brings it back.
- **Lists** of records and plans take `?limit=` (up to 200) and `?from=`, the last reply's `next`.
- **`?version=N`** on an edit, a deletion of a record, `resolve` or `apply` refuses the write if the
  record or the plan has another version by then. An `Idempotency-Key` header makes a retry safe.
- **A refusal** is `{error, message}`. These 409s also name the `records` in the way: `stale`,
  `unresolved`, `broken_link`, `linked_to`, `superseded`, `edited_since`, `no_such_record` and
  `no_such_conflict`.

## What's proved, and what isn't

**Proved,** for every input of the functions that decide these things:
- A field that staging hasn't changed keeps its production value, and one that only staging has
  changed gets staging's. A field is in conflict exactly when both changed it, to different values.
  An emergency edit is overwritten only if staging changed the field too, and staging was chosen.
- A plan applies only if each of its records has the version that it had when the plan was prepared,
  in staging and in production. It's called stale only if one doesn't.
- Following links from the selected records finds all that they lead to, and nothing else, in
  circles too. That's the search that decides which of a plan's records count. Which links it's
  given, and gathering the records in the first place, are only tested.
- Reversing one record puts back each field that still has the value that the plan gave it, and
  leaves the others alone. It doesn't remove a record whose fields differ from what the plan wrote.

**Ruled out by types:** a link in production can only hold a live id.

**Checked at every change,** which saves nothing if one is broken: links in live records lead to
live records, and those in staging to staging records. Every change raises a record's version. Only
a publisher changes production. A plan is applied and reversed at most once. Text is checked for
pasted staging ids as it comes in.

**Only tested:** all the rest, including translating links, the routes that feed those functions and
save their answers, refusing a plan with open conflicts, and the order of reversals. The tests
compare the server with a plain model over random histories, race publishers against each other,
crash it and fail its disk while it applies and reverses a plan, and try each route as each role.
test/largest.py runs the largest plans through the built server, where each request takes under a
second. The store and sign-in come from Stet's server library, and are trusted.
