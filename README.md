# Staging to Production Content

An HTTP service that promotes selected pages, forms and menus from a site's staging copy to
production. It brings along the missing records that they link to, and preserves the emergency edits
that were made in production. A plan that has gone stale can be refreshed, and keeps its choices. The
service also lists what differs, and a publisher can copy those edits back to staging. NOTES.md has
the finer rules.

## Running it

    stet build
    ADMIN_NAME=admin ADMIN_PASSWORD='a long password' tmp/main

It listens on `HOST` and `PORT` (127.0.0.1:8080), and keeps its data in the folder `DATA` (data/).
Once it's deployed, set `HOSTS` to the names that it answers to.

This promotes a page and the form that it needs, makes an emergency edit, and promotes again:

```sh
get() { python3 -c "import json, sys; print(json.load(sys.stdin)['$1'])"; }
api() { curl -s -X "$1" "127.0.0.1:8080$2" -H "Authorization: Bearer $token" ${3:+--json "$3"}; echo; }
token=$(curl -s 127.0.0.1:8080/login --json '{"name":"admin","password":"a long password"}' | get token)

form=$(api POST /staging/records '{"kind":"form","fields":{"to":"sales"}}' | get id)
page=$(api POST /staging/records '{"kind":"page","fields":{"title":"Hi","phone":"111","form":{"link":"'$form'"}}}' | get id)
plan=$(api POST /plans '{"records":["'$page'"]}' | get id)
api POST /plans/$plan/apply

live=$(api GET /staging/records/$page | get live_id)
api PATCH /production/records/$live '{"fields":{"phone":"999","title":"Hello"}}'
api PATCH /staging/records/$page '{"fields":{"title":"Welcome"}}'
plan=$(api POST /plans '{"records":["'$page'"]}' | get id)
api GET /plans/$plan                 # The title is in conflict.
api POST /plans/$plan/resolve '{"resolutions":[{"record":"'$live'","field":"title","choice":"staging"}]}'
api POST /plans/$plan/apply
api GET /production/records/$live    # The title is "Welcome", and the phone is still "999".
api POST /plans/$plan/reverse
api GET /production/records/$live    # The title is "Hello" again.
```

## Shutting an admin out

1. Restart the server with a new `ADMIN_PASSWORD`, and an `ADMIN_NAME` that no member has and that it
   has never been started with. That adds an admin who outranks all the others. Any other name adds
   nobody, and changes nobody's rank or password.
2. Log in as the new admin, and find the one who's leaving in `GET /members`. Look there too for any
   accounts that they added for themselves.
3. Remove them with `DELETE /members/:id`, or demote them with `PATCH /members/:id` and a lower `role`.
   It takes effect from their next request, even if they're logged in.

An admin who was added with `ADMIN_NAME` can do steps 2 and 3 to any other admin, except one who was
added that way later. That needs no restart. But one who was added before release 5
is an ordinary admin.

## Memory and disk

Plans are kept for good, so each one adds to both of these:
- **Memory: about 400 bytes,** whatever its size. That's 40 MB for 100,000 plans.
- **Disk: up to three times the size of the records that it lists,** even the unchanged ones, since
  it holds each as it was in staging, in production and at the last promotion. That's about 10 MB
  for all of a 3 MB site, or 3.5 GB for a year of nights, and about 20 MB for the largest plan. Over
  400 such plans of mostly unchanged pages, the files settled at a third of that.

Leave 1 GB of disk besides, for the store's journal and its reserve of up to 350 MB. Once the disk
is full, writes that add data get 507.

Staging and production are kept in memory, whose limit is `STET_MEMORY`. A request also needs room
for the plan that it's working on, and a refresh for both the old and the new. `256M` is ample for a
3 MB site. Use `512M` or more if your plans come near the limit on size: with 256 MB, such a plan can
run out of memory if it has very many fields, or if it follows others within seconds, while the store
is still writing those out.

A reversal has no limit on size, and its records may have grown since the plan. It needs room for two
more copies of them and their baselines, within three quarters of `STET_MEMORY`. `384M` is enough
for 150 pages of 490,000 bytes. With no room, it gets 507 and changes nothing, so raise the limit and
try again. Other writes wait for it: 0.4 s for those pages, and 10 to 40 s for 5,000 of the largest
records.

A live record also keeps the name of each field that was settled by copying back, even a removed one,
until a plan promotes that field. Plans hold those names too, and they don't count toward any size.

## Releases and upgrades

Your release is the last one here whose commit is in the `git log` of the source that you built.

| Release | Commit | What it added |
|-|-|-|
| 1 | 721506d | Promoting and reversing, with plans kept in memory |
| 2 | d9225e7 | Plans kept on disk |
| 3 | 3d900bd | `GET /differences` and `POST /copy-back` |
| 4 | 3bbc426 | `POST /plans/:id/refresh` |
| 5 (this one) | 27b3fd6 | Removing an admin, and reversals of any size |

Copy the stopped server's `DATA` before you upgrade, in case you have to go back. Release 1 can't
open the upgraded data, and releases 2 and 3 may refuse it. No release before 5 can list or log in an
admin whom this one adds with `ADMIN_NAME`. The first start on release 1's data moves its plans to
disk, so give that start as much memory as release 1 needed.

## The API

An **editor** works in staging, reads production and prepares plans. A **publisher** can also change
production, and an **admin** can also manage members.

| Route | Who | Body, or what it does |
|-|-|-|
| `POST /login` | anyone | `{name, password}`, for a bearer `token` |
| `POST /logout`, `POST /password` | editor | The second takes `{password, new_password}` |
| `GET`, `POST /members` | admin | `{name, password, role}` |
| `PATCH`, `DELETE /members/:id` | admin | `{role}` |
| `GET`, `POST /staging/records` | editor | `{kind, fields}`, where `kind` is `page`, `form` or `menu` |
| `GET`, `PATCH`, `DELETE /staging/records/:id` | editor | `{fields}` sets those fields, and a null removes one |
| `GET /staging/copies/:id` | editor | Finds a staging record by its live id |
| `GET /production/records`, `GET /production/records/:id` | editor | Reads what's live |
| `POST /production/records`, `PATCH`, `DELETE /production/records/:id` | publisher | Emergency edits, with the same bodies as in staging |
| `GET`, `POST /plans` | editor | `{records}`, a list of staging ids |
| `GET`, `DELETE /plans/:id` | editor | Only its maker or a publisher may discard a plan |
| `POST /plans/:id/refresh` | publisher | No body. Prepares a new plan of the same selection |
| `POST /plans/:id/resolve` | publisher | `{resolutions: [{record, field, choice}]}`, where `choice` is `staging` or `production` |
| `POST /plans/:id/apply`, `POST /plans/:id/reverse` | publisher | No body |
| `GET /differences` | editor | Lists what differs. `?side=` is `staging` or `production` |
| `POST /copy-back` | publisher | `{records: [{live_id, live_version, staging_version}], resolutions}`. The last is optional, and is as for a plan |
| `GET /healthz` | anyone | Says whether the server is ready |

- **A field** is text, a whole number, a boolean, a link such as `{"link": ID, "label": "Home"}`
  (the label is optional), or a list of texts and links. Staging ids begin with `stg_`, and live
  ones with `live_`.
- **A plan** lists its open `conflicts`, the ids that have gone `stale`, and its `records`. Each
  record has an `action` (`create`, `update`, `restore`, `unchanged` or `skip`). While a conflict is
  open, a live record's action assumes that production wins it, and a missing record that either
  side would need is shown as `create` or `restore`. Each field that differs has its `baseline` (its
  value when last promoted or settled), `staging` and `production` values. A conflict with no `field`
  means that the record was taken down in production, and choosing `staging` brings it back.
- **Refreshing** a plan that hasn't been applied makes a new one of its selected records as they are
  now, and replies as `POST /plans` does. The old plan stays as it is. Its choices carry over by
  record and field, wherever there's still a conflict. But a choice gives up only what the old plan
  showed. So a field's conflict is open again if its baseline has moved, or the side that lost has
  another value. So is that of a record which was to come back, and has been taken down again.
- **The differences** are the staging `records` that aren't live, or have fields that differ. Each has
  its `staging_id`, `live_id`, `kind`, `status` (`new`, `live` or `taken_down`), `staging_version`,
  `live_version` if it's live, and those `fields`, sorted by name and shown as in a plan.
  `?side=staging` keeps the records that are new, or have a `staging_only` or `conflict` field.
  `?side=production` keeps those that are taken down, or have a field that isn't `staging_only`.
- **Copying back** gives staging the emergency edits to the records that are named, and *settles*
  them: production's value becomes the baseline, so a later change in staging is promoted without a
  conflict. Changes made only in staging stay. A conflict is settled only with a choice, and staging
  keeps its value if that's `staging`. The reply lists the fields `settled` and the `conflicts` left,
  each as `{record, field}`. A plan's limits apply, and so does a staging record's, with 413.
- **Lists** of records, plans and differences take `?limit=` (up to 200) and `?from=`, the last
  reply's `next`. A page of large records may have fewer, so go on until there's no `next`.
- **`?version=N`** on an edit, a deletion of a record, `resolve` or `apply` refuses the write if the
  record or the plan has another version by then. A blank one gets 400.
- **An `Idempotency-Key` header** makes a retry safe. It gets the first reply, or 409 `already_done`
  if that was large or the request had a password.
- **A refusal** is `{error, message}`. These 409s also name the `records` in the way: `stale`,
  `unresolved`, `broken_link`, `linked_to`, `superseded`, `edited_since`, `no_such_record` and
  `no_such_conflict`.

## What's proved, and what isn't

A field's *baseline* is its value when it was last promoted or settled. Below, a side has *changed* a
field if its value differs from the baseline, and such a change in production is an *emergency edit*.
The proofs compare values, so they can't see an edit that was made and then changed back.

**Proved,** for every input of the functions that decide these things:
- **Merging.** A field that staging hasn't changed keeps its production value, and one that only
  staging has changed gets staging's. A field is in conflict exactly when both changed it, to
  different values. A plan overwrites an emergency edit only if staging changed the field too, and
  staging was chosen. Making a choice changes that one choice alone.
- **Translating.** In either direction, each link leads to the same record in the other environment,
  with its label and its place in a list. All other content is the same.
- **Gathering.** A plan has each selected record, each staging record that those need and that isn't
  live, and so on, in circles too. It has no others. It holds each as it is in both environments,
  with nothing chosen. This relies on the store's index, which keeps two staging records from sharing
  a live id. A plan's limits are only tested.
- **Refreshing.** Apart from its choices, the new plan is just what preparing the same selection
  would give. Saving it changes nothing in staging, in production or in an earlier plan.
  - Its only choices are the old plan's whose conflicts are still there. A field's choice is
    kept just if its baseline and the losing side's value are what the old plan showed. So no other
    change, on either side, is given up without a new choice.
  - A choice to keep a record down is kept. One to bring it back is kept just if it hasn't been taken
    down again.
  - Recording when a record was taken down is only tested. NOTES.md has the rule for takedowns before
    release 4.
- **Showing.** Each of a plan's records is shown once, with the action that applying it would take,
  and the true values of each field that would change. Its open conflicts are just those without a
  choice, in the records that could go live. Which ids it lists as `stale` is only tested.
- **Applying.** A waiting plan is refused exactly when one of its records has another version than
  when it was prepared, a conflict is open, or a link would break. Otherwise each record that's still
  needed, isn't kept down and has something to promote gets its merged fields, and staging's values
  become its baseline. Every other record is left alone.
- **Reversing.** No emergency edit is lost, even one that has the plan's own value. Each keeps its
  value and is still known as one, and a record's creation isn't undone if it has one that the plan
  didn't leave there.
  - An applied plan's reversal is refused exactly when a later plan has promoted one of its records
    and hasn't been reversed, a link would break, or a live record has an edit in the way. A value
    other than the plan's is in the way if its record would be removed, or if it's a third value for a
    field that the plan changed. A later emergency edit with the plan's value is in the way if the
    reversal would change that field, or undo the record's creation.
  - Otherwise each field that has the plan's value goes back, unless that would change an emergency
    edit, and so does its baseline if the plan moved that. The other fields stay as they are. A
    settled value that stays is still settled.
  - A record that's down stays down, and records that the plan didn't write are left alone.
  - That a reversal of any size is saved, or gets 507 if there's no room, is only tested.
- **Copying back.** It goes ahead only if each named record is live, at both of the given versions.
  Visitors see no change, and every other record is left alone.
  - Staging gets production's value for each field that only production changed, or whose conflict
    production won, and keeps all its others. So a change in staging is lost only if production was
    chosen for it. A value that lost a conflict in an applied plan no longer counts as a change, so
    it's replaced without asking.
  - Each emergency edit is settled, unless it's a conflict with no choice, and no other baseline
    moves. The live version rises by one just if a field is settled, and staging's just if a field
    changes there.
  - That it isn't refused without cause is only tested, as are its limits, and that a field's last
    choice is the one used.
- **Differing.** A field is found to differ exactly when its baseline, staging and production values
  aren't all equal. The rest of `GET /differences` is only tested, including its order and which
  records it lists.

These proofs stop at the routes. That a route calls them with the right plan, saves the plan and the
choices that it's given, and sends the right reply is only tested. So are a refusal's code and the
records that it names. A proof says nothing about a call that panics, which saves nothing.

**Proved for every route,** and also checked at every change:
- Links in live records lead to live records, and those in staging to staging records.
- Every change to a record raises its version. A staging record keeps its live id, and isn't deleted
  while it's live.
- A plan is applied and reversed at most once. Its choices and its copies of records don't change
  once it's applied, and they go with it if it's discarded.

**Ruled out by types:** a link in production can only hold a live id.

**Checked at every change, but not proved.** A change that breaks one of these saves nothing:
- Only a publisher changes production, or resolves, applies or reverses a plan.
- A plan's copy of a record never changes. Only the choices for it do.
- A record goes live, or gets another baseline, only as it's made in production, as a plan that
  compared it as it is now is applied, or as its latest plan is reversed. Apart from those, a
  baseline moves only by being settled at the live value, with no change that visitors see.

Text, labels and names are checked for pasted staging ids as they come in. Finding those is only
tested, against a plain scan. An id counts only as it's issued: one in capitals, or escaped as in
`stg%5F…`, is accepted and goes live as it is.

**Only tested:** all the rest, including editing records, sizes, paging, and that a plan or a
copy-back is carried out whole or not at all.
- src/histories.tests compares the server with a plain model over random histories, with every kind
  of value, deletions, records made in production, refreshed plans and a separate choice for each
  conflict. It compares both environments, the differences, what a plan shows, a copy-back's reply,
  and each refusal's code and records.
- src/main.tests races publishers against each other, crashes the server and fails its disk while it
  copies back or prepares, refreshes, discards, applies and reverses a plan, and tries each route as
  each role.
- src/upgrade.tests starts on data from release 1, with crashes and disk
  faults, and compares each plan with that release's reply. It also goes on working with them, and
  with a correction that release 4 saved.
- src/accounts.tests takes random teams through restarts, changes of role and removals, and then has a
  new admin shut them all out. test/release_4_admins.py does that to release 4's admins.
- test/large_reversals.py reverses plans whose records have grown, and under too little memory.
  slow/largest_reversals.py does it for 5,000 of the largest records, and isn't run with the others.
- test/past_plans.py gives the built server more plans, in each state, than its memory could hold.
- test/largest.py runs the largest plans through the built server. Each request took about a second
  at most when it was last measured. It also checks that a link's cost doesn't grow with its
  target's size.
- test/largest_copy_back.py lists and copies back the most that the limits allow. An emergency edit
  waited 1.6 s at most when it was last measured, and didn't wait for a listing.

The store and sign-in come from Stet's server library, and are trusted, by the proofs too.
