# Staging to Production Content

This HTTP service publishes a site's pages, forms and menus. Editors work on those records in a
staging copy of the site, and a publisher promotes the chosen ones to production. A promotion brings
along the missing records that they link to, and keeps the fixes that were made on the live site.

A promotion begins as a **plan**, which compares each field in both places with its **baseline**,
the value that staging had when it was last promoted. A live value that differs from its baseline is
an **emergency edit**. If both sides have changed a field to different values, that's a
**conflict**, and a publisher has to choose a side. The publisher then applies the plan, and can
later reverse it.

A publisher can also copy emergency edits back to staging. That **settles** them, which means that
the live value becomes the baseline, so staging can change the field again without a conflict.

## Promoting a page

Build the server, and start it with its first admin:

    stet build
    ADMIN_NAME=admin ADMIN_PASSWORD='a long password' tmp/main

Then run this in another shell, with curl and Python installed. It promotes a page and the form that
the page needs, makes an emergency edit, promotes the page again, and reverses that.

```sh
get() { python3 -c "import json, sys; print(json.load(sys.stdin)['$1'])"; }
api() { curl -s -X "$1" "127.0.0.1:8080$2" -H "Authorization: Bearer $token" ${3:+--json "$3"}; echo; }
token=$(curl -s 127.0.0.1:8080/login --json '{"name":"admin","password":"a long password"}' | get token)

form=$(api POST /staging/records '{"kind":"form","fields":{"to":"sales"}}' | get id)
page=$(api POST /staging/records '{"kind":"page","fields":{"title":"Hi","phone":"111","form":{"link":"'$form'"}}}' | get id)
plan=$(api POST /plans '{"records":["'$page'"]}' | get id)
api POST /plans/$plan/apply

live=$(api GET /staging/records/$page | get live_id)
api PATCH /production/records/$live '{"fields":{"phone":"999","title":"Hello"}}'
api PATCH /staging/records/$page '{"fields":{"title":"Welcome"}}'
plan=$(api POST /plans '{"records":["'$page'"]}' | get id)
api GET /plans/$plan                 # The title is in conflict.
api POST /plans/$plan/resolve '{"resolutions":[{"record":"'$live'","field":"title","choice":"staging"}]}'
api POST /plans/$plan/apply
api GET /production/records/$live    # The title is "Welcome", and the phone is still "999".
api POST /plans/$plan/reverse
api GET /production/records/$live    # The title is "Hello" again.
```

## Limits to know about

- **Removing a page can't be promoted.** A publisher has to take it down in production.
- **A list is compared whole.** If production drops one menu entry and staging adds another, either
  choice loses one of those changes.
- **Any member can delete the staging copy of a record that's down,** and then the record can never
  come back.
- **A misspelt `?version=` is ignored,** like any query parameter that a route doesn't take. A
  refresh, a discard and a reversal don't check a version at all.
- **An id that's pasted into text is caught only if it's a staging id, just as it was issued.** One
  in capitals or escaped, or a draft's live id, goes live as it is and brings no record along.
- **Emergency edits wait while a plan is being reversed,** as do other writes. That took 0.4 seconds
  for 150 of the largest records, and 10 to 40 seconds for 5,000.

## The API

An **editor** works in staging, reads production and prepares plans. A **publisher** can also change
production, and an **admin** can also manage members. NOTES.md has the finer rules, and the limits
on size.

| Route | Who | Body, or what it does |
|-|-|-|
| `POST /login` | anyone | `{name, password}`, for a bearer `token` |
| `POST /logout`, `POST /password` | editor | The second takes `{password, new_password}` |
| `GET`, `POST /members` | admin | `{name, password, role}` |
| `PATCH`, `DELETE /members/:id` | admin | `{role}` |
| `GET`, `POST /staging/records` | editor | `{kind, fields}`, where `kind` is `page`, `form` or `menu` |
| `GET`, `PATCH`, `DELETE /staging/records/:id` | editor | `{fields}` sets those fields, and a null removes one |
| `GET /staging/copies/:id` | editor | Finds a staging record by its live id |
| `GET /production/records`, `GET /production/records/:id` | editor | Reads what's live |
| `POST /production/records`, `PATCH`, `DELETE /production/records/:id` | publisher | Emergency edits, with the same bodies as in staging |
| `GET`, `POST /plans` | editor | `{records}`, a list of staging ids |
| `GET`, `DELETE /plans/:id` | editor | Only its maker or a publisher may discard a plan |
| `POST /plans/:id/refresh` | publisher | No body. Prepares a new plan of the same selection |
| `POST /plans/:id/resolve` | publisher | `{resolutions: [{record, field, choice}]}`, where `choice` is `staging` or `production` |
| `POST /plans/:id/apply`, `POST /plans/:id/reverse` | publisher | No body |
| `GET /differences` | editor | Lists what differs. `?side=` is `staging` or `production` |
| `POST /copy-back` | publisher | `{records: [{live_id, live_version, staging_version}], resolutions}`. The last is optional, and is as for a plan |
| `GET /healthz` | anyone | Says whether the server is ready |

- **A field** is text, a whole number, a boolean, a link such as `{"link": ID, "label": "Home"}`
  (the label is optional), or a list of texts and links. Staging ids begin with `stg_`, and live
  ones with `live_`.
- **A plan** lists its open `conflicts`, the ids that have gone `stale`, and its `records`. Each
  record has an `action` (`create`, `update`, `restore`, `unchanged` or `skip`), and each field that
  differs has its `baseline`, `staging` and `production` values. A conflict with no `field` means
  that the record was taken down, and choosing `staging` brings it back.
- **Refreshing** makes a new plan of the same selection, for when a waiting one has gone stale. A
  choice carries over if its conflict is still there, and it would give up nothing new.
- **The differences** list the staging `records` that aren't live or have `fields` that differ. Each
  has its `staging_id`, `live_id`, `kind`, `status` (`new`, `live` or `taken_down`),
  `staging_version`, and `live_version` if it's live.
- **A copy-back** settles a conflict only if it's given a choice. Its reply lists the fields
  `settled` and the `conflicts` left, each as `{record, field}`.
- **Lists** of records, plans and differences take `?limit=` (up to 200) and `?from=`, the last
  reply's `next`. A page may be short, so go on until there's no `next`.
- **`?version=N`** on an edit, a deletion of a record, `resolve` or `apply` refuses the write if the
  record or the plan has another version by then.
- **An `Idempotency-Key` header** makes a retry safe. It gets the first reply, or 409 `already_done`
  if that was large or the request had a password.
- **A refusal** is `{error, message}`. These 409s also name the `records` in the way: `stale`,
  `unresolved`, `broken_link`, `linked_to`, `superseded`, `edited_since`, `no_such_record` and
  `no_such_conflict`.

## What's proved, and what's only tested

**These are proved** for every input of the functions that decide them. The proofs compare values,
so they can't see an edit that was made and then changed back.
- A field that staging hasn't changed keeps its live value, and one that only staging has changed
  gets staging's. A plan overwrites an emergency edit only if staging won their conflict.
- A plan holds the selected records and the missing ones that they need, even in circles, and no
  others. Each link leads to the same record in the other environment, and other content is
  unchanged.
- A plan shows what applying it would do to each record, and just the conflicts that need a choice.
- A waiting plan is refused exactly when one of its records has another version, a conflict is open,
  or a link would break. Otherwise each record that it promotes gets its merged fields, and the
  rest are left alone.
- A reversal is refused exactly when a later plan, a later edit or a link is in its way. Otherwise
  it puts back what the plan changed, apart from the fields edited since, and loses no emergency
  edit. A record that's down stays down.
- A refreshed plan is what preparing its selection anew would give, with just the choices that still
  hold. Those give up no change that the old plan didn't show. Saving it changes nothing else.
- A copy-back goes ahead only at the given versions, and visitors see no change. It settles each of
  its records' emergency edits, apart from conflicts with no choice, and loses a change in staging
  only if production was chosen. A value that lost a conflict in an applied plan no longer counts as
  a change, so it's replaced without asking.
- A field is found to differ exactly when its baseline, staging and live values aren't all equal.

**These are proved for every route,** and are also checked at every change:
- Links in live records lead to live records, and those in staging to staging records. The types
  also keep a staging id out of any live link.
- Every change to a record raises its version. A staging record keeps its live id, and isn't deleted
  while it's live.
- A plan is applied and reversed at most once, and what it holds is fixed once it's applied.

**These are checked at every change, but not proved.** A change that breaks one saves nothing.
- Only a publisher changes production, or resolves, applies or reverses a plan.
- A plan's copy of a record never changes.
- A record goes live, or gets another baseline, only as it's made in production, as a plan that
  compared it as it is now is applied, or as its latest plan is reversed. Settling is the only other
  way to move a baseline.

**Everything else is only tested,** including:
- that a route calls the proved functions with the right plan and choices, and sends the right reply
- that a change is saved whole or not at all, and that a reversal of any size is saved or gets 507
- that a copy-back isn't refused without cause, and which records the differences list
- recording when a record was taken down, which a refresh relies on
- editing records, finding pasted ids, members, sizes, paging and upgrades.

The tests compare the server with a plain model over random histories, race its callers, crash it
and fail its disk. The store, with its index of unique live ids, and sign-in come from Stet's
library and are trusted. A proof says nothing about a call that panics, which saves nothing.

`stet prove` checks the proofs. `stet test --scripts` runs the tests, and gives the built server the
largest plans and copy-backs. slow/largest_reversals.py has to be run by hand.

## Running it for a site

The server listens on `HOST` and `PORT` (127.0.0.1:8080), and keeps its data in the folder `DATA`
(data/). Once it's deployed, set `HOSTS` to the names that it answers to.

### Shutting an admin out

1. Restart the server with a new `ADMIN_PASSWORD`, and an `ADMIN_NAME` that no member has and that
   it has never been started with. That adds an admin who outranks all the others. Any other name
   adds nobody, and changes nobody's rank or password.
2. Log in as the new admin, and find the one who's leaving in `GET /members`, along with any
   accounts that they added for themselves.
3. Remove them with `DELETE /members/:id`, or demote them with `PATCH /members/:id`. It takes effect
   from their next request.

An admin whom `ADMIN_NAME` added in release 5 can skip step 1, unless the other was added that way
later.

### Memory and disk

Staging and production are kept in memory, whose limit is `STET_MEMORY`. `256M` is ample for a 3 MB
site, but use `512M` or more if your plans come near the limit on size.

A reversal needs room for two more copies of its records and their baselines, within three quarters
of that limit. `384M` is enough for 150 of the largest pages. With no room, it gets 507 and changes
nothing, so raise the limit and try again.

Plans are kept for good. Each takes about 400 bytes of memory, and on disk up to three times the
size of the records that it lists, even the unchanged ones. So promoting all of a 3 MB site every
night takes up to 3.5 GB a year. Leave 1 GB besides, for the store's journal and its reserve. Once
the disk is full, writes that add data get 507.

### Releases and upgrades

Your release is the last one here whose commit is in the `git log` of the source that you built.

| Release | Commit | What it added |
|-|-|-|
| 1 | 721506d | Promoting and reversing, with plans kept in memory |
| 2 | d9225e7 | Plans kept on disk |
| 3 | 3d900bd | `GET /differences` and `POST /copy-back` |
| 4 | 3bbc426 | `POST /plans/:id/refresh` |
| 5 (this one) | 27b3fd6 | Removing an admin, and reversals of any size |

Copy the stopped server's `DATA` before you upgrade, in case you have to go back. Release 1 can't
open the upgraded data, and releases 2 and 3 may refuse it. No release before 5 can list or log in
an admin whom this one adds with `ADMIN_NAME`. The first start on release 1's data moves its plans
to disk, so give that start as much memory as release 1 needed.
