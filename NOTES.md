# Notes

README.md explains the terms, and lists the releases.

## Rules that must always hold

1. An emergency edit keeps its value through any number of promotions, until a publisher settles it
   or chooses `staging` in a conflict over it.
2. No live record points at a staging identifier, or at a record that isn't live, even when records
   refer to each other in a circle.
3. A plan is refused if any record that it lists has changed since it was prepared, in staging or in
   production, even one that's skipped or was changed back.
4. Nothing goes live but the records that were selected, and the missing ones that those need.
5. A reversal puts back what its plan changed, and loses no edit that was made since, settled or
   not. If it would overwrite or remove one, all of it is refused. An unsettled edit counts whatever
   its value, so one with the plan's own value stops a reversal that would change that field or undo
   the record's creation. Any other edit stays, as an emergency edit if it was one and settled if it
   was settled. That includes a value that was put back by hand, and each edit to a record that's
   down.
6. Only a publisher changes production.
7. A plan is applied at most once. Applying it, reversing it and copying back are each done whole or
   not at all, even if the server crashes or its disk fails.
8. While the disk has room, the size of past plans never stops a promotion, a reversal or an
   emergency edit.
9. A plan reads and reverses just as it would have in the release that saved it, with the same
   choices, except where that would break rule 5 or refuse it for its size.
10. Copying back never changes what visitors see. It loses no unpromoted change in staging, unless a
    publisher chose `production` for that field, at those versions.
11. Refreshing a plan changes nothing in staging, in production or in the old plan. The new plan
    lists just the records that preparing the same selection anew would.
12. A field's choice carries over to a refreshed plan only if the baseline and the losing side's
    value are what the old plan showed. It doesn't matter if they were changed and changed back, as
    by a plan that was reversed, or if the chosen side's value differs.
13. Whoever runs the server can shut out any member.

## Other rules

**Records**
- A server has one site. A record's kind never changes, and any kind may have any fields.
- A link has to lead to a record in its own environment, so a circle is closed by a later edit. A
  record that another links to can't be deleted or taken down.
- A staging id is refused in a text, a label or a field's name, in both environments.
- A staging record's live id is reserved when it's made. A record that's made in production gets a
  copy in staging at once, but its later edits reach staging only by being copied back.
- Removing a field is a change like any other. An edit that changes nothing leaves the version
  alone.
- Taking a record down is an emergency edit, so each plan that would bring it back has a conflict.
  The record comes back only through a plan, with the same id and with the emergency edits to its
  fields.
- If such an edit links to a record that has since gone from both environments, the plan is refused
  as `broken_link`. Change that field in staging, and choose staging's value.

**Plans**
- A plan can be discarded, and its choices changed, until it's applied.
- A linked record that's already live isn't promoted unless it's selected. It may be edited while
  the plan waits, but has to be live still.
- A record that was gathered only for a link which loses its conflict is skipped.
- While a conflict is open, a live record's `action` assumes that production wins it, and a missing
  record that either side would need is shown as `create` or `restore`.
- After a conflict is resolved for production, the field counts as changed only in production, until
  staging changes it again or it's settled.

**Reversing**
- Plans that changed the same record are reversed from the latest back. Copying back supersedes
  none.
- A reversal leaves staging alone, so the changes that it took back show up in the next plan.
- Reversing a plan that brought a record back takes it down again. That doesn't undo its creation.
- A field that has the plan's value and equals its baseline counts as unedited, even if it was
  changed and changed back.
- If a plan found the same change on both sides, reversing it makes production's an emergency edit
  again, since only copying back settles a field.
- A reversal that would break a link is refused as `linked_to` if it would remove the link's target,
  and as `broken_link` if the target is already down.

**Refreshing**
- A choice can carry over even if its record is skipped. One that's dropped doesn't come back in a
  later refresh of the new plan.
- A choice to keep a record down carries over while it's down. One to bring it back doesn't if it
  has been taken down again, and a reversal isn't a takedown. Releases 1 to 3 didn't save when they
  took a record down, so any two changes to such a record in production since the old plan count as
  one.
- A refresh is refused with 404, and then as `already_applied`, `no_such_record` and `too_large`.

**Differences and copying back**
- The differences sort fields by name, and unlike a plan they show one that both sides removed.
- `?side=staging` keeps the records that are new, or have a `staging_only` or `conflict` field.
  `?side=production` keeps those that are taken down, or have a field that isn't `staging_only`.
- A record that's down is compared by the fields that it would come back with. One whose creation
  was reversed is `new` again.
- Staging gets production's value for each field that's settled, unless `staging` was chosen. Of two
  choices for a field, the later counts.
- A copy-back changes only the live records that are named, and not those that they link to. The
  live version rises by one if a field is settled, and the staging version if a field changes there.
- A copy-back is refused with 400 for no record or one twice, and then as `no_such_record`, `stale`,
  `too_large` for a plan's limits, `no_such_conflict`, and `too_large` for a staging record's size.

**Members and limits**
- Removing a member keeps their records and plans. Members are trusted staff, so they have no
  quotas.
- Only an admin whom `ADMIN_NAME` added may remove or demote another, and not one added that way
  later. Any other attempt on an admin gets 403 `outranked`, even giving them the role `admin`. One
  who's demoted and made an admin again is an ordinary admin, and so is each from releases 1 to 4.
- A blank or repeated `?version=` gets 400.
- A record's size is the bytes of its names, texts and labels, plus 100 for each field and each item
  of a list. An edit can't take it over 500,000. A field's name has up to 100 bytes, and a request's
  body up to 1 MiB.
- A live record keeps the name of each settled field, even a removed one, until a plan promotes that
  field. Plans hold those names too, and they count toward no size.
- A plan has at most 5,000 records. Their sizes in staging, in production and at the last promotion
  may add up to 20,000,000. The same goes for the records that a copy-back names, as they are before
  it. A reversal has no limit on size or time, and gets 507 if memory or the disk has no room.
- The largest plan holds up an emergency edit for a few seconds at most, unless it's being reversed
  and its records have since grown to hundreds of megabytes.
