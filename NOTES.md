# Notes

## Rules that must always hold

1. A field that was changed only in production keeps its production value, through any number of
   promotions. One that was changed in both places is overwritten only if a publisher chose that.
2. No live record points at a staging identifier, or at a record that isn't live, even when records
   refer to each other in a circle.
3. A plan is refused if anything that it touches has changed since it was prepared.
4. Nothing goes live but the records that were selected, and the missing ones that those need.
5. Reversing a plan puts back what it changed, and loses no edit that was made since. An unsettled
   emergency edit counts whatever its value, even the plan's own.
6. Only a publisher changes production.
7. A plan is applied whole or not at all, and at most once, even if the server crashes or its disk
   fails.
8. While the disk has room, the size of past plans never stops a promotion, a reversal or an
   emergency edit.
9. An old plan reads and reverses just as it would have in the release that saved it, also after a
   restart, except where that would break rule 5 or refuse it for its size.
10. Copying back never changes what visitors see.
11. Copying back loses no unpromoted change in staging, unless a publisher chose `production` for
    that field, at those versions.
12. An emergency edit is protected by rules 1 and 5 until a publisher settles it, which makes
    production's value the field's baseline. Rule 5 protects it afterward too.
13. A copy-back is carried out whole or not at all, even if the server crashes or its disk fails.
14. Refreshing a plan changes nothing in staging, in production or in the old plan.
15. A refreshed plan lists just the records that preparing the same selection anew would.
16. A field's choice that's carried over gives up only the value that the old plan showed, against
    the same baseline.
17. Whoever runs the server can shut out any member.

## Other rules

**Records**
- A server has one site, with one staging and one production.
- A record's kind never changes, and any kind may have any fields. A list is compared as a whole.
- A link has to lead to a record in its own environment, so a circle is closed by a later edit. A
  record that another links to can't be deleted or taken down.
- Text, a label or a field's name that has a staging id in it is refused, in both environments,
  since only links are translated. An id counts only as it's issued, and not in capitals or escaped.
  A draft's live id in a text goes live as it is, and doesn't bring the draft along.
- A staging record's live id is reserved when it's made, and never changes.
- A record that's made in production gets a copy in staging at once. Later emergency edits reach
  staging only when a publisher copies them back.
- A staging record can't be deleted while it's live. Any member may delete one that's down, and then
  no plan can bring it or its emergency edits back.
- Deletions aren't promoted. Removing a field is, but only a publisher removes a live record, in
  production.
- Taking a record down is an emergency edit, so each plan that would bring it back has a conflict.
  It comes back only through a plan, with the same id and with the emergency edits to its fields.
- If such an edit links to a record that has since gone from both environments, the plan is refused
  as `broken_link`. Change that field in staging, and choose staging's value.
- An edit that changes nothing leaves the version alone, and spoils no plan.

**Plans**
- A plan is kept for good, unless it's discarded before it's applied.
- A plan touches every record that it lists, in staging and in production. A record that's already
  live, and that the plan only links to, may be edited meanwhile, but has to be live still.
- The largest plan holds up an emergency edit for a few seconds at most, unless it's being reversed
  and its records have since grown to hundreds of megabytes.
- A reversal has no limit on size or time. If memory or the disk has no room for it, it gets 507 and
  changes nothing.
- A linked record that's already live isn't promoted unless it's selected, even if staging's differs.
- A record that was gathered only for a link which loses its conflict is skipped.
- After a conflict is resolved for production, the field counts as changed only in production, until
  staging changes it again or it's settled.
- A record that was changed and changed back still makes a plan stale, and so does one that's skipped.
- Choices can be changed until the plan is applied. A plan that would leave a link broken, as by
  keeping a needed record down, is refused when it's applied.
- Plans that changed the same record are reversed from the latest back.
- A reversal leaves staging alone, so the changes that it took back show up in the next plan. A
  reversed plan can't be applied again.
- A reversal keeps later edits to other fields. If it would overwrite or remove an edit, all of it
  is refused.
- An unsettled emergency edit that was made since the plan, and has the plan's value, stops a
  reversal that would change that field or undo the record's creation. It doesn't stop one that only
  takes a restored record down again, and stays in the record. A field that has the plan's value and
  equals its baseline has no such edit, even if it was changed and changed back.
- A field that was put back to its old value by hand doesn't stop a reversal, and outlasts it. It's
  still an emergency edit until it's settled, so later plans keep it, and ask if staging changes the
  field again.
- A reversal leaves a record that has been taken down as down, with any edits made since the plan.
- A reversal is refused if it would break a link: as `linked_to` if it would remove the link's
  target, and as `broken_link` if the target is already down.

**Refreshing a plan**
- A choice can carry over if its record and field still have a conflict, even if the record is
  skipped. The others are dropped, and no later refresh of the new plan brings them back.
- A field's choice carries over only if the baseline and the losing side's value are what the old plan
  showed, even if they were changed and changed back. The chosen side's value may differ. So a choice
  that an applied plan has used holds again once that's reversed.
- A plan keeps the choices that it was saved with, even if release 4 carried them over.
- A choice to keep a record down always carries over.
- A choice to bring a record back carries over unless the record has been taken down again. A
  reversal isn't a takedown. If release 1, 2 or 3 took the record down, any two changes to
  it in production since the old plan count as one, since that release didn't save when it happened.
- A refresh is refused with 404, and then as `already_applied`, `no_such_record` and `too_large`.

**Differences and copying back**
- The differences list each staging record that isn't live, or has a field whose baseline, staging
  and production values aren't all equal. Unlike a plan, they show a field that both sides removed.
- A record that's down is compared by the fields that it would come back with. One whose creation
  was reversed is `new` again.
- Copying back settles each field that production changed, except a conflict with no choice. Staging
  gets production's value unless `staging` was chosen. Of two choices for a field, the later counts.
- Only the live records that are named change, and not those that they link to. The live version
  rises by one if a field is settled, and the staging version if a field changes there.
- A copy-back is refused with 400 for no record or one twice, and then as `no_such_record`, `stale`,
  `too_large` for a plan's limits, `no_such_conflict`, and `too_large` for a staging record's size.
- Copying back supersedes no plan. A settled value that a reversal doesn't change stays settled, even
  in a record that's down.
- Only copying back settles a field. If a plan found the same change on both sides, reversing it
  makes production's an emergency edit again.

**Members and limits**
- Only an admin adds members. Removing a member keeps their records and plans. Members are trusted
  staff, so they have no quotas.
- An admin who was added with `ADMIN_NAME` may remove or demote any other admin, except one added that
  way later. Any other attempt on an admin gets 403 `outranked`, even giving them the role `admin`.
- One who's demoted and made an admin again is an ordinary admin. So is one that `ADMIN_NAME` added
  before release 5.
- A query parameter that a route doesn't take is ignored, even a misspelt `?version=`.
- A record's size is the bytes of its names, texts and labels, plus 100 for each field and each item
  of a list. An edit can't take it over 500,000. A field's name has up to 100 bytes, and a request's
  body up to 1 MiB.
- A plan has at most 5,000 records. Their sizes in staging, in production and at the last promotion
  may add up to 20,000,000. The same goes for the records that a copy-back names, as they are before
  it.
