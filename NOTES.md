# Notes

## Open questions about the spec

- **What does a plan "touch"?** Taken as every record that it lists, in staging and in production.
  A record that's already live, and that the plan only links to, may be edited meanwhile, but has to
  be live still.
- **What if production was edited after a plan was applied, and the plan is then reversed?** Edits
  to other fields stay. If the reversal would overwrite or remove an edit, all of it is refused.
- **Does a value that was put back by hand outlast a reversal?** Say a plan changes a price from 100
  to 1, a publisher sets it to 100 again, and the plan is then reversed. Taken as yes: it's still an
  emergency edit, so later plans keep 100, and ask if staging changes the price again. The other
  reading is that it was just the reversal done early, and the next plan publishes 1 without asking.
- **Is taking a live record down an emergency edit?** Taken as yes, so a plan that would bring it
  back has a conflict.
- **Are deletions promoted?** Taken as no. Removing a field is promoted, but only a publisher
  removes a live record, in production.
- **How long are plans kept?** Taken as for good, unless one is discarded before it's applied. Each
  holds a copy of its records in memory, even the unchanged ones, and editors have no quota. Once
  memory is full, writes that add data get 507, and so may a reversal. Expiring old plans would
  prevent that, but they could then not be reversed.
- **Does a staging id that's spelled another way count as one?** Taken as no. Text that has one in
  capitals, or escaped as in `stg%5F…`, is accepted and goes live as it is.
- **How many sites and environments?** One site for each server, with one staging and one production.

## Rules that must always hold

1. A field that was changed only in production keeps its production value, through any number of
   promotions. One that was changed in both places is overwritten only if a publisher chose that.
2. No live record points at a staging identifier, or at a record that isn't live, even when records
   refer to each other in a circle.
3. A plan is refused if anything that it touches has changed since it was prepared.
4. Nothing goes live but the records that were selected, and the missing ones that those need.
5. Reversing a plan puts back what it changed, and loses no edit that was made since.
6. Only a publisher changes production.
7. A plan is applied whole or not at all, and at most once, even if the server crashes.

## Other rules

**Records**
- A record's kind never changes, and any kind may have any fields. A list is compared as a whole.
- A link has to lead to a record in its own environment, so a circle is closed by a later edit. A
  record that another links to can't be deleted or taken down.
- Text, a label or a field's name that has a staging id in it is refused, in both environments,
  since only links are translated.
- A staging record's live id is reserved when it's made, and never changes.
- A record that's made in production gets a copy in staging at once. Later emergency edits aren't
  copied to staging.
- A staging record can't be deleted while it's live.
- A record that was taken down comes back only through a plan, with the same id and with its
  emergency edits. Each plan that needs it asks again.
- If such an edit links to a record that has since gone from both environments, the plan is refused
  as `broken_link`. Change that field in staging, and choose staging's value.
- An edit that changes nothing leaves the version alone, and spoils no plan.

**Plans**
- A linked record that's already live isn't promoted unless it's selected, even if staging's differs.
- A record that was gathered only for a link which loses its conflict is skipped.
- After a conflict is resolved for production, the field counts as changed only in production, until
  staging changes it again.
- A record that was changed and changed back still makes a plan stale, and so does one that's skipped.
- Choices can be changed until the plan is applied. A plan that would leave a link broken, as by
  keeping a needed record down, is refused when it's applied.
- Plans that changed the same record are reversed from the latest back.
- A reversal leaves staging alone, so the changes that it took back show up in the next plan. A
  reversed plan can't be applied again.
- A field that was put back to its old value by hand doesn't stop a reversal.
- A reversal leaves a record that has been taken down as down, with any edits made since the plan.
- A reversal is refused if it would break a link: as `linked_to` if it would remove the link's
  target, and as `broken_link` if the target is already down.

**Members and limits**
- Only an admin adds members, and an admin can't change or remove another admin. Removing a member
  keeps their records and plans. Members are trusted staff, so they have no quotas.
- A record's size is the bytes of its names, texts and labels, plus 100 for each field and each item
  of a list. An edit can't take it over 500,000. A field's name has up to 100 bytes, and a request's
  body up to 1 MiB.
- A plan has at most 5,000 records. Their sizes in staging, in production and at the last promotion
  may add up to 20,000,000.
