# Notes

## Open questions about the spec

- **What does a plan "touch"?** Taken as every record that it lists, in staging and in production.
  A record that's already live, and that the plan only links to, may be edited meanwhile, but has to
  be live still.
- **What if production was edited after a plan was applied, and the plan is then reversed?** Edits
  to other fields stay. If the reversal would overwrite or remove an edit, all of it is refused.
- **Is taking a live record down an emergency edit?** Taken as yes, so a plan that would bring it
  back has a conflict.
- **Are deletions promoted?** Taken as no. Removing a field is promoted, but only a publisher
  removes a live record, in production.
- **How many sites and environments?** One site for each server, with one staging and one production.

## Rules that must always hold

1. A field that was changed only in production keeps its production value, through any number of
   promotions. One that was changed in both places is overwritten only if a publisher chose that.
2. No live record points at a staging identifier, or at a record that isn't live, even when records
   refer to each other in a circle.
3. A plan is refused if anything that it touches has changed since it was prepared.
4. Nothing goes live but the records that were selected, and the missing ones that those need.
5. Reversing a plan puts back what it changed, and loses no edit that was made since.
6. Only a publisher changes production.
7. A plan is applied whole or not at all, and at most once, even if the server crashes.
