# Reviews

Both bugs below have been fixed, and the owner has settled every question. NOTES.md has the rules as
they are today.

## 2027-01-07, at b544cef

Tried on the built server: odd values, names and queries; each publisher's route as an editor and a
stranger; repeated and racing refreshes and applies; kills during an apply, and a journal cut short;
and about 600 random histories, watched for lost edits and broken links. The largest inputs were a
circle of 5,000 records, plans at the size limit, 62,400 conflicts and 30,000 links to one record.
Each of those requests took under a second. I didn't try an earlier release's data or a full disk.

### Bug: reversing a page's creation loses an emergency edit that has the page's first value

1. Make a page with the `price` 100 in staging, and promote it (plan A).
2. Set the price to 1 in staging by mistake, and promote that (plan B).
3. Correct the live price to 100.
4. Reverse B. `GET /differences` rightly shows the 100 as `production_only`, with the baseline 1.
5. Reverse A.
6. Prepare a plan of the page, and apply it.

**Right answer:** step 5 gets 409 `edited_since`, or else the correction survives, so that step 6
doesn't put 1 live unasked. The edit came after A, and nobody settled it. NOTES.md protects such an
edit in rules 5 and 12, refuses a reversal that "would overwrite or remove an edit", and says that a
value put back by hand is "still an emergency edit until it's settled, so later plans keep it".

**What it did:** step 5 got 200 and removed the page. Step 6 had no conflict, and put **1** live.

The edit is lost in two more ways:
- Take the page down after step 3. NOTES.md says that it stays down "with any edits made since the
  plan". But after step 5 the 100 is gone, and bringing the page back puts 1 live, with no conflict
  on the price.
- With one plan: promote a new page with the `phone` "111". Set it to "999" in production, copy that
  back, and set it to "111" in production again. Reversing gets 200, and the next plan puts the
  retired "999" live, with no conflict.

### For the owner to decide

I saw each of these. The documents or the ticket allow them, but they could hurt a user.

1. **Should the bug's case also stop the reversal of an update?** Promote the prices 100, 90 and 9.
   Correct the live one to 90, and reverse the last two plans. The price is 100, as the publisher
   may well want. But the correction is forgotten, and the next plan puts 9 live with no conflict.
2. **Should a choice carry over again once it has been used?** Choose `staging` over the live "Hello",
   refresh, and apply the new plan. Put "Hello" back in production, and reword staging. A new plan
   has a conflict, but refreshing the first plan has none, and overwrites the second emergency edit.
   Likewise, it brings back a page that was restored and then pulled by a reversal.
3. **Should a choice of `production` cover wording that came after it?** Choose `production`, let an
   editor rewrite the field, and then refresh and apply, as the ticket asks. The rewrite never goes
   live, and no longer counts as an unpromoted change. So the next copy-back erases it from staging
   without asking, though nobody chose against that wording (compare rule 11).
4. **Should an id in text be caught in more forms?** A staging id in capitals, or as `stg%5F…`, goes
   live as it is. A draft's reserved live id in a URL goes live too, and the draft isn't gathered.
5. **Is rule 8 meant to hold under 256 MB?** Of 25 back-to-back plans of a 6.5 MB site, 4 got 507, as
   README.md warns. Emergency edits went on working.

## 2027-01-07, at 96845fe

This looked where the review above didn't, and its bug and questions still stand. Tried on the built
server:
- **Upgrades** from four earlier releases, directly and through each one between. In 48 random
  histories, records and plans read as before, and applying and reversing the plans gave the old
  release's results. Data that had filled an old release's memory also opened under the same limit.
- **The disk:** a table file cut short, damaged or missing, a missing journal, linked folders, a
  second server on the same data, and writes with no room. Damage always gave an error, and never a
  wrong answer. A limit on file size stood in for a full disk, so the store's reserve wasn't tried.
- **Members and retries:** odd names, demotion, removal, a name used again, a new password, and
  idempotency keys across routes, members and a restart.
- **Size and races:** a copy-back of 5,000 conflicts, 300 MB of differences, 16 readers of the
  largest plans and 80 plans in a row under 512 MB, and edits racing copy-backs, plans and reversals.

### Bug: a plan can't be reversed once its records have grown large

It takes tens of megabytes of emergency edits, so it should be rare, and no data is lost.

1. Make 1,000 pages with the `price` 100 in staging, and promote them.
2. Set each price to 1 by mistake, and promote that (plan B).
3. In production, give each page a `terms` field of 35,000 bytes.
4. Copy those edits back, 500 pages at a time. Both requests get 200.
5. Reverse B.

**Right answer:** 200, with each price 100 again and the terms kept. Every request was within the
limits, and no edit touched the price. NOTES.md says that a reversal "keeps later edits to other
fields", and gives it no limit on size. README.md says that one is refused "exactly when" a later
plan, a link or an edit is in the way.

**What it did:** 413 `too_large`, "a change can write at most 67108864 bytes (max_change_bytes)…".
Every price stayed 1, and a retry after a restart got the same. With no copy-back, it also happens
to 150 pages that each gained 490,000 bytes, and to 5,000 that gained 14,000, though not 13,000.

### For the owner to decide

I saw each of these. The documents allow them, but they could hurt a user.

1. **Should an editor be able to make a takedown permanent?** Promote a page with the form F, edit F
   in production, promote the page with another form, and take F down. An editor can now delete F in
   staging, with no warning. F leaves the differences, and no plan can bring it or its emergency edit
   back. Reversing the second plan gets `broken_link`, naming a record that nobody can restore.
2. **How is an admin who leaves shut out?** Removing or demoting one gets 403 `outranked`, even from
   a new admin that the operator adds with `ADMIN_NAME`. No route resets a password either. So they
   can go on logging in and changing production, for good.
3. **Should an unknown query be refused?** An edit with the misspelt `?verison=9` is saved with no
   check of the version. Discarding or reversing a plan also accepts a wrong `?version=`.
