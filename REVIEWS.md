# Reviews

## 2027-01-07, at b544cef

Tried on the built server: odd values, names and queries; each publisher's route as an editor and a
stranger; repeated and racing refreshes and applies; kills during an apply, and a journal cut short;
and about 600 random histories, watched for lost edits and broken links. The largest inputs were a
circle of 5,000 records, plans at the size limit, 62,400 conflicts and 30,000 links to one record.
Each of those requests took under a second. I didn't try an earlier release's data or a full disk.

### Bug: reversing a page's creation loses an emergency edit that has the page's first value

1. Make a page with the `price` 100 in staging, and promote it (plan A).
2. Set the price to 1 in staging by mistake, and promote that (plan B).
3. Correct the live price to 100.
4. Reverse B. `GET /differences` rightly shows the 100 as `production_only`, with the baseline 1.
5. Reverse A.
6. Prepare a plan of the page, and apply it.

**Right answer:** step 5 gets 409 `edited_since`, or else the correction survives, so that step 6
doesn't put 1 live unasked. The edit came after A, and nobody settled it. NOTES.md protects such an
edit in rules 5 and 12, refuses a reversal that "would overwrite or remove an edit", and says that a
value put back by hand is "still an emergency edit until it's settled, so later plans keep it".

**What it did:** step 5 got 200 and removed the page. Step 6 had no conflict, and put **1** live.

The edit is lost in two more ways:
- Take the page down after step 3. NOTES.md says that it stays down "with any edits made since the
  plan". But after step 5 the 100 is gone, and bringing the page back puts 1 live, with no conflict
  on the price.
- With one plan: promote a new page with the `phone` "111". Set it to "999" in production, copy that
  back, and set it to "111" in production again. Reversing gets 200, and the next plan puts the
  retired "999" live, with no conflict.

### For the owner to decide

I saw each of these. The documents or the ticket allow them, but they could hurt a user.

1. **Should the bug's case also stop the reversal of an update?** Promote the prices 100, 90 and 9.
   Correct the live one to 90, and reverse the last two plans. The price is 100, as the publisher
   may well want. But the correction is forgotten, and the next plan puts 9 live with no conflict.
2. **Should a choice carry over again once it has been used?** Choose `staging` over the live "Hello",
   refresh, and apply the new plan. Put "Hello" back in production, and reword staging. A new plan
   has a conflict, but refreshing the first plan has none, and overwrites the second emergency edit.
   Likewise, it brings back a page that was restored and then pulled by a reversal.
3. **Should a choice of `production` cover wording that came after it?** Choose `production`, let an
   editor rewrite the field, and then refresh and apply, as the ticket asks. The rewrite never goes
   live, and no longer counts as an unpromoted change. So the next copy-back erases it from staging
   without asking, though nobody chose against that wording (compare rule 11).
4. **Should an id in text be caught in more forms?** A staging id in capitals, or as `stg%5F…`, goes
   live as it is. A draft's reserved live id in a URL goes live too, and the draft isn't gathered.
5. **Is rule 8 meant to hold under 256 MB?** Of 25 back-to-back plans of a 6.5 MB site, 4 got 507, as
   README.md warns. Emergency edits went on working.
