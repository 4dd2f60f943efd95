# Reviews

## 2027-01-09, at dea7ab1

Unless it says otherwise, each case has a fresh issue. Ann opens it with "The menu jumps on 2.0.0 in
Safari", and it's then said to be fixed in 2.1.0. Bob and Cyd are members, and Olive is a maintainer.
All were seen on the built server. Rules go by their numbers in NOTES.md. `⏎` is a line break.

### Bugs, worst first

1. **A question with a comma is taken as a report, and folds the real one.** Bob writes "Is 2.1.0
   affected, too?", and Cyd writes "Still broken on 2.1.0".
   - Right: Cyd's is shown and notified, and Bob isn't under 2.1.0. README.md says that a question,
     known by its question mark, only mentions its versions and platforms. Rule 7 covers Cyd's.
   - Seen: Bob's reports 2.1.0 and `still_broken`, and he's in the row of 2.1.0. Cyd's is folded, with
     no notification. Without the comma, all is right.
   - The same happens with "Is 2.1.0 still affected, any news?" and "Has it been confirmed on 2.1.0,
     too?". And "Is iOS affected, or just Safari?" counts Bob under iOS, and folds "Same on iOS".
2. **An unticked box still counts, unless it and its words are on one line that it begins.** Bob
   writes `[x] Safari [ ] Chrome`, and Cyd writes "Same on Chrome".
   - Right: Cyd's is shown and notified, and Bob isn't under Chrome, by rule 8. The program does keep
     to README.md's definition of an item, which is narrower than that rule.
   - Seen: Bob is counted under Chrome. Cyd's is folded, with no notification.
   - `Browser: [x] Safari [ ] Chrome`, `Chrome [ ]⏎Safari [x]` and a table's row `| Chrome | [ ] |` do the same.
   - So does an item that's wrapped. `- [ ] I checked that it is⏎  still broken on 2.1.0` reports
     `still_broken`, and Cyd's "Still broken on 2.1.0" is folded, with no notification.
3. **A crash in the fixed release is folded if its version is in the URL's query.** Bob writes
   `TypeError: x is null⏎    at open (https://cdn.example/menu.js?v=2.0.0:1:2)`. Cyd writes the same
   with `?v=2.1.0`.
   - Right: Cyd's is shown and notified. An unseen trace is never folded, and a version in a query
     isn't among the differences that README.md says are ignored.
   - Seen: both traces get the same name. Cyd's is folded, with no notification.
4. **A range becomes a version that doesn't exist.** Bob writes "Same on 2.0.0-2.1.0".
   - Right: Bob is under 2.0.0 and 2.1.0, as he is for "2.0.0 - 2.1.0", or else it's taken as prose.
   - Seen: the table gets a row "2.0.0-2.1.0". Bob is in neither real row, and the comment has no
     `still_broken`. "Same on 1.9-2.0" makes a row "1.9.0-2.0". The first such comment is still shown.
5. **The same trace is shown and notified again from another build or folder.** Bob and Cyd write
   the trace of bug 3, in `/assets/index-BxT3k9aZ.js` and `/assets/index-Dq81LmWc.js`, as Vite names
   bundles. Or it's in `/home/bob/My App/menu.js` and `/home/cyd/Shop App/menu.js`.
   - Right: Cyd's is folded. README.md says that bundle hashes and such folders don't count.
   - Seen: Cyd's is shown for `new_facts`, and notified. This only adds noise.

### For the owner to decide

These follow README.md or NOTES.md, but can hurt. In the first eight, a comment that maintainers would
want to see ends up folded, with no notification.

- **"Still broken" that names no version.** Olive asks "Does 2.1.0 fix it for you?". Bob quotes that and
  answers "Still broken", and Cyd writes "Not fixed". Both are folded, so nobody hears that the fix failed.
- **Correcting a comment from before the fix.** Bob writes "+1, waiting for 2.1.0 on iOS" *before* the
  fix is announced, and Cyd writes "Still broken on 2.1.0" after. Olive sends Bob's facts back without
  iOS. Bob's gains a reported `still_broken`, and Cyd's is folded and loses its notification. Sending
  such a comment's facts back unchanged does it too. The last ticket meant to stop this, but its rule
  covers only comments from after the fix.
- **Stock words that mean the opposite.** Each of these reports `still_broken`, and folds a later "Still
  broken on 2.1.0": "Fixed! Confirmed on 2.1.0, thanks", "Thanks for the fix! 2.1.0 👍", "Same on all
  versions but 2.1.0", "+1, please fix in 2.1.0", "+1, any ETA for 2.1.0" and
  `Same here.⏎⏎Works on:⏎- 2.1.0⏎- Chrome`. Rule 7's "whatever prose or thanks" promises more than this.
- **Clicking twice, and deleting the first copy.** The prose is then shown nowhere. Posting it a third
  time doesn't help, since that repeats the folded copy. Deleting prose that was quoted is alike.
- **Prose that's pasted again after the fix.** Bob writes "The menu still jumps on 2.1.0" before the
  announcement and after it. The second is folded if Cyd wrote "+1, waiting for 2.1.0" in between.
- **A fix that's withdrawn and announced again** in the same version: the old report folds the new one.
- **A platform in passing.** "Sent from my iPhone" counts its writer under iPhone, and folds "Same on iPhone".
- **Folders that don't count.** A crash in `acme-ui-2.1.0/menu.js` is folded behind one in
  `acme-ui-2.0.0/menu.js`, and `Dialog/styles.js` behind `Menu/styles.js`.
- **Wrong counts.** A lone "Thanks!" or a bare quote counts its writer as affected. "Same on iOS 17.1 and
  17.2" makes a row for 17.2.0, and reports it as still broken. "Still broken on Safari (v2.1.0)" and
  "Same on 2.1.0, x is not a function" aren't counted under 2.1.0. Nor is a version that's only in a title.
- **Five accounts can fill a thread** with "+1", and anyone may join. A member's first real report then
  gets 409. Folded comments and repeats count toward the 5,000.

### What else was tried, and held

- About 170 odd comments, and 30,000 random mixes of marks, boxes, fences, traces and Unicode. None got a
  500 or lost a byte, and sending a comment's own facts back under the same fix changed nothing.
- 60 threads of 70 random posts, deletions, corrections, unfoldings and fixes, from six callers at once.
  Folding, the table and the inbox matched a separate model, and were the same after `kill -9`.
- Eight identical posts at once, idempotency keys, strangers and members on the maintainers' routes, a
  dismissed maintainer, names that differ in case, bad cursors, and paging through long threads.
- About 100 kinds of 64 KB comment, each posted in under 0.1 s. The tally of a full thread, with 64
  new versions in each comment, took up to 0.5 s.
