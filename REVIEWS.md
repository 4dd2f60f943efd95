# Reviews

## 2027-01-09, at dea7ab1

Unless it says otherwise, each case has a fresh issue. Ann opens it with "The menu jumps on 2.0.0 in
Safari", and it's then said to be fixed in 2.1.0. Bob and Cyd are members, and Olive is a maintainer.
All were seen on the built server. Rules go by their numbers in NOTES.md. `⏎` is a line break.

### Bugs, worst first

1. **A question with a comma is taken as a report, and folds the real one.** Bob writes "Is 2.1.0
   affected, too?", and Cyd writes "Still broken on 2.1.0".
   - Right: Cyd's is shown and notified, and Bob isn't under 2.1.0. README.md says that a question,
     known by its question mark, only mentions its versions and platforms. Rule 7 covers Cyd's.
   - Seen: Bob's reports 2.1.0 and `still_broken`, and he's in the row of 2.1.0. Cyd's is folded, with
     no notification. Without the comma, all is right.
   - The same happens with "Is 2.1.0 still affected, any news?" and "Has it been confirmed on 2.1.0,
     too?". And "Is iOS affected, or just Safari?" counts Bob under iOS, and folds "Same on iOS".
2. **An unticked box still counts, unless it and its words are on one line that it begins.** Bob
   writes `[x] Safari [ ] Chrome`, and Cyd writes "Same on Chrome".
   - Right: Cyd's is shown and notified, and Bob isn't under Chrome, by rule 8. The program does keep
     to README.md's definition of an item, which is narrower than that rule.
   - Seen: Bob is counted under Chrome. Cyd's is folded, with no notification.
   - `Browser: [x] Safari [ ] Chrome`, `Chrome [ ]⏎Safari [x]` and a table's row `| Chrome | [ ] |` do the same.
   - So does an item that's wrapped. `- [ ] I checked that it is⏎  still broken on 2.1.0` reports
     `still_broken`, and Cyd's "Still broken on 2.1.0" is folded, with no notification.
3. **A crash in the fixed release is folded if its version is in the URL's query.** Bob writes
   `TypeError: x is null⏎    at open (https://cdn.example/menu.js?v=2.0.0:1:2)`. Cyd writes the same
   with `?v=2.1.0`.
   - Right: Cyd's is shown and notified. An unseen trace is never folded, and a version in a query
     isn't among the differences that README.md says are ignored.
   - Seen: both traces get the same name. Cyd's is folded, with no notification.
4. **A range becomes a version that doesn't exist.** Bob writes "Same on 2.0.0-2.1.0".
   - Right: Bob is under 2.0.0 and 2.1.0, as he is for "2.0.0 - 2.1.0", or else it's taken as prose.
   - Seen: the table gets a row "2.0.0-2.1.0". Bob is in neither real row, and the comment has no
     `still_broken`. "Same on 1.9-2.0" makes a row "1.9.0-2.0". The first such comment is still shown.
5. **The same trace is shown and notified again from another build or folder.** Bob and Cyd write
   the trace of bug 3, in `/assets/index-BxT3k9aZ.js` and `/assets/index-Dq81LmWc.js`, as Vite names
   bundles. Or it's in `/home/bob/My App/menu.js` and `/home/cyd/Shop App/menu.js`.
   - Right: Cyd's is folded. README.md says that bundle hashes and such folders don't count.
   - Seen: Cyd's is shown for `new_facts`, and notified. This only adds noise.

### For the owner to decide

These follow README.md or NOTES.md, but can hurt. In the first eight, a comment that maintainers would
want to see ends up folded, with no notification.

- **"Still broken" that names no version.** Olive asks "Does 2.1.0 fix it for you?". Bob quotes that and
  answers "Still broken", and Cyd writes "Not fixed". Both are folded, so nobody hears that the fix failed.
- **Correcting a comment from before the fix.** Bob writes "+1, waiting for 2.1.0 on iOS" *before* the
  fix is announced, and Cyd writes "Still broken on 2.1.0" after. Olive sends Bob's facts back without
  iOS. Bob's gains a reported `still_broken`, and Cyd's is folded and loses its notification. Sending
  such a comment's facts back unchanged does it too. The last ticket meant to stop this, but its rule
  covers only comments from after the fix.
- **Stock words that mean the opposite.** Each of these reports `still_broken`, and folds a later "Still
  broken on 2.1.0": "Fixed! Confirmed on 2.1.0, thanks", "Thanks for the fix! 2.1.0 👍", "Same on all
  versions but 2.1.0", "+1, please fix in 2.1.0", "+1, any ETA for 2.1.0" and
  `Same here.⏎⏎Works on:⏎- 2.1.0⏎- Chrome`. Rule 7's "whatever prose or thanks" promises more than this.
- **Clicking twice, and deleting the first copy.** The prose is then shown nowhere. Posting it a third
  time doesn't help, since that repeats the folded copy. Deleting prose that was quoted is alike.
- **Prose that's pasted again after the fix.** Bob writes "The menu still jumps on 2.1.0" before the
  announcement and after it. The second is folded if Cyd wrote "+1, waiting for 2.1.0" in between.
- **A fix that's withdrawn and announced again** in the same version: the old report folds the new one.
- **A platform in passing.** "Sent from my iPhone" counts its writer under iPhone, and folds "Same on iPhone".
- **Folders that don't count.** A crash in `acme-ui-2.1.0/menu.js` is folded behind one in
  `acme-ui-2.0.0/menu.js`, and `Dialog/styles.js` behind `Menu/styles.js`.
- **Wrong counts.** A lone "Thanks!" or a bare quote counts its writer as affected. "Same on iOS 17.1 and
  17.2" makes a row for 17.2.0, and reports it as still broken. "Still broken on Safari (v2.1.0)" and
  "Same on 2.1.0, x is not a function" aren't counted under 2.1.0. Nor is a version that's only in a title.
- **Five accounts can fill a thread** with "+1", and anyone may join. A member's first real report then
  gets 409. Folded comments and repeats count toward the 5,000.

### What else was tried, and held

- About 170 odd comments, and 30,000 random mixes of marks, boxes, fences, traces and Unicode. None got a
  500 or lost a byte, and sending a comment's own facts back under the same fix changed nothing.
- 60 threads of 70 random posts, deletions, corrections, unfoldings and fixes, from six callers at once.
  Folding, the table and the inbox matched a separate model, and were the same after `kill -9`.
- Eight identical posts at once, idempotency keys, strangers and members on the maintainers' routes, a
  dismissed maintainer, names that differ in case, bad cursors, and paging through long threads.
- About 100 kinds of 64 KB comment, each posted in under 0.1 s. The tally of a full thread, with 64
  new versions in each comment, took up to 0.5 s.

## 2027-01-09, a second review, at f096d5e

The code is as it was at dea7ab1, so the findings above stand, and aren't repeated. The cases are set
up in the same way, and all were seen on the built server.

### Bugs, worst first

1. **After an abbreviation, what's said to work is taken as broken.** Bob writes "Same on 2.0.0. Works
   on ver. 2.1.0", and Cyd writes "Still broken on 2.1.0".
   - Right: Cyd's is shown and notified, by rule 7, and Bob isn't under 2.1.0. NOTES.md says that a
     version that's said to work is only mentioned. Without "ver.", all is right.
   - Seen: Bob's reports 2.1.0 and `still_broken`, and he's in that row. Cyd's is folded, with no
     notification. "Same on 2.0.0. Fixed in v. 2.1.0, thanks" does the same.
   - "It works in other browsers, e.g. Chrome" counts Bob under Chrome, and folds "Same on Chrome".
     With "such as" for "e.g.", it doesn't.
2. **A quote's second line is taken as the writer's own, if it has no `>`.** Bob writes
   `> Has anyone seen this on⏎2.1.0⏎⏎+1`, and Cyd writes "Still broken on 2.1.0".
   - Right: Cyd's is shown and notified. A body is Markdown, where a quoted paragraph runs on to its
     end, and a version that's only quoted is a mention.
   - Seen: Bob's reports 2.1.0 and `still_broken`, and he's in that row. Cyd's is folded, with no
     notification.
3. **"Works there too" is taken as "broken there too".** Bob writes "Works on Chrome, and on Firefox as
   well", or "Works on Chrome, Firefox too". Cyd writes "Same on Firefox".
   - Right: Cyd's is shown and notified, and Bob isn't under Firefox, since he says that it works.
     "Works on Chrome, Firefox" is read rightly.
   - Seen: Bob is counted under Firefox. Cyd's is folded, with no notification.
4. **Thanks count as a report, if there's an ordinary word before the "for".** Bob writes "Thank you so
   much for the iOS build", and Cyd writes "Same on iOS".
   - Right: Cyd's is shown and notified, and Bob isn't under iOS. README.md says that what someone is
     thanked for is only mentioned. "Thanks for the iOS build" is read rightly.
   - Seen: Bob's reports iOS, and Cyd's is folded, with no notification. "Thanks again for…" and "Thanks
     @olive for…" do the same. "Thank you so much for 2.1.0" counts Bob as affected on the fixed version.
5. **A crash in another file is folded, in a webpack build of Vue.** Bob writes `TypeError: x is null`, and under it
   `at mounted (webpack-internal:///./node_modules/vue-loader/lib/index.js?!./src/Menu.vue?vue&type=script:1:2)`.
   Cyd writes the same with `Dialog.vue`.
   - Right: Cyd's is shown and notified. The files differ, and an unseen trace is never folded.
   - Seen: both traces get the same name. Cyd's is folded, with no notification. This is akin to bug 3
     of the first review, but has no version in it.
6. **A screenshot's name makes a version of the library.** Bob's whole comment is
   `![Screenshot 2027-01-05 at 10.32.15](https://example.com/a.png)`, with the name that macOS gives.
   - Right: it's prose with no version, and Bob isn't in the table. NOTES.md allows for a version
     whose owner isn't plain, but this is a time of day.
   - Seen: the table's top row is "10.32.15", which is `supposedly_fixed` and has Bob in it. Each
     screenshot adds a row. "Same here since 05.01.2027" makes a row "5.1.2027", reported as still broken.
7. **A trace that the thread already has is shown and notified again.** This only adds noise.
   - Bob writes a code block of `TypeError: z⏎> 12 | open()`. Jest and npm both print lines that begin
     with `>`. Cyd quotes his whole comment, and adds "+1". Right: Cyd's is folded, as a quote of the
     thread. Seen: it mentions a new trace, and is shown for `new_facts`.
   - Bob writes a code block of `Uncaught TypeError: x is null⏎    open menu.js:1`, as Firefox's console
     prints it, and Cyd's has `:2`. Right: Cyd's is folded, since README.md says that line numbers don't
     count. Seen: it's shown for `new_facts`. The same happens with Node's `at open (menu.js:1:2) {`,
     Safari's `global code@https://a.example/main.js:1:2`, and `Error: failed at /app/menu.js:10:2`.

### For the owner to decide

These follow the ticket, README.md or NOTES.md, or those don't say. In the first five, a comment that
maintainers would want to see is folded, with no notification.

- **The same short answer to a new question is a repeat.** Olive asks "Does it happen with animations
  off?", and Bob answers "Yes". She asks "Does the patch in my branch cure it?", and his "Yes" is folded.
- **A maintainer's request folds its answer.** Olive writes "Please test this on Firefox", and Bob's
  "Same on Firefox" is folded. "Please also confirm on 2.1.0" counts Olive as affected, and folds Cyd's
  "Still broken on 2.1.0". Her inbox gets nothing at all, since the first report is her own.
- **A repeat undoes a correction.** Olive corrects Bob's "+1, any ETA for 2.1.0" to a mention. He pastes
  it again, and the copy is misread as the first was, so Cyd's "Still broken on 2.1.0" is folded. If he
  had clicked twice, the correction promotes his copy, and not Cyd's. Each copy needs correcting.
- **A known version with a known platform adds nothing.** After "Same on Chrome" and "Still broken on
  2.1.0 in Safari", the first "Still broken on 2.1.0 in Chrome" is folded, though it fills an empty cell.
- **More platforms in passing.** Chrome's user agent string counts its writer under Safari, and folds the
  first "Same on Safari". The same goes for `@opera +1`, `github.com/facebook/react/issues/1`, `Chrome ✅`
  and the struck-out `~~Same on Chrome too~~`, each for the platform that it names.
- **An owner can't be replaced.** No route changes a password, or shuts an account out. After a restart
  with a new `OWNER_NAME`, the new owner gets 403 for dismissing the old one, who can still appoint
  maintainers. So no route takes a leaked owner's password out of use.
- **Anyone can pose as a maintainer.** "оlive", with a Cyrillic о, can join beside "olive". A comment
  that has prose doesn't show whether its writer is a maintainer.
- **An issue can vanish from the inbox.** Ann deletes her opening report after two people write "+1". The
  issue then has no shown comment and no notification, though both are still in its table.
- **More wrong counts.** "Still broken on 2.1.0 even after the fix" is shown, but its writer isn't in the
  table. `^2.1.0` and `2.1.0+build.5` go under "unspecified". `/affected?version=acme-ui@2.0.0` and
  `?platform=Safari 17.2` answer that nobody is affected, though people reported both.

### What else was tried, and held

- Upgrades from the builds at 43bf265, before corrections and before repeats, each after `kill -9`, with
  15 random threads. Comments, tallies, the inbox, its read mark and sessions were kept, and a copy of
  each member's old comment repeated the right one. Each old build then refused the upgraded data.
- Each data file cut short, with a byte flipped, or removed. The server either had all of its data or
  refused to start. A second server on the same folder was refused.
- A disk that stops taking writes: posts got 507, and just those that got 201 were there after a restart.
- Pages of 200 comments of 64 KB, for eight readers at once, with a memory limit of 512 MB. Pages came
  short, and none of the comments was skipped. Nor was a notification, when the inbox was paged while it was
  marked as read and its comments were deleted.
- About 400 random comments, each quoted whole with a "+1". Only those with a `>` in a code block weren't folded.
- About 170 more odd comments, scoped and spaced `LIBRARY` names, a fix in a prerelease, extreme numbers in
  paths, misspelled and doubled fields, joining with a `role`, and `OWNER_NAME` set to a member's name.
