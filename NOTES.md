# Notes

## Open questions
None.

## Rules that must always hold
Folding, notifications and the table go by each comment's present *reading*: its `facts`, `agrees`
and `has_prose`. What these rules say of how words are read binds only the reading made at posting,
and README.md lists the words that are known to be misread.

1. Folding never deletes my comment, and nobody can change its words. Only I or a maintainer can
   delete it.
2. I count once in any cell of the table, however often I say the same thing.
3. A comment that adds something is never folded, and maintainers hear of just those comments, even
   after corrections. It adds something if it opens an issue, has an unseen version, platform or error
   trace, is the first report on a supposedly fixed version, or says something in its own words. A
   repeat's own words count only once no earlier copy remains.
4. Deleting the first report of a fact promotes the next comment that contains it. Deleting the
   first copy of my prose shows the next copy.
5. The first comment that plainly says that a supposedly fixed version is still broken is shown and
   notified, whatever prose or thanks about that version came before it.
6. A box that I leave unticked, or a hint that I leave hidden, never puts me in the table, and never
   folds anyone's report. Nor does a question that I ask fold one.
7. Only a maintainer can make a comment unfolded, whether it's new or old, and it stays unfolded.
8. Only a maintainer can change how a comment is read. The first reading is always kept, and taking a
   correction back leaves the folding and the table as if it had never been made.
9. A thread's comments are numbered in the order they came, and no number is used twice.
10. Only an earlier comment of my own, in the same thread, makes mine a repeat. A repeat is saved,
    read and counted in the table like any other comment.

## Other rules
- A member's reply is a *repeat* if, when it's posted, an earlier comment of theirs in its thread has
  the same body, apart from spaces, tabs, CRs and LFs at either end. Its `repeats` is the first such
  comment, and never changes, even if that one is deleted. Comments saved before this rule have none.
- A repeat that only mentions `still_broken` is shown just if it's the first to. So prose about 2.1.0
  that's pasted again after the fix is folded if someone has since written "+1, waiting for 2.1.0".
- "Still broken" that's posted before a fix is announced and again after is a repeat, and is folded.
- Whether a reply can be a repeat goes by its writer's role when it's posted. What they wrote as a
  maintainer counts as an earlier comment. Correcting a repeat's `has_prose` shows it only if no
  earlier copy remains.
- A repeat with prose is promoted when its last earlier copy is deleted, by whoever deletes it, even
  if it was shown already. One whose earlier copies were all deleted before this rule stays folded.
- A version or a platform that's only quoted, asked about, thanked for or said to work is a
  *mention*, which is weaker than a *report*. The first mention of a fact is shown, but it puts nobody
  in the table, and the first report after it is shown too.
- A question that begins with a verb such as "is" runs to its sentence's last question mark. Markdown,
  emoji or an answer may follow, as in "**Is it on iOS, too?** Yes". An error in it is still a trace.
- A fact is unseen if no earlier comment of its own thread has it.
- Notifications are an inbox that maintainers read over HTTP. The service sends no mail or webhook.
- The maintainers are the owner, whose account the operator sets up, and those whom they appoint.
- An issue's opening report and a maintainer's comments are never folded. Nobody is notified of
  their own comment, and unfolding notifies nobody.
- A comment can't be edited. Issues and accounts can't be deleted. Deleting a comment removes its
  notifications, and each comment that it promotes gets a new one.
- A comment is read once, when it's posted. A later change to the vocabulary, or a fix that's
  announced or withdrawn later, doesn't change its facts. So a report that was saved under an older
  rule still folds later ones, until it's deleted or corrected, and a saved trace may be shown once
  more under its new name.
- A correction that arrives at the first reading, order aside, is the same as taking it back. A field
  that's null is taken as left out.
- In a correction, a name is one version or platform and nothing more, though a version may follow
  the library's name. A trace from the first reading may be given either stance.
- A correction's list gives each fixed version that it reports a `still_broken` fact. That's a mention
  if the list has it only as mentioned, under its exact name for the present fix, and else a report.
  Saving the mention leaves `has_prose` as it is.
- A correction with no `facts` leaves `still_broken` as it is, even if the fix has moved. Taking one
  back restores the `still_broken` facts from posting.
- If a fix is withdrawn and then announced again in the same version, a report from the first
  announcement still folds the next. A fix in another version starts afresh.
- "v2" and "2.0" are 2.0.0. Every version from the fix on is supposedly fixed, but not the fix's own
  prereleases. Each has a `still_broken` fact of its own, which is new after the announcement. A
  comment that only mentions the version doesn't get that fact at all.
- Systems, browsers and frameworks are all platforms. "Safari 17.2" is a fact of its own, and counts
  in the Safari column.
- A version after an unknown word, as in "webpack 5.88.0", is only a mention. A number whose owner
  isn't plain may be misread: "Safari, 17.2", "iOS 17.1 and 17.2" and "TypeScript version: 17.2" put
  17.2.0 in the table as the library's, and "Safari (v2.1.0)" is Safari's.
- The words before a name like "TypeError: " on its line are read. But "Same on 2.1.0, x is not a
  function" is all one trace, and is counted under "unspecified".
- A code block with an error in it is one trace. Traces and code aren't searched for versions or
  platforms, unless a block lists nothing else. A block with no error is prose if one of its lines
  begins with an unticked box and has no list mark.
- A frame's folder is a version if a comment could name one so, as with `v2` or `2.1.0-rc.1`, and
  it's compared as it's written. `index-0a1b2c3d.js` is an `index` file, and `index-utils.js` isn't.
  A URL's host that has an @ tells frames apart, since it may name a package.
- A query's versions are known and compared as a folder's are, in their order and whatever their keys,
  and `?2.1.0` has one too. The file after the last `!` runs to the next `?`, and its folders and
  hashes count as any path's do.
- Code blocks are fenced as in Markdown. Text on the opening fence's line is the block's first line,
  unless it's the name of a known language. Such a block may also end at the end of a line of code.
- An error in an unticked item is prose and not a trace, and so are the frames right under it,
  outside a code block. A ticked item is listed in a comment's `parts` without its marks and box,
  unless it's quoted.
- A box inside an error's message or a frame makes no item, and one before or after the error does. An
  indented error or quote under an unticked item is part of it. A list mark ends the item only if a
  blank or a box follows, so a line that begins with "2.1.0" or "+1" doesn't.
- A `<!--` stands in a trace if it's in the middle of a stack frame, or if an error's message began
  before it on its line and hasn't ended at a backtick. Labels, such as "Warning: ", "Uncaught " and
  "TypeError: ", are no part of the message, and one that has a colon runs up to it. Hidden text is
  listed with its marks, after a comment's other prose.
- A quote hides no facts, so the first quote of "Error: <!-- a hint -->" mentions a trace, and is shown.
- A quote counts as prose unless its sentences are stock, or are found whole in about the first
  megabyte, or thousand comments, of the thread's prose. Deleting that prose doesn't promote a
  comment that was folded for quoting it.
- A comment counts its author under every pair of the versions and platforms that it reports, and
  under "unspecified" where it names none. Prose that neither agrees nor reports a fact isn't
  counted, unless it opens the issue, and a maintainer's reply is counted only if it agrees. A
  member's lone "Thanks!" or "Any news?" is counted, so that every folded comment is in the table,
  unless it's a repeat of prose that isn't counted.
- A title has up to 256 characters, and a comment up to 65,536 bytes and 64 facts (400 beyond that).
  A member may have 500 issues and 1,000 comments, and a thread takes 5,000 comments (409 beyond
  that). Maintainers have no quotas.
