# Notes

## Open questions
None.

## Rules that must always hold
Folding, notifications and the table go by each comment's present *reading*: its `facts`, `agrees`
and `has_prose`. What these rules say of how words are read binds only the reading made at posting,
and README.md lists the words that are known to be misread.

1. Folding never deletes my comment, and nobody can change its words. Only I or a maintainer can
   delete it.
2. I count once in any cell of the table, however often I say the same thing.
3. A comment that adds something is never folded, and maintainers hear of just those comments, even
   after corrections. It adds something if it opens an issue, has an unseen version, platform or error
   trace, is the first report on a supposedly fixed version, or says something in its own words. A
   repeat's own words count only once no earlier copy remains.
4. Deleting the first report of a fact promotes the next comment that contains it. Deleting the
   first copy of my prose shows the next copy.
5. The first comment that plainly says that a supposedly fixed version is still broken is shown and
   notified, whatever prose or thanks about that version came before it.
6. A box that I leave unticked, or a hint that I leave hidden, never puts me in the table, and never
   folds anyone's report. Nor does a question that I ask fold one.
7. Only a maintainer can make a comment unfolded, whether it's new or old, and it stays unfolded.
8. Only a maintainer can change how a comment is read. The first reading is always kept, and taking a
   correction back leaves the folding and the table as if it had never been made.
9. A thread's comments are numbered in the order they came, and no number is used twice.
10. Only an earlier comment of my own, in the same thread, makes mine a repeat. A repeat is saved,
    read and counted in the table like any other comment.

## Other rules

### People and threads
- The maintainers are the owner and those whom the owner appoints. Nobody is notified of their own
  comment, and unfolding notifies nobody. The service sends no mail or webhook.
- Issues and accounts can't be deleted.
- A title has up to 256 characters, and a comment up to 65,536 bytes and 64 facts (400 beyond that).
  A member may have 500 issues and 1,000 comments, and a thread takes 5,000 comments (409 beyond
  that). Maintainers have no quotas.

### The table
- A comment counts its author under every pair of the versions and platforms that it reports, and
  under "unspecified" where it names none.
- Prose that neither agrees nor reports a fact isn't counted, unless it opens the issue, and a
  maintainer's reply is counted only if it agrees. So every folded comment is in the table, unless it's
  a repeat of prose that isn't counted.
- Systems, browsers and frameworks are all platforms. "Safari 17.2" is a fact of its own, and counts
  in the Safari column.

### Versions and fixes
- "v2" and "2.0" are 2.0.0. A version after an unknown word, as in "webpack 5.88.0", is only a mention.
- Every version from the fix on is supposedly fixed, but not the fix's own prereleases. Each has a
  `still_broken` fact of its own, which is new after the announcement. A fix in another version starts
  afresh.
- A comment is read once, when it's posted. A later change to the vocabulary, or a fix that's
  announced or withdrawn later, doesn't change its facts. So a report that was saved under an older
  rule still folds later ones, until it's deleted or corrected, and a saved trace may be shown once
  more under its new name.

### Repeats
- Whether a reply can be a repeat goes by its writer's role when it's posted. What they wrote as a
  maintainer counts as an earlier comment.
- A repeat with prose is promoted when its last earlier copy is deleted, by whoever deletes it, even
  if it was shown already. Correcting a repeat's `has_prose` shows it only if no earlier copy remains.
- In old data, a comment from before repeats were found is no repeat, and a repeat that had lost its
  earlier copies before orphans were marked stays folded.

### Corrections
- A correction that arrives at the first reading is the same as taking it back. A field that's null is
  taken as left out.
- A name is one version or platform and nothing more, though a version may follow the library's name.
  A trace from the first reading may be given either stance.
- Only a list of `facts` goes by the present fix, and a mention of `still_broken` in it doesn't set
  `has_prose`. Taking a correction back restores the `still_broken` facts from posting.

### Reading
- Markdown, emoji or an answer may follow a question's last mark, as in "**Is it on iOS, too?** Yes".
  An error in a question is still a trace.
- The words before a name like "TypeError: " on its line are read, but a line that ends like an error,
  as "x is not a function" does, is all one trace.
- A code block with an error in it is one trace. Traces and code aren't searched for versions or
  platforms, unless a block lists nothing else.
- Code blocks are fenced as in Markdown. Text on the opening fence's line is the block's first line,
  unless it's the name of a known language. Such a block may also end at the end of a line of code.
- A frame's folder is a version if a comment could name one so, as with `v2` or `2.1.0-rc.1`, and
  it's compared as it's written. `index-0a1b2c3d.js` is an `index` file, and `index-utils.js` isn't.
  A URL's host that has an @ tells frames apart, since it may name a package.
- A query's versions are known and compared as a folder's are, in their order and whatever their keys,
  and `?2.1.0` has one too. The file after the last `!` runs to the next `?`, and its folders and
  hashes count as any path's do.
- An error in an unticked item is prose and not a trace, and so are the frames right under it,
  outside a code block. A ticked item is listed in a comment's `parts` without its marks and box,
  unless it's quoted.
- A box inside an error's message or a frame makes no item, and one before or after the error does. An
  indented error or quote under an unticked item is part of it. A list mark ends the item only if a
  blank or a box follows, so a line that begins with "2.1.0" or "+1" doesn't.
- A `<!--` stands in a trace if it's in the middle of a stack frame, or if an error's message began
  before it on its line and hasn't ended at a backtick. Labels, such as "Warning: ", "Uncaught " and
  "TypeError: ", are no part of the message, and one that has a colon runs up to it. Hidden text is
  listed with its marks, after a comment's other prose.
- A quote hides no facts, so the first quote of "Error: <!-- a hint -->" mentions a trace, and is shown.
- A quote counts as prose unless its sentences are stock, or are found whole in about the first
  megabyte, or thousand comments, of the thread's prose.
