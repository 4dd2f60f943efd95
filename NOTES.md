# Notes

## Open questions
- **Does a version or a platform count when it's only quoted, asked about or said to work?** Taken as
  a *mention*, which is weaker than a *report*. The first mention of a fact is shown, but it puts
  nobody in the table, and the first real report after it is shown too. Otherwise "Fixed in 2.1.0"
  would fold the first "Same on 2.1.0".
- **Is a fact unseen in its thread, or in the whole project?** Taken as its thread.
- **How are maintainers notified?** By an inbox that they read over HTTP. The spec names no mail
  server or webhook, so the service calls none.
- **Who is a maintainer?** The owner, whose account the operator sets up, and whoever they appoint.

## Rules that must always hold
1. Folding never deletes my comment or changes its words. Only I or a maintainer can delete it.
2. I count once in any cell of the table, however often I say the same thing.
3. A comment with an unseen version, platform or error trace is never folded. Nor is one that says
   something in its own words.
4. Deleting the first report of a fact promotes the next comment that contains it.
5. Maintainers hear of every comment that adds something, and of no other. The first report on a
   supposedly fixed version always adds something.
6. Only a maintainer can unfold a comment, and it then stays unfolded.
