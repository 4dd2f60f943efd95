// A comment that has been read, but not yet posted.
import error
import ./fact { most_facts }
import ./reading/comment_text { Findings }
import ./state { Body }

pub data Draft { body: Body, found: Findings } where found.facts.size <= most_facts

pub fn Draft.new(body: Body, library: Str) -> Draft {
  // A draft has the writer's words, and just what the reader found in them.
  claim if comment_text.separate(body, library) returns found {
    if found.facts.size > 64 { fails } else { succeeds and result == Draft { body, found } }
  }

  found = comment_text.separate(body, library)
  error.check(
    found.facts.size <= most_facts,
    "it names too many versions, platforms and traces, so put long listings in a code block",
    code: "too_many_facts",
  )

  Draft { body, found }
}
