// Turns the facts that a maintainer gives in a correction into those that are saved.
import error
import ./fact { Fact, Facts, merged }
import ./reading/phrases
import ./still_broken
import ./version { Version }

// A maintainer's list, once it has been read. Its `still_broken` entries aren't saved, and only say
// which stance that fact gets.
pub data Given { facts: Facts, still_broken: Set<Fact> }

// This needs nothing that's saved, so call it before a change and not in it.
pub fn Given.new(list: [Fact], library: Str) -> Given {
  claim if succeeds {
    every fact: Fact {
      result.still_broken.has(fact) == (list.has(fact) and fact.kind is :still_broken)
    }
  }

  Given {
    facts: tidy(list, library),
    still_broken: Set.of(list.filter(fact => fact.kind is :still_broken)),
  }
}

// Lists each fact once, under its usual name, and leaves out `still_broken`.
fn tidy(given: [Fact], library: Str) -> Facts {
  var facts = List<Fact>()
  for fact in given {
    named = stands_for(fact, library) else fail error.bad_request(
      "one of the facts isn't a version, a known platform or a platform's version",
      code: "unknown_fact",
    )
    facts += named.map(usual => Fact { ..usual, stance: fact.stance })
  }

  Facts.of(merged(facts))
    else fail error.bad_request("a comment has at most 64 facts", code: "too_many_facts")
}

// Returns none if the fact's name isn't one of its kind.
fn stands_for(fact: Fact, library: Str) -> List<Fact>? {
  match fact.kind {
    :version => [Fact { ..fact, name: (try phrases.whole_version(fact.name, library)).name() }]
    :platform | :platform_version => {
      facts = try phrases.whole_platform(fact.name)
      if facts.last()?.kind == fact.kind { facts } else { none }
    }
    :trace => [fact]
    :still_broken => []
  }
}

// The facts to save for a comment that was first read as having `first`.
pub fn complete(given: Given, first: [Fact], fixed_in: Version?) -> List<Fact> {
  claim succeeds == every fact in given.facts {
    if fact.kind is :trace {
      any own in first { own.as_mention() == fact.as_mention() }
    }
  }

  // It has the given facts, `still_broken` for each that's due one, and nothing else.
  claim if succeeds {
    every fact: Fact {
      result.has(fact)
        == (given.facts.has(fact)
          or (fixed_in is some(fix) and any version in given.facts {
            still_broken.is_report_since(version, fix)
              and fact.kind is :still_broken
              and (fact.stance is :mentioned) == is_only_mentioned(given.still_broken, fact.name)
              and fact.name == "{version.name}, though fixed in {fix.name()}"
          }))
    }
  }

  has_own_traces = given.facts.all(
    fact => fact.kind is not :trace
      or first.any(own => own.kind is :trace and own.name == fact.name)
  )
  error.check(has_own_traces, "a trace has to be from the first reading", code: "unknown_fact")

  given.facts + still_broken.facts_at_correction(given.facts, given.still_broken, fixed_in)
}

spec fn is_only_mentioned(entries: Set<Fact>, name: Text) -> Bool {
  entries.has(Fact { kind: :still_broken, name, stance: :mentioned })
    and not entries.has(Fact { kind: :still_broken, name, stance: :reported })
}
