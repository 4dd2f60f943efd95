// The facts that a comment can state about a bug.
import json { Json }

// - `version`: a version of the library, such as "2.1.0".
// - `platform`: a system, a browser or a framework, such as "Safari".
// - `platform_version`: one of those with its own version, such as "Safari 17.2".
// - `trace`: an error trace, named by its first line and a hash.
// - `still_broken`: a version that was said to be fixed, as in "2.1.1, though fixed in 2.1.0".
pub type Kind = version | platform | platform_version | trace | still_broken

// A fact is `reported` by someone who has the bug there. It's only `mentioned` if it's quoted,
// asked about or said to work.
pub type Stance = reported | mentioned

pub data Fact { kind: Kind, name: Text, stance: Stance }
pub Fact is Json

// The most that one comment may have, besides `still_broken`.
pub const most_facts = 64

pub type Facts = List<Fact> where it.size <= most_facts

// Whether these could all come from a comment's text. `still_broken` depends on its issue too.
pub spec fn are_textual(facts: [Fact]) -> Bool {
  every fact in facts { fact.kind is not :still_broken }
}

pub fn Fact.as_mention(self) -> Fact { Fact { ..self, stance: :mentioned } }

// Lists each fact once, and as reported if it's reported anywhere in `facts`.
pub fn merged(facts: [Fact]) -> List<Fact> {
  outranked = Set.of(facts.filter(fact => fact.stance is :reported).map(Fact.as_mention))
  Set.of(facts).keys().filter(fact => not outranked.has(fact))
}

// What a fact is found by, within one issue's thread.
pub type FactKey = (Int, Text, Text, Text)

pub fn Fact.key_in(self, issue: Int) -> FactKey { (issue, @stance.name, @kind.name, @name) }
