// The rule for a fix that may not have worked. A comment gets a `still_broken` fact for each
// version that it reports from its issue's fix on. These are facts of their own, so the first is
// new even if its version was seen before the fix was announced.
import ./fact { Fact, Stance }
import ./reading/comment_text { Findings }
import ./state { Comments }
import ./version { Version }

pub fn facts_at_posting(found: Findings, fixed_in: Version?) -> List<Fact> {
  fix = fixed_in else return []
  found.facts.filter_map(fact => {
    if not reports_since(fact, fix) { return none }

    // What prose means is a guess, so only stock sentences can use up the first report.
    is_plain = found.stock.agrees and found.stock.facts.has(fact)
    fact_for(fact, fix, if is_plain { :reported } else { :mentioned })
  })
}

// Each is a report, unless the maintainer's own `still_broken` entries have it only as a mention.
pub fn facts_at_correction(facts: [Fact], entries: Set<Fact>, fixed_in: Version?) -> List<Fact> {
  fix = fixed_in else return []
  facts.filter(fact => reports_since(fact, fix)).map(version => {
    report = fact_for(version, fix, :reported)
    is_mention = entries.has(report.as_mention()) and not entries.has(report)
    if is_mention { report.as_mention() } else { report }
  })
}

// Whether a new comment, which is to be saved with `facts`, may mean that the fix failed without
// reporting so. It either only mentions `still_broken`, or says that the bug has lasted but not in
// which version. Such a comment counts as prose, so that a maintainer reads it.
pub fn may_doubt_fix(found: Findings, facts: [Fact], fixed_in: Version?) -> Bool {
  facts.any(fact => fact.kind is :still_broken and fact.stance is :mentioned)
    or (fixed_in is not none and found.stock.persists and not facts.any(reports_a_version))
}

fn reports_a_version(fact: Fact) -> Bool { fact.kind is :version and fact.stance is :reported }

fn reports_since(fact: Fact, fix: Version) -> Bool {
  reports_a_version(fact) and Version.named(fact.name).is_at_least(fix)
}

fn fact_for(version: Fact, fix: Version, stance: Stance) -> Fact {
  Fact { kind: :still_broken, name: "{version.name}, though fixed in {fix.name()}", stance }
}

// The rest of this file states the rule again, for the claims on posting and correcting. It calls
// none of the code above, so that one slip can't change both.

// Whether a fact is a report of a version that's supposedly fixed.
pub spec fn is_report_since(fact: Fact, fix: Version) -> Bool {
  fact.kind is :version
    and fact.stance is :reported
    and Version.parse(fact.name) is some(version)
    and version.is_at_least(fix)
}

// Whether `fact` is what a new comment gets for such a version. It's reported if the writer's
// stock sentences both name the version and agree, and otherwise it's mentioned.
pub spec fn is_fact_for(found: Findings, fix: Version, version: Fact, fact: Fact) -> Bool {
  fact.kind is :still_broken
    and fact.name == "{version.name}, though fixed in {fix.name()}"
    and (fact.stance is :reported) == (found.stock.agrees and found.stock.facts.has(version))
}

pub spec fn is_due(found: Findings, fixed_in: Version?, fact: Fact) -> Bool {
  fixed_in is some(fix) and any version in found.facts {
    is_report_since(version, fix) and is_fact_for(found, fix, version, fact)
  }
}

// Whether some comment of a thread has a version's `still_broken` fact, with this stance.
spec fn was_given(
  comments: Comments,
  issue: Int,
  version: Fact,
  fix: Version,
  stance: Stance,
) -> Bool {
  any number: Int {
    comments.row((issue, number)) is some(comment) and any fact in comment.facts {
      fact.kind is :still_broken
        and fact.stance == stance
        and fact.name == "{version.name}, though fixed in {fix.name()}"
    }
  }
}

// Whether a new comment may be the first report that a supposedly fixed version is still broken. A
// repeat that doesn't say so plainly adds nothing to an earlier mention.
pub spec fn may_be_first_report(
  comments: Comments,
  issue: Int,
  found: Findings,
  is_repeat: Bool,
  version: Fact,
  fix: Version,
) -> Bool {
  is_plain = found.stock.agrees and found.stock.facts.has(version)
  is_report_since(version, fix)
    and not was_given(comments, issue, version, fix, :reported)
    and (is_plain or not is_repeat or not was_given(comments, issue, version, fix, :mentioned))
}
