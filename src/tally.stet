// Works out who is affected, on which versions and platforms. Like folding, this isn't stored, so
// it always matches the comments that exist.
import ./fact { Kind }
import ./state { Comment }
import ./version { Version }

// The row or the column of those who named no version or no platform.
pub const unspecified = "unspecified"

// What one comment adds to the table. It counts under each pair of its versions and platforms.
pub data Report { person: Text, versions: List<Text>, platforms: List<Text> }

// Returns none if the comment doesn't say that its author has the bug.
pub fn report_of(comment: Comment) -> Report? {
  // No comment that could be folded is left out of the table.
  claim if comment.origin is :member and not comment.has_prose { result is not none }
  claim if result is some(report) { report.person == comment.author.name }

  is_affected = match comment.origin {
    :opening => true
    :member =>
      comment.agrees or not comment.has_prose or comment.facts.any(fact => fact.stance is :reported)
    :maintainer => comment.agrees  // They often discuss versions on which they haven't seen it.
  }

  if not is_affected { return none }
  Report {
    person: comment.author.name,
    versions: reported(comment, :version),
    platforms: reported(comment, :platform),
  }
}

fn reported(comment: Comment, kind: Kind) -> List<Text> {
  facts = comment.facts.filter(fact => fact.kind == kind and fact.stance is :reported)
  if facts.is_empty() { [unspecified] } else { facts.map(fact => fact.name) }
}

// Who has reported a version and a platform in one comment. None stands for any.
pub fn affected(reports: [Report], version: Text?, platform: Text?) -> Set<Text> {
  claim every person: Text {
    result.has(person) == any report in reports {
      report.person == person
        and includes(report.versions, version)
        and includes(report.platforms, platform)
    }
  }

  var people = Set<Text>()
  for report in reports {
    if includes(report.versions, version) and includes(report.platforms, platform) {
      people.add(report.person)
    }
  }

  people
}

fn includes(names: [Text], wanted: Text?) -> Bool {
  claim if wanted is some(name) { result == names.has(name) } else { result }

  names.has(wanted else return true)
}

// One row of the table, by platform. A cell is a set, so a person counts once in it.
pub fn row(reports: [Report], version: Text?) -> Map<Text, Set<Text>> {
  claim every platform: Text {
    every person: Text {
      is_in(result, platform, person) == has_reported(reports, person, version, platform)
    }
  }

  var cells = Map<Text, Set<Text>>()
  for report in reports {
    if includes(report.versions, version) { add_to_cells(edit cells, report) }
  }

  cells
}

fn add_to_cells(edit cells: Map<Text, Set<Text>>, report: Report) {
  claim every platform: Text {
    every person: Text {
      is_in(cells, platform, person)
        == (is_in(old cells, platform, person)
          or (person == report.person and report.platforms.has(platform)))
    }
  }

  for at, name in report.platforms {
    invariant every platform: Text {
      every person: Text {
        is_in(cells, platform, person)
          == (is_in(old cells, platform, person)
            or (person == report.person and report.platforms[..at].has(platform)))
      }
    }

    cells.get_or_insert(name, Set()).add(report.person)
  }
}

spec fn has_reported(reports: [Report], person: Text, version: Text?, platform: Text) -> Bool {
  any report in reports {
    report.person == person
      and includes(report.versions, version)
      and report.platforms.has(platform)
  }
}

spec fn is_in(cells: Map<Text, Set<Text>>, platform: Text, person: Text) -> Bool {
  cells.get(platform) is some(people) and people.has(person)
}

// The table's rows, with the newest version first and `unspecified` last.
pub fn versions(reports: [Report]) -> List<Text> {
  var names = Set<Text>()
  for report in reports { names.extend(report.versions) }

  ranked = names.filter(name => name != unspecified).map(name => (Version.named(name).rank(), name))
  newest_first = ranked.sorted().reversed().map(((_, name)) => name)
  if names.has(unspecified) { newest_first + [unspecified] } else { newest_first }
}
