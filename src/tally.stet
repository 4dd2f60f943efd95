// Works out who is affected, on which versions and platforms. Like folding, this isn't stored, so
// it always matches the comments that exist.
import ./fact { Fact, Kind }
import ./state { Comment, Comments }
import ./version { Version }

// The row or the column of those who named no version or no platform.
pub const unspecified = "unspecified"

// What one comment adds to the table. It counts under each pair of its versions and platforms.
pub data Report { person: Text, versions: List<Text>, platforms: List<Text> }

// Returns none if the comment doesn't say that its author has the bug.
pub fn report_of(comment: Comment) -> Report? {
  // No comment that could be folded is left out of the table, unless it's a repeat of prose.
  claim if comment.origin is :member and not comment.has_prose { result is not none }
  claim (result is not none) == is_counted(comment)
  claim if result is some(report) {
    report.person == comment.author.name and every name: Text {
      report.versions.has(name) == is_under(comment, :version, name)
        and report.platforms.has(name) == is_under(comment, :platform, name)
    }
  }

  is_affected = match comment.origin {
    :opening => true
    :member =>
      comment.agrees or not comment.has_prose or comment.facts.any(fact => fact.stance is :reported)
    :maintainer => comment.agrees  // They often discuss versions on which they haven't seen it.
  }

  if not is_affected { return none }
  Report {
    person: comment.author.name,
    versions: reported(comment, :version),
    platforms: reported(comment, :platform),
  }
}

// Whether a comment puts its author in the table at all.
spec fn is_counted(comment: Comment) -> Bool {
  reports_something = any fact in comment.facts { fact.stance is :reported }
  comment.origin is :opening
    or comment.agrees
    or (comment.origin is :member and (reports_something or not comment.has_prose))
}

// Whether a comment belongs in the row or the column that has this name.
spec fn is_under(comment: Comment, kind: Kind, name: Text) -> Bool {
  if any fact in comment.facts { fact.kind == kind and fact.stance is :reported } {
    any fact in comment.facts {
      fact.kind == kind and fact.stance is :reported and fact.name == name
    }
  } else {
    name == unspecified
  }
}

fn reported(comment: Comment, kind: Kind) -> List<Text> {
  facts = comment.facts.filter(fact => fact.kind == kind and fact.stance is :reported)
  if facts.is_empty() { [unspecified] } else { facts.map(fact => fact.name) }
}

// The reports that a thread's comments make, folded or not.
pub fn reports_in(comments: Comments, issue: Int) -> List<Report> {
  claim every report in result {
    any number: Int {
      comments.row((issue, number)) is some(comment) and report_of(comment) == report
    }
  }

  claim every number: Int {
    if comments.row((issue, number)) is some(comment) and report_of(comment) is some(report) {
      result.has(report)
    }
  }

  var reports = List<Report>()
  for row in comments.all().under(issue) {
    invariant every report in reports {
      any number: Int {
        comments.row((issue, number)) is some(comment) and report_of(comment) == report
      }
    }

    invariant every number: Int {
      if comments.row((issue, number)) is some(comment) and report_of(comment) is some(report) {
        reports.has(report) or _rest.rows_left().has((issue, number))
      }
    }

    prove row.key().0 == issue and comments.row((issue, row.key().1)) == row.value()
    reports.push(report_of(row.value()) else continue)
  }

  reports
}

// From the saved comments to the table: a person is in a cell, a row, a column or the total just if
// one of their comments in that thread belongs there.
pub proof fn table_matches_thread(
  comments: Comments,
  issue: Int,
  version: Text?,
  platform: Text?,
  person: Text,
) {
  claim affected(reports_in(comments, issue), version, platform).has(person) == any number: Int {
    comments.row((issue, number)) is some(comment)
      and comment.author.name == person
      and is_counted(comment)
      and (if version is some(name) { is_under(comment, :version, name) })
      and (if platform is some(name) { is_under(comment, :platform, name) })
  }
}

// A mention, such as an unticked box, neither puts anyone in the table nor moves them in it.
pub proof fn mentions_count_for_nothing(
  comment: Comment,
  mention: Fact,
  at: Size,
  with_mention: Comment,
) {
  require mention.stance is :mentioned and at <= comment.facts.size
  require with_mention.facts == comment.facts[..at] + [mention] + comment.facts[at..]
  require with_mention == Comment { ..comment, facts: with_mention.facts }
  claim report_of(with_mention) == report_of(comment)
}

// Being a repeat neither puts anyone in the table nor takes them out of it.
pub proof fn repeats_count_the_same(comment: Comment, repeats: Int?) {
  claim report_of(Comment { ..comment, repeats }) == report_of(comment)
}

// Who has reported a version and a platform in one comment. None stands for any.
pub fn affected(reports: [Report], version: Text?, platform: Text?) -> Set<Text> {
  claim every person: Text {
    result.has(person) == any report in reports {
      report.person == person
        and includes(report.versions, version)
        and includes(report.platforms, platform)
    }
  }

  var people = Set<Text>()
  for report in reports {
    if includes(report.versions, version) and includes(report.platforms, platform) {
      people.add(report.person)
    }
  }

  people
}

fn includes(names: [Text], wanted: Text?) -> Bool {
  claim if wanted is some(name) { result == names.has(name) } else { result }

  names.has(wanted else return true)
}

// One row of the table, by platform. A cell is a set, so a person counts once in it.
pub fn row(reports: [Report], version: Text?) -> Map<Text, Set<Text>> {
  claim every platform: Text {
    every person: Text {
      is_in(result, platform, person) == has_reported(reports, person, version, platform)
    }
  }

  var cells = Map<Text, Set<Text>>()
  for report in reports {
    if includes(report.versions, version) { add_to_cells(edit cells, report) }
  }

  cells
}

fn add_to_cells(edit cells: Map<Text, Set<Text>>, report: Report) {
  claim every platform: Text {
    every person: Text {
      is_in(cells, platform, person)
        == (is_in(old cells, platform, person)
          or (person == report.person and report.platforms.has(platform)))
    }
  }

  for at, name in report.platforms {
    invariant every platform: Text {
      every person: Text {
        is_in(cells, platform, person)
          == (is_in(old cells, platform, person)
            or (person == report.person and report.platforms[..at].has(platform)))
      }
    }

    cells.get_or_insert(name, Set()).add(report.person)
  }
}

spec fn has_reported(reports: [Report], person: Text, version: Text?, platform: Text) -> Bool {
  any report in reports {
    report.person == person
      and includes(report.versions, version)
      and report.platforms.has(platform)
  }
}

spec fn is_in(cells: Map<Text, Set<Text>>, platform: Text, person: Text) -> Bool {
  cells.get(platform) is some(people) and people.has(person)
}

// The table's rows, with the newest version first and `unspecified` last.
pub fn versions(reports: [Report]) -> List<Text> {
  claim every name: Text {
    result.has(name) == any report in reports { report.versions.has(name) }
  }

  var names = Set<Text>()
  for report in reports { names.extend(report.versions) }

  ranked = names.filter(name => name != unspecified).map(name => (Version.named(name).rank(), name))
  prove every name: Text {
    (names.has(name) and name != unspecified) == any entry in ranked { entry.1 == name }
  }

  newest_first = ranked.sorted().reversed().map(((_, name)) => name)
  prove every name: Text {
    newest_first.has(name) == (names.has(name) and name != unspecified)
  }

  if names.has(unspecified) { newest_first + [unspecified] } else { newest_first }
}
