import ./fact { Kind }
import ./reading/comment_text

fn report(kind: Kind, name: Str) -> Fact { Fact { kind, name, stance: :reported } }
fn mention(kind: Kind, name: Str) -> Fact { Fact { kind, name, stance: :mentioned } }

test "a name may be spelled as in a comment" {
  (kind, name) = each(
    (Kind.version, "V2"),
    (Kind.version, "2.1"),
    (Kind.version, "3.0.0-RC.1"),
    (Kind.version, "@acme/ui@2.1.0"),
    (Kind.platform, "Mac OS X"),
    (Kind.platform, "node.js"),
    (Kind.platform_version, "google chrome 120.0.0"),
    (Kind.platform_version, "Safari (v17.2)"),
    (Kind.platform_version, "ubuntu version 22.04"),
    (Kind.platform_version, "React 19.0-rc.1"),
  )
  found = comment_text.separate(name, "@acme/ui").facts
  expect found.last()?.kind == kind
  expect tidy([report(kind, name)], "@acme/ui") == found
  expect tidy([mention(kind, name)], "@acme/ui") == found.map(Fact.as_mention)
  expect tidy(found, "@acme/ui") == found
}

test "a name is one thing of its kind, and nothing more" {
  name = each("", "latest", "Netscape 4", "2", "2.1 2.2", "iOS Safari", "on iOS", "webpack 5.88.0")
  kind = each(Kind.version, Kind.platform, Kind.platform_version)
  expect tidy([report(kind, name)], "ui") fails error.Error { status: 400, .. }

  for (other, its_name) in [
    (Kind.version, "2.1.0"),
    (Kind.platform, "iOS"),
    (Kind.platform_version, "iOS 17"),
  ] {
    if other != kind {
      expect tidy([report(kind, its_name)], "ui") fails error.Error { status: 400, .. }
    }
  }
}

test "whatever name is taken, its usual name is taken too" (given: Fact, library: Text) {
  facts = tidy([given], library) catch _ { return }
  expect tidy(facts, library) == facts
}

test "a fact that's given twice is saved once, as reported if either is" {
  given = [
    mention(:platform, "ios"),
    report(:platform_version, "iOS 17.0"),
    mention(:platform_version, "iOS 17"),
    mention(:version, "v2"),
    mention(:version, "2.0"),
    report(:still_broken, "anything"),
  ]
  expect tidy(given, "")
    == [report(:platform, "iOS"), report(:platform_version, "iOS 17"), mention(:version, "2.0.0")]
}

test "the limit of 64 counts the facts to save, apart from still_broken" {
  versions = List.filled_by(64, minor => report(:version, "v1.{minor}"))
  given = Given(versions + versions + [report(:still_broken, "1.0.0")], "")
  expect complete(given, [], Version.parse("v1")).size == 128
  expect tidy(versions[1..] + [report(:platform_version, "iOS 17")], "") fails error.Error {
    status: 400,
    ..,
  }
}

test "a trace has to be from the first reading, where it may have had either stance" {
  first = [mention(:trace, "Error: x #01"), report(:platform, "iOS")]
  crash = report(:trace, "Error: x #01")
  expect complete(Given([crash], ""), first, none) == [crash]
  expect complete(
    Given([report(:trace, each("Error: x", "iOS"))], ""),
    first,
    none,
  ) fails error.Error { status: 400, .. }
}

test "only a version that's reported from the fix on is still broken" {
  facts = ["2.0.0", "2.1.0-rc.1", "2.1.0", "2.10.0"].map(name => report(:version, name))
    + [mention(:version, "3.0.0"), report(:platform_version, "iOS 17")]
  given = Given { facts, still_broken: Set() }
  expect complete(given, [], none) == facts
  expect complete(given, [], Version.parse("2.1.0"))
    == facts + [
      report(:still_broken, "2.1.0, though fixed in 2.1.0"),
      report(:still_broken, "2.10.0, though fixed in 2.1.0"),
    ]
}

const broken_name = "2.1.0, though fixed in 2.1.0"

// What's saved of a list, on an issue that's said to be fixed in 2.1.0.
fn saved_of(list: [Fact]) -> List<Fact> { complete(Given(list, ""), [], Version.parse("2.1.0")) }

test "a still_broken fact that's given only as a mention is saved as one" {
  hope = mention(:still_broken, broken_name)
  expect saved_of([hope, report(:version, "v2.1"), report(:version, "2.2.0"), hope]) == [
    report(:version, "2.1.0"),
    report(:version, "2.2.0"),
    hope,
    report(:still_broken, "2.2.0, though fixed in 2.1.0"),
  ]
}

test "it's a report if it's given as one too, or if the mention's name isn't exact" {
  (version, broken) = (report(:version, "2.1.0"), report(:still_broken, broken_name))
  expect saved_of([version, broken, broken.as_mention()]) == [version, broken]
  expect saved_of([version, broken.as_mention(), broken]) == [version, broken]

  name = each(
    "2.1.0",
    "v2.1, though fixed in 2.1.0",
    "2.1.0, though fixed in 2.0.5",
    "2.1.0, Though fixed in 2.1.0",
    "{broken_name} ",
  )
  expect saved_of([version, mention(:still_broken, name)]) == [version, broken]
}

test "a mention of still_broken gives that fact to no other version" {
  version = each(mention(:version, "2.1.0"), report(:version, "2.0.0"))
  hope = mention(:still_broken, "{version.name}, though fixed in 2.1.0")
  expect saved_of([version, hope]) == [version]
}
