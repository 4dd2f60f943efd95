// The routes for the table of who is affected.
import error
import json { Json }
import server/http { Anyone, Request }
import server/verbs { Verbs }
import ./folding
import ./paging { Page }
import ./reading/vocabulary
import ./state { database, Issue }
import ./tally { Report }
import ./version { Version }

pub fn add_routes(edit router: http.Router<Text>) {
  router.read("GET /issues/:issue/tally", show_table)
  router.read("GET /issues/:issue/affected", list_people)
}

data Cell { platform: Text, people: Size }
data Row { version: Text, supposedly_fixed: Bool, people: Size, platforms: List<Cell> }
Row is Json

data TableView is Json {
  people: Size,
  folded_comments: Size,
  platforms: List<Cell>,
  versions: Page<Row>,
}

fn show_table(_: Anyone, request: Request, issue: Int, wanted: paging.Wanted) -> TableView {
  database.read(request, state => {
    found = error.found(state.issues.get(issue))
    reports = tally.reports_in(state.comments, issue)
    page = paging.of_names(tally.versions(reports), wanted)

    var folded_comments = 0
    for row in state.comments.all().under(issue) {
      if folding.is_folded(state.comments, row.key(), row.value()) { folded_comments += 1 }
    }

    TableView {
      people: tally.affected(reports, none, none).size,
      folded_comments,
      platforms: cells(reports, none),
      versions: Page {
        items: page.items.map(version => row_of(found, reports, version)),
        next: page.next,
      },
    }
  })
}

fn row_of(issue: Issue, reports: [Report], version: Text) -> Row {
  Row {
    version,
    supposedly_fixed: version != tally.unspecified
      and issue.fixed_in is some(fix)
      and Version.named(version).is_at_least(fix),
    people: tally.affected(reports, version, none).size,
    platforms: cells(reports, version),
  }
}

fn cells(reports: [Report], version: Text?) -> List<Cell> {
  // Each platform with anyone in it is listed once, with how many different people that is.
  claim if tally.row(reports, version) returns row {
    (every cell in result {
      row.get(cell.platform) is some(people) and cell.people == people.size
    })
      and every platform, _ in row {
        any cell in result { cell.platform == platform }
      }
  }

  claim every j in 0..result.size {
    every i in 0..j { result[i].platform != result[j].platform }
  }

  counted =
    tally.row(reports, version).map((platform, people) => Cell { platform, people: people.size })
  counted.sorted_by(cell => (-cell.people, cell.platform[..]))
}

// Leave out either field to list a whole row or column. Each may be spelled as in a comment.
data Place is http.Query { version: Text?, platform: Text? }
data People is Json { people: List<Text> }

fn list_people(_: Anyone, request: Request, issue: Int, place: Place) -> People {
  version = place.version.map(text => Version.parse(text)?.name() else copy text)
  platform = place.platform.map(text => vocabulary.platform_named(text) else copy text)
  database.read(request, state => {
    if not state.issues.has(issue) { fail error.not_found() }
    reports = tally.reports_in(state.comments, issue)
    People { people: tally.affected(reports, version, platform).keys() }
  })
}
