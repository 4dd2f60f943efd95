import server/scenarios
import ./scenes { with_issue }

test "every list takes a limit from 1 to 200" with scenarios {
  with_issue(cast => {
    for path in ["/issues", "/issues/1/comments", "/issues/1/tally", "/notifications"] {
      statuses = [0, 1, 200, 201].map(limit => cast.olive.get("{path}?limit={limit}").status())
      expect statuses == [400, 200, 200, 400]
    }
  })
}
