// Tests of the whole server. Each feature's own scenes are beside its routes.
import server/access_test { Customer }
import server/request_search
import server/scenarios
import ./scenes { open_issue, say, sign_in_as, sign_up, with_server }

fn set_up_customer(name: Str) -> Customer {
  (member, spare) = (sign_up(name), sign_in_as(name))
  olive = sign_in_as("olive")
  issue = open_issue(member, "The menu jumps on 2.0.0").int_at("number")
  _ = olive.put("/issues/{issue}/fix", `{"version":"2.1.0"}`)
  for _ in 0..2 { _ = say(member, "Same on 2.1.0, iOS") }

  Customer {
    people: [member],
    staff: [olive],
    leavers: [(spare, spare.new_request("POST", "/logout", ""))],
  }
}

// This fails if a generated request breaks a rule in state.stet, causes a panic or gets a 500.
test "no sequence of requests breaks a rule" (seed: request_search.Seed) with scenarios {
  request_search.run(with_server, seed, set_up_customer)
}
