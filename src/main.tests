// Tests of the whole server. Each feature's own scenes are beside its routes.
import server/access_test { Customer }
import server/request_search
import server/scenarios
import ./scenes { sign_in_as, sign_up, with_server }

fn set_up_customer(name: Str) -> Customer {
  (member, spare) = (sign_up(name), sign_in_as(name))
  Customer {
    people: [member],
    staff: [sign_in_as("olive")],
    leavers: [(spare, spare.new_request("POST", "/logout", ""))],
  }
}

// This fails if a generated request breaks a rule in state.stet, causes a panic or gets a 500.
test "no sequence of requests breaks a rule" (seed: request_search.Seed) with scenarios {
  request_search.run(with_server, seed, set_up_customer)
}
