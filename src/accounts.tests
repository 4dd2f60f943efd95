import server/scenarios { power_loss, start }
import ./scenes { say, sign_in_as, sign_up, with_issue, with_server }

fn role_of(name: Str) -> Int {
  scenarios.anonymous().post("/login", "name={name}&password={name}+password", :form).int_at("role")
}

test "only the owner appoints and dismisses maintainers" with scenarios {
  with_server(() => {
    (olive, ann, _) = (sign_in_as("olive"), sign_up("ann"), sign_up("bo"))
    expect ann.put("/maintainers/ann", "").status() == 403
    expect olive.put("/maintainers/nobody", "").status() == 404
    expect olive.put("/maintainers/ann", "").status() == 204
    expect role_of("ann") == access.maintainer_role

    expect ann.put("/maintainers/bo", "").status() == 403
    expect olive.delete("/maintainers/olive").status() == 403
    expect olive.delete("/maintainers/ann").status() == 204
    expect role_of("ann") == access.member_role
  })
}

test "logging out ends just that session, even after a restart" with scenarios {
  with_issue(cast => {
    second_session = sign_in_as("bob")
    expect cast.bob.post("/logout", "").status() == 204
    power_loss()
    start([])
    expect say(cast.bob, "+1").status() == 401 and say(second_session, "+1").status() == 201
  })
}
