import server/access_test { Customer }
import server/scenarios { anonymous }
import server/two_worlds
import ./account { signed_in }
import ./bookings { book }
import ./main { play }
import ./people { invited }

// This finds each export by itself, and fails if one lets a user see or change what's another's.
test "each route keeps users apart" with scenarios {
  set_time_limit(5m)
  access_test.run(play, set_up_users, [
    :shared("/_calls/reset/*"),
    :shared("/_calls/pipes/list"),
  ])
}

// This plays a scene twice, changing only a secret, and fails if any route then sends an outsider
// something different.
test "only a head rigger can tell what a member's email address is" with scenarios {
  set_time_limit(5m)
  two_worlds.run(play, worlds => {
    (rigger, (bo, _)) = (signed_in("rigger"), invited("bo"))
    _ = worlds.secretly_either(
      owner: rigger,
      outsiders: [bo, anonymous()],
      () => rigger.post_call(Server.people.invite("Ann", "ann@example.com", :touring)),
      () => rigger.post_call(Server.people.invite("Ann", "amy@example.com", :touring)),
    )
  })
}

// This is called for each of two touring companies, on one server.
fn set_up_users(name: Str) -> Customer {
  (rigger, (user, user_id)) = (signed_in("rigger"), invited(name))
  (signed_out, _) = invited("old-{name}")
  expect signed_out.post("/_calls/sign_out", "").status() == 204
  (leaver, leaver_id) = invited("left-{name}", :rigger)
  _ = book(rigger, name, [user_id])
  Customer {
    people: [user],
    staff: [copy rigger],
    staff_only: [
      "/_calls/people/*", "/_calls/bookings/*", "/_calls/pipes/add", "/_calls/pipes/update",
      "/_calls/pipes/remove",
    ],
    refused: [(signed_out, "/_calls/account/me")],
    leavers: [(leaver, rigger.new_call(Server.people.set_disabled(leaver_id, true)))],
  }
}
