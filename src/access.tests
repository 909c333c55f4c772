import server/access_test { Customer }
import server/scenarios { anonymous }
import server/two_worlds
import ./account { joined, signed_in }
import ./conditions
import ./crew
import ./faults
import ./main { play }
import ./nights
import ./people { invited }
import ./reports { withdraw_as }
import ./tonight

// The whole crew shares one desk, so this is about roles. It finds each export by itself, and fails
// if a role can use one that isn't listed for it below.
test "each route refuses the roles that it isn't for" with scenarios {
  set_time_limit(5m)
  access_test.run(play, set_up_crew, [
    :shared("/*"),
    :untested("/_calls/account/join"),  // It refuses everyone, as account.tests shows.
  ])
}

// This plays a scene twice, changing only an address, and fails if any route then sends an outsider
// something different.
test "only the admin can tell what someone's email address is" with scenarios {
  set_time_limit(5m)
  two_worlds.run(play, worlds => {
    (admin, (bo, _)) = (signed_in("admin"), invited("bo", :operator))
    _ = worlds.secretly_either(
      owner: admin,
      outsiders: [bo, anonymous()],
      () => admin.post_call(Server.people.invite("Ann", "ann@example.com", :viewer)),
      () => admin.post_call(Server.people.invite("Ann", "amy@example.com", :viewer)),
    )

    // The test can't make up arguments for these calls, so the scene has them.
    bo.send(Server.conditions.add_usual())
    crew.log(bo, 0, [], came_back: [crew.report(bo, "Dome sticks", [crew.cold])])
    crew.forecast(bo, 0, [crew.cold])
    withdraw_as(bo, crew.report(bo, "Fan rattles", [crew.wind]))
  })
}

test "someone who isn't signed in can read nothing" with scenarios {
  play(() => {
    stranger = anonymous()
    for reply in [
      stranger.post_call(Server.tonight.plan()),
      stranger.post_call(Server.faults.all()),
      stranger.post_call(Server.faults.one(1)),
      stranger.post_call(Server.nights.in_month(none)),
      stranger.post_call(Server.nights.one(crew.march(0))),
      stranger.post_call(Server.nights.earlier_versions(crew.march(0))),
      stranger.post_call(Server.conditions.list()),
    ] {
      expect reply.status() == 401
    }
  })
}

// What a role may use comes after `except`, so that a route that's added later is refused too.
const all_but_reading = """
  /_calls/* except /_calls/account/* /_calls/reset/* /_calls/session /_calls/sign_out
  /_calls/conditions/list /_calls/faults/* /_calls/nights/* /_calls/tonight/plan
  """

const for_operators = """
  /_calls/night_log/* /_calls/reports/* /_calls/tonight/set_expected /_calls/conditions/add
  /_calls/conditions/add_usual /_calls/comments/add
  """

const for_engineers = "/_calls/repairs/add /_calls/comments/add"
const for_admins = "/_calls/people/* /_calls/conditions/* /_calls/comments/add"

fn set_up_crew(name: Str) -> Customer {
  (viewer, admin) = (joined(name), signed_in("admin"))
  (operator, _) = invited("night-{name}", :operator)
  (engineer, _) = invited("day-{name}", :engineer)
  (leaver, leaver_id) = invited("left-{name}", :operator)
  admin.send(Server.people.set_disabled(leaver_id, true))
  operator.send(Server.conditions.add_usual())
  crew.repair(engineer, crew.report(operator, "Dome sticks", [crew.cold]))
  crew.log(operator, 0, [crew.cold])
  _ = operator.send(Server.nights.in_month(crew.march(0).year_month()))
  crew.forecast(operator, 0, [crew.cold])
  _ = crew.report(operator, "Fan rattles", [crew.wind])
  Customer {
    people: [copy operator, copy engineer, copy viewer],
    staff: [copy admin],
    staff_only: ["/_calls/people/*"],
    refused: [
      (viewer, all_but_reading),
      (operator, "{all_but_reading} {for_operators}"),
      (engineer, "{all_but_reading} {for_engineers}"),
      (admin, "{all_but_reading} {for_admins}"),
      (
        leaver,
        "/_calls/* except /_calls/account/sign_in /_calls/reset/* /_calls/session /_calls/sign_out",
      ),
    ],
  }
}
