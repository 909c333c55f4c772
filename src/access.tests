import server/access_test { Customer }
import server/scenarios { Reply, TestClient, anonymous, checkpoint }
import server/two_worlds
import ./account { joined, mailed_code, signed_in }
import ./comments
import ./conditions
import ./crew
import ./faults
import ./main { play }
import ./nights
import ./people { invited }
import ./records { Report }
import ./reports { NewFault, withdraw_as }
import ./reset
import ./tonight

// The whole crew shares one desk, so this is about roles. It finds each export by itself, and fails
// if a role can use one that isn't listed for it below.
test "each route refuses the roles that it isn't for" with scenarios {
  set_time_limit(5m)
  access_test.run(play, set_up_crew, [
    :shared("/*"),
    :untested("/_calls/account/join"),  // It refuses everyone, as account.tests shows.
  ])
}

// This plays a scene twice, changing only an address, and fails if any route then sends an outsider
// something different.
test "only the admin can tell what someone's email address is" with scenarios {
  set_time_limit(5m)
  two_worlds.run(play, worlds => {
    (admin, (bo, _)) = (signed_in("admin"), invited("bo", :operator))
    outsiders = [copy bo, invited("ed", :engineer).0, joined("vera"), anonymous()]
    _ = worlds.secretly_either(
      owner: admin,
      outsiders: outsiders,
      () => admin.post_call(Server.people.invite("Ann", "ann@example.com", :viewer)),
      () => admin.post_call(Server.people.invite("Ann", "amy@example.com", :viewer)),
    )

    make_awkward_calls(bo)
  })
}

// The outsider knows every word in the scene, even Ann's password, so signing in with that tells
// them her address. The test above covers signing in.
test "the rows that someone signs don't give their email address away" with scenarios {
  set_time_limit(5m)
  two_worlds.run(
    play,
    worlds => {
      (admin, (bo, _)) = (signed_in("admin"), invited("bo", :operator))
      _ = worlds.secretly_either(
        owner: admin,
        outsiders: [bo],
        () => work_a_night_as(admin, "ann"),
        () => work_a_night_as(admin, "amy"),
      )

      make_awkward_calls(bo)
    },
    except: ["POST /_calls/account/sign_in"],
  )
}

// The tests can't make up arguments for these calls, so their scenes have them.
fn make_awkward_calls(operator: TestClient) {
  operator.send(Server.conditions.add_usual())
  crew.log(operator, 0, [], came_back: [crew.report(operator, "Dome sticks", [crew.cold])])
  crew.forecast(operator, 0, [crew.cold])
  crew.expect_hours(operator, 0, crew.cold, ["22:00–02:00"])
  withdraw_as(operator, crew.report(operator, "Fan rattles", [crew.wind]))
}

// Invites Ann at this address. She then signs each kind of row that an operator can.
fn work_a_night_as(admin: TestClient, mailbox: Str) -> Reply {
  since = checkpoint()
  reply = admin.post_call(Server.people.invite("Ann", "{mailbox}@example.com", :operator))
  anonymous().send(Server.reset.set_password(mailed_code(mailbox, since), "a-password"))
  ann = signed_in(mailbox)
  ann.send(Server.conditions.add_usual())
  number = crew.report(ann, "Slit jams", [crew.cold])
  ann.send(Server.comments.add(number, "It may be the interlock."))
  withdraw_as(ann, number)
  for weather in [crew.cold, crew.wind] { crew.log(ann, -1, [weather]) }
  crew.log(ann, 0, [crew.wind])
  crew.forecast(ann, 0, [crew.wind])
  reply
}

test "someone who isn't signed in can read nothing" with scenarios {
  play(() => {
    stranger = anonymous()
    for reply in [
      stranger.post_call(Server.tonight.plan()),
      stranger.post_call(Server.faults.all()),
      stranger.post_call(Server.faults.one(1)),
      stranger.post_call(Server.nights.in_month(none)),
      stranger.post_call(Server.nights.one(crew.march(0))),
      stranger.post_call(Server.nights.earlier_versions(crew.march(0))),
      stranger.post_call(Server.conditions.list()),
    ] {
      expect reply.status() == 401
    }
  })
}

// What a role may use comes after `except`, so that a route that's added later is refused too.
const all_but_reading = """
  /_calls/* except /_calls/account/* /_calls/reset/* /_calls/session /_calls/sign_out
  /_calls/conditions/list /_calls/faults/* /_calls/nights/* /_calls/tonight/plan
  """

const for_operators = """
  /_calls/log_form/* /_calls/night_log/* /_calls/reports/* /_calls/forecasts/*
  /_calls/conditions/add /_calls/conditions/add_usual /_calls/comments/add
  """

const for_engineers = "/_calls/repairs/add /_calls/comments/add"
const for_admins = "/_calls/people/* /_calls/conditions/* /_calls/comments/add"

// It's from an earlier night than the one that's logged below, whose save would strike it out.
fn withdraw_a_duplicate(operator: TestClient) {
  report = Report { title: "Shutter jams", conditions: [crew.cold] }
  adding = Server.reports.add(NewFault { report, first_seen: crew.march(-1) })
  original = operator.send(adding)
  withdraw_as(operator, operator.send(adding), duplicate_of: original)
}

fn set_up_crew(name: Str) -> Customer {
  (viewer, admin) = (joined(name), signed_in("admin"))
  (operator, _) = invited("night-{name}", :operator)
  (engineer, _) = invited("day-{name}", :engineer)
  (leaver, leaver_id) = invited("left-{name}", :operator)
  admin.send(Server.people.set_disabled(leaver_id, true))
  operator.send(Server.conditions.add_usual())
  crew.repair(engineer, crew.report(operator, "Dome sticks", [crew.cold]))
  crew.log(operator, 0, [crew.cold])
  _ = operator.send(Server.nights.in_month(crew.march(0).year_month()))
  crew.forecast(operator, 0, [crew.cold])
  crew.expect_hours(operator, 0, crew.cold, ["22:00–02:00"])
  withdraw_a_duplicate(operator)
  _ = crew.report(operator, "Fan rattles", [crew.wind])
  Customer {
    people: [copy operator, copy engineer, copy viewer],
    staff: [copy admin],
    staff_only: ["/_calls/people/*"],
    refused: [
      (viewer, all_but_reading),
      (operator, "{all_but_reading} {for_operators}"),
      (engineer, "{all_but_reading} {for_engineers}"),
      (admin, "{all_but_reading} {for_admins}"),
      (
        leaver,
        "/_calls/* except /_calls/account/sign_in /_calls/reset/* /_calls/session /_calls/sign_out",
      ),
    ],
  }
}
