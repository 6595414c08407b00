import calls
import server/access_test { Customer }
import server/scenarios { Reply, TestClient, anonymous, wait }
import server/two_worlds
import ../share/miles { Span }
import ../share/walks { Walk }
import ./account { joined, signed_in }
import ./boards { set_up_busy_trail }
import ./main { play }
import ./obstacles { say }
import ./people { invited }
import ./positions { northbound, set_walk }
import ./reports { post_report }
import ./springs { add_spring }
import ./trail { change_trail, juniper_crest, set_up_trail }

// This fails if a user can see or change what's another's, or use what's only for rangers. It finds
// each export by itself. What the app is meant to share is listed here.
test "each route keeps users apart" with scenarios {
  set_time_limit(5m)
  access_test.run(play, set_up_users, [
    :shared("/_calls/account/join"),
    :shared("/_calls/reset/*"),
    :shared("/_calls/trail/details /_calls/trail/today /_calls/trail/today_if_set_up"),
    :shared_reply("/_calls/outlook/mine"),  // It has other people's reports.
    :shared("/_calls/reports/post /_calls/reports/log /_calls/reports/about_spring"),
    :shared("/_calls/obstacles/* /_calls/reports/about_obstacle"),
    :shared("/_calls/springs/list /_calls/conditions/* /_calls/strips/* /_calls/springs/unlisted"),
  ])
}

// The test above lets a `:shared` route send anything. This one plays a scene twice, changing only
// a secret, and fails if any route then sends an outsider something different.
test "only rangers can tell what a hiker's email address is" with scenarios {
  set_time_limit(5m)
  two_worlds.run(play, worlds => {
    (admin, (bo, _)) = (signed_in("admin"), invited("bo"))
    _ = worlds.secretly_either(
      owner: admin,
      outsiders: [bo, anonymous()],
      () => admin.post_call(Server.people.invite("Ann", "ann@example.com", :hiker)),
      () => admin.post_call(Server.people.invite("Ann", "amy@example.com", :hiker)),
    )
  })
}

test "nobody else can tell that a hiker has saved a position" with scenarios {
  set_time_limit(10m)
  two_worlds.run(play, worlds => {
    (admin, ann, bo) = (set_up_busy_trail(), joined("ann"), signed_in("bo"))
    _ = worlds.secretly(
      owner: ann,
      outsiders: [admin, bo, anonymous()],
      () => set_off(ann, far_north),
    )
    use_board(admin, ann, bo)
  })
}

test "nobody else can tell where a hiker is, or which way they're going" with scenarios {
  set_time_limit(10m)
  two_worlds.run(play, worlds => {
    (admin, ann, bo) = (set_up_busy_trail(), joined("ann"), signed_in("bo"))
    _ = worlds.secretly_either(
      owner: ann,
      outsiders: [admin, bo, anonymous()],
      () => set_off(ann, northbound),
      () => set_off(ann, far_north),
    )

    use_board(admin, ann, bo)
  })
}

// Once a minute, the server saves when each session was last used, if any was. That shifts the
// simulator's random numbers, and so the cookie of a sign-in that's waiting. Any request of Ann's
// does this, even a read, so she has to make one in both worlds. A real cookie can't be predicted.
test "a hiker's position makes no difference to a sign-in that's kept waiting" with scenarios {
  set_time_limit(10m)
  two_worlds.run(play, worlds => {
    (admin, ann, bo) = (set_up_trail(), joined("ann"), joined("bo"))
    _ = add_spring(admin, "Willow Seep", 5)
    wait(2m)
    _ = ann.send(Server.account.my_name())
    _ = worlds.secretly(
      owner: ann,
      outsiders: [admin, bo, anonymous()],
      () => set_off(ann, northbound),
    )
    for _ in 0..31 {
      _ = anonymous().post_call(Server.account.sign_in("admin@example.com", "a-wrong-guess"))
    }

    began = Clock.now()
    anonymous().send(Server.account.sign_in("admin@example.com", "a-password"))
    expect Clock.now() - began >= 20s
  })
}

const far_north = Walk { mile: 90, direction: :southbound, pace: 20, days: 1 }

fn set_off(hiker: TestClient, walk: Walk) -> Reply {
  hiker.post_call(Server.positions.save(calls.Edit.of(none, some(walk))))
}

// Does what might give Ann's position away, close to both of the places where she may be.
fn use_board(admin: TestClient, ann: TestClient, bo: TestClient) {
  set_walk(bo, northbound)
  _ = invited("cy")
  admin.send(Server.springs.add_many("21,Willow Seep"))
  trough = add_spring(admin, "Horse Trough", 79)
  _ = post_report(ann, :water(trough, :flowing))
  _ = admin.send(Server.reports.withdraw(post_report(ann, :fallen_tree(89))))
  for outsider in [admin, bo] {
    _ = outsider.send(Server.reports.log(:everyone, ""))
    _ = outsider.send(Server.reports.about_spring(trough, ""))
  }

  // Refusing this would give away that someone is farther north.
  change_trail(admin, trail.Details { ..juniper_crest, length: 80 })
}

test "once a report is withdrawn, only its writer can tell what it said" with scenarios {
  set_time_limit(10m)
  two_worlds.run(play, worlds => {
    (admin, ann, bo) = (set_up_busy_trail(), joined("ann"), signed_in("bo"))
    trough = add_spring(admin, "Horse Trough", 79)
    set_walk(bo, far_north)
    _ = worlds.secretly_either(
      owner: ann,
      outsiders: [admin, bo, anonymous()],
      () => post_and_withdraw(ann, :water(trough, :flowing), "Brimming"),
      () => post_and_withdraw(ann, :closure(Span.between(78, 85)), "Fire"),
    )

    // The closure went past this mile.
    change_trail(admin, trail.Details { ..juniper_crest, length: 80 })
    _ = bo.send(Server.reports.log(:everyone, ""))
    _ = bo.send(Server.reports.about_spring(trough, ""))
  })
}

test "nobody can tell what a closure's withdrawn first report said, once only a follow-up is left"
    with scenarios {
  set_time_limit(10m)
  two_worlds.run(play, worlds => {
    (admin, ann, bo) = (set_up_trail(), joined("ann"), joined("bo"))
    set_walk(bo, northbound)
    _ = worlds.secretly_either(
      owner: ann,
      outsiders: [admin, bo, anonymous()],
      () => post_and_be_confirmed(ann, bo, "Bridge out"),
      () => post_and_be_confirmed(ann, bo, "Fire"),
    )

    id = bo.send(Server.obstacles.uncleared())[0].id
    for outsider in [admin, bo] {
      _ = outsider.send(Server.obstacles.one(id))
      _ = outsider.send(Server.reports.about_obstacle(id, ""))
    }
  })
}

fn post_and_be_confirmed(writer: TestClient, other: TestClient, remark: Str) -> Reply {
  id = post_report(writer, :closure(Span.between(36, 40.5)), remark: remark)
  _ = say(other, id, :still_there, 1)
  writer.post_call(Server.reports.withdraw(id))
}

fn post_and_withdraw(writer: TestClient, finding: reports.Finding, remark: Str) -> Reply {
  writer.post_call(Server.reports.withdraw(post_report(writer, finding, remark: remark)))
}

// List what a lower role may use after `except`, so that a route that's added later is refused too.
const only_for_admins = """
  /_calls/people/* except /_calls/people/list /_calls/people/invite /_calls/people/withdraw
  /_calls/people/set_disabled /_calls/people/writers_email
  """

// This is called for each of two users, on one server. If the test can't make an export work, it
// prints a line to add here, and a release waits for that.
fn set_up_users(name: Str) -> Customer {
  (user, signed_out, admin) = (joined(name), joined("old-{name}"), set_up_trail())
  expect signed_out.post("/_calls/sign_out", "").status() == 204
  ((clerk, _), (leaver, leaver_id)) =
    (invited("clerk-{name}", :ranger), invited("left-{name}", :ranger))
  set_walk(user, Walk { ..northbound, mile: if name == "avocet" { 41.7 } else { 93.2 } })
  Customer {
    people: [user],
    staff: [copy admin, copy clerk],
    staff_only: [
      "/_calls/people/*",
      "/_calls/reports/count_standing /_calls/reports/withdraw_all",
      "/_calls/trail/* except /_calls/trail/details /_calls/trail/today /_calls/trail/today_if_set_up",
      "/_calls/springs/* except /_calls/springs/list /_calls/springs/unlisted",
    ],
    refused: [(signed_out, "/_calls/account/my_name"), (clerk, only_for_admins)],
    leavers: [(leaver, admin.new_call(Server.people.set_disabled(leaver_id, true)))],
  }
}
