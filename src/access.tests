import server/access_test { Customer }
import server/scenarios { anonymous, wait }
import server/two_worlds
import ./account { signed_in }
import ./check_in { arrive, found, open_store }
import ./main { play }
import ./people { hired, id_of }
import ./shifts

// This fails if a cashier can see or change what's another's, or use what's only for managers. It
// finds each export by itself.
test "each route keeps users apart" with scenarios {
  set_time_limit(5m)
  access_test.run(play, set_up_users, [
    :shared("/_calls/reset/*"),
    :shared_input("POST /_calls/check_in/file", "shift"),  // Anyone may take the open shift.
  ])
}

// This plays a scene twice, changing only a secret, and fails if any route then sends an outsider
// something different.
test "only a manager can tell what someone's email address is" with scenarios {
  set_time_limit(5m)
  two_worlds.run(play, worlds => {
    (meg, bo) = (signed_in("meg"), hired("Bo"))
    _ = worlds.secretly_either(
      owner: meg,
      outsiders: [bo, anonymous()],
      () => meg.post_call(Server.people.invite("Ann", "ann@example.com", :cashier)),
      () => meg.post_call(Server.people.invite("Ann", "amy@example.com", :cashier)),
    )
  })
}

test "a cashier can't tell what the report before theirs says" with scenarios {
  set_time_limit(5m)
  two_worlds.run(play, worlds => {
    (_, ann, bo) = (open_store(), hired("Ann"), hired("Bo"))
    _ = worlds.secretly_either(
      owner: ann,
      outsiders: [bo, anonymous()],
      () => ann.post_call(Server.check_in.file(1, found([], note: "All good"))),
      () => ann.post_call(Server.check_in.file(1, found([:trash], note: "A spill"))),
    )
    wait(8h)
    arrive(bo, [:trash])
    expect bo.send(Server.shifts.sheet(1)) fails _
  })
}

test "a cashier can't tell who rated their shift" with scenarios {
  set_time_limit(5m)
  two_worlds.run(play, worlds => {
    (meg, ann, bo, cy) = (open_store(), hired("Ann"), hired("Bo"), hired("Cy"))
    arrive(ann, [])
    wait(8h)
    filing = Server.check_in.file(2, found([:trash]))
    _ = worlds.secretly_either(
      owner: meg,
      outsiders: [ann],
      () => bo.post_call(filing),
      () => cy.post_call(filing),
    )
    expect ann.send(Server.shifts.sheet(1)).next is not none
  })
}

// This is called for each of two cashiers, on one server.
fn set_up_users(name: Str) -> Customer {
  (cashier, signed_out, meg) = (hired(name), hired("old-{name}"), open_store())
  expect signed_out.post("/_calls/sign_out", "").status() == 204
  leaver = hired("left-{name}", :manager)

  // A cashier may read the report after their own, so a shift is left between the two. The one
  // after that is open for the test to file.
  arrive(cashier, [:trash], note: "{name} found a spill")
  wait(16h)
  Customer {
    people: [cashier],
    staff: [copy meg],
    staff_only: [
      "/_calls/people/*", "/_calls/hours/*", "/_calls/problems/*",
      "/_calls/inbox/*", "/_calls/shift_log/*",
      "/_calls/overview/*",
    ],
    refused: [(signed_out, "/_calls/account/me")],
    leavers: [(leaver, meg.new_call(Server.people.set_disabled(id_of(meg, "left-{name}"), true)))],
  }
}
