import calls { Edit, Seen }
import server/access_test { Customer }
import server/scenarios { TestClient, anonymous, wait }
import server/two_worlds
import ./check_in
import ./download
import ./explanations
import ./helpers {
  arrive, bo_misses, explain_as, first_morning, hired, id_of, open_now, open_store, put_on,
  signed_in, take_over, thread_of, wait_for,
}
import ./inbox
import ./main { play }
import ./people
import ./records
import ./roster { Slot }
import ./samples { found, march }
import ./shifts

// This fails if a cashier can see or change what's another's, or use what's only for managers. It
// finds each export by itself.
test "each route keeps users apart" with scenarios {
  set_time_limit(5m)
  access_test.run(play_in_open_store, set_up_users, [
    :shared("/_calls/reset/*"),
    :shared_input("POST /_calls/check_in/file", "shift"),  // Anyone may take the open shift.
  ])
}

// This plays a scene twice, changing only a secret, and fails if any route then sends an outsider
// something different.
test "only a manager can tell what someone's email address is" with scenarios {
  set_time_limit(5m)
  two_worlds.run(play, worlds => {
    (meg, bo) = (open_store(), hired("Bo"))
    _ = worlds.secretly_either(
      owner: meg,
      outsiders: [bo, anonymous()],
      () => meg.post_call(Server.people.invite("Ann", "ann@example.com", :cashier)),
      () => meg.post_call(Server.people.invite("Ann", "amy@example.com", :cashier)),
    )
  })
}

test "a cashier can't tell what the report before theirs says" with scenarios {
  set_time_limit(5m)
  two_worlds.run(play, worlds => {
    (_, ann, bo) = (open_store(), hired("Ann"), hired("Bo"))
    _ = worlds.secretly_either(
      owner: ann,
      outsiders: [bo, anonymous()],
      () => ann.post_call(Server.check_in.file(1, found([], note: "All good"))),
      () => ann.post_call(Server.check_in.file(1, found([:trash], note: "A spill"))),
    )
    wait(8h)
    arrive(bo, [:trash])
    try_writes(bo, [1, 2])
  })
}

test "a cashier can't tell who rated their shift" with scenarios {
  set_time_limit(5m)
  two_worlds.run(play, worlds => {
    (meg, ann, bo, cy) = (open_store(), hired("Ann"), hired("Bo"), hired("Cy"))
    arrive(ann, [])
    wait(8h)
    filing = Server.check_in.file(2, found([:trash]))
    _ = worlds.secretly_either(
      owner: meg,
      outsiders: [ann],
      () => bo.post_call(filing),
      () => cy.post_call(filing),
    )
    expect ann.send(Server.shifts.sheet(1)).next is not none
    try_writes(ann, [1, 2])
  })
}

test "a cashier can't tell whether another has explained a shift, or been answered" with scenarios {
  set_time_limit(5m)
  two_worlds.run(play, worlds => {
    (meg, ann, bo) = (open_store(), hired("Ann"), hired("Bo"))
    arrive(ann, [])
    take_over(bo, [:trash])
    _ = worlds.secretly(owner: ann, outsiders: [bo, anonymous()], () => {
      explain_as(ann, 1, "I was unwell.")
      meg.post_call(Server.inbox.mark_read_and_reply(Seen.of(thread_of(meg, 1)), "Get well soon."))
    })

    try_writes(bo, [1, 2])
  })
}

test "a cashier can't tell who is on another's shift, who missed it, or whom they covered"
    with scenarios {
  set_time_limit(5m)
  di_files_at = each(15, 22)
  two_worlds.run(play, worlds => {
    (crew, di) = (first_morning(), hired("Di"))
    slot = Slot { day: march(1), shift_name: "Afternoon" }
    (bo_id, cy_id) = (id_of(crew.meg, "Bo"), id_of(crew.meg, "Cy"))
    _ = worlds.secretly_either(
      owner: crew.meg,
      outsiders: [crew.ann, di, anonymous()],
      () => crew.meg.post_call(Server.roster.put(slot, bo_id)),
      () => crew.meg.post_call(Server.roster.put(slot, cy_id)),
    )
    wait_for(1, 14, minute: 5)
    _ = di.post_call(Server.check_in.file(2, found([])))
    look_around([crew.ann, di])

    wait_for(1, di_files_at)
    arrive(di, [])
    look_around([crew.ann, di])
  })
}

test "a cashier can't tell that another has explained a missed shift, even by filing its report"
    with scenarios {
  set_time_limit(5m)
  two_worlds.run(play, worlds => {
    crew = bo_misses()
    wait_for(2, 6)
    _ = worlds.secretly(owner: crew.bo, outsiders: [crew.ann, anonymous()], () => {
      crew.bo.post_call(Server.explanations.explain(2, Edit.of("", "I was unwell.")))
    })

    for shift in 1..=4 {
      _ = crew.ann.post_call(Server.check_in.file(shift, found([])))
    }

    look_around([crew.ann])
  })
}

test "a cashier can't tell what the report after a shift that they missed says" with scenarios {
  set_time_limit(5m)
  two_worlds.run(play, worlds => {
    crew = first_morning()
    put_on(crew.meg, "Bo", 1, "Afternoon")
    wait_for(1, 22)
    _ = worlds.secretly_either(
      owner: crew.cy,
      outsiders: [crew.bo],
      () => crew.cy.post_call(Server.check_in.file(3, found([]))),
      () => crew.cy.post_call(Server.check_in.file(3, found([:trash]))),
    )
    look_around([crew.bo])
  })
}

fn look_around(outsiders: [TestClient]) {
  for outsider in outsiders {
    _ = outsider.post_call(Server.check_in.current())
    _ = outsider.post_call(Server.download.record(none, :ever))
    for shift in 1..=3 { _ = outsider.post_call(Server.shifts.sheet(shift)) }
    try_writes(outsider, [2])
  }
}

// two_worlds can't make up an Edit that fits, so an outsider sends these in the scene.
fn try_writes(outsider: TestClient, shifts: [Int]) {
  for shift in shifts {
    _ = outsider.post_call(Server.explanations.explain(shift, Edit.of("", "A guess")))
    for guess in [found([]), found([:trash])] {
      _ = outsider.post_call(Server.check_in.correct(shift, Edit.of(guess, found([:coffee]))))
    }
  }
}

fn play_in_open_store(scene: fn()) {
  play(() => {
    _ = open_store()
    scene()
  })
}

// A cashier has to be refused by any other route. Before you add one that uses the store's tables,
// prove it in privacy.stet.
const open_to_cashiers: [Str] = [
  "account/me",
  "calendar/this_year",
  "check_in/coming",
  "check_in/correct",
  "check_in/current",
  "check_in/file",
  "download/record",
  "explanations/explain",
  "explanations/thread",
  "records/record",
  "shifts/sheet",
  // These use none of the tables.
  "account/change_password",
  "account/sign_in",
  "reset/send_link",
  "reset/set_password",
  "session",
  "sign_out",
]

// This is called for each of two cashiers, on one server.
fn set_up_users(name: Str) -> Customer {
  (cashier, signed_out, meg) = (hired(name), hired("old-{name}"), signed_in("meg"))
  expect signed_out.post("/_calls/sign_out", "").status() == 204
  leaver = hired("left-{name}", :manager)
  _ = cashier.send(Server.records.record(id_of(meg, name), :week))
  work_a_shift(cashier, name)
  put_on(meg, name, 20, "Night")
  Customer {
    people: [cashier],
    staff: [copy meg],
    staff_only: [
      "/_calls/hours/*",
      "/_calls/inbox/*",
      "/_calls/overview/*",
      "/_calls/people/*",
      "/_calls/problems/*",
      "/_calls/roster/*",
      "/_calls/shift_log/*",
    ],
    refused: [
      (signed_out, "/_calls/account/me"),
      (cashier, "/_calls/* except {open_to_cashiers.map(path => "/_calls/{path}").join(" ")}"),
    ],
    leavers: [(leaver, meg.new_call(Server.people.set_disabled(id_of(meg, "left-{name}"), true)))],
  }
}

fn work_a_shift(cashier: TestClient, name: Str) {
  shift = open_now(cashier).shift.number
  findings = found([:trash], note: "{name} found a spill")
  cashier.send(Server.check_in.file(shift, findings))
  _ = cashier.send(Server.check_in.correct(shift, Edit.of(findings, findings)))
  _ = cashier.send(Server.explanations.explain(shift, Edit.of("", "{name} was alone")))

  // A cashier may read the report after their own, so a shift is left between the two cashiers'.
  // The one after that is open for the test to file.
  wait(16h)
}
