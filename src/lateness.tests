// A late report judges nobody. Each scene starts on Monday at 06:00, with Ann's report.
import calls { Edit }
import server/scenarios { TestClient, wait }
import ../share/ratings { Area }
import ./check_in { arrive, found, open_store }
import ./main { play }
import ./people { hired }
import ./records

with scenarios

fn correct_second(cashier: TestClient, was: [Area], poor: [Area], note: Str = "") {
  _ = cashier.send(Server.check_in.correct(2, Edit.of(found(was), found(poor, note: note))))
}

fn times_blamed(cashier: TestClient) -> Int {
  cashier.send(Server.records.record(none, :ever)).tally.let_slip
}

test "a report that's filed seven hours in doesn't blame the shift before" {
  play(() => {
    (_, ann, bo) = (open_store(), hired("Ann"), hired("Bo"))
    arrive(ann, [])
    wait(15h)
    arrive(bo, [:trash])
    expect times_blamed(ann) == 0
  })
}

test "a rating that's changed seven hours in doesn't blame the shift before" {
  play(() => {
    (_, ann, bo) = (open_store(), hired("Ann"), hired("Bo"))
    arrive(ann, [])
    wait(8h)
    arrive(bo, [])
    wait(7h)
    correct_second(bo, [], [:trash])
    expect times_blamed(ann) == 0
  })
}
