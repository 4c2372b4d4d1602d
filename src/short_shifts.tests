// The wait to file a report, in a shift that new hours or a change of the clocks has cut short.
import test_tabs
import time
import server/scenarios { wait }
import ../share/timetable { plan }
import ./helpers {
  Crew, arrive, first_morning, glance, hired, open_now, put_on, set_hours, signed_in, wait_for,
}
import ./main { play }
import ./records
import ./samples { starting_at }
import ./shifts

with scenarios

// Bo is on Tuesday's Afternoon and Night, and has filed the first. That Night is shift 6 and starts
// at 23:00. By the new hours, Wednesday's starts this many minutes after midnight.
fn night_ending_at(minutes: Int) -> Crew {
  crew = first_morning()
  set_hours(crew.meg, "America/Sao_Paulo", [
    plan("Morning", 7),
    plan("Afternoon", 15),
    plan("Night", 23),
  ])
  for name in ["Afternoon", "Night"] { put_on(crew.meg, "Bo", 2, name) }
  wait_for(2, 15)
  arrive(crew.bo, [])

  set_hours(crew.meg, "America/Sao_Paulo", [
    starting_at(minutes, "Night"),
    plan("Morning", 8),
    plan("Afternoon", 16),
  ])
  crew
}

test "in a shift of an hour, the wait ends 15 minutes before its report closes" with test_tabs {
  play(() => {
    crew = night_ending_at(0)
    wait_for(2, 23)
    expect glance(crew.bo, "/check-in", ".filed p")
      == ["Since you filed the last one, you can file it at 11:15 PM."]
    expect glance(crew.cy, "/check-in", ".filed p")
      == ["If you're covering, you can file it at 11:15 PM."]

    wait_for(2, 23, minute: 14)
    expect arrive(crew.bo, []) fails e
      and e.message
        == "You filed the last report, so you can't file this one until 15 minutes before it closes."
    expect arrive(crew.cy, []) fails e
      and e.message
        == "Someone else is on this shift, so you can't file its report until 15 minutes before it closes."

    wait_for(2, 23, minute: 15)
    arrive(crew.bo, [])
    wait_for(3, 1)
    record = crew.bo.send(Server.records.record(none, :week))
    expect record.shifts.map(one => "{one.shift.day} {one.shift.name}")
      == ["2027-03-02 Night", "2027-03-02 Afternoon"]
    expect record.shifts[1].outcome is :judged(_) and not record.shifts.any(one => one.is_missed)
  })
}

test "the wait never goes on past half an hour into the shift" with test_tabs {
  (minutes, clock, words) = each(
    (10, "11:25 PM", "15 minutes before it closes"),
    (15, "11:30 PM", "half an hour into its shift"),
    (60, "11:30 PM", "half an hour into its shift"),
  )

  play(() => {
    bo = night_ending_at(minutes).bo
    wait_for(2, 23)
    expect glance(bo, "/check-in", ".filed p")
      == ["Since you filed the last one, you can file it at {clock}."]
    expect arrive(bo, []) fails e and e.message.ends_with("until {words}.")
  })
}

// The report opens at 23:29, and closes a minute or a quarter of an hour later.
test "nobody waits for a report that's open for 15 minutes or less" {
  play(() => {
    crew = first_morning()
    set_hours(crew.meg, "America/Sao_Paulo", [plan("Day", 12), starting_at(1439, "Night")])
    put_on(crew.meg, "Bo", 2, "Night")
    wait_for(2, 12)
    arrive(crew.bo, [])
    set_hours(crew.meg, "America/Sao_Paulo", [starting_at(each(0, 14), "Night"), plan("Day", 12)])
    wait_for(2, 23, minute: 29)
    for cashier in [crew.bo, crew.cy] { expect open_now(cashier).wait is none }
    arrive(each(crew.bo, crew.cy), [])
    expect crew.meg.send(Server.shifts.sheet(4)).outcome is :judged(_)
  })
}

fn wait_until(text: Str) {
  wait((time.parse(text) else panic("not a time")) - Clock.now(), jumps: 1)
}

test "someone who stays on as the clocks go forward can still file" with test_tabs {
  play(() => {
    (meg, bo) = (signed_in("meg"), hired("Bo"))
    set_hours(meg, "America/Chicago", [plan("Night", 1), plan("Dawn", 3), plan("Day", 12)])
    wait_until("2027-03-13T12:00:00-06:00")
    arrive(bo, [])
    wait_until("2027-03-14T01:00:00-06:00")
    expect glance(bo, "/check-in", ".filed p")
      == ["If you're staying on, you can file it at 1:15 AM."]

    wait_until("2027-03-14T01:15:00-06:00")
    arrive(bo, [])
    expect bo.send(Server.records.record(none, :week)).shifts.map(one => one.shift.name)
      == ["Night", "Day"]
  })
}
