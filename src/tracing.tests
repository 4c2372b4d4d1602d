import server/store
import ./samples { late_report_of, report_of, usual_schedule }

type Mark = fine | poor | late_fine | late_poor | missing

// The first mark is shift 1's, and each is for the trash.
fn reports_of(marks: [Mark]) -> Reports {
  var reports: Reports = store.Table()
  for i, mark in marks {
    if mark is :fine { reports.put(i + 1, report_of("ann", [])) }
    if mark is :poor { reports.put(i + 1, report_of("ann", [:trash])) }
    if mark is :late_fine { reports.put(i + 1, late_report_of(i + 1, [])) }
    if mark is :late_poor { reports.put(i + 1, late_report_of(i + 1, [:trash])) }
  }

  reports
}

fn problems_in(marks: [Mark], first: Int = 1) -> List<Problem> {
  problems_since(reports_of(marks), usual_schedule(), first, marks.size)
}

test "a problem that's handed on is traced to where it began, even before the period" {
  expect problems_in([:fine, :fine, :poor, :poor, :poor, :fine], first: each(1, 5))
    == [Problem { area: :trash, origin: 2, first_seen: 3, last_seen: 5, ending: :fixed, fixer: 5 }]
}

test "a problem isn't traced across a missing report" {
  expect problems_in([:fine, :poor, :missing, :poor]) == [
    Problem {
      area: :trash,
      origin: 1,
      first_seen: 2,
      last_seen: 2,
      ending: :lost_track,
      fixer: none,
    },
    Problem {
      area: :trash,
      origin: none,
      first_seen: 4,
      last_seen: 4,
      ending: :still_poor,
      fixer: none,
    },
  ]
}

test "a problem is still poor while the next report can yet be filed" {
  expect problems_in([:poor, :missing])[0].ending is :still_poor
  expect problems_in([:poor, :missing, :missing])[0].ending is :lost_track
}

test "each poor rating is in just one problem, each slip begins one, and each repair ends one" (
  marks: List<Mark>,
) {
  problems = problems_in(marks)
  for i, mark in marks {
    shift = i + 1
    covering = problems.count(problem => problem.first_seen <= shift <= problem.last_seen)
    expect covering == if mark is :poor | :late_poor { 1 } else { 0 }

    slipped = mark is :fine and marks.get(i + 1) == :poor
    expect problems.count(problem => problem.origin == shift) == if slipped { 1 } else { 0 }

    fixed = mark is :poor and marks.get(i + 1) == :fine
    expect problems.count(problem => problem.fixer == shift) == if fixed { 1 } else { 0 }
  }
}
