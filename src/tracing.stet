// Follows each problem back to the shift where it began, and on to the one that fixed it.
import ../share/ratings { Area, Rating }
import ./judging { is_judged, is_missing, was_judged }
import ./report { Reports }
import ./schedule { Schedule }

// A problem is lost track of when the report after it is missing.
pub type Ending = fixed | still_poor | lost_track

// An unbroken run of reports that found an area poor. `origin` is the shift that let it slip, and
// `fixer` the one that fixed it. Each is none unless that shift was judged.
pub data Problem {
  area: Area,
  origin: Int?,
  first_seen: Int,
  last_seen: Int,
  ending: Ending,
  fixer: Int?,
}

fn rating(reports: Reports, shift: Int, area: Area) -> Rating? {
  claim result == reports.row(shift)?.findings().ratings.for_area(area)

  reports.get(shift).map(filed => filed.findings().ratings.for_area(area))
}

// The problem that this shift walked into, if it found the area poor.
pub fn trace(
  reports: Reports,
  schedule: Schedule,
  area: Area,
  shift: Int,
  open_shift: Int,
) -> Problem? {
  claim (result is not none) == (rating(reports, shift, area) == :poor)
  claim if result is some(problem) {
    problem.covers(area, shift) and every seen in problem.first_seen..=problem.last_seen {
      rating(reports, seen, area) == :poor
    }
  }

  // The run is whole, and it's untraced only if the shift before it is unjudged.
  claim if result is some(problem) {
    before = problem.first_seen - 1
    rating(reports, before, area) != :poor
      and if is_judged(reports, schedule, before) {
        problem.origin == before
      } else {
        problem.origin is none
      }
  }

  // It's fixed just when the next report found it fine. That's to the credit of the last shift that
  // found it poor, unless that shift is unjudged.
  claim if result is some(problem) {
    (problem.ending is :fixed) == (rating(reports, problem.last_seen + 1, area) == :fine)
      and if is_judged(reports, schedule, problem.last_seen) {
        problem.fixer == problem.last_seen
      } else {
        problem.fixer is none
      }
  }

  // The shift that gets the blame was judged to have let it slip, and likewise for the credit.
  claim if result?.origin is some(blamed) { was_judged(reports, schedule, blamed, area, :let_slip) }
  claim if result?.fixer is some(credited) { was_judged(reports, schedule, credited, area, :fixed) }

  // It's lost track of just when the report after it is missing. It's only called still poor while
  // that report can yet be filed.
  claim if result is some(problem) {
    (problem.ending is :lost_track) == is_missing(reports, problem.last_seen + 1, open_shift)
  }

  claim if result is some(problem) {
    (problem.ending is :still_poor)
      == (reports.row(problem.last_seen + 1) is none and problem.last_seen + 1 >= open_shift)
  }

  if rating(reports, shift, area) != :poor { return none }
  var first_seen = shift, last_seen = shift
  while rating(reports, first_seen - 1, area) == :poor { first_seen -= 1 }
  while rating(reports, last_seen + 1, area) == :poor { last_seen += 1 }

  origin = if_judged(reports, schedule, first_seen - 1, open_shift)
  fixer = if_judged(reports, schedule, last_seen, open_shift)
  ending: Ending = if reports.has(last_seen + 1) {
    :fixed
  } else if last_seen + 1 < open_shift {
    :lost_track
  } else {
    :still_poor
  }

  Problem { area, origin, first_seen, last_seen, ending, fixer }
}

fn if_judged(reports: Reports, schedule: Schedule, shift: Int, open_shift: Int) -> Int? {
  if judging.outcome(reports, schedule, shift, open_shift) is :judged(_) { shift } else { none }
}

// Each problem that a report has shown since `first`, even if it began before that.
pub fn problems_since(
  reports: Reports,
  schedule: Schedule,
  first: Int,
  open_shift: Int,
) -> List<Problem> {
  // No poor rating is left out.
  claim every area: Area {
    every shift: Int {
      if shift >= first and rating(reports, shift, area) == :poor {
        result.any(problem => problem.covers(area, shift))
      }
    }
  }

  // Nothing is made up, or listed twice.
  claim every problem in result { problem.was_traced(reports, schedule, first, open_shift) }
  claim every j in 0..result.size {
    every i in 0..j {
      result[i].area != result[j].area or result[i].last_seen < result[j].first_seen
    }
  }

  var problems = List<Problem>()
  for area in Area.all {
    problems.append(problems_in_area(reports, schedule, area, first, open_shift))
  }

  problems
}

fn problems_in_area(
  reports: Reports,
  schedule: Schedule,
  area: Area,
  first: Int,
  open_shift: Int,
) -> List<Problem> {
  claim every shift: Int {
    if shift >= first and rating(reports, shift, area) == :poor {
      result.any(problem => problem.covers(area, shift))
    }
  }

  claim every problem in result {
    problem.area == area and problem.was_traced(reports, schedule, first, open_shift)
  }

  claim every j in 0..result.size {
    every i in 0..j { result[i].last_seen < result[j].first_seen }
  }

  last = report.last_on_record(reports, open_shift)
  var problems = List<Problem>(), shift = first
  while shift <= last {
    // Each poor rating so far is in a problem, and each of those problems has ended.
    invariant first <= shift
    invariant every seen in first..shift {
      if rating(reports, seen, area) == :poor {
        problems.any(problem => problem.covers(area, seen))
      }
    }

    invariant every problem in problems {
      problem.last_seen < shift and rating(reports, problem.last_seen + 1, area) != :poor
    }

    if trace(reports, schedule, area, shift, open_shift) is some(problem) {
      shift = problem.last_seen
      problems.push(problem)
    }

    shift += 1
  }

  problems
}

spec fn Problem.covers(self, area: Area, shift: Int) -> Bool {
  @area == area and @first_seen <= shift <= @last_seen
}

spec fn Problem.was_traced(
  self,
  reports: Reports,
  schedule: Schedule,
  first: Int,
  open_shift: Int,
) -> Bool {
  any shift: Int {
    shift >= first and trace(reports, schedule, @area, shift, open_shift) == self
  }
}
