// Follows each problem back to the shift where it began, and on to the one that fixed it.
import ../share/ratings { Area, Rating }
import ./judging { is_missing, was_judged }
import ./report { Reports }

// A problem is lost track of when the report after it is missing.
pub type Ending = fixed | still_poor | lost_track

// An unbroken run of reports that found an area poor. `origin` is the shift that let it slip, or
// none if the report before the run is missing. If it was fixed, the shift `last_seen` fixed it.
pub data Problem { area: Area, origin: Int?, first_seen: Int, last_seen: Int, ending: Ending }

fn rating(reports: Reports, shift: Int, area: Area) -> Rating? {
  claim result == reports.row(shift)?.findings().ratings.for_area(area)

  reports.get(shift).map(filed => filed.findings().ratings.for_area(area))
}

// The problem that this shift walked into, if it found the area poor.
pub fn trace(reports: Reports, area: Area, shift: Int, open_shift: Int) -> Problem? {
  claim (result is not none) == (rating(reports, shift, area) == :poor)
  claim if result is some(problem) {
    problem.covers(area, shift) and every seen in problem.first_seen..=problem.last_seen {
      rating(reports, seen, area) == :poor
    }
  }

  // It's untraced only if the report before it is missing.
  claim if result is some(problem) {
    if reports.row(problem.first_seen - 1) is none {
      problem.origin is none
    } else {
      problem.origin == problem.first_seen - 1
    }
  }

  // The shift that gets the blame was judged to have let it slip, and likewise for the credit.
  claim if result?.origin is some(blamed) { was_judged(reports, blamed, area, :let_slip) }
  claim if result is some(problem) {
    (problem.ending is :fixed) == was_judged(reports, problem.last_seen, area, :fixed)
  }

  // It's lost track of just when the report after it is missing. It's only called still poor while
  // that report can yet be filed.
  claim if result is some(problem) {
    (problem.ending is :lost_track) == is_missing(reports, problem.last_seen + 1, open_shift)
  }

  claim if result is some(problem) {
    (problem.ending is :still_poor)
      == (reports.row(problem.last_seen + 1) is none and problem.last_seen + 1 >= open_shift)
  }

  if rating(reports, shift, area) != :poor { return none }
  var first_seen = shift, last_seen = shift
  while rating(reports, first_seen - 1, area) == :poor { first_seen -= 1 }
  while rating(reports, last_seen + 1, area) == :poor { last_seen += 1 }

  origin = if reports.has(first_seen - 1) { first_seen - 1 } else { none }
  ending: Ending = if reports.has(last_seen + 1) {
    :fixed
  } else if last_seen + 1 < open_shift {
    :lost_track
  } else {
    :still_poor
  }

  Problem { area, origin, first_seen, last_seen, ending }
}

// Each problem that a report has shown since `first`, even if it began before that.
pub fn problems_since(reports: Reports, first: Int, open_shift: Int) -> List<Problem> {
  // No poor rating is left out.
  claim every area: Area {
    every shift: Int {
      if shift >= first and rating(reports, shift, area) == :poor {
        result.any(problem => problem.covers(area, shift))
      }
    }
  }

  // Nothing is made up, or listed twice.
  claim every problem in result { problem.was_traced(reports, first, open_shift) }
  claim every j in 0..result.size {
    every i in 0..j {
      result[i].area != result[j].area or result[i].last_seen < result[j].first_seen
    }
  }

  var problems = List<Problem>()
  for area in Area.all {
    problems.append(problems_in_area(reports, area, first, open_shift))
  }

  problems
}

fn problems_in_area(reports: Reports, area: Area, first: Int, open_shift: Int) -> List<Problem> {
  claim every shift: Int {
    if shift >= first and rating(reports, shift, area) == :poor {
      result.any(problem => problem.covers(area, shift))
    }
  }

  claim every problem in result {
    problem.area == area and problem.was_traced(reports, first, open_shift)
  }

  claim every j in 0..result.size {
    every i in 0..j { result[i].last_seen < result[j].first_seen }
  }

  last = report.last_on_record(reports, open_shift)
  var problems = List<Problem>(), shift = first
  while shift <= last {
    // Each poor rating so far is in a problem, and each of those problems has ended.
    invariant first <= shift
    invariant every seen in first..shift {
      if rating(reports, seen, area) == :poor {
        problems.any(problem => problem.covers(area, seen))
      }
    }

    invariant every problem in problems {
      problem.last_seen < shift and rating(reports, problem.last_seen + 1, area) != :poor
    }

    if trace(reports, area, shift, open_shift) is some(problem) {
      shift = problem.last_seen
      problems.push(problem)
    }

    shift += 1
  }

  problems
}

spec fn Problem.covers(self, area: Area, shift: Int) -> Bool {
  @area == area and @first_seen <= shift <= @last_seen
}

spec fn Problem.was_traced(self, reports: Reports, first: Int, open_shift: Int) -> Bool {
  any shift: Int {
    shift >= first and trace(reports, @area, shift, open_shift) == self
  }
}
