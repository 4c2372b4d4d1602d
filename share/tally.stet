// How often some shifts got each verdict.
import ./ratings { Area }
import ./verdicts { Handover, Verdict }

pub data Tally { fixed: Int, kept_up: Int, inherited: Int, let_slip: Int }

pub fn count(handovers: [Handover]) -> Tally {
  verdicts = handovers.flat_map(handover => Area.all.map(area => handover.verdict(area)))
  Tally {
    fixed: verdicts.count(verdict => verdict is :fixed),
    kept_up: verdicts.count(verdict => verdict is :kept_up),
    inherited: verdicts.count(verdict => verdict is :inherited),
    let_slip: verdicts.count(verdict => verdict is :let_slip),
  }
}

pub fn Tally.for_verdict(self, verdict: Verdict) -> Int {
  match verdict {
    :fixed => @fixed
    :kept_up => @kept_up
    :inherited => @inherited
    :let_slip => @let_slip
  }
}

pub fn Tally.found_poor(self) -> Int { @fixed + @inherited }

// The share of what was found poor that was fixed. Someone who never had the chance has no rate.
pub fn Tally.repair_rate(self) -> F64? {
  if @found_poor() > 0 { F64(@fixed) / F64(@found_poor()) } else { none }
}
