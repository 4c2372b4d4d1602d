// How often some shifts got each verdict.
import ./ratings { Area }
import ./verdicts { Handover, Verdict }

pub data Tally { fixed: Int, kept_up: Int, inherited: Int, let_slip: Int }

pub fn count(handovers: [Handover]) -> Tally {
  claim result.counts(handovers)

  // No area is left out, or counted under two verdicts.
  claim result.fixed + result.kept_up + result.inherited + result.let_slip == 4 * handovers.size

  var tally = Tally { fixed: 0, kept_up: 0, inherited: 0, let_slip: 0 }
  for handover in handovers { tally.add(handover) }
  tally
}

// Each area of each of these handovers is counted once, under its own verdict.
pub spec fn Tally.counts(self, handovers: [Handover]) -> Bool {
  every verdict: Verdict {
    @for_verdict(verdict) == handovers.sum(handover => handover.times(verdict))
  }
}

fn Tally.add(edit self, handover: Handover) {
  claim every verdict: Verdict {
    @for_verdict(verdict) == old @for_verdict(verdict) + handover.times(verdict)
  }

  for area in Area.all {
    match handover.verdict(area) {
      :fixed => @fixed += 1
      :kept_up => @kept_up += 1
      :inherited => @inherited += 1
      :let_slip => @let_slip += 1
    }
  }
}

pub fn Tally.for_verdict(self, verdict: Verdict) -> Int {
  claim result == [@fixed, @kept_up, @inherited, @let_slip][Int(verdict)]

  match verdict {
    :fixed => @fixed
    :kept_up => @kept_up
    :inherited => @inherited
    :let_slip => @let_slip
  }
}

pub fn Tally.found_poor(self) -> Int { @fixed + @inherited }

// The share of what was found poor that was fixed. Someone who never had the chance has no rate.
pub fn Tally.repair_rate(self) -> F64? {
  claim (result is none) == (@fixed + @inherited <= 0)
  claim if result is some(rate) { rate == F64(@fixed) / F64(@fixed + @inherited) }

  if @found_poor() > 0 { F64(@fixed) / F64(@found_poor()) } else { none }
}
