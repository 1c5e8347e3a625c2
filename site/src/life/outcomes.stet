// How people's crossings have turned out.
import ./walker { Walker }

// Whoever is this soaked or more counts as wet.
const wet_from: F32 = 0.25

pub data Outcomes { dry: Int = 0, wet: Int = 0, late: Int = 0, not_out: Int = 0 }

// Counts someone who has just left. A latecomer is only late, however wet they are.
pub fn Outcomes.count_out(edit self, walker: Walker) {
  spec is_late = walker.seconds_left < 0
  claim @late == old @late + (if is_late { 1 } else { 0 })
  claim @dry == old @dry + (if not is_late and walker.soaking < 0.25 { 1 } else { 0 })
  claim @gone() == (old self).gone() + 1 and @not_out == old @not_out

  if walker.seconds_left < 0 {
    @late += 1
  } else if walker.soaking < wet_from {
    @dry += 1
  } else {
    @wet += 1
  }
}

pub fn total(gates: [Outcomes]) -> Outcomes {
  Outcomes {
    dry: gates.sum(gate => gate.dry),
    wet: gates.sum(gate => gate.wet),
    late: gates.sum(gate => gate.late),
    not_out: gates.sum(gate => gate.not_out),
  }
}

// ## For the claims

pub spec fn Outcomes.gone(self) -> Int { @dry + @wet + @late }
