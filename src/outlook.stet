// What a plan can be expected to earn over several cases, and the least that it may.
import ./plan { Percent }

// One case's profit, rounded to cents.
pub data Prospect { chance: Percent, profit: F64 }

pub data Outlook { expected: F64, worst: F64, worst_index: Size }

pub fn outlook(cases: [Prospect]) -> Outlook {
  require not cases.is_empty()

  // The worst counts every case, whatever its chance, and is the first of any that tie.
  claim result.worst_index < cases.size
    and identical(result.worst, cases[result.worst_index].profit)
  claim every case in cases { not (case.profit < result.worst) }
  claim every case in cases[..result.worst_index] { not (case.profit <= result.worst) }

  claim not (result.expected < result.worst)
  claim any case in cases { not (result.expected > case.profit) }

  var worst_index = 0, best_index = 0
  for i, case in cases {
    if case.profit < cases[worst_index].profit { worst_index = i }
    if case.profit > cases[best_index].profit { best_index = i }
  }

  (worst, best) = (cases[worst_index].profit, cases[best_index].profit)
  mean = cases.sum(case => case.chance.fraction() * case.profit).round_to(2)

  // A mean lies between its ends, but at huge profits the sum's rounding errors exceed a cent.
  Outlook { expected: mean.clamp(worst, best), worst, worst_index }
}
