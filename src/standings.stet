// The overall standings. They're worked out from the stage results each time, and never stored.
import ./results { StageResult }
import ./roster { Bib }

// `seconds` is the overall time, with `bonus` already taken off. `places` is their places added up.
pub data Standing { bib: Bib, seconds: Int, bonus: Int, places: Int }

spec fn time_in(stage: StageResult, bib: Bib) -> Int {
  stage.finishers.sum(finisher => if finisher.bib == bib { finisher.seconds } else { 0 })
}

spec fn bonus_in(stage: StageResult, bib: Bib) -> Int {
  stage.finishers.sum(finisher => if finisher.bib == bib { finisher.bonus } else { 0 })
}

spec fn is_exact(standing: Standing, stages: [StageResult]) -> Bool {
  standing.bonus == stages.sum(stage => bonus_in(stage, standing.bib))
    and standing.seconds == stages.sum(stage => time_in(stage, standing.bib)) - standing.bonus
}

fn standing_of(bib: Bib, stages: [StageResult]) -> Standing {
  claim result.bib == bib and is_exact(result, stages)

  var seconds = 0, bonus = 0, places = 0
  for stage in stages {
    for at, finisher in stage.finishers {
      if finisher.bib != bib { continue }
      seconds += finisher.seconds
      bonus += finisher.bonus
      places += at + 1
    }
  }

  Standing { bib, seconds: seconds - bonus, bonus, places }
}

// The standings after these stages, leader first. A tie goes to the lower sum of places, and then
// to the better place in the last stage.
pub fn overall(stages: [StageResult]) -> List<Standing> {
  claim every standing in result { is_exact(standing, stages) }

  // Nobody is left out, or ranked behind someone who took longer.
  claim if stages.last() is some(last) {
    result.size == last.finishers.size and every finisher in last.finishers {
      any standing in result { standing.bib == finisher.bib }
    }
  }

  claim every at in 1..result.size { result[at - 1].seconds <= result[at].seconds }

  latest = stages.last() else return []
  latest.finishers
    .map(finisher => standing_of(finisher.bib, stages))
    .sorted_by(standing => (standing.seconds, standing.places))
}
