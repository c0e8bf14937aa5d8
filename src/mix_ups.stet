// Counts how often the learner typed each form for another.
import ./alignment { Step }
import ./forms { MixUp }
import ./history { Remarked }

pub data Tally { mix_up: MixUp, times: Size, latest: Step }

// The attempts are oldest first. The most frequent mix-up comes first, and on a tie, the one that
// first happened earliest.
pub fn tally(attempts: [Remarked]) -> List<Tally> {
  var tallies = Map<MixUp, Tally>()
  for attempt in attempts {
    for note in attempt.mark.notes {
      :mistake(:mix_up(mix_up)) = note.finding else continue
      times = (tallies.get(mix_up)?.times else 0) + 1
      tallies[mix_up] = Tally { mix_up, times, latest: note.step }
    }
  }

  tallies.values().sorted_by(each => -each.times)
}
