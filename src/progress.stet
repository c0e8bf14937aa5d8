// Works out which cards count as learned, by the old marks and by the new ones.
import ./history { Remarked }

// How many of a card's latest attempts have to pass for it to be learned.
pub type Streak = Int where it >= 1, "has to be at least 1"

// `latest` is the attempts that decide it, oldest first.
pub data Standing { card: Text, latest: List<Remarked>, was_learned: Bool, is_learned: Bool }

// Returns a standing for each card that has been attempted. The attempts are oldest first.
pub fn standings(attempts: [Remarked], streak: Streak) -> List<Standing> {
  claim every attempt in attempts {
    any standing in result { standing.card == attempt.attempt.card }
  }

  claim every standing in result {
    follows_from(standing, attempts.filter(each => each.attempt.card == standing.card), streak)
  }

  attempts.group_by(each => each.attempt.card).map((card, own) => standing(card, own, streak))
}

// `own` is all of the attempts at the card.
spec fn follows_from(standing: Standing, own: [Remarked], streak: Int) -> Bool {
  start = own.size - streak
  standing.was_learned == (start >= 0 and every i in start..own.size { own[i].passed_before })
    and standing.is_learned
      == (start >= 0 and every i in start..own.size { own[i].mark.verdict != :wrong })
}

fn standing(card: Str, own: [Remarked], streak: Streak) -> Standing {
  latest = own.last_items(streak)
  has_enough = latest.size == streak
  Standing {
    card,
    latest,
    was_learned: has_enough and latest.all(attempt => attempt.passed_before),
    is_learned: has_enough and latest.all(attempt => attempt.passes_now()),
  }
}

pub fn Standing.is_wrongly_learned(self) -> Bool { @was_learned and not @is_learned }

pub fn Standing.is_learned_after_all(self) -> Bool { @is_learned and not @was_learned }
