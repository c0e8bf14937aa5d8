// Works out which cards count as learned, by the old marks and by the new ones.
import ./history { Remarked }

// How many of a card's latest attempts have to pass for it to be learned.
pub type Streak = Int where it >= 1, "has to be at least 1"

// `latest` is the attempts that decide it, oldest first.
pub data Standing { card: Text, latest: List<Remarked>, was_learned: Bool, is_learned: Bool }

// The cards that count as learned by one set of marks, but not by the other.
pub data Changes { wrongly_learned: List<Standing>, learned_after_all: List<Standing> }

pub spec fn is_learned_by_old_marks(attempts: [Remarked], card: Str, streak: Int) -> Bool {
  own = attempts.filter(each => each.attempt.card == card)
  own.size >= streak and every i in own.size - streak..own.size { own[i].passed_before }
}

pub spec fn is_learned_by_new_marks(attempts: [Remarked], card: Str, streak: Int) -> Bool {
  own = attempts.filter(each => each.attempt.card == card)
  own.size >= streak and every i in own.size - streak..own.size { own[i].mark.verdict != :wrong }
}

pub spec fn has_card(standings: [Standing], card: Str) -> Bool {
  any standing in standings { standing.card == card }
}

spec fn has_no_repeats(standings: [Standing]) -> Bool {
  every j in 0..standings.size {
    every i in 0..j { standings[i].card != standings[j].card }
  }
}

// The attempts are oldest first.
pub fn changes(attempts: [Remarked], streak: Streak) -> Changes {
  claim every card: Text {
    has_card(result.wrongly_learned, card)
      == (is_learned_by_old_marks(attempts, card, streak)
        and not is_learned_by_new_marks(attempts, card, streak))
  }

  claim every card: Text {
    has_card(result.learned_after_all, card)
      == (is_learned_by_new_marks(attempts, card, streak)
        and not is_learned_by_old_marks(attempts, card, streak))
  }

  claim has_no_repeats(result.wrongly_learned) and has_no_repeats(result.learned_after_all)

  // Nobody is sent back to a card unless they really were passed for a wrong answer to it.
  claim every standing in result.wrongly_learned {
    any each in attempts {
      each.attempt.card == standing.card and each.passed_before and each.mark.verdict == :wrong
    }
  }

  all = standings(attempts, streak)
  Changes {
    wrongly_learned: all.filter(card => card.is_wrongly_learned()),
    learned_after_all: all.filter(card => card.is_learned_after_all()),
  }
}

// Returns a standing for each card that has been attempted. The attempts are oldest first.
fn standings(attempts: [Remarked], streak: Streak) -> List<Standing> {
  claim every attempt in attempts {
    any standing in result { standing.card == attempt.attempt.card }
  }

  claim every standing in result {
    follows_from(standing, attempts.filter(each => each.attempt.card == standing.card), streak)
  }

  claim has_no_repeats(result)

  attempts.group_by(each => each.attempt.card).map((card, own) => standing(card, own, streak))
}

// `own` is all of the attempts at the card.
spec fn follows_from(standing: Standing, own: [Remarked], streak: Int) -> Bool {
  start = own.size - streak
  standing.was_learned == (start >= 0 and every i in start..own.size { own[i].passed_before })
    and standing.is_learned
      == (start >= 0 and every i in start..own.size { own[i].mark.verdict != :wrong })
}

fn standing(card: Str, own: [Remarked], streak: Streak) -> Standing {
  latest = own.last_items(streak)
  has_enough = latest.size == streak
  Standing {
    card,
    latest,
    was_learned: has_enough and latest.all(attempt => attempt.passed_before),
    is_learned: has_enough and latest.all(attempt => attempt.passes_now()),
  }
}

fn Standing.is_wrongly_learned(self) -> Bool { @was_learned and not @is_learned }

fn Standing.is_learned_after_all(self) -> Bool { @is_learned and not @was_learned }
