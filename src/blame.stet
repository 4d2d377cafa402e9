// Decides whether the site or the user is to blame for a refusal, by trying a second user, and
// records each walk's result.
import tasks
import unicode
import ./breaks { Break }
import ./ledger { Ledger, Purpose, Skip }
import ./progress { announce }
import ./results { Outcome, Result, Witness }
import ./scripts { Journey }
import ./timetable { Timetable }
import ./walks { Patrol }

spec fn was_turned_away(user: Text, refusal: Break) -> Bool {
  walk_with_one_of returned some(Outcome.spoiled_user(user, refusal))
}

// Whether no user was fit, or the patrol was stopped before it got one.
spec fn lacked_user() -> Bool {
  last walk_with_one_of returned walked and walked is none | some(:no_user)
}

// Whether the ledger, as last read, has a witness to this refusal, or an unresolved failure of the
// journey that's like it.
spec fn is_known_outage(journey: Journey, user: Text, refusal: Break) -> Bool {
  last Ledger.read returned saved
    and (is_witnessed(user, refusal, saved.witnesses)
      or (saved.histories.get(journey.name) is some(history)
        and is_repeat(refusal, history.unresolved_failure())))
}

// Whether a recorded outcome is the walk's own, or puts that walk's refusal down to the site.
spec fn accounts_for(recorded: Outcome, walked: Outcome?) -> Bool {
  walked == recorded or match recorded {
    :site_failure(user, refusal) => walked == Outcome.spoiled_user(user, refusal)
    :all_turned_away(first, second, refusal) => walked is some(:spoiled_user(user, again))
      and again.is_like(refusal)
      and (user == first or user == second)
    else => false
  }
}

// After a spoiled user, a second walk finds out how the site itself is. Returns the results that
// it has saved, and fails with a Skip if the turn is skipped.
pub fn walk_round(patrol: Patrol, journey: Journey) -> List<Result> {
  // A user is only blamed if it was turned away, and no other user was turned away in the same way.
  claim before record(_, _, outcome) {
    if outcome is :spoiled_user(user, refusal) {
      was_turned_away(user, refusal) and every walk_with_one_of returned walked {
        if walked is some(:spoiled_user(other, again)) {
          other == user or not again.is_like(refusal)
        }
      }
    }
  }

  // It isn't blamed until a second was asked for, nor if none may be tried, nor alone for what the
  // site is known to be doing.
  claim before record(_, _, outcome) {
    if outcome is :spoiled_user(user, refusal) {
      walk_with_one_of.calls.size == 2
        and walk_with_one_of never failed
        and (not lacked_user() or not is_known_outage(journey, user, refusal))
    }
  }

  // Any user who suits the journey may be the second, except the one who was turned away.
  claim before walk_with_one_of(_, _, asked, _) {
    every user: Text {
      asked.has(user)
        == (patrol.plan.users_for(journey).has(user)
          and walk_with_one_of never returned some(:spoiled_user(user, _)))
    }
  }

  // The second is asked for as a second opinion, which is never a trial.
  claim before walk_with_one_of(_, _, _, purpose) {
    (purpose is :second_opinion) == (walk_with_one_of returned _)
  }

  // The site is only blamed if a step broke, two users were turned away alike, no second user may
  // be tried, or a lone user's refusal repeats a witness's or the unresolved failure.
  claim before record(_, _, outcome) {
    match outcome {
      :site_failure(user, broke) if broke.is_spoiled => was_turned_away(user, broke)
        and (walk_with_one_of failed Skip(_)
          or (lacked_user() and is_known_outage(journey, user, broke)))
      :all_turned_away(user, other, refusal) => user != other
        and was_turned_away(user, refusal)
        and any walk_with_one_of returned walked {
          walked is some(:spoiled_user(second, again))
            and second == other
            and again.is_like(refusal)
        }
      else => walk_with_one_of returned some(outcome)
    }
  }

  // Even if the patrol is stopped, each walk is recorded, and under its own journey. No trouble
  // with the output comes between.
  claim announce never called
  claim before walk_with_one_of(_, walked, _, _) { identical(walked, journey) }
  claim before record(_, recorded, _) { identical(recorded, journey) }
  claim if succeeds {
    after walk_with_one_of returned walked {
      walked is none | some(:no_user)
        or any record(_, _, outcome) returned _ { accounts_for(outcome, walked) }
    }
  }

  // A turn has a result unless it's skipped, and then it has none.
  claim if succeeds and walk_with_one_of never returned none { record returned _ }
  claim if fails Skip(_) { walk_with_one_of never returned _ and record never called }

  candidates = patrol.plan.users_for(journey)
  first = walk_with_one_of(patrol, journey, candidates, :first_walk) else return []
  :spoiled_user(suspect, refusal) = first else return [record(patrol, journey, first)]

  others = candidates.filter(user => user != suspect)
  walked_second = walk_with_one_of(patrol, journey, others, :second_opinion) catch Skip(_) {
    return [record(patrol, journey, :site_failure(suspect, refusal))]
  }

  // After a stop no walk begins, so there's no second user to try.
  second = walked_second else Outcome.no_user
  if second is :no_user {
    saved = patrol.book.read()
    unresolved = saved.histories.get(journey.name)?.unresolved_failure()
    outcome = weigh_alone(suspect, refusal, unresolved, saved.witnesses)
    return [record(patrol, journey, outcome)]
  }

  weigh(first, second).map(outcome => record(patrol, journey, outcome))
}

// A site that refuses everyone looks like a spoiled user, until a second is refused in the same
// way. Returns what to record for two walks, of which the second followed a spoiled user's.
fn weigh(first: Outcome, second: Outcome) -> List<Outcome> {
  claim if first is :spoiled_user(user, refusal)
      and second is :spoiled_user(other, again)
      and refusal.is_like(again) {
    result == [:all_turned_away(user, other, refusal)]
  } else {
    result == [first, second]
  }

  if first is :spoiled_user(user, refusal)
      and second is :spoiled_user(other, again)
      and refusal.is_like(again) {
    [:all_turned_away(user, other, refusal)]
  } else {
    [first, second]
  }
}

// Whether a site failure was at this refusal's step, and for its reason.
spec fn is_repeat(refusal: Break, failure: Result?) -> Bool {
  match failure?.outcome {
    some(:site_failure(_, broke) | :all_turned_away(_, _, broke)) =>
      (broke.step, broke.reason) == (refusal.step, refusal.reason)
    else => false
  }
}

// Whether this refusal was in signing in, and another user was turned away in the same way.
spec fn is_witnessed(user: Str, refusal: Break, witnesses: [Witness]) -> Bool {
  refusal.is_in_sign_in and any witness in witnesses {
    unicode.name_key(witness.user) != unicode.name_key(user)
      and (witness.refusal.step, witness.refusal.reason) == (refusal.step, refusal.reason)
  }
}

// With no second user to ask, this guesses that a refusal is the site's if it repeats the journey's
// unresolved failure, or another user's refusal in signing in.
fn weigh_alone(user: Str, refusal: Break, unresolved: Result?, witnesses: [Witness]) -> Outcome {
  claim result
    == if is_repeat(refusal, unresolved) or is_witnessed(user, refusal, witnesses) {
      Outcome.site_failure(user, refusal)
    } else {
      Outcome.spoiled_user(user, refusal)
    }

  repeats_failure = unresolved?.outcome
      is some(:site_failure(_, earlier) | :all_turned_away(_, _, earlier))
    and earlier.is_like(refusal)
  has_witness = refusal.is_in_sign_in and witnesses.any(witness => {
    witness.refusal.is_like(refusal) and unicode.name_key(witness.user) != unicode.name_key(user)
  })

  if repeats_failure or has_witness {
    :site_failure(user, refusal)
  } else {
    :spoiled_user(user, refusal)
  }
}

// Returns none if the patrol was stopped while it waited for a user, and fails with a Skip if the
// journey may not take one.
fn walk_with_one_of(
  patrol: Patrol,
  journey: Journey,
  candidates: [Text],
  purpose: Purpose,
) -> Outcome? {
  claim if succeeds and result is some(outcome) {
    match outcome {
      :passed(user) | :site_failure(user, _) | :spoiled_user(user, _) => candidates.has(user)
        and last Patrol.walk(_, walked, loan) returned broke
        and identical(walked, journey)
        and loan.user == user
        and outcome == results.outcome_of(user, broke)
      :no_user => Patrol.walk never called and Ledger.borrow returned none
      :all_turned_away(_, _, _) => false
    }
  }

  // The user is borrowed within the operator's limits, and a skipped turn walks nothing.
  claim before Ledger.borrow(_, plan, borrower, _, asked_for) {
    identical(plan, patrol.plan) and identical(borrower, journey) and asked_for == purpose
  }

  claim if fails Skip(_) { Patrol.walk never called }

  // A stop never hides a walk.
  claim if succeeds and result is none { Patrol.walk never called }

  loan = patrol.book.borrow(patrol.plan, journey, candidates, purpose)
    else return if tasks.is_canceled() { none } else { Outcome.no_user }
  Timetable.set(journey.name, :served)
  user = copy loan.user
  results.outcome_of(user, patrol.walk(journey, loan))
}

fn record(patrol: Patrol, journey: Journey, outcome: Outcome) -> Result {
  // A user is set aside for its own "spoiled user" result, and for no other.
  claim before Ledger.set_aside(_, user, _) {
    outcome is :spoiled_user(blamed, _) and blamed == user
  }

  claim if succeeds and outcome is :spoiled_user(_, _) { Ledger.set_aside returned _ }

  // The outcome is saved once, as this journey's.
  claim before Ledger.record(book, name, newest) {
    book == patrol.book
      and name == journey.name
      and newest.outcome == outcome
      and Ledger.record never called
  }

  claim if succeeds { Ledger.record returned _ }

  if outcome is :spoiled_user(user, broke) { patrol.book.set_aside(user, "{broke}") }
  newest = Result { at: Clock.now(), outcome }
  patrol.book.record(journey.name, newest)
  newest
}
