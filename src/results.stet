// How each walk went, and who is to blame.
import json { Json }
import unicode
import ./sessions { Break }

pub type Outcome =
  | passed(user: Text)
  | site_failure(user: Text, Break)
  | spoiled_user(user: Text, Break)
  | all_turned_away(first: Text, second: Text, Break)
  | no_user

pub fn outcome_of(user: Str, broke: Break?) -> Outcome {
  claim match result {
    :passed(walker) => walker == user and broke is none
    :site_failure(walker, found) => walker == user and broke == found and not found.is_spoiled
    :spoiled_user(walker, found) => walker == user and broke == found and found.is_spoiled
    :all_turned_away(_, _, _) | :no_user => false
  }

  found = broke else return :passed(user)
  if found.is_spoiled { :spoiled_user(user, found) } else { :site_failure(user, found) }
}

// A site that refuses everyone looks like a spoiled user, until a second is refused in the same
// way. Returns what to record for two walks, of which the second followed a spoiled user's.
pub fn weigh(first: Outcome, second: Outcome) -> List<Outcome> {
  claim if first is :spoiled_user(user, refusal)
      and second is :spoiled_user(other, again)
      and refusal.is_like(again) {
    result == [:all_turned_away(user, other, refusal)]
  } else {
    result == [first, second]
  }

  if first is :spoiled_user(user, refusal)
      and second is :spoiled_user(other, again)
      and refusal.is_like(again) {
    [:all_turned_away(user, other, refusal)]
  } else {
    [first, second]
  }
}

// Whether a site failure was at this refusal's step, and for its reason.
pub spec fn is_repeat(refusal: Break, failure: Result?) -> Bool {
  match failure?.outcome {
    some(:site_failure(_, broke) | :all_turned_away(_, _, broke)) =>
      (broke.step, broke.reason) == (refusal.step, refusal.reason)
    else => false
  }
}

// A user who was turned away in signing in.
pub data Witness { user: Text, refusal: Break }

pub Witness is Json

// Whether this refusal was in signing in, and another user was turned away in the same way.
pub spec fn is_witnessed(user: Str, refusal: Break, witnesses: [Witness]) -> Bool {
  refusal.is_in_sign_in and any witness in witnesses {
    unicode.name_key(witness.user) != unicode.name_key(user)
      and (witness.refusal.step, witness.refusal.reason) == (refusal.step, refusal.reason)
  }
}

// With no second user to ask, this guesses that a refusal is the site's if it repeats the journey's
// unresolved failure, or another user's refusal in signing in.
pub fn weigh_alone(
  user: Str,
  refusal: Break,
  unresolved: Result?,
  witnesses: [Witness],
) -> Outcome {
  claim result
    == if is_repeat(refusal, unresolved) or is_witnessed(user, refusal, witnesses) {
      Outcome.site_failure(user, refusal)
    } else {
      Outcome.spoiled_user(user, refusal)
    }

  repeats_failure = unresolved?.outcome
      is some(:site_failure(_, earlier) | :all_turned_away(_, _, earlier))
    and earlier.is_like(refusal)
  has_witness = refusal.is_in_sign_in and witnesses.any(witness => {
    witness.refusal.is_like(refusal) and unicode.name_key(witness.user) != unicode.name_key(user)
  })

  if repeats_failure or has_witness {
    :site_failure(user, refusal)
  } else {
    :spoiled_user(user, refusal)
  }
}

pub table Outcome.blames_site(self) -> Bool {
  :site_failure(_, _) or :all_turned_away(_, _, _) => true
  :passed(_) or :spoiled_user(_, _) or :no_user    => false
}

pub data Result { at: Moment, outcome: Outcome }

pub fn Result.describe(self) -> Text {
  match @outcome {
    :passed(user) => "passed as {user}"
    :site_failure(user, broke) => "SITE FAILURE as {user}, {broke}"
    :spoiled_user(user, broke) => "SPOILED USER {user}, {broke}"
    :all_turned_away(first, second, broke) => "SITE FAILURE as both {first} and {second}, {broke}"
    :no_user => "NO USER is fit for it"
  }
}

pub data History {
  latest: Result,
  latest_site_failure: Result? = none,
  is_failure_resolved: Bool = false,
  passes: Size = 0,
  site_failures: Size = 0,
  spoiled_users: Size = 0,
  without_user: Size = 0,
}

pub History is Json

// The latest site failure, unless the journey has passed since.
pub fn History.unresolved_failure(self) -> Result? {
  // An older ledger lacks `is_failure_resolved`, and there only the latest result can tell.
  if @is_failure_resolved or @latest.outcome is :passed(_) { none } else { @latest_site_failure }
}

// Whether this is `earlier` with one more result.
pub spec fn History.follows(self, earlier: History, newest: Result) -> Bool {
  outcome = newest.outcome
  is_site_failure = outcome is :site_failure(_, _) | :all_turned_away(_, _, _)
  @latest == newest
    and @unresolved_failure()
      == if is_site_failure {
        some(newest)
      } else if outcome is :passed(_) {
        none
      } else {
        earlier.unresolved_failure()
      }
    and @passes == earlier.passes + one_if(outcome is :passed(_))
    and @site_failures == earlier.site_failures + one_if(is_site_failure)
    and @spoiled_users == earlier.spoiled_users + one_if(outcome is :spoiled_user(_, _))
    and @without_user == earlier.without_user + one_if(outcome is :no_user)
}

spec fn one_if(counts: Bool) -> Int {
  if counts { 1 } else { 0 }
}

pub fn History.add(edit self, take newest: Result) {
  claim @follows(old self, old newest)

  // A site failure stands until a later one takes its place, or the journey passes.
  claim match (old newest).outcome {
    :site_failure(_, _) | :all_turned_away(_, _, _) => @unresolved_failure() == old newest
    :passed(_) => @unresolved_failure() is none
    :spoiled_user(_, _) | :no_user => @unresolved_failure() == (old self).unresolved_failure()
  }

  match newest.outcome {
    :passed(_) => @passes += 1
    :site_failure(_, _) | :all_turned_away(_, _, _) => @site_failures += 1
    :spoiled_user(_, _) => @spoiled_users += 1
    :no_user => @without_user += 1
  }

  @is_failure_resolved = match newest.outcome {
    :passed(_) => true
    :site_failure(_, _) | :all_turned_away(_, _, _) => false
    :spoiled_user(_, _) | :no_user => @unresolved_failure() is none
  }

  if newest.outcome.blames_site() { @latest_site_failure = newest }
  @latest = newest
}
