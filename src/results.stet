// How each walk went, and each journey's history of those results.
import json { Json }
import ./breaks { Break }

pub type Outcome =
  | passed(user: Text)
  | site_failure(user: Text, Break)
  | spoiled_user(user: Text, Break)
  | all_turned_away(first: Text, second: Text, Break)
  | no_user

pub fn outcome_of(user: Str, broke: Break?) -> Outcome {
  claim match result {
    :passed(walker) => walker == user and broke is none
    :site_failure(walker, found) => walker == user and broke == found and not found.is_spoiled
    :spoiled_user(walker, found) => walker == user and broke == found and found.is_spoiled
    :all_turned_away(_, _, _) | :no_user => false
  }

  found = broke else return :passed(user)
  if found.is_spoiled { :spoiled_user(user, found) } else { :site_failure(user, found) }
}

// A user who was turned away in signing in.
pub data Witness { user: Text, refusal: Break }

pub Witness is Json

pub table Outcome.blames_site(self) -> Bool {
  :site_failure(_, _) or :all_turned_away(_, _, _) => true
  :passed(_) or :spoiled_user(_, _) or :no_user    => false
}

pub data Result { at: Moment, outcome: Outcome }

pub fn Result.describe(self) -> Text {
  match @outcome {
    :passed(user) => "passed as {user}"
    :site_failure(user, broke) => "SITE FAILURE as {user}, {broke}"
    :spoiled_user(user, broke) => "SPOILED USER {user}, {broke}"
    :all_turned_away(first, second, broke) => "SITE FAILURE as both {first} and {second}, {broke}"
    :no_user => "NO USER is fit for it"
  }
}

pub data History {
  latest: Result,
  latest_site_failure: Result? = none,
  is_failure_resolved: Bool = false,
  passes: Size = 0,
  site_failures: Size = 0,
  spoiled_users: Size = 0,
  without_user: Size = 0,
}

pub History is Json

// The latest site failure, unless the journey has passed since.
pub fn History.unresolved_failure(self) -> Result? {
  // An older ledger lacks `is_failure_resolved`, and there only the latest result can tell.
  if @is_failure_resolved or @latest.outcome is :passed(_) { none } else { @latest_site_failure }
}

// Whether this is `earlier` with one more result. A site failure stands until a later one takes its
// place, or the journey passes.
pub spec fn History.follows(self, earlier: History, newest: Result) -> Bool {
  outcome = newest.outcome
  is_site_failure = outcome is :site_failure(_, _) | :all_turned_away(_, _, _)
  @latest == newest
    and @unresolved_failure()
      == if is_site_failure {
        some(newest)
      } else if outcome is :passed(_) {
        none
      } else {
        earlier.unresolved_failure()
      }
    and @passes == earlier.passes + one_if(outcome is :passed(_))
    and @site_failures == earlier.site_failures + one_if(is_site_failure)
    and @spoiled_users == earlier.spoiled_users + one_if(outcome is :spoiled_user(_, _))
    and @without_user == earlier.without_user + one_if(outcome is :no_user)
}

spec fn one_if(counts: Bool) -> Int {
  if counts { 1 } else { 0 }
}

pub fn History.add(edit self, take newest: Result) {
  claim @follows(old self, old newest)

  match newest.outcome {
    :passed(_) => @passes += 1
    :site_failure(_, _) | :all_turned_away(_, _, _) => @site_failures += 1
    :spoiled_user(_, _) => @spoiled_users += 1
    :no_user => @without_user += 1
  }

  @is_failure_resolved = match newest.outcome {
    :passed(_) => true
    :site_failure(_, _) | :all_turned_away(_, _, _) => false
    :spoiled_user(_, _) | :no_user => @unresolved_failure() is none
  }

  if newest.outcome.blames_site() { @latest_site_failure = newest }
  @latest = newest
}
