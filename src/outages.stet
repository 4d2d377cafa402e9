// Says when the patrol backs off from signing in, and when it may make a trial.
import json { Json }
import ./scripts { Period }

// The operator's setting.
pub data BackOff is Json { first: Period, longest: Period }
  where first.length <= longest.length, "back_off's longest can't be shorter than its first"

pub data Wait { since: Moment, missed_trials: Size = 0 }

pub fn Wait.end(self, setting: BackOff) -> Moment {
  claim @since + setting.first.length <= result <= @since + setting.longest.length

  // After 60 doublings, even a microsecond is as long as a Duration can be.
  doubled = setting.first.length * (1 << min(@missed_trials, 60))
  @since + min(doubled, setting.longest.length)
}

// The misses since anyone last signed in. They're noted whether or not the patrol is to back off.
pub type Outage {
  pub readonly has_miss: Bool = false,
  pub readonly wait: Wait? = none,             // from the second miss on
  pub readonly trial: Text? = none,            // the user who is making one
  pub readonly signing_in: Set<Text> = Set(),  // the users with an attempt that hasn't ended
}

pub Outage is Json

pub fn Outage.new() -> Outage { Outage {} }

pub fn Outage.is_backing_off(self, setting: BackOff?) -> Bool {
  setting is not none and @wait is not none
}

// When the next trial is due, if the patrol is backing off.
pub fn Outage.next_trial(self, setting: BackOff?) -> Moment? { (try @wait).end(try setting) }

pub fn Outage.allows_trial(self, setting: BackOff?, now: Moment) -> Bool {
  @trial is none and @next_trial(setting) is some(due) and due <= now
}

pub fn Outage.begin_trial(edit self, user: Str) { @trial = user }

// If the user's trial is still open, it has used no attempt, and so the next one is due.
pub fn Outage.release(edit self, user: Str) {
  if @trial == user { @trial = none }
}

pub fn Outage.begin_attempt(edit self, user: Str) { @signing_in.add(user) }

// Whether the trial that followed `ended` is over, and the next wait starts now.
pub spec fn Outage.is_waiting_after(self, ended: Wait, now: Moment) -> Bool {
  @trial is none
    and @wait is some(next)
    and next.since == now
    and next.missed_trials == ended.missed_trials + 1
}

pub fn Outage.miss(edit self, user: Str, now: Moment) {
  // The second miss starts a wait, a trial's starts the next, and any other leaves it as it was.
  claim @has_miss and match old @wait {
    none => @wait == if old @has_miss { some(Wait { since: now }) } else { none }
    some(ended) if old @trial == user => @is_waiting_after(ended, now)
    some(current) => @wait == current and @trial == old @trial
  }

  @signing_in.swap_remove(user)
  match @wait {
    none => if @has_miss { @wait = Wait { since: now } }
    some(ended) => if @trial == user {
      @wait = Wait { since: now, missed_trials: ended.missed_trials + 1 }
      @trial = none
    }
  }

  @has_miss = true
}

// The other attempts that are under way may still miss.
pub fn Outage.succeed(edit self, user: Str) {
  @signing_in.swap_remove(user)
  @has_miss = false
  @wait = none
  @trial = none
}

// This also forgets the attempts that a killed patrol left unfinished.
pub fn Outage.forget(edit self) { self = Outage.new() }

// The attempts that the last patrol had under way are misses. When it was killed isn't known.
pub fn Outage.take_over(edit self, now: Moment) {
  // A trial that was killed with its attempt counted starts the next wait, and no restart ends one.
  claim if old @wait is some(ended) {
    if old @trial is some(user) and (old @signing_in).has(user) {
      @is_waiting_after(ended, now)
    } else {
      @wait == Wait { ..ended, since: min(ended.since, now) }
    }
  }

  unfinished = @signing_in.keys()
  for at, user in unfinished {
    invariant if old @wait is some(ended) {
      if old @trial is some(trier) and unfinished[..at].has(trier) {
        @is_waiting_after(ended, now)
      } else {
        @wait == ended and @trial == old @trial
      }
    }

    @miss(user, now)
  }

  @trial = none

  // A clock that was years ahead would otherwise stop the patrol for years.
  if edit @wait is some(current) { current.since = min(current.since, now) }
}
