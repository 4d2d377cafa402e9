// The operator's patrol.json.
import json { Json }
import system
import ./accounts { Debt }
import ./outages { BackOff }
import ./scripts { Cleanup, Journey, Name, Period, SignIn, Step, Tries }
import ./templates { Value, Values }

// With a count of 1, stopping one attempt short would leave none.
pub type LockoutCount = Int where it >= 2

pub data User is Json { name: Name, tags: List<Text> = [], values: Map<Text, Text> = Map() }

pub fn User.suits(self, journey: Journey) -> Bool {
  claim result == every tag in journey.needs { @tags.has(tag) }

  journey.needs.all(tag => @tags.has(tag))
}

// The values that a script starts with. The password isn't one of them.
pub fn User.own_values(self) -> Values {
  var own: Values = Map.of_pairs([("user", Value.text(@name))])
  for name, value in @values { own[name] = Value.text(value) }
  own
}

pub data Config {
  site: system.Setting,
  allow_http: Bool = false,  // even if the site isn't on this machine
  lockout_count: LockoutCount,
  request_timeout: Period = Period.of(10s),
  settle: Period = Period.of(30s),  // how long the site may still act on an unanswered request
  retry_cleanup_every: Period = Period.of(5m),
  tries: Tries = 1,
  back_off: BackOff? = none,
  failures_expire_after: Period? = none,
  users: List<User>,
  sign_in: SignIn,
  sign_out: List<Step> = [],
  journeys: List<Journey>,
}

pub Config is Json { null_is_none = false }

// How long a count lasts after its latest miss, which the site may have acted on late.
pub fn Config.failure_lifetime(self) -> Duration? {
  claim result == @failures_expire_after.map(period => period.length + @settle.length)

  (try @failures_expire_after).length + @settle.length
}

pub fn Config.user(self, name: Str) -> read User? { @users.first_where(user => user.name == name) }

pub fn Config.users_for(self, journey: Journey) -> List<Text> {
  claim every name in result {
    any user in @users { user.name == name and user.suits(journey) }
  }

  claim every user in @users { not user.suits(journey) or result.has(user.name) }

  @users.filter(user => user.suits(journey)).map(user => copy user.name)
}

// Returns none if the config has changed since the debt was saved, and can't undo it now.
pub fn Config.cleanup_for(self, user: Str, debt: Debt) -> Cleanup? {
  journey = try @journeys.first_where(journey => journey.name == debt.journey)
  cleanup = try journey.cleanup
  fits = @users_for(journey).has(user) and cleanup.remember.all(name => debt.remembered.has(name))
  if fits { cleanup } else { none }
}
