// These tests run the real main through drawn outages, with `back_off`, `failures_expire_after` and
// `max_uncleaned` together.
import server/scenarios {
  PeerResponse, Peers, checkpoint, power_loss, run_command, set_peer, start_command, wait,
}
import ./bank { Bank, Trouble, broken_undo, kill, news, stop, with_config }
import ./configs {
  crowded, example, language_only, limited, with_back_off, with_bare_sign_in, with_expiry,
  with_tries,
}
import ./scripts { Tries }

with scenarios, Peers = Bank { forgets_after: 9m + 30s }

// With the example's `settle`, a count lasts for 10 minutes.
fn with_short_expiry(config: Str) -> Text { with_expiry(config, "9m30s") }
fn with_short_waits(config: Str) -> Text { with_back_off(config, "2m", "7m") }

table Weather | calls: List<Text> {
  fine        | []
  no_page     | ["GET /login"]
  refusing    | ["POST /login"]
  no_undo     | ["POST /preferences language=en", "POST /preferences language=fr", "POST /preferences language=de"]
}

data Tester {
  name: Text,
  failures: Int = 0,
  missed_at: Int = 0,
  lent: Int = 0,
  is_changed: Bool = false,
}

// A slow model of the three settings, for one journey. Its times are in minutes.
data Model {
  backs_off: Bool,
  expires: Bool,
  max_uncleaned: Int,
  users: List<Tester> = ["ann", "bob", "cy"].map(name => Tester { name }),
  now: Int = 0,
  loans: Int = 0,
  misses: Int = 0,
  pause: Int = 0,
  due: Int = 0,
  lines: List<Text> = [],
}

fn Model.is_backing_off(self) -> Bool { @backs_off and @misses >= 2 }
fn Model.is_paused(self) -> Bool { @users.count(user => user.is_changed) >= @max_uncleaned }

// The users with an attempt left, best first.
fn Model.able(self, are_changed: Bool) -> List<Int> {
  List
    .filled_by(3, at => at)
    .filter(at => @users[at].is_changed == are_changed and @users[at].failures < 2)
    .sorted_by(at => (if @is_backing_off() { @users[at].failures } else { 0 }, @users[at].lent))
}

fn Model.lend(edit self, at: Int) {
  @loans += 1
  @users[at].lent = @loans
}

// Returns whether the user got in and left itself clean.
fn Model.visit(edit self, at: Int, weather: Weather, is_trial: Bool) -> Bool {
  match weather {
    :no_page => {}
    :refusing => {
      @users[at].failures += 1
      @users[at].missed_at = @now
      @misses += 1
      if is_trial or @misses == 2 {
        @pause = if is_trial { min(@pause * 2, 7) } else { 2 }
        @due = @now + @pause
      }
    }
    :fine | :no_undo => {
      @misses = 0
      @users[at].failures = 0
      @users[at].is_changed = weather is :no_undo
    }
  }

  weather is :fine
}

fn Model.retry(edit self, at: Int, weather: Weather, is_trial: Bool) {
  verdict = if @visit(at, weather, is_trial) { "confirmed" } else { "still not confirmed" }
  @lines.push("cleanup for {@users[at].name} {verdict}")
}

fn Model.retry_all(edit self, weather: Weather) {
  var waiting = @able(are_changed: true)
  if @is_backing_off() {
    can_walk = not @is_paused() and not @able(are_changed: false).is_empty()
    if @now < @due or can_walk or waiting.is_empty() { return }
    first = waiting.remove(0)
    @lend(first)
    @retry(first, weather, is_trial: true)
    if @is_backing_off() { return }
  }

  for at in waiting { @retry(at, weather, is_trial: false) }
}

fn Model.turn(edit self, weather: Weather) -> Text {
  if @is_paused() { return "skipped, paused" }
  is_trial = @is_backing_off()
  ready = @able(are_changed: false)
  if is_trial and (@now < @due or ready.is_empty()) { return "skipped, backing off" }
  at = ready.first() else return "NO USER is fit for it"
  @lend(at)
  verdict = if @visit(at, weather, is_trial) { "passed" } else { "SITE FAILURE" }
  "{verdict} as {@users[at].name}"
}

fn Model.once(edit self, minutes: Int, weather: Weather) {
  @now += minutes
  for edit user in @users {
    if @expires and @now - user.missed_at >= 10 { user.failures = 0 }
  }

  @lines = []
  @retry_all(weather)
  line = @turn(weather)
  @lines.push(line)
}

type Few = Int where 1 <= it <= 4
type Minutes = Int where 0 <= it <= 8
type Spells = List<(Weather, Few, Minutes)> where 4 <= it.size <= 8

test "each round does as a slow model says" (
  backs_off: Bool,
  expires: Bool,
  max_uncleaned: Few,
  spells: Spells,
) {
  set_time_limit(120s)
  var config = limited(language_only(3), max_uncleaned)
  if backs_off { config = with_short_waits(config) }
  if expires { config = with_short_expiry(config) }
  with_config(config, () => {
    var model = Model { backs_off, expires, max_uncleaned }
    for (weather, rounds, minutes) in spells {
      Peers.troubles = weather.calls.map(call => Trouble { call, status: 400, is_ignored: true })
      for _ in 0..rounds {
        wait(1m * minutes)
        model.once(minutes, weather)
        output = run_command("once bank").stdout
        lines = news(output).map(line => copy line.trim_prefix("language: ").cut_text(", at ").0)
        expect lines.sorted() == model.lines.sorted()
        expect output.contains("Backing off") == model.is_backing_off()
        expect output.contains("PAUSED") == model.is_paused()
      }
    }
  })
}

table Answer | response: PeerResponse {
  prompt     | :ok
  slow       | :slow(8s)
  too_slow   | :slow(25s)
  late       | :late(29s)
}

// A patrol runs until it has sent a password, and is killed some seconds later.
type Seconds = Int where 0 <= it <= 60
data Life { answer: Answer, lingers: Seconds, is_power_lost: Bool }
type Lives = List<Life> where 2 <= it.size <= 5

fn run_and_kill(life: Life) {
  set_peer("bank", life.answer.response)
  since = checkpoint()
  patrol = start_command("run bank")
  for _ in 0..15 * 60 {
    if not since.outgoing_calls("POST").is_empty() { break }
    wait(1s)
  }

  wait(1s * life.lingers)
  if life.is_power_lost { power_loss() } else { kill(patrol) }
}

fn refuse_everyone() {
  for _, edit customer in Peers.customers { customer.password = "changed" }
}

fn expect_recovery() {
  wait(30s)
  set_peer("bank", :ok)
  for user, edit customer in Peers.customers { customer.password = "{user}-secret" }
  patrol = start_command("run bank")
  wait(13m)
  stop(patrol)
  expect run_command("report bank").exit_code == 0
}

test "through any kills, only one trial uses an attempt in each wait" (lives: Lives, tries: Tries) {
  set_time_limit(120s)
  config = with_tries(with_bare_sign_in(crowded()), tries)
  with_config(with_short_expiry(with_short_waits(config)), () => {
    refuse_everyone()
    expect run_command("once bank").stdout.contains("Backing off")
    var latest = Clock.now() - 1s, pause = 2m
    for life in lives {
      since = checkpoint()
      run_and_kill(life)
      sent_at = Clock.now() - 1s * life.lingers
      expect since.outgoing_calls("POST").size == 1 and sent_at - latest >= pause - 1s
      latest = sent_at
      pause = min(pause * 2, 7m)
    }

    expect_recovery()
  })
}

// The bank does the checking, in this test and the next.
test "a refusal that the site counts late has been forgotten before the next attempt" {
  config = with_bare_sign_in(language_only(1)).replace(`"every": "1m"`, `"every": "10s"`)
  with_config(with_short_expiry(config), () => {
    refuse_everyone()
    set_peer("bank", :late(29s))
    _ = start_command("run bank")
    wait(2m)
    set_peer("bank", :ok)
    wait(10m)
    expect Peers.attempts_by("ann") == 4
  })
}

test "through any kills, a site that forgets as the config says locks nobody out" (lives: Lives) {
  set_time_limit(120s)
  config = with_bare_sign_in(language_only(1)).replace(`"every": "1m"`, `"every": "10s"`)
  with_config(with_short_expiry(config), () => {
    refuse_everyone()
    for life in lives { run_and_kill(life) }
    expect_recovery()
  })
}

test "through any kills, a broken undo never leaves more than max_uncleaned changed" (
  lives: Lives,
) {
  set_time_limit(120s)
  with_config(limited(example(), 2), () => {
    Peers.troubles = broken_undo() + [Trouble { call: "POST /preferences", delay: 6s }]
    for life in lives { run_and_kill(life) }
    expect Peers.customers.count((_, customer) => customer.language == "cy") <= 2
  })
}
