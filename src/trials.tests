// These tests run the real main through an outage, and look at who makes each trial.
import sim
import server/scenarios { Peers, run_command, start_command, wait, write_file }
import ./bank { Bank, Trouble, news, once, refusing, report, stop, timed_news, with_config }
import ./configs { journey, with_back_off, with_expiry, with_journeys, with_lockout_count }

with scenarios, Peers = Bank { troubles: [refusing] }

type State = able | also_able | no_ready_user | paused

// The date of a journey's latest result, with the oldest first.
table Latest | at: Str? {
  missing    | none
  ahead      | "2099-01-01T00:00:00Z"
  old_one    | "2026-01-01T00:00:00Z"
  newer      | "2026-06-01T00:00:00Z"
}

type Minutes = Int where 1 <= it <= 6
data Script { minutes: Minutes, state: State, latest: Latest }
type Scripts = List<Script> where 2 <= it.size <= 5

const cleanup = `
  "steps": [{"name": "change", "method": "POST", "path": "/"}],
  "cleanup": {"max_uncleaned": 1, "undo": [{"name": "undo", "path": "/"}],
    "confirm": [{"name": "read", "path": "/", "expect": {"contains": ["a"]}}]}
  `

// cy is spoiled, and a paused journey's change is with a user who has left the config.
fn with_outage(scripts: [Script], pause: Int, scene: fn()) {
  var journeys = List<Text>(), histories = List<Text>()
  var accounts: List<Text> = [`"cy": {"spoiled": "locked"}`]
  for at, script in scripts {
    tag = if script.state is :no_ready_user { "mobile" } else { "online" }
    journeys.push(journey("{at}", "{script.minutes}m", needs: tag, script: cleanup))
    if script.state is :paused {
      accounts.push(`"goneN": {"debt": {"journey": "N", "remembered": {}}}`.replace("N", "{at}"))
    }

    if script.latest.at is some(date) {
      history = `"N": {"latest": {"at": "DATE", "outcome": "no_user"}}`
      histories.push(history.replace("N", "{at}").replace("DATE", date))
    }
  }

  ledger = `
    {"pool": {"accounts": {ACCOUNTS}}, "histories": {HISTORIES},
     "outage": {"has_miss": true, "wait": {"since": "2026-01-01T00:00:00Z"}}}
    `
  config = with_lockout_count(with_journeys(journeys), 99)
  with_config(with_back_off(config, "{pause}s", "{pause}s"), () => {
    write_file(
      "bank/state/ledger.json",
      ledger.replace("ACCOUNTS", accounts.join(", ")).replace("HISTORIES", histories.join(", ")),
    )
    scene()
  })
}

// What a journey printed, and how many seconds after the start.
data Event { journey: Int, second: Int, is_trial: Bool }

// A slow model. Once a wait is over, the trial is made by the able journey whose latest result is
// oldest, of those that are due or have skipped. The first trial is due at the start.
fn modeled(scripts: [Script], pause: Int, seconds: Int) -> List<Event> {
  var events = List<Event>(), trial_due = 0, skipped = Set<Int>()
  var latest = scripts.map(script => Int(script.latest) - 10)
  all = List.filled_by(scripts.size, at => at)
  for second in 0..seconds {
    due = all.filter(at => second % (scripts[at].minutes * 60) == 0)
    able = all.filter(at => scripts[at].state is :able | :also_able)
    maker = if second < trial_due {
      none
    } else {
      able.filter(at => due.has(at) or skipped.has(at)).sorted_by(at => (latest[at], at)).first()
    }

    for at in all {
      if at == maker {
        events.push(Event { journey: at, second, is_trial: true })
        latest[at] = second
        skipped.swap_remove(at)
        trial_due = second + pause
      } else if due.has(at) {
        events.push(Event { journey: at, second, is_trial: false })
        skipped.add(at)
      }
    }
  }

  events
}

// Each trial takes a moment, so the later ones may be up to two seconds behind the model's.
fn expect_events(output: Str, start: Moment, expected: [Event]) {
  var seen = List<Event>()
  for (at, line) in timed_news(output) {
    [name, word, ..] = line.words().list() else panic("a line has a journey and its news")
    expect word is "skipped," | "SITE"
    seen.push(Event {
      journey: name.trim_suffix(":").to_int() else panic("a journey has a number"),
      second: (at - start).seconds(),
      is_trial: word == "SITE",
    })
  }

  seen.sort_by(event => event.journey)
  wanted = expected.sorted_by(event => event.journey)
  expect seen.map(event => (event.journey, event.is_trial))
    == wanted.map(event => (event.journey, event.is_trial))
  for at, event in seen { expect 0 <= event.second - wanted[at].second <= 2 }
}

test "the trial is made on time, by the waiting journey whose latest result is oldest" (
  scripts: Scripts,
) {
  set_time_limit(120s)

  // With the first, every journey that skips has a trial before any is due again.
  pause = each(7, 67, 187)
  with_outage(scripts, pause, () => {
    start = Clock.now()
    patrol = start_command("run bank")
    wait(6m + 55s)
    stop(patrol)
    expect_events(patrol.stdout(), start, modeled(scripts, pause, seconds: 415))
  })
}

test "once gives the trial to the journey whose latest result is oldest" (scripts: Scripts) {
  set_time_limit(120s)
  with_outage(scripts, pause: 67, () => {
    start = Clock.now()
    expect_events(run_command("once bank").stdout, start, modeled(scripts, 67, seconds: 1))
  })
}

test "after a trial signs in, the other journeys that skipped wait for their turns, in any order" {
  set_time_limit(120s)
  scripts = Latest.all.map(latest => Script { minutes: 5, state: :able, latest }).reversed()
  with_outage(scripts, pause: 67, () => {
    expect once().count(line => line.starts_with("3: SITE FAILURE")) == 1
    Peers.troubles = []
    patrol = simulate(only: [], () => {
      sim.set_max_delay(100ms)
      started = start_command("run bank")
      wait(4m)
      started
    })

    stop(patrol)
    lines = news(patrol.stdout())
    expect lines.size == 5 and lines[..4].all(line => line.ends_with("skipped, backing off"))

    // The bank refuses the journey's own step, once its user is in.
    expect lines[4].starts_with(`2: SITE FAILURE as bob, at "change"`)
      and not report().contains("Backing off")
  })
}

test "a journey whose users can't sign in doesn't make every trial" {
  config = with_journeys([
    journey("often", "1m", needs: "online"),
    journey("seldom", "5m", needs: "mobile"),
  ]).replace(`"online", "mobile"`, `"mobile"`)
  with_config(with_expiry(with_back_off(config, "5m", "1h")), () => {
    Peers.forgets_after = 30m
    Peers.troubles = [Trouble { call: "POST /login user=ann", delay: 1s }]  // cy signs in first.
    for user in ["ann", "bob"] { Peers.customers[user].password = "expired" }
    patrol = start_command("run bank")
    for _ in 0..18 { wait(10m) }  // A longer wait would jump over turns.
    stop(patrol)
    turns = news(patrol.stdout()).filter(line => line.starts_with("seldom"))
    skips = turns.split_where(line => line == "seldom: passed as cy")
    expect turns.size >= 36 and skips.all(run => run.size <= 3)
  })
}
