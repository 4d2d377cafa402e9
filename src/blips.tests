// These tests run the real main against the fake bank, with `tries`.
import server/scenarios { Peers, becomes_true, run_command, set_peer, start_command, wait }
import ./bank {
  Bank, Trouble, broken_undo, failed, kill, news, once, report, stop, with_config, wrong_password,
}
import ./configs {
  crowded, example, language_only, replace_first, with_back_off, with_bare_sign_in,
  with_lockout_count, with_own_tries, with_tries,
}
import ./scripts { Tries }

with scenarios, Peers = Bank {}

const passed = "language: passed as ann"

fn blip(call: Str, times: Int? = 1) -> Trouble {
  Trouble { call, status: 503, is_ignored: true, times }
}

fn blipped(step: Str) -> Text { failed(step, "got status 503") }

fn again(step: Str) -> Text { "language: trying \"{step}\" again as ann" }

// The time between the first two such calls.
fn gap(call: Str) -> Duration {
  times = Peers.times_of(call)
  times[1] - times[0]
}

test "a blip is no failure if the next try passes" {
  (step, call) = each(
    ("open the sign-in page", "GET /login"),
    ("open preferences", "GET /preferences"),
    ("sign out", "POST /logout"),
  )
  with_config(with_tries(language_only(1), 2), () => {
    trouble = blip(call)
    Peers.troubles = [
      each(trouble, Trouble { ..trouble, status: 0 }, Trouble { ..trouble, delay: 11s }),
    ]
    run = run_command("once bank")
    expect news(run.stdout) == [again(step), passed] and run.exit_code == 0
    expect run.stdout.contains("so far: 1 passed, 0 site failures, 0 spoiled users")
    expect gap(call) >= 1s and Peers.sign_ins == ["ann"] and Peers.sessions.is_empty()
  })
}

test "a site that can't be reached is tried again" {
  with_config(with_tries(language_only(1), 2), () => {
    set_peer("bank", :down)
    patrol = start_command("once bank")
    wait(500ms)
    set_peer("bank", :ok)
    expect patrol.wait_for_exit(1m) == 0
    expect news(patrol.stdout()) == [again("open the sign-in page"), passed]
  })
}

test "a step that keeps meeting blips breaks once its tries are used" {
  tries = each(1..=5)
  with_config(with_tries(language_only(1), tries), () => {
    Peers.troubles = [blip("GET /preferences", times: none)]
    expect once()
      == List.filled(tries - 1, again("open preferences")) + [blipped("open preferences")]
    expect Peers.times_of("GET /preferences").size == tries
  })
}

test "a change isn't sent again without tries of its own" {
  (step, call) = each(
    ("choose Welsh", "POST /preferences language=cy"),
    ("put the language back", "POST /preferences language=en"),
  )
  with_config(with_tries(language_only(1), 5), () => {
    Peers.troubles = [blip(call)]
    expect once() == [blipped(step)] and Peers.times_of(call).size == 1
  })
}

test "a change that passes on its second try isn't undone until its first can no longer arrive" {
  with_config(with_own_tries(language_only(1), "choose Welsh", 2), () => {
    Peers.troubles = [blip("POST /preferences language=cy")]
    expect once() == [again("choose Welsh"), passed] and Peers.is_clean()
    writes = Peers.times_of("POST /preferences")
    expect writes[1] - writes[0] < 2s and writes[2] - writes[0] >= 30s
  })
}

test "an undo is only sent again once the site has settled" {
  with_config(with_own_tries(language_only(1), "put the language back", 2), () => {
    Peers.troubles = [blip("POST /preferences language=en")]
    expect once() == [again("put the language back"), passed] and Peers.is_clean()
    expect gap("POST /preferences language=en") >= 30s
  })
}

test "a retried cleanup has tries too" {
  with_config(with_tries(language_only(1), 2), () => {
    Peers.troubles = broken_undo()
    _ = once()
    Peers.troubles = [blip("GET /preferences")]
    expect once() == [again("reopen preferences"), "language: cleanup for ann confirmed", passed]
  })
}

test "a journey's timeout covers the tries and the waits" {
  with_config(replace_first(with_tries(language_only(1), 5), `"20s"`, `"2500ms"`), () => {
    (delay, retries, reason) = each((0s, 2, "got status 503"), (1s, 1, "the journey timed out"))
    Peers.troubles = [Trouble { ..blip("GET /preferences", times: none), delay }]
    start = Clock.now()
    expect once()
      == List.filled(retries, again("open preferences")) + [failed("open preferences", reason)]
    expect Peers.times_of("POST /logout")[0] - start < 2600ms
  })
}

test "a walk that's waiting to try again still finishes when the patrol is stopped" {
  with_config(with_tries(language_only(1), 2), () => {
    Peers.troubles = [blip("GET /preferences")]
    patrol = start_command("run bank")
    wait(500ms)
    stop(patrol)
    expect news(patrol.stdout()) == [again("open preferences"), passed]
    expect gap("GET /preferences") >= 1s
  })
}

test "a change is undone though the output is lost before a further try" {
  with_config(with_tries(language_only(1), 2), () => {
    Peers.troubles = [Trouble { call: "POST /preferences", status: 400, delay: 1s, times: 1 }]
    patrol = start_command("run bank", has_piped_output: true)
    expect becomes_true(500ms, () => not Peers.is_clean())
    Peers.troubles = [blip("GET /preferences")]
    patrol.close_output()
    expect patrol.wait_for_exit(50s) == 3
    expect Peers.is_clean() and report().contains("ann: ready\n")
  })
}

const password = "send the password"

// The journey has time to wait for `settle` before each try.
fn patient(tries: Int, lockout_count: Int) -> Text {
  config = replace_first(language_only(1), `"20s"`, `"5m"`)
  with_lockout_count(with_tries(config, tries), lockout_count)
}

fn has_used(attempts: Int) -> Bool { report().contains("; {attempts} of ") }

test "a password is sent again once the site has settled, and its success clears the count" {
  with_config(patient(2, 3), () => {
    Peers.troubles = [blip(each("POST /login", "GET /home"))]
    expect once() == [again(password), passed] and report().contains("ann: ready\n")
    expect gap("POST /login") >= 30s and Peers.times_of("GET /login").size == 1
  })
}

test "each try of a password uses an attempt, and they stop one short of the lockout count" {
  (tries, lockout_count) = (each(1, 2, 5), each(2, 3, 9))
  with_config(patient(tries, lockout_count), () => {
    Peers.troubles = [blip("POST /login", times: none)]
    sent = min(tries, lockout_count - 1)
    expect once() == List.filled(sent - 1, again(password)) + [blipped(password)]
    expect Peers.times_of("POST /login").size == sent and has_used(sent)
  })
}

test "a password isn't sent again if the site can't settle within the journey's timeout" {
  with_config(with_tries(language_only(1), 2), () => {
    Peers.troubles = [blip("POST /login")]
    expect once() == [blipped(password)] and has_used(1)
  })
}

test "a password that couldn't be sent is tried again in a second, and still uses an attempt" {
  with_config(with_tries(with_bare_sign_in(language_only(1)), 5), () => {
    set_peer("bank", :down)
    start = Clock.now()
    expect once()[0] == again(password) and has_used(2)
    expect 1s <= Clock.now() - start < 5s
  })
}

test "a wrong password isn't sent again, though a blip hid its first refusal" {
  with_config(patient(5, 3), () => {
    Peers.customers["ann"].password = "changed"
    Peers.troubles = [Trouble { call: "POST /login", status: 504, times: 1 }]
    expect once() == [again(password), "language: SPOILED USER ann, {wrong_password}"]
    expect Peers.attempts_by("ann") == 2 and has_used(2)
  })
}

test "a further try is counted before it's sent, so a kill doesn't lose it" {
  with_config(patient(5, 3), () => {
    Peers.customers["ann"].password = "changed"
    Peers.troubles = [Trouble { call: "POST /login", status: 504, delay: 5s }]
    patrol = start_command("once bank")
    expect becomes_true(1m, () => Peers.attempts_by("ann") == 2)
    kill(patrol)
    expect once() == ["language: NO USER is fit for it"]
  })
}

test "a step after the password is sent again alone, and uses an attempt just if it's a write" {
  (method, sent, used) = each(("GET", 5, 1), ("POST", 2, 2))
  step = `{"name": "PIN", "method": "METHOD", "path": "/pin", "expect": {"contains": ["a"]}}`
  after = "\"after\": [{step.replace("METHOD", method)}], \"submit\""
  with_config(replace_first(patient(5, 3), `"submit"`, after), () => {
    Peers.troubles = [blip("{method} /pin", times: none)]
    expect once() == List.filled(sent - 1, again("PIN")) + [blipped("PIN")]
    expect Peers.times_of("{method} /pin").size == sent and has_used(used)
    expect Peers.sign_ins == ["ann"]
  })
}

test "two tries of a password that miss start backing off, and a trial has only one" {
  with_config(with_back_off(patient(5, 9)), () => {
    Peers.troubles = [blip("POST /login", times: none)]
    expect once() == [again(password), blipped(password)]
    expect once() == ["language: skipped, backing off"]

    wait(5m)
    Peers.troubles.push(blip("GET /login"))
    expect once() == [again("open the sign-in page"), blipped(password)] and has_used(3)
    wait(9m)
    expect once() == ["language: skipped, backing off"]
  })
}

test "walks that miss together don't try their passwords again while backing off" {
  with_config(with_back_off(with_tries(with_lockout_count(crowded(), 9), 5)), () => {
    Peers.troubles = [blip("POST /login", times: none)]
    expect not once().any(line => line.contains("again"))
    expect Peers.times_of("POST /login").size == 3
  })
}

test "a retried cleanup's password is counted for each try too" {
  with_config(patient(5, 4), () => {
    Peers.troubles = broken_undo()
    _ = once()
    Peers.troubles = [blip("POST /login", times: none)]
    expect once()[..3]
      == [again(password), again(password), "language: cleanup for ann still not confirmed"]
    expect Peers.times_of("POST /login").size == 1 + 3 and has_used(3)
  })
}

table Target | call: Str {
  page       | "GET /login"
  submit     | "POST /login"
  landing    | "GET /home"
  form       | "GET /preferences"
  change     | "POST /preferences language=cy"
  accounts   | "GET /api"
  leaving    | "POST /logout"
}

table Fault | status: Int? | delay: Duration {
  hang_up   | 0            | 0s
  gateway   | 502          | 0s
  crash     | 500          | 0s
  silence   | none         | 11s
}

data Spell { target: Target, fault: Fault, times: Tries, is_ignored: Bool }
type Spells = List<Spell> where 1 <= it.size <= 4
type Seconds = Int where 0 <= it <= 90

// The bank checks that nobody is locked out, and that no journey finds another's change.
test "whatever blips two journeys meet before a kill, no user is locked out or left changed" (
  spells: Spells,
  tries: Tries,
  is_cy_refused: Bool,
  life: Seconds,
) {
  set_time_limit(120s)
  with_config(with_tries(replace_first(example(), `"20s"`, `"5m"`), tries), () => {
    if is_cy_refused { Peers.customers["cy"].password = "changed" }
    Peers.troubles = spells.map(spell => Trouble {
      call: spell.target.call,
      status: spell.fault.status,
      delay: spell.fault.delay,
      is_ignored: spell.is_ignored,
      times: spell.times,
    })

    patrol = start_command("run bank")
    wait(1s * life)
    kill(patrol)
    Peers.troubles = []
    for _ in 0..2 { _ = once() }
    expect Peers.is_clean() or report().contains("OUT OF SIGN-IN ATTEMPTS")
  })
}

test "whatever fails, further tries of a wrong password never lock the user out" {
  set_time_limit(120s)
  with_config(patient(5, 3), () => {
    Peers.customers["ann"].password = "changed"
    Peers.troubles = [Trouble { call: "POST /login", status: 504 }]
    _ = simulate(() => once())
    _ = once()
    wait(1m)
    expect Peers.attempts_by("ann") <= 2
  })
}
