// These tests run the real main against the fake bank, with `tries`.
import server/scenarios { Peers, becomes_true, run_command, set_peer, start_command, wait }
import ./bank {
  Bank, Trouble, broken_undo, language_only, news, once, replace_first, report, stop, with_config,
  with_own_tries, with_tries,
}

with scenarios, Peers = Bank {}

const passed = "language: passed as ann"

fn blip(call: Str, times: Int? = 1) -> Trouble {
  Trouble { call, status: 503, is_ignored: true, times }
}

fn again(step: Str) -> Text { "language: trying \"{step}\" again as ann" }

fn failed(step: Str, reason: Str = "got status 503") -> Text {
  "language: SITE FAILURE as ann, at \"{step}\": {reason}"
}

// The time between the first two such calls.
fn gap(call: Str) -> Duration {
  times = Peers.times_of(call)
  times[1] - times[0]
}

test "a blip is no failure if the next try passes" {
  (step, call) = each(
    ("open the sign-in page", "GET /login"),
    ("open preferences", "GET /preferences"),
    ("sign out", "POST /logout"),
  )
  with_config(with_tries(language_only(1), 2), () => {
    trouble = blip(call)
    Peers.troubles = [
      each(trouble, Trouble { ..trouble, status: 0 }, Trouble { ..trouble, delay: 11s }),
    ]
    run = run_command("once bank")
    expect news(run.stdout) == [again(step), passed] and run.exit_code == 0
    expect run.stdout.contains("so far: 1 passed, 0 site failures, 0 spoiled users")
    expect gap(call) >= 1s and Peers.sign_ins == ["ann"] and Peers.sessions.is_empty()
  })
}

test "a site that can't be reached is tried again" {
  with_config(with_tries(language_only(1), 2), () => {
    set_peer("bank", :down)
    patrol = start_command("once bank")
    wait(500ms)
    set_peer("bank", :ok)
    expect patrol.wait_for_exit(1m) == 0
    expect news(patrol.stdout()) == [again("open the sign-in page"), passed]
  })
}

test "a step that keeps meeting blips breaks once its tries are used" {
  tries = each(1..=5)
  with_config(with_tries(language_only(1), tries), () => {
    Peers.troubles = [blip("GET /preferences", times: none)]
    expect once()
      == List.filled(tries - 1, again("open preferences")) + [failed("open preferences")]
    expect Peers.times_of("GET /preferences").size == tries
  })
}

test "a change isn't sent again without tries of its own" {
  (step, call) = each(
    ("choose Welsh", "POST /preferences language=cy"),
    ("put the language back", "POST /preferences language=en"),
  )
  with_config(with_tries(language_only(1), 5), () => {
    Peers.troubles = [blip(call)]
    expect once() == [failed(step)] and Peers.times_of(call).size == 1
  })
}

test "a change that passes on its second try isn't undone until its first can no longer arrive" {
  with_config(with_own_tries(language_only(1), "choose Welsh", 2), () => {
    Peers.troubles = [blip("POST /preferences language=cy")]
    expect once() == [again("choose Welsh"), passed] and Peers.is_clean()
    writes = Peers.times_of("POST /preferences")
    expect writes[1] - writes[0] < 2s and writes[2] - writes[0] >= 30s
  })
}

test "an undo is only sent again once the site has settled" {
  with_config(with_own_tries(language_only(1), "put the language back", 2), () => {
    Peers.troubles = [blip("POST /preferences language=en")]
    expect once() == [again("put the language back"), passed] and Peers.is_clean()
    expect gap("POST /preferences language=en") >= 30s
  })
}

test "a retried cleanup has tries too" {
  with_config(with_tries(language_only(1), 2), () => {
    Peers.troubles = broken_undo()
    _ = once()
    Peers.troubles = [blip("GET /preferences")]
    expect once() == [again("reopen preferences"), "language: cleanup for ann confirmed", passed]
  })
}

test "a journey's timeout covers the tries and the waits" {
  with_config(replace_first(with_tries(language_only(1), 5), `"20s"`, `"2500ms"`), () => {
    (delay, retries, reason) = each((0s, 2, "got status 503"), (1s, 1, "the journey timed out"))
    Peers.troubles = [Trouble { ..blip("GET /preferences", times: none), delay }]
    start = Clock.now()
    expect once()
      == List.filled(retries, again("open preferences")) + [failed("open preferences", reason)]
    expect Peers.times_of("POST /logout")[0] - start < 2600ms
  })
}

test "a walk that's waiting to try again still finishes when the patrol is stopped" {
  with_config(with_tries(language_only(1), 2), () => {
    Peers.troubles = [blip("GET /preferences")]
    patrol = start_command("run bank")
    wait(500ms)
    stop(patrol)
    expect news(patrol.stdout()) == [again("open preferences"), passed]
    expect gap("GET /preferences") >= 1s
  })
}

test "a change is undone though the output is lost before a further try" {
  with_config(with_tries(language_only(1), 2), () => {
    Peers.troubles = [Trouble { call: "POST /preferences", status: 400, delay: 1s, times: 1 }]
    patrol = start_command("run bank", has_piped_output: true)
    expect becomes_true(500ms, () => not Peers.is_clean())
    Peers.troubles = [blip("GET /preferences")]
    patrol.close_output()
    expect patrol.wait_for_exit(50s) == 3
    expect Peers.is_clean() and report().contains("ann: ready\n")
  })
}
