// These tests run the real main against the fake bank, and read its report.
import sim
import server/scenarios {
  CommandResult, Peers, becomes_true, checkpoint, count_writes_containing, move_clock, power_loss,
  run_command, start_command, wait, write_file,
}
import ./bank { Bank, Trouble, broken_undo, kill, once, report, with_config }
import ./configs { example, language_only, with_lockout_count }

with scenarios, Peers = Bank {}

fn report_now() -> CommandResult { run_command("report bank") }

fn without_times(text: Str) -> Text {
  text.split(' ')
    .map(word => {
      if word.starts_with("2027-") { "TIME{word[24..]}" } else { copy word }
    })
    .join(" ")
}

test "the report keeps site failures and spoiled users apart" {
  with_config(language_only(3), () => {
    Peers.customers["ann"].password = "changed"
    expect run_command("once bank").exit_code == 4
    Peers.troubles = [
      Trouble { call: "POST /preferences language=de", status: 500, is_ignored: true },
    ]
    expect run_command("once bank").exit_code == 1
    expect report().ends_with("The site is failing.\n")
    expect run_command("once bank").exit_code == 4

    expected = """
      Journeys
        language: passed as bob
          last result at TIME
          so far: 2 passed, 1 site failure, 1 spoiled user, 0 without a user
          earlier, at TIME: SITE FAILURE as cy, at "put the language back": got status 500
      Users
        ann: SPOILED, at "send the password": wrong password; 1 of 2 sign-in attempts used
        bob: ready
        cy: NOT CLEANED UP after language, at "put the language back": got status 500
      No site failure is known, but the patrol needs attention.
      """
    expect without_times(report()) == "{expected}\n"
  })
}

test "all is only well while the passes are recent" {
  with_config(example(), () => {
    expect report_now().exit_code == 4 and report().contains("balance: not walked yet")
    expect run_command("once bank").exit_code == 0
    expect report_now().exit_code == 0

    wait(4m)
    expect report_now().exit_code == 4 and report().count("OVERDUE") == 1
  })
}

test "a pass isn't recent if it's dated far ahead, by a clock that has since been put right" {
  with_config(example(), () => {
    move_clock(365 * 24h)
    expect run_command("once bank").exit_code == 0

    // A small correction doesn't matter.
    move_clock(-1m)
    expect report_now().exit_code == 0

    move_clock(-364 * 24h)
    expect report_now().exit_code == 4 and report().count("OVERDUE") == 2
    expect run_command("once bank").exit_code == 0
  })
}

test "a user whose sign-ins went unanswered is out of attempts, and isn't called spoiled" {
  with_config(language_only(1), () => {
    Peers.troubles = [Trouble { call: "POST /login", status: 0 }]
    for _ in 0..2 { expect run_command("once bank").exit_code == 1 }
    expect report().contains("ann: OUT OF SIGN-IN ATTEMPTS; 2 of 2 sign-in attempts used")
  })
}

test "a change that a killed patrol left behind is reported at once" {
  with_config(language_only(1), () => {
    expect run_command("once bank").exit_code == 0
    Peers.troubles = [Trouble { call: "POST /preferences", delay: 5s }]
    patrol = start_command("run bank")
    expect becomes_true(5s, () => not Peers.is_clean())
    expect report_now().exit_code == 0 and report().contains("ann: in use by language\n")

    kill(patrol)
    expect report().contains("ann: NOT CLEANED UP after language\n")
    expect report_now().exit_code == 4
  })
}

test "wherever a patrol is killed, all is only well if its user is clean and can sign in" {
  set_time_limit(120s)
  with_config(with_lockout_count(language_only(1), 2), () => {
    expect run_command("once bank").exit_code == 0

    // Each call takes a second, so there's a kill during every one.
    Peers.troubles = [Trouble { call: "", delay: 1s }]
    patrol = start_command("once bank")
    wait(500ms + 1s * each(0..12))
    if patrol.exit_code() is none { kill(patrol) }

    if report_now().exit_code == 0 {
      expect Peers.is_clean()
      Peers.troubles = []
      expect run_command("once bank").exit_code == 0
    }
  })
}

test "a report doesn't keep a patrol from starting" {
  set_time_limit(120s)
  with_config(language_only(1), () => {
    write_file("bank/state/ledger.json", `{"pool":{"accounts":{"ann":{"holder":"language"}}}}`)
    simulate(only: [], () => {
      sim.set_max_delay(100ms)
      commands = [start_command("report bank"), start_command("once bank")]
      expect commands[0].wait_for_exit(5m) == 4 and commands[1].wait_for_exit(5m) == 0
    })
  })
}

test "a damaged ledger stops the patrol before it sends anything" {
  with_config(example(), () => {
    write_file("bank/state/ledger.json", "\{")
    run = run_command(each("once bank", "report bank"))
    expect run.exit_code == 3 and run.stderr.contains("is damaged") and Peers.sign_ins.is_empty()
  })
}

test "a change that's left behind is reported, whatever name the ledger has for its user" {
  with_config(example(), () => {
    write_file(
      "bank/state/ledger.json",
      `{"pool":{"accounts":{"":{"debt":{"journey":"language","remembered":{}}}}}}`,
    )
    run = report_now()
    expect run.exit_code == 4 and run.stdout.contains("\n  : NOT CLEANED UP after language\n")
  })
}

test "passwords and cookies go to the site and nowhere else" {
  with_config(example(), () => {
    since = checkpoint()
    var printed = ""
    for call in ["none", "POST /login", "GET /home", "POST /preferences"] {
      Peers.troubles = [Trouble { call, status: each(0, 500) }]
      run = run_command("once bank")
      printed += run.stdout + run.stderr
    }

    write_file("bank/passwords.json", `{"ann": ann-secret}`)
    printed += run_command("check bank").stderr
    for secret in ["ann-secret", "token-"] {
      expect since.places_reached(secret) == [:peer("bank")] and not printed.contains(secret)
    }

    expect count_writes_containing("cy-secret") == 0 and count_writes_containing("token-") == 0
    expect count_writes_containing("remembered") > 0
  })
}

test "an outage of signing in is still reported once the users are out of attempts" {
  with_config(language_only(3), () => {
    Peers.troubles = [Trouble { call: "POST /login", status: 500 }]
    for _ in 0..7 { expect run_command("once bank").exit_code == 1 }

    expected = """
      Journeys
        language: NO USER is fit for it
          last result at TIME
          so far: 0 passed, 6 site failures, 0 spoiled users, 1 without a user
          unresolved, at TIME: SITE FAILURE as cy, at "send the password": got status 500
      Users
        ann: OUT OF SIGN-IN ATTEMPTS; 2 of 2 sign-in attempts used
        bob: OUT OF SIGN-IN ATTEMPTS; 2 of 2 sign-in attempts used
        cy: OUT OF SIGN-IN ATTEMPTS; 2 of 2 sign-in attempts used
      The site is failing.
      """
    expect without_times(report()) == "{expected}\n"
    expect ["ann", "bob", "cy"].all(user => Peers.attempts_by(user) == 2)

    Peers.troubles = []
    expect run_command("restore bank ann bob cy").exit_code == 0
    expect report_now().exit_code == 1
    expect run_command("once bank").exit_code == 0
  })
}

test "an outage of undoing is still reported once no user is clean" {
  with_config(language_only(3), () => {
    Peers.troubles = broken_undo()
    for _ in 0..3 { expect run_command("once bank").exit_code == 1 }

    fourth = run_command("once bank")
    expect fourth.stdout.contains("language: NO USER is fit for it")
    expect fourth.exit_code == 1 and fourth.stdout.ends_with("The site is failing.\n")
  })
}

table Fault        | call: Str                       | status: Int {
  none_at_all      | "none"                          | 200
  sign_in_broken   | "POST /login"                   | 500
  everyone_refused | "POST /login"                   | 401
  cy_refused       | "POST /login user=cy"           | 401
  undo_broken      | "POST /preferences language=de" | 500
  accounts_broken  | "GET /api/accounts"             | 500
}

type Event = walk(Fault, times: Times) | restore | hour_passes | power_fails
type Times = Int where 1 <= it <= 3
type Events = List<Event> where it.size <= 6

test "the site is failing from a journey's failure until its next pass" (events: Events) {
  set_time_limit(120s)
  with_config(example(), () => {
    var failing = Set<Text>()
    for event in events {
      match event {
        :walk(fault, times) => for _ in 0..times {
          Peers.troubles = [Trouble { call: fault.call, status: fault.status, is_ignored: true }]
          for line in once() {
            match line.words().list() {
              [journey, "SITE", ..] => failing.add(journey)
              [journey, "passed", ..] => failing.swap_remove(journey)
              else => {}
            }
          }
        }
        :restore => expect run_command("restore bank ann bob cy").exit_code == 0
        :hour_passes => wait(1h)
        :power_fails => power_loss()
      }

      run = report_now()
      expect (run.exit_code == 1) == (not failing.is_empty())
      expect run.stdout.ends_with("The site is failing.\n") == (not failing.is_empty())

      // Each failing journey shows its failure once, as its latest result or below that.
      shown = run.stdout.lines().count(line => {
        line.contains("SITE FAILURE") and not line.starts_with("    earlier, at")
      })

      expect shown == failing.size
    }
  })
}
