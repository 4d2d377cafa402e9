// These tests run the real main against the fake bank, and look at when each journey is walked.
import server/scenarios { CommandResult, Peers, run_command, start_command, wait }
import ./bank { Bank, Trouble, news, stop, with_config }
import ./configs { example, replace_first }

with scenarios, Peers = Bank {}

expect time_to_next_turn(0s, 1m) == 1m
expect time_to_next_turn(7s, 1m) == 53s
expect time_to_next_turn(150s, 1m) == 30s

test "each journey keeps to its own timetable" {
  with_config(example(), () => {
    patrol = start_command("run bank")
    wait(5m + 30s)
    expect run_command("report bank").exit_code == 0
    expect run_command(each("run bank", "once bank"))
      == CommandResult { exit_code: 2, stderr: "patrol: another patrol is using this folder\n" }

    stop(patrol)
    expect patrol.stdout().count("language: passed") == 6
    expect patrol.stdout().count("balance: passed") == 2
  })
}

test "a slow journey doesn't hold up the others" {
  with_config(replace_first(example(), `"settle": "30s"`, `"request_timeout": "1m"`), () => {
    Peers.troubles = [Trouble { call: "GET /api/accounts", delay: 50s }]
    patrol = start_command("run bank")
    wait(5s)
    expect news(patrol.stdout()) == ["language: passed as ann"]
    stop(patrol)
  })
}
