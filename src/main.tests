// These tests run the real main on a simulated machine.
import server/scenarios { CommandResult, run_command, write_file }

with scenarios

const example: [u8] = embed "../example/patrol.json"

// Returns the example's config, with its first `original` replaced.
fn example_with(original: Str, replacement: Str) -> Text {
  text = example.utf8() else panic("the example is text")
  (before, some(after)) = text.cut_text(original) else panic("the example lacks that text")
  before + replacement + after
}

fn check_with(original: Str, replacement: Str) -> CommandResult {
  write_file("bank/patrol.json", example_with(original, replacement))
  run_command("check bank")
}

fn with_example(scene: fn()) {
  scenarios.run(main, autostart: false, files: [("bank/patrol.json", example)], scene)
}

test "the example has no mistakes" {
  with_example(() => {
    expect run_command("check bank")
      == CommandResult { stdout: "2 journeys and 3 users, with no mistakes\n" }
    expect run_command("check elsewhere").exit_code == 2
  })
}

table Misreading | original: Str        | replacement: Str                          | message: Str {
  no_attempts    | `"lockout_count": 3` | `"lockout_count": 1`                      | "lockout_count"
  no_period      | `"1m"`               | `"0s"`                                    | "must be a length of time"
  unknown_key    | `"expect"`           | `"expects"`                               | "expects"
  unfinished     | `{{csrf}}`           | `{{csrf`                                  | "must close each"
  get_and_body   | `"POST"`             | `"GET"`                                   | "can't have a body"
  own_cookie     | `"path": "/logout"`  | `"path": "/", "headers": {"Cookie": "a"}` | "header that can't be set"
}

test "a config that can't be read is refused" {
  with_example(() => {
    mistake = each(Misreading.all)
    run = check_with(mistake.original, mistake.replacement)
    expect run.exit_code == 2 and run.stderr.contains(mistake.message)
  })
}
