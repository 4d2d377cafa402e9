// These tests run the real main on a simulated machine.
import server/scenarios { CommandResult, run_command, write_file }
import ./bank { with_config }
import ./configs { example, replace_first }

with scenarios

fn check_with(original: Str, replacement: Str) -> CommandResult {
  write_file("bank/patrol.json", replace_first(example(), original, replacement))
  run_command("check bank")
}

fn with_example(scene: fn()) { with_config(example(), scene) }

test "the example has no mistakes" {
  with_example(() => {
    expect run_command("check bank")
      == CommandResult { stdout: "2 journeys and 3 users, with no mistakes\n" }
    expect run_command("check elsewhere").exit_code == 2
  })
}

table Misreading | original: Str        | replacement: Str                          | message: Str {
  no_attempts    | `"lockout_count": 3` | `"lockout_count": 1`                      | "lockout_count"
  no_period      | `"1m"`               | `"0s"`                                    | "must be a length of time"
  unknown_key    | `"expect"`           | `"expects"`                               | "expects"
  unfinished     | `{{csrf}}`           | `{{csrf`                                  | "must close each"
  get_and_body   | `"POST"`             | `"GET"`                                   | "can't have a body"
  own_cookie     | `"path": "/logout"`  | `"path": "/", "headers": {"Cookie": "a"}` | "header that can't be set"
}

test "a config that can't be read is refused" {
  with_example(() => {
    mistake = each(Misreading.all)
    run = check_with(mistake.original, mistake.replacement)
    expect run.exit_code == 2 and run.stderr.contains(mistake.message)
  })
}

// Each is a text in the example, what replaces it, and part of the message.
const unsafe_edits: List<(Text, Text, Text)> = [
  (`"bob"`, `"Ann"`, "two users are named Ann"),
  (`"name": "bob"`, `"name": "émile"}, {"name": "Émile"`, "two users are named Émile"),
  (`"balance"`, `"language"`, "two journeys are named language"),
  (`"name": "bob"`, `"name": "bob", "values": {"user": "ann"}`, "a value can't be named user"),
  (`"capture": { "id"`, `"capture": { "user"`, "a value can't be named user"),
  (`"name": "cy"`, `"name": "cy", "values": {"id": "7"}`, "id is one of the user's own values"),
  (`"needs": ["mobile"]`, `"needs": ["business"]`, "no user has the tags"),
  (`"user": "{{user}}"`, `"user": "ann"`, "against the wrong user"),
  (`{{password}}`, `hunter2`, "submit has to have"),
  (`"contains": ["Welcome, {{user}}"]`, `"status": 200`, "to show that it worked"),
  (`"Welcome, {{user}}"`, `""`, "to show that it worked"),
  (`Welcome, {{user}}`, `{{password}}`, "can have the password"),
  (`"language": "cy", "csrf"`, `"language": "{{password}}", "csrf"`, "can have the password"),
  (`"path": "/logout"`, `"path": "/login?a", "form": {"u": "{{user}}"}`, "looks like a sign-in"),
  (`{{id}}`, `{{account}}`, "account has no value yet"),
  (`"path": "/logout"`, `"path": "/logout/{{language}}"`, "language has no value yet"),
  (`"remember": ["language"]`, `"remember": []`, "language has no value yet"),
  (`"/api/accounts"`, `"api/accounts"`, "a path has to start with /"),
  (`"list accounts"`, `"list accounts", "method": "POST"`, "so it needs a cleanup"),
  (`"list accounts"`, `"list accounts", "changes": true`, "so it needs a cleanup"),
  (`"choose Welsh"`, `"choose Welsh", "changes": false`, "no step changes anything"),
  (`"open preferences"`, `"open preferences", "changes": true`, "before the first change"),
  (`"read the language"`, `"read", "method": "POST"`, "confirm can't change anything"),
  (
    `"read the language"`,
    `"read", "capture": {"language": {"field": "x"}}`,
    "would lose the value",
  ),
  (`"fields": { "language": "{{language}}" }`, `"lacks": ["Welsh"]`, "confirm has to expect"),
  (`{ "language": "{{language}}" }`, `{ "language": "{{csrf}}" }`, "if it's remembered"),
  (`"sign out"`, `"sign out", "spoiled_if": {"x": {"status": 401}}`, "spoiled_if is only for"),
  (`{ "status": 401 }`, `{}`, "every page would count as wrong password"),
]

test "a config that isn't safe to run is refused" {
  with_example(() => {
    for (original, replacement, message) in unsafe_edits {
      run = check_with(original, replacement)
      expect run.stderr.contains(message)
      expect run.exit_code == 2
    }
  })
}

test "the site has to be an origin, and each user needs a password" {
  with_example(() => {
    expect check_with("http://", "ftp://").stderr.contains("site has to be")
    expect check_with(`",`, `/shop",`).stderr.contains("site has to be")
    expect check_with(`"bob"`, `"dee"`)
      == CommandResult { exit_code: 2, stderr: "patrol: passwords.json has none for dee\n" }
  })
}

test "max_uncleaned is a whole number from 1" {
  with_example(() => {
    value = each("1", "1000", "0", "-1", "1.5", `"1"`, "null")
    run = check_with(`"remember"`, "\"max_uncleaned\": {value}, \"remember\"")
    is_good = value is "1" | "1000"
    expect run.exit_code == if is_good { 0 } else { 2 }
    expect is_good or run.stderr.contains("max_uncleaned")
  })
}

test "failures_expire_after is a length of time" {
  with_example(() => {
    value = each(`"30m"`, `"0s"`, `"-1m"`, `"soon"`, "30", "null")
    run = check_with(`"users"`, "\"failures_expire_after\": {value}, \"users\"")
    is_good = value == `"30m"`
    expect run.exit_code == if is_good { 0 } else { 2 }
    expect is_good or run.stderr.contains("failures_expire_after")
  })
}

// Each is a value for back_off, and the key that's named as the mistake.
const bad_back_offs: List<(Text, Text)> = [
  (`{"first": "5m", "longest": "90s"}`, "longest"),
  (`{"first": "5m"}`, "longest"),
  (`{"longest": "1h"}`, "first"),
  (`{"first": "0s", "longest": "1h"}`, "first"),
  (`{"first": "5m", "longest": 3600}`, "longest"),
  (`"5m"`, "back_off"),
  ("null", "back_off"),
]

test "back_off needs both of its lengths, in order" {
  with_example(() => {
    good = `"back_off": {"first": "1h", "longest": "60m"}, "users"`
    expect check_with(`"users"`, good).exit_code == 0
    for (value, key) in bad_back_offs {
      run = check_with(`"users"`, "\"back_off\": {value}, \"users\"")
      expect run.exit_code == 2 and run.stderr.contains(key)
    }
  })
}

// Each is a text in the example that `tries` can go before: at the top, and in each kind of step.
const places_for_tries: List<Text> = [
  `"users"`,
  `"name": "open the sign-in page"`,
  `"name": "send the password"`,
  `"name": "sign out"`,
  `"name": "list accounts"`,
  `"name": "choose Welsh"`,
  `"name": "put the language back"`,
  `"name": "read the language"`,
]

test "tries is a whole number from 1 to 5, in the config and in any step" {
  with_example(() => {
    place = each(places_for_tries)
    for value in ["1", "2", "3", "5", "0", "6", "-1", "2.5", `"2"`, "true", "[2]", "null"] {
      run = check_with(place, "\"tries\": {value}, {place}")
      if value is "1" | "2" | "3" | "5" {
        expect run == CommandResult { stdout: "2 journeys and 3 users, with no mistakes\n" }
      } else {
        expect run.exit_code == 2 and run.stdout.is_empty() and run.stderr.contains("tries")
      }
    }
  })
}

test "a step's other optional keys can still be null" {
  with_example(() => {
    expect check_with(`"sign out"`, `"sign out", "form": null, "changes": null`).exit_code == 0
  })
}
