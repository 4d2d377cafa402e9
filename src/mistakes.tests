// These tests run the real main on configs that it has to accept or refuse. Those at the top edit
// the example, and the rest build a small config.
import server/scenarios { CommandResult, run_command, write_file }
import ./bank { with_config }
import ./configs { example, journey, replace_first, small }

with scenarios

fn check_with(original: Str, replacement: Str) -> CommandResult {
  write_file("bank/patrol.json", replace_first(example(), original, replacement))
  run_command("check bank")
}

fn with_example(scene: fn()) { with_config(example(), scene) }

test "the example has no mistakes" {
  with_example(() => {
    expect run_command("check bank")
      == CommandResult { stdout: "2 journeys and 3 users, with no mistakes\n" }
    expect run_command("check elsewhere").exit_code == 2
  })
}

table Misreading | original: Str        | replacement: Str                          | message: Str {
  no_attempts    | `"lockout_count": 3` | `"lockout_count": 1`                      | "lockout_count"
  no_period      | `"1m"`               | `"0s"`                                    | "must be a length of time"
  unknown_key    | `"expect"`           | `"expects"`                               | "expects"
  unfinished     | `{{csrf}}`           | `{{csrf`                                  | "must close each"
  get_and_body   | `"POST"`             | `"GET"`                                   | "can't have a body"
  own_cookie     | `"path": "/logout"`  | `"path": "/", "headers": {"Cookie": "a"}` | "header that can't be set"
}

test "a config that can't be read is refused" {
  with_example(() => {
    mistake = each(Misreading.all)
    run = check_with(mistake.original, mistake.replacement)
    expect run.exit_code == 2 and run.stderr.contains(mistake.message)
  })
}

// Each is a text in the example, what replaces it, and part of the message.
const unsafe_edits: List<(Text, Text, Text)> = [
  (`"bob"`, `"Ann"`, "two users are named Ann"),
  (`"name": "bob"`, `"name": "émile"}, {"name": "Émile"`, "two users are named Émile"),
  (`"balance"`, `"language"`, "two journeys are named language"),
  (`"name": "bob"`, `"name": "bob", "values": {"user": "ann"}`, "a value can't be named user"),
  (`"capture": { "id"`, `"capture": { "user"`, "a value can't be named user"),
  (`"name": "cy"`, `"name": "cy", "values": {"id": "7"}`, "id is one of the user's own values"),
  (`"needs": ["mobile"]`, `"needs": ["business"]`, "no user has the tags"),
  (`"user": "{{user}}"`, `"user": "ann"`, "against the wrong user"),
  (`{{password}}`, `hunter2`, "submit has to have"),
  (`"contains": ["Welcome, {{user}}"]`, `"status": 200`, "to show that it worked"),
  (`"Welcome, {{user}}"`, `""`, "to show that it worked"),
  (`Welcome, {{user}}`, `{{password}}`, "can have the password"),
  (`"language": "cy", "csrf"`, `"language": "{{password}}", "csrf"`, "can have the password"),
  (`"path": "/logout"`, `"path": "/login?a", "form": {"u": "{{user}}"}`, "looks like a sign-in"),
  (`{{id}}`, `{{account}}`, "account has no value yet"),
  (`"path": "/logout"`, `"path": "/logout/{{language}}"`, "language has no value yet"),
  (`"remember": ["language"]`, `"remember": []`, "language has no value yet"),
  (`"/api/accounts"`, `"api/accounts"`, "a path has to start with /"),
  (`"list accounts"`, `"list accounts", "method": "POST"`, "so it needs a cleanup"),
  (`"list accounts"`, `"list accounts", "changes": true`, "so it needs a cleanup"),
  (`"choose Welsh"`, `"choose Welsh", "changes": false`, "no step changes anything"),
  (`"open preferences"`, `"open preferences", "changes": true`, "before the first change"),
  (`"read the language"`, `"read", "method": "POST"`, "confirm can't change anything"),
  (
    `"read the language"`,
    `"read", "capture": {"language": {"field": "x"}}`,
    "would lose the value",
  ),
  (`"fields": { "language": "{{language}}" }`, `"lacks": ["Welsh"]`, "confirm has to expect"),
  (`{ "language": "{{language}}" }`, `{ "language": "{{csrf}}" }`, "if it's remembered"),
  (`"sign out"`, `"sign out", "spoiled_if": {"x": {"status": 401}}`, "spoiled_if is only for"),
  (`{ "status": 401 }`, `{}`, "every page would count as wrong password"),
]

test "a config that isn't safe to run is refused" {
  with_example(() => {
    for (original, replacement, message) in unsafe_edits {
      run = check_with(original, replacement)
      expect run.stderr.contains(message)
      expect run.exit_code == 2
    }
  })
}

test "the site has to be an origin, and each user needs a password" {
  with_example(() => {
    expect check_with("http://", "ftp://").stderr.contains("site has to be")
    expect check_with(`",`, `/shop",`).stderr.contains("site has to be")
    expect check_with(`"bob"`, `"dee"`)
      == CommandResult { exit_code: 2, stderr: "patrol: passwords.json has none for dee\n" }
  })
}

test "max_uncleaned is a whole number from 1" {
  with_example(() => {
    value = each("1", "1000", "0", "-1", "1.5", `"1"`, "null")
    run = check_with(`"remember"`, "\"max_uncleaned\": {value}, \"remember\"")
    is_good = value is "1" | "1000"
    expect run.exit_code == if is_good { 0 } else { 2 }
    expect is_good or run.stderr.contains("max_uncleaned")
  })
}

test "failures_expire_after is a length of time" {
  with_example(() => {
    value = each(`"30m"`, `"0s"`, `"-1m"`, `"soon"`, "30", "null")
    run = check_with(`"users"`, "\"failures_expire_after\": {value}, \"users\"")
    is_good = value == `"30m"`
    expect run.exit_code == if is_good { 0 } else { 2 }
    expect is_good or run.stderr.contains("failures_expire_after")
  })
}

// Each is a value for back_off, and the key that's named as the mistake.
const bad_back_offs: List<(Text, Text)> = [
  (`{"first": "5m", "longest": "90s"}`, "longest"),
  (`{"first": "5m"}`, "longest"),
  (`{"longest": "1h"}`, "first"),
  (`{"first": "0s", "longest": "1h"}`, "first"),
  (`{"first": "5m", "longest": 3600}`, "longest"),
  (`"5m"`, "back_off"),
  ("null", "back_off"),
]

test "back_off needs both of its lengths, in order" {
  with_example(() => {
    good = `"back_off": {"first": "1h", "longest": "60m"}, "users"`
    expect check_with(`"users"`, good).exit_code == 0
    for (value, key) in bad_back_offs {
      run = check_with(`"users"`, "\"back_off\": {value}, \"users\"")
      expect run.exit_code == 2 and run.stderr.contains(key)
    }
  })
}

// Each is a text in the example that `tries` can go before: at the top, and in each kind of step.
const places_for_tries: List<Text> = [
  `"users"`,
  `"name": "open the sign-in page"`,
  `"name": "send the password"`,
  `"name": "sign out"`,
  `"name": "list accounts"`,
  `"name": "choose Welsh"`,
  `"name": "put the language back"`,
  `"name": "read the language"`,
]

test "tries is a whole number from 1 to 5, in the config and in any step" {
  with_example(() => {
    place = each(places_for_tries)
    for value in ["1", "2", "3", "5", "0", "6", "-1", "2.5", `"2"`, "true", "[2]", "null"] {
      run = check_with(place, "\"tries\": {value}, {place}")
      if value is "1" | "2" | "3" | "5" {
        expect run == CommandResult { stdout: "2 journeys and 3 users, with no mistakes\n" }
      } else {
        expect run.exit_code == 2 and run.stdout.is_empty() and run.stderr.contains("tries")
      }
    }
  })
}

test "a step's other optional keys can still be null" {
  with_example(() => {
    expect check_with(`"sign out"`, `"sign out", "form": null, "changes": null`).exit_code == 0
  })
}

const by_form = `"path": "/login", "form": {"user": "{{user}}", "pw": "{{password}}"}`
const by_json = `
  "path": "/api", "json": {"op": "login", "args": {"name": "{{user}}", "secret": "{{password}}"}}
  `

fn config_with(submit: Str, script: Str) -> Text {
  small([journey("home", script: script)], ["ann", "bob"], "https://bank.example", submit)
}

fn expect_accepted(text: Str) {
  with_config(text, () => {
    expect run_command("check bank")
      == CommandResult { stdout: "1 journey and 2 users, with no mistakes\n" }
  })
}

fn expect_refused_by_every_command(text: Str, step: Str) {
  with_config(text, () => {
    for command in ["check bank", "once bank", "run bank", "report bank", "restore bank ann"] {
      run = run_command(command)
      expect run.exit_code == 2 and run.stdout.is_empty() and run.stderr.contains("step {step}:")
    }
  })
}

test "check names a user who has no password" {
  with_config(config_with(by_form, `"steps": [{"name": "open", "path": "/home"}]`), () => {
    write_file("bank/passwords.json", `{"ann": "ann-pw"}`)
    expect run_command("check bank")
      == CommandResult { exit_code: 2, stderr: "patrol: passwords.json has none for bob\n" }
  })
}

fn mistype(request: Str) -> Text {
  `{"name": "mistype", "method": "POST", "changes": false, REQUEST, "expect": {"status": 401}}`.replace(
    "REQUEST",
    request,
  )
}

test "a step that tries a wrong password is refused" {
  (submit, request) = each(
    (by_form, `"path": "/login", "form": {"user": "bob", "pw": "nope"}`),
    (by_form, `"path": "/Login/?retry=1", "form": {"user": "bob", "pw": "nope"}`),
    (by_json, `"path": "/api", "json": {"op": "login", "args": {"name": "bob", "secret": "nope"}}`),
  )
  expect_refused_by_every_command(config_with(submit, "\"steps\": [{mistype(request)}]"), "mistype")
}

test "a site with one endpoint can still be asked for other things" {
  balance = `
    "steps": [{"name": "balance", "method": "POST", "path": "/api", "changes": false,
      "json": {"op": "balance", "args": {"name": "savings"}}}]
    `
  expect_accepted(config_with(by_json, balance))
}

table Submit  | request: Str {
  form        | by_form
  nested_json | `"path": "/Login/?a=1", "json": {"u": "{{user}}", "a": [{"pw": "{{password}}"}]}`
  two_fields  | `"path": "/login", "form": {"u": "{{user}}", "p": "{{password}}", "pw": "{{password}}"}`
}

// Where STEP is, outside sign_in.
table Place | script: Str {
  journey   | `"steps": [STEP]`
  undo      | `"steps": [CHANGE], "cleanup": {"undo": [STEP], "confirm": [READ]}`
  confirm   | `"steps": [CHANGE], "cleanup": {"undo": [CHANGE], "confirm": [STEP]}`
  sign_out  | `"steps": []}], "sign_out": [STEP, {"name": "leave", "path": "/out"`
}

fn Place.script_with(self, step: Str) -> Text {
  @script
    .replace("STEP", step)
    .replace("CHANGE", `{"name": "change", "method": "POST", "path": "/a"}`)
    .replace("READ", `{"name": "read", "path": "/a", "expect": {"contains": ["a"]}}`)
}

table Target | path: Str       | is_submits: Bool {
  same       | "/login"        | true
  capitals   | "/LOGIN"        | true
  slash      | "/login/"       | true
  query      | "/login/?to=/a" | true
  fragment   | "/login#top"    | true
  escaped    | "/l%6Fgin"      | true
  padded     | "/login "       | true
  longer     | "/logins"       | false
  below      | "/login/help"   | false
  in_query   | "/?to=/login"   | false
}

table Body    | text: Str                                     | signs_in: Bool {
  own_name    | `"form": {"u": "{{user}}@bank"}`              | true
  nested_name | `"json": [{"u": ["{{user}}"]}]`               | true
  form        | `"form": {"u": "bob", "pw": ""}`              | true
  json        | `"json": {"pw": 1234}`                        | true
  nested      | `"json": {"a": [1, {"b": {"pw": ["nope"]}}]}` | true
  longer_name | `"form": {"pwd": "a"}`                        | false
  as_value    | `"json": {"a": ["pw"], "u": "pw"}`            | false
  no_body     | `"headers": {"pw": "{{user}}"}`               | false
}

test "a step is refused just if it sends a user or a password to where submit does" {
  set_time_limit(120s)
  (submit, place) = (each(Submit.all), each(Place.all))
  with_config(
    "",
    () => for target in Target.all {
      for body in Body.all {
        step = mistype("\"path\": \"{target.path}\", {body.text}")
          .replace(`"status": 401`, `"contains": ["no"]`)
        write_file("bank/patrol.json", config_with(submit.request, place.script_with(step)))
        run = run_command("check bank")
        is_sign_in = target.is_submits and body.signs_in
        expect run.exit_code == if is_sign_in { 2 } else { 0 }
        expect run.stderr.contains("step mistype: this looks like a sign-in") == is_sign_in
      }
    },
  )
}

fn config_confirming(texts: Str) -> Text {
  script = `
    "steps": [
      {"name": "open", "path": "/prefs", "capture": {"lang": {"field": "lang"}}},
      {"name": "choose", "method": "POST", "path": "/prefs", "form": {"lang": "cy"}}],
    "cleanup": {"remember": ["lang"],
      "undo": [{"name": "put back", "method": "POST", "path": "/prefs", "form": {"lang": "{{lang}}"}}],
      "confirm": [{"name": "reread", "path": "/prefs", "expect": {"contains": [TEXTS]}}]}
    `
  config_with(by_form, script.replace("TEXTS", texts))
}

test "confirm can't look for a remembered value with nothing around it" {
  expect_refused_by_every_command(config_confirming(`"Preferences", "{{lang}}"`), "reread")
}

test "confirm can look for the user's name, and for a remembered value in its place" {
  expect_accepted(config_confirming(`"{{user}}", "Language: {{lang}}."`))
}

test "confirm can't need a value from the undo, which it may run without" {
  script = `
    "steps": [{"name": "move in", "method": "POST", "path": "/in"}],
    "cleanup": {
      "undo": [{"name": "back", "method": "POST", "path": "/back", "capture": {"list": {"json": "list"}}}],
      "confirm": [{"name": "compare", "path": "/lists/{{list}}", "expect": {"contains": ["a"]}}]}
    `
  with_config(config_with(by_form, script), () => {
    run = run_command("check bank")
    expect run.exit_code == 2 and run.stderr.contains("step compare: list has no value yet")
  })
}

table Wanted  | text: Str              | is_bare: Bool {
  remembered  | `"{{lang}}"`           | true
  after_text  | `"Language: {{lang}}"` | false
  before_text | `"{{lang}}</b>"`       | false
  users_own   | `"{{user}}"`           | false
  just_text   | `"lang"`               | false
}

test "confirm is refused just if one of its texts is only a remembered value" {
  wanted = [each(Wanted.all), each(Wanted.all)]
  text = config_confirming(wanted.map(one => one.text).join(", "))
  if wanted.any(one => one.is_bare) {
    expect_refused_by_every_command(text, "reread")
  } else {
    expect_accepted(text)
  }
}

fn config_at(site: Str, allow_http: Bool? = none) -> Text {
  setting = if allow_http is some(allowed) { ", \"allow_http\": {allowed}" } else { "" }
  config_with(by_form, `"steps": [{"name": "open", "path": "/home"}]`)
    .replace(`"https://bank.example"`, "\"{site}\"{setting}")
}

fn expect_refused_as_unencrypted(text: Str) {
  with_config(
    text,
    () => for command in ["check bank", "once bank", "run bank"] {
      run = run_command(command)
      expect run.exit_code == 2 and run.stdout.is_empty() and run.stderr.contains("allow_http")
    },
  )
}

test "passwords don't cross the network unencrypted, unless the config allows that" {
  expect_refused_as_unencrypted(config_at("http://bank.example"))
  expect_accepted(config_at("http://bank.example", allow_http: true))
}

table Host     | text: Str           | is_this_machine: Bool {
  by_name      | "localhost"         | true
  capitals     | "LocalHost"         | true
  usual        | "127.0.0.1"         | true
  lowest       | "127.0.0.0"         | true
  highest      | "127.255.255.255"   | true
  ipv6         | "[::1]"             | true
  ipv6_in_full | "[0:0:0:0:0:0:0:1]" | true
  bank         | "bank.example"      | false
  like_address | "127.0.0.1.example" | false
  like_name    | "localhost.example" | false
  below_name   | "bank.localhost"    | false
  in_dns       | "localhost."        | false
  like_number  | "-.4"               | false
  just_under   | "126.255.255.255"   | false
  just_over    | "128.0.0.0"         | false
  private      | "10.0.0.1"          | false
  other_ipv6   | "[::2]"             | false
  tunneled     | "[2002:7f00:1::]"   | false
}

test "a site is accepted just if it's encrypted, on this machine or allowed" {
  set_time_limit(120s)
  (scheme, host) = (each("http", "HTTP", "https"), each(Host.all))
  allow_http = each(none, some(false), some(true))
  text = config_at("{scheme}://{host.text}{each("", ":8642")}", allow_http)
  if scheme == "https" or host.is_this_machine or allow_http == true {
    expect_accepted(text)
  } else {
    expect_refused_as_unencrypted(text)
  }
}
