// These tests run the real main's check on small configs.
import server/scenarios { CommandResult, run_command, write_file }
import ./main

with scenarios

const outline = `
  {"site": "https://bank.example", "lockout_count": 3, "users": [{"name": "ann"}, {"name": "bob"}],
   "sign_in": {"submit": {"name": "sign in", "method": "POST", SUBMIT,
     "expect": {"contains": ["Welcome"]}, "spoiled_if": {"wrong password": {"status": 401}}}},
   "journeys": [{"name": "home", "every": "1m", SCRIPT}]}
  `

const by_form = `"path": "/login", "form": {"user": "{{user}}", "pw": "{{password}}"}`
const by_json = `
  "path": "/api", "json": {"op": "login", "args": {"name": "{{user}}", "secret": "{{password}}"}}
  `

fn config_with(submit: Str, script: Str) -> Text {
  outline.replace("SUBMIT", submit).replace("SCRIPT", script)
}

fn with_config(text: Str, scene: fn()) {
  scenarios.run(main.main, autostart: false, () => {
    write_file("bank/patrol.json", text)
    write_file("bank/passwords.json", `{"ann":"a","bob":"b"}`)
    scene()
  })
}

fn expect_accepted(text: Str) {
  with_config(text, () => {
    expect run_command("check bank")
      == CommandResult { stdout: "1 journey and 2 users, with no mistakes\n" }
  })
}

fn expect_refused_by_every_command(text: Str, step: Str) {
  with_config(text, () => {
    for command in ["check bank", "once bank", "run bank", "report bank", "restore bank ann"] {
      run = run_command(command)
      expect run.exit_code == 2 and run.stdout.is_empty() and run.stderr.contains("step {step}:")
    }
  })
}

fn mistype(request: Str) -> Text {
  `{"name": "mistype", "method": "POST", "changes": false, REQUEST, "expect": {"status": 401}}`.replace(
    "REQUEST",
    request,
  )
}

test "a step that tries a wrong password is refused" {
  (submit, request) = each(
    (by_form, `"path": "/login", "form": {"user": "bob", "pw": "nope"}`),
    (by_form, `"path": "/Login/?retry=1", "form": {"user": "bob", "pw": "nope"}`),
    (by_json, `"path": "/api", "json": {"op": "login", "args": {"name": "bob", "secret": "nope"}}`),
  )
  expect_refused_by_every_command(config_with(submit, "\"steps\": [{mistype(request)}]"), "mistype")
}

test "a site with one endpoint can still be asked for other things" {
  balance = `
    "steps": [{"name": "balance", "method": "POST", "path": "/api", "changes": false,
      "json": {"op": "balance", "args": {"name": "savings"}}}]
    `
  expect_accepted(config_with(by_json, balance))
}
