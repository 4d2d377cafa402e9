// Finds the mistakes in a config that would lock a user out, leave a change behind or stop a script
// for want of a value. The patrol doesn't start while there are any.
import unicode
import ./config { Config, User }
import ./pool { Pool }
import ./scripts { Cleanup, Journey, SignIn, Step }
import ./templates

type Review { found: Set<Text> = Set() }

pub fn find(plan: Config) -> List<Text> {
  var review = Review {}
  review.users(plan.users)
  review.sign_in(plan.sign_in)
  review.demand(not plan.journeys.is_empty(), "there are no journeys")
  review.distinct("journeys", plan.journeys.map(journey => copy journey.name))
  for journey in plan.journeys { review.journey(plan, journey) }

  review.found.keys()
}

// Finds the users whose failed sign-ins, change or refusal the state has under another spelling.
pub fn find_respelled(plan: Config, known: Pool) -> List<Text> {
  listed = Map.of(plan.users, user => (unicode.name_key(user.name), copy user.name))
  var found = List<Text>()
  for name, account in known.accounts {
    if account.failed_sign_ins == 0 and account.debt is none and account.spoiled is none {
      continue
    }

    if listed.get(unicode.name_key(name)) is some(spelling) and spelling != name {
      found.push("the state knows {spelling} as {name}, so spell it that way, or restore {name}")
    }
  }

  found
}

fn Review.demand(edit self, holds: Bool, mistake: Str) {
  if not holds { @found.add(mistake) }
}

// Sites seldom tell Ann from ann, and two entries for one account would each have their own count.
fn Review.distinct(edit self, kind: Str, names: [Text]) {
  var seen = Set<Text>()
  for name in names {
    @demand(seen.add(unicode.name_key(name)), "two {kind} are named {name}")
  }
}

fn Review.users(edit self, users: [User]) {
  @distinct("users", users.map(user => copy user.name))
  for user in users {
    for name, _ in user.values {
      @demand(is_free_name(name), "user {user.name}: a value can't be named {name}")
    }
  }
}

fn is_free_name(name: Str) -> Bool {
  templates.is_name(name) and name is not ("user" | "password")
}

fn Review.sign_in(edit self, script: SignIn) {
  @demand(
    script.submit.body_names().has("password"),
    `sign_in: submit has to have {{password}} in its form or json`,
  )
  @demand(
    script.before.any(sends_user) or sends_user(script.submit),
    `sign_in: {{user}} has to be in a form or json, or failures would count against the wrong user`,
  )
  @demand(
    (script.after.last() else script.submit).expected.looks_for_content(),
    "sign_in: the last step has to expect contains, json or fields, to show that it worked",
  )
}

fn sends_user(step: Step) -> Bool { step.body_names().has("user") }

fn Review.journey(edit self, plan: Config, journey: Journey) {
  place = "journey {journey.name}"
  own = shared_names(plan.users, journey)
    else return @demand(false, "{place}: no user has the tags that it needs")

  var signed_in = copy own
  @steps("sign_in", plan.sign_in.before, edit signed_in)
  @step("sign_in", plan.sign_in.submit, edit signed_in, has_password: true)
  @steps("sign_in", plan.sign_in.after, edit signed_in)
  @tidying_steps("sign_out", plan.sign_out, signed_in)

  var known = copy signed_in, before_change: Set<Text>? = none
  for step in journey.steps {
    if step.makes_change() and before_change is none { before_change = known }
    @step(place, step, edit known)
  }

  var later_steps = journey.steps + plan.sign_out
  if journey.cleanup is some(cleanup) {
    later_steps += cleanup.undo + cleanup.confirm
    @demand(before_change is not none, "{place}: it has a cleanup, but no step changes anything")
    for name in cleanup.remember {
      @demand(
        (before_change else known).has(name),
        "{place}: {name} has to be captured before the first change, to be remembered",
      )
    }

    @cleanup(place, cleanup, own, signed_in)
  } else {
    @demand(before_change is none, "{place}: it changes something, so it needs a cleanup")
  }

  for step in plan.sign_in.steps() + later_steps {
    for name, _ in step.capture {
      @demand(
        not own.has(name),
        "{place}, step {step.name}: {name} is one of the user's own values",
      )
    }
  }

  for step in later_steps {
    @demand(
      not looks_like_sign_in(step, plan.sign_in.submit),
      "{place}, step {step.name}: this looks like a sign-in, and only sign_in's are counted",
    )
  }
}

// The path alone doesn't tell, since a site may have one endpoint for everything.
fn looks_like_sign_in(step: Step, submit: Step) -> Bool {
  if route(step) != route(submit) { return false }
  password_fields = submit.body_fields().filter(field => field.value?.whole_name() == "password")
  sends_user(step)
    or step.body_fields().any(field => password_fields.any(secret => secret.name == field.name))
}

// A step's path, without the differences in spelling that a site may ignore.
fn route(step: Step) -> Text {
  written = "{step.path}"
  path = written.trim().cut('#').0.cut('?').0.trim_suffix("/")
  unicode.lower(path.percent_decode() else path)
}

// Returns the values that all of a journey's users have, or none if no user suits it.
fn shared_names(users: [User], journey: Journey) -> Set<Text>? {
  var names: Set<Text>? = none
  for user in users {
    if not user.suits(journey) { continue }
    own = Set.of(user.own_values().keys())
    names = if names is some(so_far) { so_far.intersection(own) } else { own }
  }

  names
}

// A cleanup may run in a new session, where whatever sign_in captures shows the changed state.
fn Review.cleanup(edit self, place: Str, cleanup: Cleanup, own: Set<Text>, signed_in: Set<Text>) {
  remembered = Set.of(cleanup.remember)
  @tidying_steps(place, cleanup.undo, signed_in.union(remembered))
  @tidying_steps(place, cleanup.confirm, signed_in.union(remembered))

  for step in cleanup.undo + cleanup.confirm {
    for name, _ in step.capture {
      @demand(
        not remembered.has(name),
        "{place}, step {step.name}: capturing {name} would lose the value to go back to",
      )
    }
  }

  for step in cleanup.confirm {
    here = "{place}, step {step.name}"
    @demand(not step.makes_change(), "{here}: confirm can't change anything")
    @demand(
      step.expected.looks_for_content(),
      "{here}: confirm has to expect contains, json or fields",
    )
    for name in step.expected.contains.filter_map(wanted => wanted.whole_name()) {
      @demand(
        not remembered.has(name),
        "{here}: {name} alone may be found anywhere in a page, so add the text around it",
      )
    }

    for name in step.expected.names() {
      @demand(
        remembered.has(name) or own.has(name),
        "{here}: confirm can only compare with {name} if it's remembered",
      )
    }
  }
}

fn Review.tidying_steps(edit self, place: Str, steps: [Step], take known: Set<Text>) {
  @steps(place, steps, edit known)
  for step in steps {
    @demand(
      step.spoiled_if.is_empty(),
      "{place}, step {step.name}: spoiled_if is only for sign_in and a journey's own steps",
    )
  }
}

fn Review.steps(edit self, place: Str, steps: [Step], edit known: Set<Text>) {
  for step in steps { @step(place, step, edit known) }
}

// `known` has the names that have values before the step, and gains those that it captures.
fn Review.step(
  edit self,
  place: Str,
  step: Step,
  edit known: Set<Text>,
  has_password: Bool = false,
) {
  here = "{place}, step {step.name}"
  in_body = step.body_names().filter(name => not (has_password and name == "password"))
  for name in in_body + step.other_names() {
    if name == "password" {
      @demand(false, "{here}: only the form or json of sign_in's submit can have the password")
    } else {
      @demand(known.has(name), "{here}: {name} has no value yet")
    }
  }

  @demand(
    "{step.path}".starts_with("/") or step.path.whole_name() is not none,
    "{here}: a path has to start with /, or be one placeholder",
  )
  for reason, check in step.spoiled_if {
    @demand(
      check.status is not none or not check.lacks.is_empty() or check.looks_for_content(),
      "{here}: every page would count as {reason}",
    )
  }

  for name, _ in step.capture {
    @demand(is_free_name(name), "{here}: a value can't be named {name}")
    known.add(name)
  }
}
