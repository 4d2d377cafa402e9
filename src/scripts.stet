// The scripts that the patrol follows, as the operator writes them.
import json { Json }
import time
import web
import ./pages { Check, Source }
import ./templates { Field, Template }

pub type Name = Text
  where not it.is_blank() and it.chars.all(c => not c.is_unsafe_to_print()),
    "can't be blank, or have control characters"

pub type Period { pub readonly length: Duration } where length > 0s

pub Period is Shown {
  fn text(self) -> Text { "{@length}" }
}

pub Period is FromText {
  misfit = "must be a length of time, such as 30s or 5m"

  fn read(text: Str) -> Period? {
    length = try time.parse_duration(text)
    if length > 0s { Period { length } } else { none }
  }
}

pub fn Period.of(length: Duration) -> Period {
  require length > 0s

  Period { length }
}

pub type Method = get | head | post | put | patch | delete

pub Method is Json { casing = :upper }

pub fn Method.only_reads(self) -> Bool { self is :get | :head }

pub type Tries = Int where 1 <= it <= 5

pub data Step {
  name: Name,
  method: Method = :get,
  path: Template,
  headers: Map<Text, Template> = Map(),
  form: Map<Text, Template>? = none,
  json: json.Tree? = none,  // whose strings are templates
  changes: Bool? = none,    // for a GET that changes something, or a POST that doesn't
  expected: Check = Check {},
  capture: Map<Text, Source> = Map(),
  spoiled_if: Map<Name, Check> = Map(),  // by what each check shows to be wrong with the user
  tries: Tries?? = none,  // Doubly optional, to refuse a null here and not in the other keys.
}
  where form is none or json is none, "can't have both a form and json",
    (form is none and json is none) or not method.only_reads(),
    "can't have a body, since it's a GET or a HEAD",
    headers.keys().all(header => is_allowed_header(header)), "has a header that can't be set",
    not (json is some(tree) and templates.json_names(tree) is none),
    "has an unfinished placeholder in its JSON",
    tries is not some(none), "can't have a null for tries"

pub Step is Json { expected as "expect" }

fn is_allowed_header(name: Str) -> Bool {
  web.is_valid_token(name) and name.lower_ascii() is not ("host" | "cookie" | "connection")
}

pub fn Step.makes_change(self) -> Bool {
  claim result == (@changes == true or (@changes is none and @method is not (:get | :head)))

  @changes else (not @method.only_reads())
}

// Whether the site may do more for it than answer, though the script says that nothing changes.
pub fn Step.is_write(self) -> Bool {
  claim result == (@changes == true or @method is not (:get | :head))

  @makes_change() or not @method.only_reads()
}

// The part of a walk that a step is in.
pub type Stage = sign_in | journey | undo | confirm | sign_out

// How often it may be sent, given the config's `tries`.
pub fn Step.max_tries(self, stage: Stage, usual: Tries) -> Tries {
  claim match @tries {
    some(some(own)) => result == own
    _ if stage is :journey | :undo | :confirm and @makes_change() => result == 1
    else => result == usual
  }

  if @tries is some(some(own)) { return own }
  if stage is :sign_in | :sign_out or not @makes_change() { usual } else { 1 }
}

pub fn Step.body_names(self) -> List<Text> {
  if @form is some(fields) { return fields.values().flat_map(field => field.names()) }
  tree = @json else return []
  templates.json_names(tree) else panic("a step's JSON only has templates")
}

pub fn Step.body_fields(self) -> List<Field> {
  if @form is some(fields) { return fields.map((name, value) => Field { name, value }) }
  tree = @json else return []
  templates.json_fields(tree)
}

// The placeholders everywhere but in the body.
pub fn Step.other_names(self) -> List<Text> {
  @path.names()
    + @headers.values().flat_map(header => header.names())
    + @expected.names()
    + @spoiled_if.values().flat_map(check => check.names())
}

// All of these steps together are one attempt to sign in. Only `submit` has the password.
pub data SignIn is Json { before: List<Step> = [], submit: Step, after: List<Step> = [] }

pub fn SignIn.steps(self) -> List<Step> { @before + [@submit] + @after }

pub type Steps = List<Step> where not it.is_empty(), "needs at least one step"

// `remember` names the values that are saved before the journey's first change. Only `confirm`
// decides whether the user is clean, since `undo` may fail for a change that was never made.
pub data Cleanup {
  remember: List<Text> = [],
  undo: Steps,
  confirm: Steps,
  max_uncleaned: MaxUncleaned? = none,  // how many users with this change pause the journey
}

pub Cleanup is Json { null_is_none = false }

pub type MaxUncleaned = Int where it >= 1

pub data Journey is Json {
  name: Name,
  every: Period,
  timeout: Period = Period.of(1m),
  needs: List<Text> = [],  // the tags that its user has to have
  steps: List<Step> = [],
  cleanup: Cleanup? = none,
}

pub fn Journey.max_uncleaned(self) -> Int? { try (try @cleanup).max_uncleaned }
