// A fake of the bank that example/patrol.json describes. It checks the patrol's rules at each call.
import time
import url
import server/scenarios {
  FakeResponse, HostProcess, PeerRequest, Peers, peer_address, run_command, set_peer_deadline,
}
import ./main

const passwords_file: [u8] = embed "../example/passwords.json"

// Each customer has their own, so that putting back the wrong one shows.
table usual_language(user: Str) -> Str {
  "ann" => "en"
  "bob" => "fr"
  else  => "de"
}

pub data Customer {
  password: Text,
  language: Text,
  refusals: Int = 0,
  refused_at: Moment = Moment.epoch(),  // the latest time
  session: Text? = none,                // the latest
}

// What goes wrong with the calls whose method, path and body start with `call`.
pub data Trouble {
  call: Text,
  status: Int? = none,       // to answer with, where 0 hangs up
  delay: Duration = 0s,      // before the answer
  is_ignored: Bool = false,  // the work isn't done
  times: Int? = none,        // how many more calls it's for, if not all
}

pub shared data Bank {
  customers: Map<Text, Customer> = Map.of(
    ["ann", "bob", "cy"],
    user => (copy user, Customer { password: "{user}-secret", language: usual_language(user) }),
  ),
  sessions: Map<Text, Text> = Map(),
  sign_ins: List<Text> = [],  // the user of each attempt
  calls: List<(Text, Moment)> = [],
  troubles: List<Trouble> = [],
  forgets_after: Duration = forever,  // since a customer's latest refusal
}

pub fn Bank.is_clean(self) -> Bool {
  @customers.all((user, customer) => customer.language == usual_language(user))
}

pub fn Bank.attempts_by(self, user: Str) -> Int { @sign_ins.count(name => name == user) }

// When it got each of the calls that start with this.
pub fn Bank.times_of(self, start: Str) -> List<Moment> {
  @calls.filter(((call, _)) => call.starts_with(start)).map(((_, at)) => at)
}

pub Bank is Peers {
  fn respond(edit self, request: PeerRequest) -> FakeResponse {
    call = "{request.route[0]} /{request.route[1..].join("/")} {request.body}"
    @calls.push((copy call, request.at))
    at = @troubles.find_where(each_one => call.starts_with(each_one.call) and each_one.times != 0)
      else return @serve(request)
    trouble = copy @troubles[at]
    @troubles[at].times = trouble.times.map(times => times - 1)
    response = if trouble.is_ignored { FakeResponse {} } else { @serve(request) }
    answer = if trouble.status is some(status) { FakeResponse { status } } else { response }
    FakeResponse { ..answer, delay_ms: trouble.delay.ms() }
  }
}

fn field(request: PeerRequest, name: Str) -> Text { url.find_param(request.body, name) else "" }

fn redirect(path: Str) -> FakeResponse {
  FakeResponse { status: 303, headers: [("location", path)] }
}

fn Bank.serve(edit self, request: PeerRequest) -> FakeResponse {
  match request.route {
    ["GET", "login"] => return FakeResponse { body: `<input name="csrf" value="csrf-guest">` }
    ["POST", "login"] => return @sign_in(request)
    else => {}
  }

  cookie = request.header("cookie") else ""
  user = copy @sessions.get(cookie) else return redirect("/login")
  edit customer = @customers.get(user) else panic("a session has a customer")
  is_latest = customer.session == cookie

  // Nothing is changed in one session while another has the user.
  expect is_latest or request.route[0] == "GET"

  match request.route {
    ["GET", "home"] => FakeResponse { body: "Welcome, {user}" }
    ["GET", "preferences"] => FakeResponse {
      body: "<input name=csrf value=csrf-{cookie}><input name=language value={customer.language}>",
    }
    ["POST", "preferences"] if field(request, "csrf") == "csrf-{cookie}" => {
      language = field(request, "language")

      // No journey finds another's change, and each undo puts back the right language.
      expect usual_language(user) == if language == "cy" { customer.language } else { language }
      customer.language = language
      redirect("/preferences")
    }
    ["GET", "api", "accounts"] => {
      expect not is_latest or customer.language == usual_language(user)
      FakeResponse { body: `{"accounts":[{"id":71}]}` }
    }
    ["GET", "api", "accounts", "71"] => FakeResponse { body: "\{\"owner\":\"{user}\"\}" }
    ["POST", "logout"] => {
      @sessions.swap_remove(cookie)
      FakeResponse { status: 204 }
    }
    else => FakeResponse { status: 400 }
  }
}

fn Bank.sign_in(edit self, request: PeerRequest) -> FakeResponse {
  expect field(request, "csrf") == "csrf-guest"
  user = field(request, "user")
  @sign_ins.push(user)
  edit customer = @customers.get(user) else panic("only test users sign in")
  if field(request, "password") != customer.password {
    if request.at - customer.refused_at >= @forgets_after { customer.refusals = 0 }
    customer.refused_at = request.at
    customer.refusals += 1
    expect customer.refusals < 3  // Nobody is ever locked out.
    return FakeResponse { status: 401 }
  }

  cookie = "session=token-{@sign_ins.size}"
  customer.refusals = 0
  customer.session = cookie
  @sessions[cookie] = user
  FakeResponse { status: 303, headers: [("location", "/home"), ("set-cookie", "{cookie}; Path=/")] }
}

// An outage of signing in. It matches no `spoiled_if`, and the bank counts no refusal.
pub const refusing = Trouble { call: "POST /login", status: 400, is_ignored: true }

// The bank says that it has put ann's language back, and hasn't.
pub const pretended_undo = Trouble { call: "POST /preferences language=en", is_ignored: true }

pub fn broken_undo() -> List<Trouble> {
  ["en", "fr", "de"].map(language => {
    Trouble { call: "POST /preferences language={language}", status: 500, is_ignored: true }
  })
}

// Runs a scene on a machine that has this config in the folder bank.
pub fn with_config(config: Str, scene: fn()) {
  _ = peer_address("bank")  // This creates the peer, even for a config with another site.
  set_peer_deadline("bank", 30s)
  files: [(Str, [u8])] = [("bank/patrol.json", config), ("bank/passwords.json", passwords_file)]
  scenarios.run(main.main, autostart: false, files: files, scene)
}

pub const wrong_password = `at "send the password": wrong password`

// The line for a site failure in the example's first journey.
pub fn failed(step: Str, reason: Str, user: Str = "ann") -> Text {
  "language: SITE FAILURE as {user}, at \"{step}\": {reason}"
}

// Returns the lines of progress, each with its time.
pub fn timed_news(output: Str) -> List<(Moment, Text)> {
  output.lines().filter_map(line => {
    (date, rest) = line.cut(' ')
    (try time.parse(date), copy try rest)
  })
}

pub fn news(output: Str) -> List<Text> { timed_news(output).map(((_, line)) => copy line) }

pub fn once() -> List<Text> { news(run_command("once bank").stdout) }

pub fn report() -> Text { run_command("report bank").stdout }

// Whether the report has this text and then a time that's `delay` from now, to within a second.
pub fn reports_time(text: Str, delay: Duration) -> Bool {
  shown = report()
  rest = shown.cut_text(text).1 else return false
  time.parse(rest.first_bytes(24)) is some(due) and (due - Clock.now() - delay).abs() < 1s
}

pub fn stop(patrol: HostProcess) {
  patrol.signal(:term)
  expect patrol.wait_for_exit(5m) == 143
}

pub fn kill(patrol: HostProcess) {
  patrol.signal(:kill)
  expect patrol.wait_for_exit(1s) == 137
}
