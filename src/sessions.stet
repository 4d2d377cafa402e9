// One user's visit to the site: its cookies, the values that it has captured, and its requests.
import tasks
import url
import web
import ./breaks { Break, break_in }
import ./cookies { Jar }
import ./http_outcomes { is_blip, may_act_later, was_blip }
import ./pages { Check, Page }
import ./progress
import ./scripts { Stage, Step }
import ./sites { Site, is_same_path }
import ./templates { Value, Values }

const max_redirects = 20  // This is where browsers give up.
const pause_after_blip = 1s

pub type Session {
  pub readonly site: Site,
  journey: Text,
  jar: Jar,
  pub values: Values,
  pub deadline: MonotonicTime? = none,
  address: Text,  // of the latest page, which links and redirects are relative to
  pub readonly is_unsettled: Bool = false,  // the site may still act on a request that has ended
  met_blip: Bool = false,  // in the last request of the latest try, whose page may yet pass
}

pub fn Session.new(take site: Site, take journey: Text, take values: Values) -> Session {
  address = site.origin()
  Session { site, journey, jar: Jar.new(), values, address }
}

// What a step's request is made from, which is the latest page's address and the captured values.
pub type Bookmark { address: Text, values: Values }

pub fn Session.bookmark(self) -> Bookmark { Bookmark { address: @address, values: @values } }

// Later steps have the values and follow the links that they would have there. Cookies are kept.
pub fn Session.go_back(edit self, bookmark: Bookmark) {
  @address = bookmark.address
  @values = bookmark.values
}

pub fn Session.run_all(edit self, steps: [Step], stage: Stage) {
  claim every Session.run failed broke { fails Break(first) and first == broke }
  claim if succeeds {
    Session.run.calls.size == steps.size and Session.run never failed
  }

  claim before Session.run(_, step, part) {
    identical(steps.get(Session.run.calls.size), step)
      and part == stage
      and Session.run never failed
  }

  for step in steps { @run(step, stage) }
}

// Sends the step again after each blip, while it has tries. Fails with its last try's Break.
pub fn Session.run(edit self, step: Step, stage: Stage) {
  claim Session.run_once.calls.size <= step.max_tries(stage, (old self).site.tries)

  // A further try follows a blip, and the wait after it.
  claim before Session.run_once(_, sent, _, must_stay) {
    identical(sent, step)
      and must_stay == (stage is :confirm)
      and (Session.run_once never called
        or (was_blip() and last Session.prepare_retry returned true))
  }

  claim before Session.prepare_retry(_, _, broke) { Session.run_once failed broke }

  // It ends as its last try did.
  claim succeeds == (Session.run_once returned _)
  claim if fails Break(broke) {
    last Session.prepare_retry(_, _, latest) returned false and latest == broke
  }

  var retries = @retries_for(step, stage, must_settle: stage is :undo | :confirm)
  loop {
    broke = break_in(() => @run_once(step, must_stay: stage is :confirm)) else return
    if not @prepare_retry(edit retries, broke) { fail broke }
    @announce_retry(step)
  }
}

// The further tries that a step has, and what its first request is made from.
pub type Retries { pub readonly left: Size, must_settle: Bool, start: Bookmark }

// Call this before the first try. With `must_settle`, no try overtakes a write that's in doubt.
pub fn Session.retries_for(self, step: Step, stage: Stage, must_settle: Bool) -> Retries {
  left = step.max_tries(stage, @site.tries) - 1
  Retries { left, must_settle, start: @bookmark() }
}

// Returns false if the try that just broke is to be the last. Otherwise it waits for the next.
pub fn Session.prepare_retry(edit self, edit retries: Retries, broke: Break) -> Bool {
  // Only a blip has a step sent again, and that uses up a try.
  claim if result {
    old @met_blip and not broke.is_spoiled and retries.left == old retries.left - 1
  }

  claim if result {
    any wait_out(pause) returned _ { pause >= 1s }
  }

  claim if result and old retries.must_settle and old @is_unsettled {
    any wait_out(pause) returned _ { pause >= @site.settle }
  }

  // With no deadline, a blip always gets the tries that are left.
  claim if old @met_blip
      and not broke.is_spoiled
      and old retries.left > 0
      and @deadline is none
      and @site.settle < forever {
    result
  }

  if retries.left == 0 or not @met_blip or broke.is_spoiled { return false }
  settles = retries.must_settle and @is_unsettled
  pause = if settles { max(pause_after_blip, @site.settle) } else { pause_after_blip }
  if @time_left() <= pause { return false }

  wait_out(pause)
  if settles { @is_unsettled = false }
  if @time_left() <= 0s { return false }

  // The try that broke may have followed a redirect, or captured some of its values.
  @go_back(retries.start)
  retries.left -= 1
  true
}

pub fn Session.announce_retry(self, step: Step) {
  user = templates.look_up(@values, "user")
  news = "trying \"{step.name}\" again as {user.as_text()}"
  progress.mention(@journey, news, patience: min(1s, @time_left()))
}

// Fails with a Break unless the step passes. Only the request's body can see `secrets`. With
// `must_stay`, any redirects have to end on the path that the step asked for.
pub fn Session.run_once(edit self, step: Step, secrets: Values = Map(), must_stay: Bool = false) {
  // A body goes out once, so that one counted attempt is never two to the site.
  claim before Http.send(_, _, request) {
    request.max_redirects == 0 and (request.body is :empty or Http.send never called)
  }

  // It has only met a blip if its own last request did.
  claim if @met_blip { was_blip() }

  // A step only passes if the page that it loaded has what it expects.
  claim if succeeds {
    last Session.load(_, _, _, stays) returned page
      and stays == must_stay
      and last Check.mismatch(check, checked, _) returned none
      and identical(check, step.expected)
      and identical(checked, page)
      and (step.expected.status is not none or 200 <= page.status <= 299)
  }

  // Only one of the step's `spoiled_if` checks can put the blame on the user.
  claim if fails Break(broke) {
    broke.step == step.name
      and if broke.is_spoiled {
        last Session.load returned page
          and step.spoiled_if.get(broke.reason) is some(check)
          and check.mismatch(page, @values) is none
      }
  }

  @met_blip = false
  page = @load(step, secrets, must_stay)
  for reason, check in step.spoiled_if {
    if check.mismatch(page, @values) is none {
      fail Break { step: step.name, reason, is_spoiled: true }
    }
  }

  if step.expected.status is none and not (200 <= page.status <= 299) {
    fail broken(step, "got status {page.status}")
  }

  if step.expected.mismatch(page, @values) is some(reason) { fail broken(step, reason) }
  for name, source in step.capture {
    value = page.find(source) else fail broken(step, "found no value for {name}")
    if page.has_garbled(value) { fail broken(step, "the value for {name} isn't UTF-8") }
    @values[name] = value
  }
}

spec fn is_site_break(broke: Break, step: Step) -> Bool {
  broke.step == step.name and not broke.is_spoiled
}

fn broken(step: Step, reason: Str) -> Break { Break { step: step.name, reason } }

// Fails for a step that `run` would break without sending, for want of time or of a value. Call it
// before saving anything that only a request would make necessary.
pub fn Session.check_ready(self, step: Step) {
  @check_time(step)
  @check_path(step)
}

// With a blank id, /payees/{{id}} would be /payees/, which may mean every payee.
fn Session.check_path(self, step: Step) {
  if step.path.whole_name() is not none { return }
  for name in step.path.names_before("?") {
    if templates.look_up(@values, name).as_text().is_blank() {
      fail broken(step, "{name} is blank")
    }
  }
}

fn Session.check_time(self, step: Step) {
  if @time_left() <= 0s { fail broken(step, "the journey timed out") }
}

fn Session.time_left(self) -> Duration {
  if @deadline is some(deadline) { deadline - Clock.monotonic() } else { forever }
}

// Waits until the site can no longer act on any request that this session has sent.
pub fn Session.settle(edit self) {
  claim if old @is_unsettled { wait_out(@site.settle) called }

  if @is_unsettled { wait_out(@site.settle) }
  @is_unsettled = false
}

pub fn wait_out(delay: Duration) { _ = tasks.uncanceled(forever, () => tasks.sleep(delay)) }

// Sends the step's request and follows its redirects, unless a redirect is what it expects.
fn Session.load(edit self, step: Step, secrets: Values, must_stay: Bool) -> Page {
  // A redirect never repeats a request's body, which would be a second sign-in.
  claim Session.send_first.calls.size <= 1
  claim if @met_blip and not old @met_blip { was_blip() }
  claim if fails Break(broke) { is_site_break(broke, step) }

  // A step that must stay only gets a page from the path that it asked for.
  claim if succeeds and must_stay {
    last Session.address_for returned asked
      and last Session.send(_, _, answered, _, _) returned _
      and is_same_path(asked, answered)
  }

  address = @address_for(step)
  var response = @send_first(step, address, secrets), redirects = 0
  expects_redirect = step.expected.status is some(300..=399)
  while not expects_redirect and response.status is 301 | 302 | 303 | 307 | 308 {
    invariant last Session.send(_, _, answered, _, _) returned _ and answered == @address
    invariant if @met_blip { was_blip() and response.status is 502..=504 }

    if response.status >= 307 and redirects == 0 and not step.method.only_reads() {
      fail broken(step, "status {response.status} asks for the request again, which isn't safe")
    }

    if redirects == max_redirects { fail broken(step, "too many redirects") }
    redirects += 1
    location = response.header("location") else fail broken(step, "a redirect has no location")
    response = @send(step, @resolve(step, location), "GET", :empty)
  }

  if must_stay and not is_same_path(address, @address) {
    fail broken(step, "was redirected to another page")
  }

  Page {
    status: response.status,
    headers: response.headers,
    body: response.lossy_text(),
    is_utf8: response.body.utf8() is not none,
  }
}

fn Session.address_for(self, step: Step) -> Text {
  @check_path(step)
  if step.path.whole_value(@values) is some(link) { return @resolve(step, link.as_text()) }
  path = step.path.fill_escaped(@values, text => text.percent_encode())
  url.repair(@site.origin() + path) else fail broken(step, "its path isn't valid")
}

fn Session.send_first(edit self, step: Step, address: Str, secrets: Values) -> web.Response {
  claim if @met_blip and (succeeds or not old @met_blip) { was_blip() }
  claim if succeeds { @met_blip == (result.status is 502..=504) }
  claim if fails Break(broke) { is_site_break(broke, step) }

  var values = copy @values
  for name, secret in secrets { values[name] = secret }

  method = step.method.name.upper_ascii()
  if step.form is some(fields) {
    form = encode_form(fields, values)
    @send(step, address, method, :bytes("application/x-www-form-urlencoded", form))
  } else if step.json is some(tree) {
    @send(step, address, method, :bytes("application/json", templates.fill_json(tree, values)))
  } else {
    @send(step, address, method, :empty)
  }
}

fn encode_form(fields: Map<Text, templates.Template>, values: Values) -> Text {
  var form = ""
  for name, field in fields {
    value = field.whole_value(values) else Value.text(field.fill(values))
    for text in value.in_form() { url.add_param(edit form, name, text) }
  }

  form
}

fn Session.resolve(self, step: Step, link: Str) -> Text {
  repaired = url.repair(link.cut('#').0) else fail broken(step, "it was given an invalid address")
  url.resolve(@address, repaired) else fail broken(step, "it was given an invalid address")
}

fn Session.send(edit self, step: Step, address: Str, method: Str, body: web.Body) -> web.Response {
  // With no `network` of its own, a client has no proxy, and refuses an untrusted certificate.
  claim before web.Client.send(caller, _, request) {
    caller.site == (old self).site.address and caller.network is none and request.max_redirects == 0
  }

  // The client is never told that it may send a lost request again.
  claim before web.Client.send(_, _, request) { request.effect is :once }

  claim never uses network except [web.Client.send]
  claim if @met_blip and (succeeds or not old @met_blip) { was_blip() }
  claim if succeeds { @met_blip == (result.status is 502..=504) }
  claim if succeeds { @address == address }
  claim if fails Break(broke) { is_site_break(broke, step) }

  @check_time(step)
  target = @site.address.path_to(address) else fail broken(step, "it was sent away from the site")
  path = Str(target).cut('?').0

  var headers = step.headers.map((name, value) => (copy name, value.fill(@values)))
  if @jar.header(path, Clock.now()) is some(cookie) { headers.push(("cookie", cookie)) }

  // A kept connection that the site has just closed would cost the user a sign-in attempt.
  headers.push(("connection", "close"))

  request = web.Request {
    method,
    headers: headers.map(header => (header.0[..], header.1[..])),
    body,
    effect: :once,
    timeout: min(@site.request_timeout, @time_left()),
    decompress: true,
    credential_headers: web.allow_credential_headers(),
  }

  outcome = web.Client { site: @site.address }.send(target, request)
  if may_act_later(outcome) and step.is_write() { @is_unsettled = true }
  @met_blip = is_blip(outcome)

  :response(response) = outcome else {
    @check_time(step)
    fail broken(step, http_outcomes.describe(outcome))
  }

  @address = address
  for header in response.headers.all("set-cookie") { @jar.store(header, path, Clock.now()) }
  response
}
