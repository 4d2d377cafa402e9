// Builds and sends a step's request, and follows its redirects.
part of sessions

const max_redirects = 20  // This is where browsers give up.

// Sends the step's request and follows its redirects, unless a redirect is what it expects.
fn Session.load(edit self, step: Step, secrets: Values, must_stay: Bool) -> Page {
  // A redirect never repeats a request's body, which would be a second sign-in.
  claim Session.send_first.calls.size <= 1
  claim if @met_blip and not old @met_blip { was_blip() }
  claim if fails Break(broke) { is_site_break(broke, step) }

  // A step that must stay only gets a page from the path that it asked for.
  claim if succeeds and must_stay {
    last Session.address_for returned asked
      and last Session.send(_, _, answered, _, _) returned _
      and is_same_path(asked, answered)
  }

  address = @address_for(step)
  var response = @send_first(step, address, secrets), redirects = 0
  expects_redirect = step.expected.status is some(300..=399)
  while not expects_redirect and response.status is 301 | 302 | 303 | 307 | 308 {
    invariant last Session.send(_, _, answered, _, _) returned _ and answered == @address
    invariant if @met_blip { was_blip() and response.status is 502..=504 }

    if response.status >= 307 and redirects == 0 and not step.method.only_reads() {
      fail broken(step, "status {response.status} asks for the request again, which isn't safe")
    }

    if redirects == max_redirects { fail broken(step, "too many redirects") }
    redirects += 1
    location = response.header("location") else fail broken(step, "a redirect has no location")
    response = @send(step, @resolve(step, location), "GET", :empty)
  }

  if must_stay and not is_same_path(address, @address) {
    fail broken(step, "was redirected to another page")
  }

  Page {
    status: response.status,
    headers: response.headers,
    body: response.lossy_text(),
    is_utf8: response.body.utf8() is not none,
  }
}

fn Session.address_for(self, step: Step) -> Text {
  @check_path(step)
  if step.path.whole_value(@values) is some(link) { return @resolve(step, link.as_text()) }
  path = step.path.fill_escaped(@values, text => text.percent_encode())
  url.repair(@site.origin() + path) else fail broken(step, "its path isn't valid")
}

fn Session.send_first(edit self, step: Step, address: Str, secrets: Values) -> web.Response {
  claim if @met_blip and (succeeds or not old @met_blip) { was_blip() }
  claim if succeeds { @met_blip == (result.status is 502..=504) }
  claim if fails Break(broke) { is_site_break(broke, step) }

  var values = copy @values
  for name, secret in secrets { values[name] = secret }

  method = step.method.name.upper_ascii()
  if step.form is some(fields) {
    form = encode_form(fields, values)
    @send(step, address, method, :bytes("application/x-www-form-urlencoded", form))
  } else if step.json is some(tree) {
    @send(step, address, method, :bytes("application/json", templates.fill_json(tree, values)))
  } else {
    @send(step, address, method, :empty)
  }
}

fn encode_form(fields: Map<Text, templates.Template>, values: Values) -> Text {
  var form = ""
  for name, field in fields {
    value = field.whole_value(values) else Value.text(field.fill(values))
    for text in value.in_form() { url.add_param(edit form, name, text) }
  }

  form
}

fn Session.resolve(self, step: Step, link: Str) -> Text {
  repaired = url.repair(link.cut('#').0) else fail broken(step, "it was given an invalid address")
  url.resolve(@address, repaired) else fail broken(step, "it was given an invalid address")
}

fn Session.send(edit self, step: Step, address: Str, method: Str, body: web.Body) -> web.Response {
  // With no `network` of its own, a client has no proxy, and refuses an untrusted certificate.
  claim before web.Client.send(caller, _, request) {
    caller.site == (old self).site.address and caller.network is none and request.max_redirects == 0
  }

  // The client is never told that it may send a lost request again.
  claim before web.Client.send(_, _, request) { request.effect is :once }

  claim never uses network except [web.Client.send]
  claim if @met_blip and (succeeds or not old @met_blip) { was_blip() }
  claim if succeeds { @met_blip == (result.status is 502..=504) }
  claim if succeeds { @address == address }
  claim if fails Break(broke) { is_site_break(broke, step) }

  @check_time(step)
  target = @site.address.path_to(address) else fail broken(step, "it was sent away from the site")
  path = Str(target).cut('?').0

  var headers = step.headers.map((name, value) => (copy name, value.fill(@values)))
  if @jar.header(path, Clock.now()) is some(cookie) { headers.push(("cookie", cookie)) }

  // A kept connection that the site has just closed would cost the user a sign-in attempt.
  headers.push(("connection", "close"))

  request = web.Request {
    method,
    headers: headers.map(header => (header.0[..], header.1[..])),
    body,
    effect: :once,
    timeout: min(@site.request_timeout, @time_left()),
    decompress: true,
    credential_headers: web.allow_credential_headers(),
  }

  outcome = web.Client { site: @site.address }.send(target, request)
  if may_act_later(outcome) and step.is_write() { @is_unsettled = true }
  @met_blip = is_blip(outcome)

  :response(response) = outcome else {
    @check_time(step)
    fail broken(step, http_outcomes.describe(outcome))
  }

  @address = address
  for header in response.headers.all("set-cookie") { @jar.store(header, path, Clock.now()) }
  response
}
