// One user's visit to the site: its cookies, the values that it has captured, and the steps that it
// takes with them.
import tasks
import url
import web
import ./breaks { Break, break_in }
import ./cookies { Jar }
import ./http_outcomes { is_blip, may_act_later, was_blip }
import ./pages { Check, Page }
import ./progress
import ./scripts { Stage, Step }
import ./sites { Site, is_same_path }
import ./templates { Value, Values }

part requests, tries

pub type Session {
  pub readonly site: Site,
  journey: Text,
  jar: Jar,
  pub values: Values,
  pub deadline: MonotonicTime? = none,
  address: Text,  // of the latest page, which links and redirects are relative to
  pub readonly is_unsettled: Bool = false,  // the site may still act on a request that has ended
  met_blip: Bool = false,  // in the last request of the latest try, whose page may yet pass
}

pub fn Session.new(take site: Site, take journey: Text, take values: Values) -> Session {
  address = site.origin()
  Session { site, journey, jar: Jar.new(), values, address }
}

// What a step's request is made from, which is the latest page's address and the captured values.
pub type Bookmark { address: Text, values: Values }

pub fn Session.bookmark(self) -> Bookmark { Bookmark { address: @address, values: @values } }

// Later steps have the values and follow the links that they would have there. Cookies are kept.
pub fn Session.go_back(edit self, bookmark: Bookmark) {
  @address = bookmark.address
  @values = bookmark.values
}

pub fn Session.run_all(edit self, steps: [Step], stage: Stage) {
  claim every Session.run failed broke { fails Break(first) and first == broke }
  claim if succeeds {
    Session.run.calls.size == steps.size and Session.run never failed
  }

  claim before Session.run(_, step, part) {
    identical(steps.get(Session.run.calls.size), step)
      and part == stage
      and Session.run never failed
  }

  for step in steps { @run(step, stage) }
}

// Fails with a Break unless the step passes. Only the request's body can see `secrets`. With
// `must_stay`, any redirects have to end on the path that the step asked for.
pub fn Session.run_once(edit self, step: Step, secrets: Values = Map(), must_stay: Bool = false) {
  // A body goes out once, so that one counted attempt is never two to the site.
  claim before Http.send(_, _, request) {
    request.max_redirects == 0 and (request.body is :empty or Http.send never called)
  }

  // It has only met a blip if its own last request did.
  claim if @met_blip { was_blip() }

  // A step only passes if the page that it loaded has what it expects.
  claim if succeeds {
    last Session.load(_, _, _, stays) returned page
      and stays == must_stay
      and last Check.mismatch(check, checked, _) returned none
      and identical(check, step.expected)
      and identical(checked, page)
      and (step.expected.status is not none or 200 <= page.status <= 299)
  }

  // Only one of the step's `spoiled_if` checks can put the blame on the user.
  claim if fails Break(broke) {
    broke.step == step.name
      and if broke.is_spoiled {
        last Session.load returned page
          and step.spoiled_if.get(broke.reason) is some(check)
          and check.mismatch(page, @values) is none
      }
  }

  @met_blip = false
  page = @load(step, secrets, must_stay)
  for reason, check in step.spoiled_if {
    if check.mismatch(page, @values) is none {
      fail Break { step: step.name, reason, is_spoiled: true }
    }
  }

  if step.expected.status is none and not (200 <= page.status <= 299) {
    fail broken(step, "got status {page.status}")
  }

  if step.expected.mismatch(page, @values) is some(reason) { fail broken(step, reason) }
  for name, source in step.capture {
    value = page.find(source) else fail broken(step, "found no value for {name}")
    if page.has_garbled(value) { fail broken(step, "the value for {name} isn't UTF-8") }
    @values[name] = value
  }
}

spec fn is_site_break(broke: Break, step: Step) -> Bool {
  broke.step == step.name and not broke.is_spoiled
}

fn broken(step: Step, reason: Str) -> Break { Break { step: step.name, reason } }

// Fails for a step that `run` would break without sending, for want of time or of a value. Call it
// before saving anything that only a request would make necessary.
pub fn Session.check_ready(self, step: Step) {
  @check_time(step)
  @check_path(step)
}

// With a blank id, /payees/{{id}} would be /payees/, which may mean every payee.
fn Session.check_path(self, step: Step) {
  if step.path.whole_name() is not none { return }
  for name in step.path.names_before("?") {
    if templates.look_up(@values, name).as_text().is_blank() {
      fail broken(step, "{name} is blank")
    }
  }
}

fn Session.check_time(self, step: Step) {
  if @time_left() <= 0s { fail broken(step, "the journey timed out") }
}

fn Session.time_left(self) -> Duration {
  if @deadline is some(deadline) { deadline - Clock.monotonic() } else { forever }
}

// Waits until the site can no longer act on any request that this session has sent.
pub fn Session.settle(edit self) {
  claim if old @is_unsettled { wait_out(@site.settle) called }

  if @is_unsettled { wait_out(@site.settle) }
  @is_unsettled = false
}

pub fn wait_out(delay: Duration) { _ = tasks.uncanceled(forever, () => tasks.sleep(delay)) }
