// These tests run the real main against a site with one preference, which it can show in many ways.
import json
import url
import server/scenarios { FakeResponse, PeerRequest, Peers, run_command }
import ./bank { with_config }
import ./configs { journey, small }

with scenarios, Peers = Profile {}

const script = `
  "steps": [
    {"name": "open", "path": "/alerts", "capture": {"v": SOURCE}},
    {"name": "change", "method": "POST", "path": "/alerts", "form": {"v": "test"}}],
  "cleanup": {"remember": ["v"],
    "undo": [{"name": "put back", "method": "POST", "path": "/alerts", "form": {"v": "{{v}}"}}],
    "confirm": [{"name": "read", "path": "/alerts", "expect": CHECK}]}
  `

table Choice | text: Str {
  mail       | "mail"
  sms        | "sms"
  trial      | "test"
  punctuated | `O'Neil & "Co" </b>`
  escaped    | "&amp;"
  accented   | "Zoë"
}

pub table Widget  | holds_several: Bool | can_be_empty: Bool {
  bold_text       | false               | false
  json_value      | false               | true
  text_box        | false               | false
  text_boxes      | true                | false
  radio_buttons   | false               | true
  menu            | false               | false
  prompting_menu  | false               | true
  list_box        | true                | true
  checkboxes      | true                | true
  after_fallback  | true                | true
  before_fallback | true                | true
}

pub fn config_for(widget: Widget) -> Text {
  (source, check) = match widget {
    :bold_text => (`{"between": ["<b>", "</b>"]}`, `{"contains": ["<b>{{v}}</b>"]}`)
    :json_value => (`{"json": "v"}`, `{"json": {"v": "{{v}}"}}`)
    else => (`{"field": "v"}`, `{"fields": {"v": "{{v}}"}}`)
  }

  small([journey("alerts", script: script.replace("SOURCE", source).replace("CHECK", check))])
}

fn escape(text: Str) -> Text {
  text.replace("&", "&amp;").replace("<", "&lt;").replace(`"`, "&quot;").replace("'", "&#39;")
}

// Frameworks send this beside their checkboxes, so that a form with none ticked still has the name.
const fallback = `<input type=hidden name=v value=off>`

pub shared data Profile {
  widget: Widget = :text_box,
  chosen: List<Text> = [],
  ignores_undo: Bool = false,
  is_latin1: Bool = false,
  clutter: Text = "",  // after the widget
  writes: Int = 0,
  detour: List<Text> = [],  // where each request after the change is redirected, in turn
  detour_status: Int = 302,
  hops: Int = 0,
  decoy: Text? = none,  // the page at the end of the detour, if that's another
}

pub Profile is Peers {
  fn respond(edit self, request: PeerRequest) -> FakeResponse {
    if request.route == ["POST", "login"] { return FakeResponse { body: "Welcome" } }
    has_changed = @writes > 0
    if request.route[0] == "POST" {
      @writes += 1
      if @writes == 1 or not @ignores_undo {
        sent = url.parse_query(request.body).map(param => copy param.value)
        @chosen = sent.filter(value => value is not ("off" | ""))
      }
    }

    if has_changed {
      if @detour.get(@hops) is some(location) {
        @hops += 1
        status = if request.route[0] == "POST" { 303 } else { @detour_status }
        return FakeResponse { status, headers: [("location", location)] }
      }

      @hops = 0
      if @decoy is some(body) { return FakeResponse { body } }
    }

    body = @page() + @clutter
    binary_body = if @is_latin1 { some(to_latin1(body)) } else { none }
    media_type = if @widget is :json_value { "application/json" } else { "text/html" }
    FakeResponse { headers: [("content-type", media_type)], body, binary_body }
  }
}

fn to_latin1(page: Str) -> List<u8> {
  page.char_list().flat_map(c => {
    if u8.of(Int(c)) is some(byte) { List.filled(1, byte) } else { "&#{Int(c)};".into_bytes() }
  })
}

pub fn Profile.page(self) -> Text {
  boxes = @offer(`<input type=checkbox name=v`, "checked")
  options = @offer("<option", "selected")
  match @widget {
    :bold_text => "<b>{escape(@chosen.join(""))}</b>"
    :json_value => "\{\"v\":{json.encode(@chosen.first().map(value => copy value))}\}"
    :text_box | :text_boxes =>
      @chosen.map(value => "<input name=v value=\"{escape(value)}\">").join("")
    :radio_buttons => @offer(`<input type=radio name=v`, "checked")
    :menu => "<select name=v>{options}</select>"
    :prompting_menu => "<select name=v><option disabled selected>Choose one{options}</select>"
    :list_box => "<select name=v multiple>{options}</select>"
    :checkboxes => boxes
    :after_fallback => fallback + boxes
    :before_fallback => boxes + fallback
  }
}

fn Profile.offer(self, tag: Str, mark: Str) -> Text {
  Choice.all
    .map(choice => {
      "{tag} value=\"{escape(choice.text)}\" {if @chosen.has(choice.text) { mark } else { "" }}>"
    })
    .join("")
}

// Nothing, each choice alone and some together, as far as the widget can hold them.
fn holdings(widget: Widget) -> List<List<Text>> {
  texts = Choice.all.map(choice => copy choice.text)
  var all = texts.map(text => List.filled(1, text))
  if widget.can_be_empty { all.push([]) }
  if widget.holds_several { all += [copy texts[..2], copy texts[1..3], texts] }
  all
}

test "a preference is put back as it was, and is only called clean if it is" {
  set_time_limit(120s)
  widget = each(Widget.all)
  original = each(holdings(widget))
  ignores_undo = each(false, true)
  with_config(config_for(widget), () => {
    Peers.widget = widget
    Peers.chosen = original
    Peers.ignores_undo = ignores_undo
    report = run_command("once bank").stdout
    is_as_it_was = Peers.chosen == original

    expect Peers.writes == 2 and (is_as_it_was or ignores_undo)
    expect report.contains("ann: ready\n") == is_as_it_was
  })
}

test "a preference isn't overwritten from a control that a browser wouldn't submit" {
  with_config(config_for(:text_box), () => {
    Peers.chosen = ["Ann"]
    Peers.clutter = each(
      `<template><form><input name=v value=""></form></template>`,
      `<input name=v value=daily disabled>`,
      `<fieldset disabled><input name=v value=daily></fieldset>`,
    )
    expect run_command("once bank").exit_code == 0
    expect Peers.chosen == ["Ann"]
  })
}

test "a preference is left alone just if it can't be read" {
  widget = each(Widget.all)
  original = each("mail", "Zoë")
  with_config(config_for(widget), () => {
    Peers.widget = widget
    Peers.chosen = [original]
    Peers.is_latin1 = true
    is_well = run_command("once bank").exit_code == 0

    expect Peers.chosen == [original]
    expect is_well == (original == "mail") and is_well == (Peers.writes > 0)
  })
}
