// The cookies of one session. A session only talks to one origin, so Domain and Secure don't
// matter.
import time

data Cookie { name: Text, value: Text, path: Text, expires: Moment? }

pub type Jar { cookies: List<Cookie> = [] }

pub fn Jar.new() -> Jar { Jar {} }

// Takes in one Set-Cookie header, from the response to a request for `request_path`.
pub fn Jar.store(edit self, header: Str, request_path: Str, now: Moment) {
  cookie = parse(header, request_path, now) else return
  @cookies.retain(held => held.name != cookie.name or held.path != cookie.path)
  @cookies.push(cookie)
}

// Returns the names and values that go with a request, with the most specific path first.
pub fn Jar.for_path(self, path: Str, now: Moment) -> List<(Text, Text)> {
  @cookies
    .filter(cookie => is_below(path, cookie.path) and cookie.is_alive(now))
    .sorted_by(cookie => -cookie.path.size)
    .map(cookie => (copy cookie.name, copy cookie.value))
}

pub fn Jar.header(self, path: Str, now: Moment) -> Text? {
  pairs = @for_path(path, now)
  if pairs.is_empty() { return none }
  pairs.map(((name, value)) => "{name}={value}").join("; ")
}

fn Cookie.is_alive(self, now: Moment) -> Bool { not (@expires is some(end) and end <= now) }

fn is_below(path: Str, scope: Str) -> Bool {
  rest = path.strip_prefix(scope) else return false
  rest.is_empty() or rest.starts_with("/") or scope.ends_with("/")
}

fn parse(header: Str, request_path: Str, now: Moment) -> Cookie? {
  (pair, attributes) = header.cut(';')
  (name, some(value)) = pair.cut('=') else return none
  if name.is_blank() { return none }

  (folder, _) = request_path.cut_last('/')
  var path = if folder.is_empty() { "/" } else { folder }
  var by_date: Moment? = none, by_age: Moment? = none
  for attribute in (attributes else "").split(';') {
    (key, some(given)) = attribute.cut('=') else continue
    setting = given.trim()
    match key.trim().lower_ascii() {
      "path" if setting.starts_with("/") => path = setting
      "expires" => by_date = parse_date(setting)
      "max-age" => by_age = setting.to_int().map(seconds => now + Duration.from_seconds(seconds))
      else => {}
    }
  }

  Cookie { name: name.trim(), value: value.trim(), path, expires: by_age else by_date }
}

const date_separators = ascii_set(" \t,-/")

// Like a browser (RFC 6265, 5.1.1), this picks out the parts, and ignores the time zone.
fn parse_date(text: Str) -> Moment? {
  var clock: time.TimeOfDay? = none, month: Int? = none, numbers = List<Int>()
  for word in text.split_in(date_separators) {
    if word.to_int() is some(number) { numbers.push(number) }
    clock = clock else parse_clock(word)
    month = month else month_number(word)
  }

  [day, written_year, ..] = numbers else return none
  year = match written_year {
    0..=69 => written_year + 2000
    70..=99 => written_year + 1900
    else => written_year
  }

  date = try time.Date.of(year, try month, day)
  date.start_of_day() + Duration.from_ms((try clock).ms_since_midnight())
}

fn parse_clock(word: Str) -> time.TimeOfDay? {
  [some(hour), some(minute), some(second)] =
    word.split(':').map(part => part.to_int()) else return none
  time.TimeOfDay.of(hour, minute, second)
}

fn month_number(word: Str) -> Int? {
  at = try time.month_names.find_where(
    name => name.first_bytes(3).equals_no_case_ascii(word.first_bytes(3))
  )
  at + 1
}
