const noon = Moment.from_seconds(1_800_000_000)

fn jar_with(headers: [Str]) -> Jar {
  var jar = Jar.new()
  for header in headers { jar.store(header, "/bank/login", noon) }
  jar
}

test "a cookie goes to its path and below, most specific first" {
  jar = jar_with(["a=1; Path=/; HttpOnly", " b = x=y ", "c=3; path=/bank/prefs", "junk", "=4"])
  expect jar.header("/bank/prefs/alerts", noon) == "c=3; b=x=y; a=1"
  expect jar.header("/bank", noon) == "b=x=y; a=1"
  expect jar.header("/banking", noon) == "a=1"
}

test "a cookie is replaced, deleted or left to expire" {
  expect jar_with(["a=1", "a=2"]).header("/bank", noon) == "a=2"
  deletion = each("a=; Max-Age=0", "a=; Max-Age=-1", "a=; Expires=Thu, 01 Jan 1970 00:00:00 GMT")
  expect jar_with(["a=1", deletion]).header("/bank", noon) is none

  jar = jar_with(["a=1; Max-Age=60; Expires=Thu, 01 Jan 1970 00:00:00 GMT"])
  expect jar.header("/bank", noon + 59s) == "a=1"
  expect jar.header("/bank", noon + 60s) is none
}

test "any age is understood" (seconds: Int) {
  expect (jar_with(["a=1; Max-Age={seconds}"]).header("/bank", noon) is none) == (seconds <= 0)
}

test "no header makes the jar panic" (header: Text, path: Text) {
  var jar = Jar.new()
  jar.store(header, path, noon)
  jar.store("a=1; Expires={header}", path, noon)
  _ = jar.header(path, noon)
}

test "a cookie is deleted by a date that a browser would read" {
  date = each("Thu, 01-Jan-70 00:00:01 GMT", "Thu, 01 Jan 1970 00:00:00 UTC")
  expect jar_with(["a=1", "a=deleted; expires={date}"]).header("/bank", noon) is none
}

type Seconds = Int where 0 <= it <= 3_000_000_000  // This ends before two-digit years wrap.

test "a cookie expires at its date, however that's written" (seconds: Seconds) {
  end = Moment.from_seconds(seconds)
  standard = time.format_http(end)
  [weekday, day, month, year, clock, _] = standard.words().list() else panic("it has six parts")
  date = each(
    standard,
    "{weekday} {day}-{month}-{year} {clock} GMT",
    "{weekday} {day}-{month}-{year.last_bytes(2)} {clock} GMT",
    "{day.trim_prefix("0")} {month.upper_ascii()} {year} {clock} +0000",
    "{weekday.trim_suffix(",")} {month} {day} {clock} UTC {year}",
  )
  jar = jar_with(["a=1; Expires={date}"])
  expect jar.header("/bank", end - 1s) == "a=1" and jar.header("/bank", end) is none
}
