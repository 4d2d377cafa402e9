# Reviews

## 2027-01-07, of e6856e7
I ran the built program against throwaway sites, with:
- odd paths, redirects, cookies, headers, forms and JSON, and each bad value of `tries`
- connections cut in the TLS handshake, the headers and the body, for a GET and for a POST
- stop signals during a walk, state that was cut short, and folders reached through links
- up to 1,500 journeys on 1,500 users (28 s), and 1,000 journeys on 20 users (27 s)
- about 900 kills, among lost and late requests, with `tries`, `back_off`, expiry and pausing. No
  user was locked out, lent with a change outstanding or left changed.

No step was sent more often than its `tries`, and no 408, 421, 429 or 500 had one sent again.

### Bugs, worst first
**1. A change is taken for undone while the page still lists it, if the page escapes its text.**
- Input: a journey adds the payee `Smith & Co`, and its `confirm` expects
  `{"contains": ["payees"], "lacks": ["Smith & Co"]}`. The site answers the undo with a 200, but
  keeps the payee. Its list is `{"payees": ["Smith \u0026 Co"]}`, as Go's JSON writes it.
- Right: a site failure, and `NOT CLEANED UP`, by rule 3 of NOTES.md. The page shows the payee, a
  `json` check in the same journey reads it as `Smith & Co`, and `lacks` is the only way to ask that
  something is gone. README.md's list of checks that are wrongly believed doesn't have this.
- Seen: `passed as ann`, `All is well` and exit 0. After three runs the user had three such payees.
  It's the same for `Zoë` written as `Zo\u00eb`, for `A/B` as `A\/B`, and for `Zoë` on a Latin-1 page.
  With `Zoë` in plain UTF-8, the broken undo is caught.

**2. A walk that ends more than 5 s after a stop signal loses its line, and can lose a site failure.**
- Input: one journey, the users ann and bob, and a `request_timeout` of `10s`. ann's password gets a
  401, which is a `spoiled_if`. bob signs in, and the journey's step gets a 500 after 8 s. Send `run`
  a SIGTERM 1 s after it starts.
- Right: both results are printed and saved, and `report` exits with 1, as happens if the step takes
  3 s. README.md says that a stop lets the walks finish, and that `run` prints a line for each result.
- Seen: neither is printed, and bob's failure isn't saved. `report` says `0 site failures` and `No site
  failure is known`, and exits with 4. Standard error has `cleanup failed: the cleanup of a call to
  as_cleanup may not have finished …` and `patrol: "standard output": it was stopped`.
- A single slow walk is enough for the lost line and those messages, in `once` too, as when Ctrl-C
  comes during the default `settle`. Its result is saved. The operator reads "cleanup failed", though
  the undo was sent and confirmed, and the output was open.

**3. A journey that waits for a user can be passed over again and again.**
- Input: `run`, with one user and 12 journeys, each with an `every` of `10s` and one step that the site
  answers in 1 s.
- Right: the pool is a little short, so turns are skipped, but each journey is walked. NOTES.md says
  that every journey is first walked as the patrol starts, and that it waits while a user is on loan.
- Seen, in 4 runs of 4: after 150 s, eight journeys had 15 results each, and the last had none. The
  report says `not walked yet`, and exits with 4. With six journeys of 3 s, the last had 1 result to the
  first's 15. I only saw it when walks took about a whole number of seconds.

**4. A further try lacks a cookie that the last try got, if that one's page was cut off.**
- Input: `"tries": 2`, and a site that replaces its session cookie. A GET gets all of its headers, with
  `Set-Cookie: s=2`, and the connection closes 2 bytes short of the body's length.
- Right: the second try sends `s=2`, and passes. NOTES.md says that a page that's cut off is a blip, and
  that a further try has the cookies that the last one got.
- Seen: it sends `s=1`, gets a 403, and the blip is reported as a site failure.

### For the owner to decide
README.md or NOTES.md allows each of these. I saw each happen, with a `lockout_count` of 3.

**A user can be locked out by a secret other than the password.** Should these be counted?
- A PIN that's posted in sign_in's `before` uses no attempt. Three walks sent three wrong ones, and the
  user was still `ready`. With `"tries": 3` and a 504, one walk sent all three.
- A PIN in a GET in `after` is sent again in the same attempt. With `"tries": 3` and a 504, it went out
  three times, and the report said `1 of 2 sign-in attempts used`.
- A journey that posts a wrong password to a second sign-in path is accepted, and isn't counted.

**With `tries`, an outage of two seconds can put a user out until it's restored.** With `"tries": 2`,
no `before` steps and connections refused, one walk used both attempts, though no password left the
machine. Once the site was back, the result was `NO USER`. Without `tries`, that walk passed. Should a
try that couldn't connect use an attempt?

**With `back_off`, one wrong password can be reported as the site failing.** Five journeys shared three
users, and the site took 0.3 s to refuse ann. A waiting journey took her as soon as she was given back,
so her two misses started backing off. That gave two site failures and a skipped turn, and ann wasn't
marked as spoiled. Without `back_off`, she was, and every journey passed. Should a user who was just
turned away be held back until her second opinion is in?

**A blip after a good password can set a good user aside.** The password was accepted, and the page that
it redirected to got a 503. With `"tries": 2`, the password was sent again, and the site refused the
repeat with a 401, as it might for a used token. The lone user ended `SPOILED`, and out of attempts.

**`confirm` can be misled in two more ways,** each of which gave `All is well` with the change still there:
- `Language: {{lang}}` found "en" in "Language: en-GB".
- Over plain http, a page with no length that's cut off is taken as whole, so it passed a `lacks`. Such a
  cut isn't a blip either.
