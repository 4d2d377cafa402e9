# Reviews

Bugs 1, 2, 3 and 5 have since been fixed, and a retry now runs `confirm` first once its undo has passed.

## 2027-01-07, of e6856e7
I ran the built program against throwaway sites, with:
- odd paths, redirects, cookies, headers, forms and JSON, and each bad value of `tries`
- connections cut in the TLS handshake, the headers and the body, for a GET and for a POST
- stop signals during a walk, state that was cut short, and folders reached through links
- up to 1,500 journeys on 1,500 users (28 s), and 1,000 journeys on 20 users (27 s)
- about 900 kills, among lost and late requests, with `tries`, `back_off`, expiry and pausing. No
  user was locked out, lent with a change outstanding or left changed.

No step was sent more often than its `tries`, and no 408, 421, 429 or 500 had one sent again.

### Bugs, worst first
**1. A change is taken for undone while the page still lists it, if the page escapes its text.**
- Input: a journey adds the payee `Smith & Co`, and its `confirm` expects
  `{"contains": ["payees"], "lacks": ["Smith & Co"]}`. The site answers the undo with a 200, but
  keeps the payee. Its list is `{"payees": ["Smith \u0026 Co"]}`, as Go's JSON writes it.
- Right: a site failure, and `NOT CLEANED UP`, by rule 3 of NOTES.md. The page shows the payee, a
  `json` check in the same journey reads it as `Smith & Co`, and `lacks` is the only way to ask that
  something is gone. README.md's list of checks that are wrongly believed doesn't have this.
- Seen: `passed as ann`, `All is well` and exit 0. After three runs the user had three such payees.
  It's the same for `Zoë` written as `Zo\u00eb`, for `A/B` as `A\/B`, and for `Zoë` on a Latin-1 page.
  With `Zoë` in plain UTF-8, the broken undo is caught.

**2. A walk that ends more than 5 s after a stop signal loses its line, and can lose a site failure.**
- Input: one journey, the users ann and bob, and a `request_timeout` of `10s`. ann's password gets a
  401, which is a `spoiled_if`. bob signs in, and the journey's step gets a 500 after 8 s. Send `run`
  a SIGTERM 1 s after it starts.
- Right: both results are printed and saved, and `report` exits with 1, as happens if the step takes
  3 s. README.md says that a stop lets the walks finish, and that `run` prints a line for each result.
- Seen: neither is printed, and bob's failure isn't saved. `report` says `0 site failures` and `No site
  failure is known`, and exits with 4. Standard error has `cleanup failed: the cleanup of a call to
  as_cleanup may not have finished …` and `patrol: "standard output": it was stopped`.
- A single slow walk is enough for the lost line and those messages, in `once` too, as when Ctrl-C
  comes during the default `settle`. Its result is saved. The operator reads "cleanup failed", though
  the undo was sent and confirmed, and the output was open.

**3. A journey that waits for a user can be passed over again and again.**
- Input: `run`, with one user and 12 journeys, each with an `every` of `10s` and one step that the site
  answers in 1 s.
- Right: the pool is a little short, so turns are skipped, but each journey is walked. NOTES.md says
  that every journey is first walked as the patrol starts, and that it waits while a user is on loan.
- Seen, in 4 runs of 4: after 150 s, eight journeys had 15 results each, and the last had none. The
  report says `not walked yet`, and exits with 4. With six journeys of 3 s, the last had 1 result to the
  first's 15. I only saw it when walks took about a whole number of seconds.

**4. A further try lacks a cookie that the last try got, if that one's page was cut off.**
- Input: `"tries": 2`, and a site that replaces its session cookie. A GET gets all of its headers, with
  `Set-Cookie: s=2`, and the connection closes 2 bytes short of the body's length.
- Right: the second try sends `s=2`, and passes. NOTES.md says that a page that's cut off is a blip, and
  that a further try has the cookies that the last one got.
- Seen: it sends `s=1`, gets a 403, and the blip is reported as a site failure.

### For the owner to decide
README.md or NOTES.md allows each of these. I saw each happen, with a `lockout_count` of 3.

**A user can be locked out by a secret other than the password.** Should these be counted?
- A PIN that's posted in sign_in's `before` uses no attempt. Three walks sent three wrong ones, and the
  user was still `ready`. With `"tries": 3` and a 504, one walk sent all three.
- A PIN in a GET in `after` is sent again in the same attempt. With `"tries": 3` and a 504, it went out
  three times, and the report said `1 of 2 sign-in attempts used`.
- A journey that posts a wrong password to a second sign-in path is accepted, and isn't counted.

**With `tries`, an outage of two seconds can put a user out until it's restored.** With `"tries": 2`,
no `before` steps and connections refused, one walk used both attempts, though no password left the
machine. Once the site was back, the result was `NO USER`. Without `tries`, that walk passed. Should a
try that couldn't connect use an attempt?

**With `back_off`, one wrong password can be reported as the site failing.** Five journeys shared three
users, and the site took 0.3 s to refuse ann. A waiting journey took her as soon as she was given back,
so her two misses started backing off. That gave two site failures and a skipped turn, and ann wasn't
marked as spoiled. Without `back_off`, she was, and every journey passed. Should a user who was just
turned away be held back until her second opinion is in?

**A blip after a good password can set a good user aside.** The password was accepted, and the page that
it redirected to got a 503. With `"tries": 2`, the password was sent again, and the site refused the
repeat with a 401, as it might for a used token. The lone user ended `SPOILED`, and out of attempts.

**`confirm` can be misled in two more ways,** each of which gave `All is well` with the change still there:
- `Language: {{lang}}` found "en" in "Language: en-GB".
- Over plain http, a page with no length that's cut off is taken as whole, so it passed a `lacks`. Such a
  cut isn't a blip either.

## 2027-01-07, of ebb73a7
A second review of the same code, so bugs 1 to 4 are still open, and the numbers go on from there. I ran
the built program against throwaway sites, with:
- links that are followed later, controls that a browser doesn't submit, and values that print alike
- a spoiled user with a change outstanding, an undo that isn't safe to repeat, and a broken `after`
- `report` and `restore` during a restart or a second opinion, and a config edited with a change left
- pages of up to 15 MB that are built to be slow (6 s at worst), a gzip bomb and a page that drips
- 1,200 random redirects in `confirm`, 1xx responses, huge headers, extreme cookie dates and `nohup`
- ten odd or broken passwords.json files, none of which had a password printed

Nothing panicked.

### Bugs, worst first
**5. A `field` is read from controls that a browser wouldn't submit, so the undo overwrites the user's data.**
- Input: a journey remembers the field `x`, changes it, posts it back and confirms it with `fields`. The
  page is `<form><input name=x value="Ann"></form><template><form><input name=x value=""></form></template>`.
- Right: `Ann` is put back. What's in a `<template>` isn't a form of the page.
- Seen: the undo posts `x=`, and the name is lost. The result is `passed`, and `All is well`.
- With `<option disabled selected>Choose one</option>`, the undo saves `Choose one` as the preference, and
  all is well again. A browser sends nothing for that menu.
- With a `disabled` input of the same name after the real one, it posts `x=weekly&x=daily`. A site that takes
  the last is left with `daily`, and is blamed for it. So is one with a template inside the real form.

**6. A relative link is followed from the latest page, and not from the page that had it.**
- Input: /settings/ has `<form action="language">`. A journey captures and remembers that action, and both its
  change and its undo have the path `{{action}}`. The site answers the change with a redirect to /home.
- Right: both go to /settings/language, and the walk passes. README.md says that such a path is followed as a
  link, and that a cleanup can use remembered values.
- Seen: the undo is posted to /language, and gets a 404, as does its retry. A healthy site is reported as
  failing, and the user stays changed and out of use.
- Reads go wrong too. Capture the links `statements/2026` and `payees` from /accounts/, and follow both: the
  second goes to /accounts/statements/payees. A page's `<base href>` is ignored as well.

**7. `confirm` takes different values for the same if they print alike, and the same for different.**
- Input: the remembered JSON value is `null`, and `confirm` expects `{"json": {"v": "{{x}}"}}`. After the undo
  the site has the string `"null"`. An undo with the path `/p?v={{x}}` does that to a healthy site.
- Right: `NOT CLEANED UP`, by rule 3 of NOTES.md. README.md's list of checks that are wrongly believed
  doesn't have this.
- Seen: `passed`, with the user left changed. It's the same for `false` that comes back as `"false"`, and for
  a checkbox with `value=""` that was off, and is still on after a broken undo.
- The other way round, a good undo is a site failure if `10.50` comes back as `10.5`, or a remembered object
  comes back with its keys in another order.

**8. After a kill, starting the patrol makes the report say "All is well" for as long as `settle`.**
- Input: a `lockout_count` of 2, a `settle` of `30s` and a recent pass. Kill `run` during a sign-in. `report`
  says `OUT OF SIGN-IN ATTEMPTS`, and exits with 4. Start `run` again.
- Right: it still exits with 4, by rule 8 of NOTES.md. No walk has the user, who needs a `restore`.
- Seen: 1 s and 28 s later, it says `in use by j` and `All is well`, and exits with 0. At 32 s it's 4 again.
  A kill after a change hides `NOT CLEANED UP` in the same way.

**9. A cleanup is never retried if one of the journey's own steps found the user spoiled.**
- Input: a journey changes ann's language, and its next step matches the `spoiled_if` "has no statements".
  The undo gets one 503. bob passes. `retry_cleanup_every` is `1s`.
- Right: the cleanup is retried, by rule 4 of NOTES.md. README.md says that "the patrol retries while the user
  can sign in", which ann can, and NOTES.md's list of cleanups that aren't retried doesn't have this.
- Seen: no retry in 12 s, or after a restart. ann stays in Welsh, as `SPOILED` and `NOT CLEANED UP`.

**10. A session isn't signed out if a step in sign_in's `after` breaks.**
- Input: a site that allows a user one session. It accepts the password, and the page in `after` gets one 500.
- Right: `sign_out` is sent, and the next walk passes. README.md says that its steps end each session.
- Seen: it isn't sent. The next sign-in gets a 409, which is a second site failure and uses the last attempt.
  The third result is `NO USER`.

**11. The session's cookie can be lost where a browser would keep it.**
- Input: signing in sets `sid=1; Path=/`, and then clears an old one by `sid=; Domain=old.example; Path=/;
  Max-Age=0`. Or else the cookie's value has a Latin-1 byte.
- Right: `sid` is sent with the next step, which passes. README.md says that cookies are kept.
- Seen: it isn't sent, and the 403 is reported as a site failure.

### For the owner to decide
I saw each of these happen.

**An undo that isn't safe to repeat is repeated without end, and can drain an account.** A journey moves 1 into
savings, its undo moves 1 back, and `confirm` compares the balance. The undo worked, but `confirm` got one 503.
Each retry then moved 1 more, and so could never be confirmed: ten retries took 100 down to 90, even with
`max_uncleaned`. A change that got a 500 and was never made did the same. `check` accepts the config, and
README.md only warns of repeats under `tries`. Should a retry run `confirm` first, or README.md say that an
undo has to be safe to send at any time, and any number of times?

**A change is "undone" on whichever site the config names now.** With ann left changed on one site, I edited
`site`. The retry wrote her old language over her own on the second site, and the report said `All is well`.
She was still changed on the first. Should the state remember its site?

**A user is set aside for an old refusal once its second opinion ends, whatever has happened since.** In one
run, ann had passed another journey five times by then. In another, `restore` had said `restored 1 user`, and
she became `SPOILED` 3 s later. Should a later sign-in or a `restore` cancel the refusal?

**Two spoiled users can keep the site reported as failing, though a third is sound.** ann and bob matched the
same `spoiled_if`, and cy was on loan for half a second to a journey with the same `every`. All 11 turns were
site failures, cy was never tried, and the other two stayed `ready`.

**Smaller things:**
- As the patrol starts, no journey is walked until every retried cleanup has ended. One undo that got no
  answer held up another user's journey for 40 s, with the default `request_timeout` and `settle`.
- A session cookie for another `Domain` is sent back, so the walk passes though no browser could stay signed in.
- A placeholder in a key of a `form` or of `json`, as in `alerts[{{id}}]`, passes `check`, and is sent unfilled.
- A page whose JSON repeats a key fails a check of any other key, as having "no JSON".
- If state/patrol.lock is deleted while a patrol runs, a second can start, and takes a user who is on loan.
- If nobody reads `run`'s output, a journey stops being walked once the pipe is full.
