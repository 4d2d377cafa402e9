# Reference

This is the second half of [README.md](README.md), for when you write a config. Read the warnings
and the known limits there first.

## patrol.json
[example/patrol.json](example/patrol.json) is a whole one. Beside it, passwords.json maps each
user's name to its password.

| Key | Meaning |
|-|-|
| `site` | The site's address, with no path. No request goes anywhere else. With https, its certificate has to be trusted by the system's roots, or by those in the file that `SSL_CERT_FILE` names |
| `allow_http` | Unless it's `true`, an `http://` site has to be `localhost`, `[::1]` or in 127.0.0.0/8, since passwords go to it unencrypted |
| `lockout_count` | How many failed sign-ins in a row lock a user |
| `request_timeout` | The limit for each request (`10s` by default) |
| `settle` | The longest that the site may take to act on a request that it didn't answer (`30s`) |
| `retry_cleanup_every` | How often a failed cleanup is tried again, in a new session (`5m`) |
| `tries` | How often a step may be sent (`1`). See "Trying a step again" |
| `back_off`, `failures_expire_after` | See "Riding out an outage" |
| `users` | Each has a `name`, and may have `tags` and `values` of its own for scripts to use |
| `sign_in` | The step `submit`, which alone may use `{{password}}`, and any steps `before` and `after` it. Together they're one attempt |
| `sign_out` | Steps to end a session with, if all of `sign_in` passed |
| `journeys` | Each has a `name`, how often it's walked (`every`), a `timeout` (`1m`), the tags that its user `needs`, its `steps` and a `cleanup` |

### Steps
| Key | Meaning |
|-|-|
| `name`, `method`, `path`, `headers` | The method is GET by default. A path that's one placeholder is followed as a link from the latest page. In any other, a blank value before the `?` breaks the step, and nothing is sent |
| `form` or `json` | The body. In `json`, a string that's one placeholder keeps its captured type |
| `changes` | Whether it changes something. By default, all but a GET or a HEAD do |
| `tries` | How often it may be sent, in place of what the config's `tries` gives it |
| `expect` | A check that has to pass. Without a `status`, any 2xx will do |
| `capture` | Values for later `{{placeholders}}`. Each is `{"json": "accounts.0.id"}`, `{"field": "csrf"}`, `{"header": "etag"}` or `{"between": ["<b>", "</b>"]}` |
| `spoiled_if` | Checks, by name, that show that the user is at fault |

`{{user}}` is the user's name. A session has its own cookies, and follows redirects unless a step
expects a 3xx.

A step outside `sign_in` is refused as a sign-in if it goes to `submit`'s path, ignoring query, case
and a final slash, and its form or JSON has `{{user}}` or, at any depth, a field with the name of
the one that's just `{{password}}` in `submit`.

### Checks and values
A check may have a `status`, lists of text that the page `contains` and `lacks`, and the values of
`json` paths and of form `fields`. `contains` and `lacks` look for text as the page writes it, and
through HTML's references and JSON's escapes. In HTML and XML, `between` decodes references such as
`&amp;`. Pages are read as UTF-8, and capturing a value that isn't breaks the step.

A `field` is read from the last form that has it, and never from a `<template>`. A disabled control,
or one in a disabled fieldset, only counts if no enabled one on the page has its name. A disabled
option gives no value, like an unticked checkbox. A field with several values, such as a group of
checkboxes, is sent back whole by a `form`, and elsewhere reads as `mail,sms`.

### Cleanups
A journey that changes something needs a `cleanup`. There, `remember` names captured values to save
before the first change, the `undo` steps put things back, and the `confirm` steps read them again.
A cleanup can use the remembered values, the user's, sign_in's and those that it captures itself.

A `confirm` step breaks if redirects end on another path than it asked for, ignoring the query. It's
a mistake for one of its `contains` texts to be only a remembered value, as "en" is in
"Preferences".

Once all of a cleanup's `undo` steps have passed, each retry runs `confirm` first, even after a
restart, and sends no undo if that passes. Otherwise it undoes and confirms again. A user who is
turned away as it signs in for a retry uses an attempt, and isn't set aside.

## Who gets the blame
When a user is turned away, the patrol tries a second. If that one is turned away at the same step
for the same reason, it's a site failure, and neither is set aside. If its walk ends in any other
way, the first user is spoiled.

No second user is tried while backing off, or for a paused journey. The refusal is then a site
failure, and nobody is set aside.

Otherwise, with no second user to try, as after a stop signal, the patrol **guesses**. The user is
spoiled, unless one of these makes it a site failure:
- The journey has an unresolved failure at the same step for the same reason.
- The refusal was in signing in, another user was turned away at that step for that reason, in any
  journey or retried cleanup of this FOLDER, and nobody has signed in since. A restart or a
  `restore` doesn't change that.

Failed sign-ins count as usual, whoever gets the blame. The guess can be wrong both ways:
- A user who really is spoiled in that way keeps the site reported as failing until the journey
  passes. So two users whose passwords expire together can look like an outage.
- A good user is set aside if it's the first that an outage turns away, and its journey has no other
  left. It stays so when others follow. So give each journey at least two users.

A journey's latest site failure is *unresolved* until that journey passes, so an outage is still
reported after the users have run out. Below a later result, the report shows the failure as
`unresolved, at …`, or as `earlier, at …` once it's resolved.

## Trying a step again
By default, one lost request is a site failure. With **`"tries": 2`** in the config, a step that
meets a *blip* may be sent up to that many times before it breaks. It's a whole number from 1 to 5.
It covers the steps of signing in and out, and every other step that changes nothing, in cleanups
too. The rest have one try. Any step may have a `tries` of its own, which applies instead.

A blip is one of these, in the step's request or in a redirect that it follows:
- The patrol can't connect, the connection is lost, or `request_timeout` passes.
- The status is 502, 503 or 504, and the page neither passes the step nor matches a `spoiled_if`.

The patrol waits a second, prints `TIME JOURNEY: trying "STEP" again as USER`, and sends the step
from its first request, in the same session. That line isn't a result. In a cleanup, the wait is at
least `settle` if the site may still act on a write. If the try passes, the blip is no failure, and
the report doesn't show it. A step that isn't sent again breaks with its last try's reason. The
journey's `timeout` covers the tries and the waits.

**A password may get fewer tries,** since the site may have counted the one that met the blip. For
`submit`, and for any step in `after` that changes something or isn't a GET or a HEAD:
- Each try uses a sign-in attempt, and is a miss if it breaks, even if the next signs in.
- No further try is made without an attempt left, or while backing off. A trial gets one.
- If the site may still act on the last try, the wait is `settle`. So make `timeout` longer than
  `request_timeout` and `settle` together. The defaults are, but the example's `20s` isn't.

Give `"tries": 1` to a step whose token only works once. If its second try is refused with a page
that matches a `spoiled_if`, the user is turned away as usual.

## Riding out an outage
These three settings keep an outage from using up the users. Without its key each is off, whatever
the state holds.

**`"back_off": {"first": "5m", "longest": "1h"}`.** A *miss* is a sign-in that uses an attempt and
doesn't succeed. After two, by any users, with no successful sign-in between, the patrol backs off.
Walks that have a user carry on, other turns are skipped, and retried cleanups wait. After `first`,
one journey makes a *trial*. A trial that misses, or is killed with its attempt counted, doubles the
wait, up to `longest`. One that uses no attempt leaves the next due. Any successful sign-in ends
backing off, and so does `restore`. A restart doesn't.

A journey can make the trial if it's due, or if it skipped its last turn, and then it doesn't wait
for its next. Of those that are unpaused and have a ready user, the one whose latest result is
oldest makes it, in `once` too. No result counts as oldest, and ties go by the config's order. A
retried cleanup only makes the trial if no unpaused journey has a ready user. Either way, it goes to
the user with the fewest failed sign-ins, and then the longest rested.

Make `first` about as long as a short outage, and `longest` as late as you can bear to hear of a
recovery. Three users with a `lockout_count` of 3 have four trials, which with these values come
after 5, 15, 35 and 75 minutes.

**`"failures_expire_after": "30m"`** is for a site that forgets a user's failed sign-ins that long
after the latest. **A wrong value can lock a user out,** as README.md warns. The patrol's count
returns to 0 once that long, plus `settle`, has passed since the user's latest miss ended. In old
state or after a kill, time runs from when the next patrol starts. A spoiled user stays spoiled, and
a cleanup that had run out of attempts is retried again.

**`"max_uncleaned": 1`,** in a journey's `cleanup`, pauses the journey while that many users or more
have its change outstanding, even users who've left the config. Its walk doesn't count until it ends
or is killed. Its cleanups are still retried, and it resumes by itself, or after
`restore --cleaned`. Keep the sum over the journeys that share users below the number of those
users, so that the read-only journeys still have one. 1 does the least harm, and 2 keeps a journey
going past one stuck user.

A skipped turn sends nothing, and isn't a result. `run` and `once` print `skipped, paused` or else
`skipped, backing off`. The report says `PAUSED` under the journey, and when the next trial is due.
