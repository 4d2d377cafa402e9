# patrol

Walks scripted HTTP journeys through a banking site on a timetable, several at once. Each borrows a
test user, signs in, takes its steps, undoes its changes and gives the user back. The report shows
the first broken step, and keeps site failures apart from spoiled users. A freed user goes to the
journey that has waited longest, among those that may take it.

## Try it
`stet build` writes the program to tmp/main. The folder example/ has a config and a toy bank.

    python3 example/bank.py &
    tmp/main once example

| Command | What it does |
|-|-|
| `check FOLDER` | Looks for mistakes in the config, and sends nothing |
| `run FOLDER` | Walks each journey on its timetable, and prints a line for each result |
| `once FOLDER` | Walks each journey once, and then reports |
| `report FOLDER` | Says how the site and the users are. It works while the patrol runs |
| `restore FOLDER USER...` | Takes back users that you've mended. It works while the patrol runs |

FOLDER holds patrol.json, and passwords.json, which maps each user's name to its password. Both are
read at the start, so restart the patrol after you edit them. It keeps what it knows in FOLDER/state.
**Keep that folder, and give each test user to just one FOLDER,** since the counts of failed sign-ins
are there. A patrol can't read state that a newer one has saved, so stop it before you upgrade.

Ctrl-C or SIGTERM lets the walks that have begun finish and clean up, however long that takes, and
their results are saved and printed. After a kill or a second Ctrl-C, the next patrol does the cleanup.

| Exit code | Meaning |
|-|-|
| 0 | All is well |
| 1 | A journey has an unresolved site failure |
| 2 | The command or the config is wrong, or another patrol is using FOLDER |
| 3 | The state couldn't be read or saved, or the output was lost |
| 4 | No site failure is known, but a user needs attention, a journey is paused or has no recent pass, or the patrol is backing off |

A journey's latest site failure is **unresolved** until that journey passes. Nothing else resolves
it, so an outage is still reported after the users have run out. Below a later result, the report
shows the failure as `unresolved, at …`, or as `earlier, at …` once it's resolved.

## When a user needs attention
- `SPOILED`: the site turned it away, by one of your `spoiled_if` checks.
- `OUT OF SIGN-IN ATTEMPTS`: one more failure would lock it. Unanswered sign-ins count. If
  `until TIME` follows, its count expires then, and you needn't do anything.
- `NOT CLEANED UP`: its change may still be there. The patrol retries while the user can sign in.
  If it's turned away as it signs in for that, it uses an attempt, and isn't set aside.

For the first two, mend the user, **clear the site's count of its failed sign-ins** (signing in by
hand usually does), and then `restore` it. Add `--cleaned` if you've also undone its change yourself.

## Trying a step again
By default, one lost request is a site failure. With **`"tries": 2`** in the config, a step that meets
a *blip* may be sent up to that many times before it breaks. It's a whole number from 1 to 5. It
covers the steps of signing in and out, and every other step that changes nothing, in cleanups too.
The rest have one try. Any step may have a `tries` of its own, which applies instead.

A blip is one of these, in the step's request or in a redirect that it follows:
- The patrol can't connect, the connection is lost, or `request_timeout` passes.
- The status is 502, 503 or 504, and the page neither passes the step nor matches a `spoiled_if`.

The patrol waits at least a second, prints `TIME JOURNEY: trying "STEP" again as USER`, and sends the
step from its first request, in the same session. That line isn't a result. If the try passes, the
blip is no failure, and the report doesn't show it. A step that isn't sent again breaks with its last
try's reason. The journey's `timeout` covers the tries and the waits.

**A password may get fewer tries,** since the site may have counted the one that met the blip. For
`submit`, and for any step in `after` that changes something or isn't a GET or a HEAD:
- Each try uses a sign-in attempt, and is a miss if it breaks. So an outage uses attempts up faster.
- No further try is made without an attempt left, or while backing off. A trial gets one.
- If the site may still act on the last try, the wait is `settle`. So make `timeout` longer than
  `request_timeout` and `settle` together. The defaults are, but the example's `20s` isn't.

**Only give a change its own `tries` if it's safe to make twice,** as setting a language is, and
adding a payee isn't. The try that met the blip may have worked, or may arrive after the next. The
same goes for a step whose token only works once. If its second try is refused with a page that
matches a `spoiled_if`, the user is turned away as usual, so give such a step `"tries": 1`. In a
cleanup, a write that's in doubt has `settle` to arrive before the next try.

## Riding out an outage
By default, an outage of signing in uses up every attempt in minutes, and a broken undo changes every
user. Three settings prevent that. Without its key each is off, whatever the state holds.

**`"back_off": {"first": "5m", "longest": "1h"}`.** A *miss* is a sign-in that uses an attempt and
doesn't succeed. After two, by any users, with no successful sign-in between, the patrol backs off.
Walks that have a user carry on, other turns are skipped, and retried cleanups wait. After `first`,
one journey makes a trial. A trial that misses, or is killed with its attempt counted, doubles the
wait, up to `longest`. One that uses no attempt leaves the next due. Any successful sign-in ends
backing off, and so does `restore`. A restart doesn't.

A journey can make the trial if it's due, or if it skipped its last turn, and then it doesn't wait
for its next. Of those that are unpaused and have a ready user, the one whose latest result is oldest
makes it, in `once` too. No result counts as oldest, and ties go by the config's order. It takes the
user with the fewest failed sign-ins, and then the longest rested. A retried cleanup only makes the
trial if no unpaused journey has a ready user.

Make `first` about as long as a short outage, and `longest` as late as you can bear to hear of a
recovery. Three users with a `lockout_count` of 3 have four trials, which with these values come
after 5, 15, 35 and 75 minutes. Give each journey at least two users.

**`"failures_expire_after": "30m"`** is for a site that forgets a user's failed sign-ins that long
after the latest. The patrol's count returns to 0 once that long, plus `settle`, has passed since the
user's latest miss ended. In old state or after a kill, time runs from when the next patrol starts. A
spoiled user stays spoiled, and an outstanding cleanup is retried again.

Take the value from the site's own policy, and round it up. **A value that's too short can lock a user
out,** as can any value for a site that doesn't forget. **So can a clock that jumps ahead,** since
counts then expire early. If in doubt, leave it out.

**`"max_uncleaned": 1`,** in a journey's `cleanup`, pauses the journey while that many users or more
have its change outstanding, even users who've left the config. Its walk doesn't count until it ends.
Its cleanups are still retried, and it resumes by itself, or after `restore --cleaned`. Keep the sum
over the journeys that share users below the number of those users, so that the read-only journeys
still have one. 1 does the least harm, and 2 keeps a journey going past one stuck user.

A skipped turn sends nothing, and isn't a result. `run` and `once` print `skipped, paused` or else
`skipped, backing off`. The report says `PAUSED` under the journey, and when the next trial is due.

## Who gets the blame
When a user is turned away, the patrol tries a second. If that one is turned away at the same step
for the same reason, it's a site failure, and neither is set aside.

No second user is tried while backing off, or for a paused journey. The refusal is then a site
failure, and nobody is set aside.

Otherwise, with no second user to try, as after a stop signal, the patrol **guesses**. The user is
spoiled, unless one of these makes it a site failure:
- The journey has an unresolved failure at the same step for the same reason.
- The refusal was in signing in, another user was turned away at that step for that reason, in any
  journey or retried cleanup, and nobody has signed in since. A restart or a `restore` doesn't
  change that.

Failed sign-ins count as usual, whoever gets the blame. The guess can be wrong both ways:
- A user who really is spoiled in that way keeps the site reported as failing, even after it has
  recovered. That lasts until the journey passes, with that user mended or with another. So two
  users whose passwords expire together can look like an outage.
- A good user is set aside if it's the first that an outage turns away, and its journey has no other
  left. It stays so when others follow. So give each journey at least two. Only refusals in signing
  in are shared between journeys, and only within one FOLDER.

## patrol.json
[example/patrol.json](example/patrol.json) is a whole one.

| Key | Meaning |
|-|-|
| `site` | The site's address, with no path. No request goes anywhere else. With https, its certificate has to be trusted by the system's roots, or by those in the file that `SSL_CERT_FILE` names |
| `allow_http` | Unless it's `true`, an `http://` site has to be `localhost`, `[::1]` or in 127.0.0.0/8, since passwords go to it unencrypted |
| `lockout_count` | How many failed sign-ins in a row lock a user |
| `request_timeout` | The limit for each request. It's `10s` by default |
| `settle` | The longest that the site may take to act on a request that it didn't answer (`30s`) |
| `retry_cleanup_every` | How often a failed cleanup is tried again, in a new session (`5m`) |
| `tries` | How often a step may be sent if it meets blips (`1`). See "Trying a step again" |
| `back_off`, `failures_expire_after` | See "Riding out an outage", which also has a cleanup's `max_uncleaned` |
| `users` | Each has a `name`, and may have `tags` and `values` of its own for scripts to use |
| `sign_in` | The step `submit`, which alone may use `{{password}}`, and any steps `before` and `after` it. Together they're one attempt, and a further try may be another |
| `sign_out` | Steps to end each session with |
| `journeys` | Each has a `name`, `every`, a `timeout` (`1m`), the tags that its user `needs`, its `steps` and a `cleanup` |

A journey that changes something needs a `cleanup`. There, `remember` names captured values to save
before the first change, the `undo` steps put things back, and the `confirm` steps read them again.
A cleanup can use the remembered values, the user's, sign_in's and those that it captures itself.
A `confirm` step breaks if redirects end on another path than it asked for, ignoring the query. It's
a mistake for one of its `contains` texts to be only a remembered value, as "en" is in "Preferences".

Once all of a cleanup's `undo` steps have passed, each retry runs `confirm` first, even after a
restart, and sends no undo if that passes. Otherwise it undoes and confirms again. So **an undo must
be safe to send repeatedly, even for a change that was never made.** Setting a language back is, and
a transfer isn't: if `confirm` breaks in a retry too, each retry from then on moves more money.

**The patrol believes your checks.** A change is still taken for undone if:
- a sign-in page with the same field is served at `confirm`'s own path, or differs only in its query
- `confirm` follows a link that leads to such a page, as a relative one can once the session is lost
- the text around a value is too little, as `Language: {{lang}}` finds "en" in "Language: en-GB"
- a later form on the page has a field of the same name

So have `confirm` look for the whole value, and for something that only the signed-in page has. Have
`sign_in` look for something that a refusal can't have.

Only `sign_in` is counted, so a script can't test a wrong password. Any other step is a mistake if it
goes to `submit`'s path, ignoring query, case and a final slash, and its form or JSON has `{{user}}`
or, at any depth, a field with the name of the one that's just `{{password}}` in `submit`. **That
doesn't find every sign-in,** and one that it misses can lock a user out. It misses one that:
- goes to another path, or reaches that one through a link, a placeholder or a redirect
- has the password in a header, in the query or in a field that's named otherwise, even just in case
- spells out a user's name, if no field of `submit` is just `{{password}}`

| A step's key | Meaning |
|-|-|
| `name`, `method`, `path`, `headers` | The method is GET by default. A path that's one placeholder is followed as a link. In any other, a blank value before the `?` breaks the step, and nothing is sent |
| `form` or `json` | The body. In `json`, a string that's one placeholder keeps its captured type |
| `changes` | Whether it changes something. By default, all but a GET or a HEAD do |
| `tries` | How often it may be sent, in place of what the config's `tries` gives it |
| `expect` | A check that has to pass. Without a `status`, any 2xx will do |
| `capture` | Values for later `{{placeholders}}`. Each is `{"json": "accounts.0.id"}`, `{"field": "csrf"}`, `{"header": "etag"}` or `{"between": ["<b>", "</b>"]}` |
| `spoiled_if` | Checks, by name, that show that the user is at fault |

A check may have a `status`, lists of text that the page `contains` and `lacks`, and the values of
`json` paths and of form `fields`. Cookies are kept, and redirects are followed unless a step expects
a 3xx. `{{user}}` is the user's name.

`contains` and `lacks` look for text as the page writes it, and through HTML's references and JSON's
escapes. **On a page that isn't valid UTF-8, a `lacks` with non-ASCII text never passes,** since the
patrol can't tell that the text is gone. So for such a site, have it look for ASCII text.

A `field` is read from the last form that has it, and never from a `<template>`. A disabled control,
or one in a disabled fieldset, only counts if no enabled one on the page has its name. A disabled
option gives no value, like an unticked checkbox. A field with several values, such as a group of
checkboxes, is sent back whole by a `form`, and elsewhere reads as `mail,sms`. In HTML and XML,
`between` decodes references such as `&amp;`. Pages are read as UTF-8, and capturing a value that
isn't breaks the step.

## What's proved, and what's tested
The proofs are about what each run sends, and what it reads from and saves to the *ledger*, which is
its file in FOLDER/state. They hold for calls that finish, and don't say that a walk ever starts or
succeeds. The rules that cover every command are at the top of src/main.stet.

Two things that many of these rules rest on are only tested:
- **Whether a page matches a check.** That decides whether a user has signed in, is clean or is turned
  away.
- **Waiting for the site:** which writes it may still act on, and that a wait for `settle` or before a
  further try lasts as long as it should.

**Lockouts**
- Proved: before a user's password is sent, one more failure is saved for that user, still short of
  `lockout_count`. Neither the HTTP client nor a redirect sends it again.
- Proved: a count only falls when that user's `submit` and `after` steps have passed, when it expires,
  or when you `restore` the user, who can't be on loan.
- Proved: a count expires once `failures_expire_after` and `settle` have passed since the latest miss.
  That time runs from the end of the attempt, or if that isn't known, from the next patrol's start.
- Proved of a model: counting in that way never locks a user out, whichever sign-ins are refused, lost
  or unanswered. The model's site counts at most one failure for each attempt, and takes attempts in
  order and within `settle`. A success clears its count, it forgets as the config says, and the clock
  is right.
- Only tested: that waiting for `settle` keeps attempts in order, that `{{user}}` is the user who was
  counted, that two spellings of a name aren't counted apart, and that a config is refused if
  another step looks like a sign-in, as above.
- **Not covered, and able to lock a user out:** any other request that the site counts. A step in
  `before` that breaks uses no attempt in a walk, even if it sends a PIN. Nor does a further try of a
  read in `after`, or a sign-in that a script makes in another way.

**Tries**
- Proved: each time that a step is run, it has no more tries than its own `tries`, or else the
  config's if that covers it, or else one.
- Proved: a step is only sent again after a blip and a wait of at least a second, and never once it
  has passed or turned the user away. A whole response is only a blip if it's a 502, a 503 or a 504.
- Proved: a further try of `submit`, or of a write in `after`, uses an attempt, and isn't made while
  backing off. If the site may still act on a write, it first waits for `settle`.
- Only tested: that the config's `tries` reaches that code, and each step is run as part of signing
  in, of signing out or of neither. So are which faults of a connection are blips, that a further
  try is made and is the same request, that it keeps within `timeout`, and the line that's printed.

**Loans**
- Proved: a walk only gets a user who suits its journey, is free, has no cleanup outstanding, isn't
  spoiled and has an attempt left. The pool chooses one whenever there is one.
- Proved: the loan is saved, and lasts until the user is given back or a new patrol starts. A walk
  gives its user back after its cleanup.
- Only tested: waiting for a user who is on loan, that the journey which has waited longest gets it,
  and which of the ready users is chosen.

**Backing off and pausing**
- Proved: a journey isn't lent a user for a walk while `max_uncleaned` users have its change.
- Proved: while backing off, a user is only lent for a trial, once the wait is over and no other trial
  is under way. No second user is tried after a refusal.
- Proved: a turn is only skipped if its journey is paused or the patrol is backing off. It then walks
  nothing, and has no result.
- Proved: each counted attempt that breaks is noted as a miss, unless the ledger fails. The second
  starts a wait. A trial that misses, or was killed with its attempt counted, starts the next, and no
  other miss changes it. A wait lasts from `first` to `longest`. A sign-in that works and a `restore`
  end backing off, and nothing else does.
- Only tested: that a wait doubles, that a trial is made when it's due, which journey, user or
  cleanup makes it, that other killed sign-ins are misses, and that all of this adds up to one attempt
  in each wait.

**Cleanups**
- Proved: a journey's step that's marked as a change only runs after its cleanup was saved for that
  user. Whether the journey then passes, breaks or times out, the cleanup starts from the saved
  values, free of the journey's timeout, unless the ledger fails. A cleanup that fails keeps those
  values. No save forgets it until its `confirm` steps have passed, or the operator says `--cleaned`.
  Such a step only passes if its last request went to the path that it asked for.
- Proved: a cleanup saves that its undo has passed just if it has, and before `confirm` starts. A
  retry of one that's saved so only undoes again after `confirm` has broken in that retry.
- Only tested: whether two addresses have the same path, which values are remembered and how they're
  read, running the `undo` steps and telling whether all passed, that changes are really undone, and that a cleanup is retried after
  a failure, a refusal or a kill.

**Blame**
- Proved: a journey's steps run in order, and a break in signing in or in those steps is the one
  that's reported. A walk only passes if those passed and its cleanup was confirmed.
- Proved: a user is only turned away by a page that matches a `spoiled_if` check, and the blame then
  goes as "Who gets the blame" says. No user is blamed for a refusal that another got in the same turn.
- Proved: each walk is accounted for in a result, even after a stop signal, unless the ledger fails. A
  turn's results are saved before any of them is printed.
- Proved: a refusal in signing in is saved, to compare later ones with, unless the ledger fails. A
  sign-in that works clears those, and nothing else changes them.
- Proved: a user is set aside for its own "spoiled user" result, and for nothing else.
- Only tested: which break is reported from a cleanup or from signing out, that a stop lets the walks
  finish, and that their results are printed.

**The report**
- Proved: each result is saved to its own journey's history, and nothing else changes a history. A
  site failure is unresolved until that journey passes. The verdict is "the site is failing" exactly
  when a journey in the config has an unresolved failure.
- Proved: it's "all is well" exactly when every journey's latest result is a pass that isn't overdue,
  no listed user is spoiled, out of attempts or not cleaned up, no journey is shown as paused and the
  patrol isn't backing off. The exit code is that verdict.
  A user on loan may be partway through a sign-in or a change, which doesn't count against it. But
  a user is only taken to be on loan while a patrol has the folder's lock.
- Only tested: the report's text, and which journeys it shows as paused.

**Passwords and cookies**
- Proved: every request is made by a client for its session's site, with no proxy and no roots of its
  own. The passwords are private to src/signing_in.stet, whose sign-in gives one to `submit`.
- Only tested: which `http://` sites are refused, that links and redirects can't lead away from the
  site, that passwords and cookies stay out of the output and the state, and, over real https, that
  a site gets no password if its certificate has an unknown signer, is for another host or has
  expired.
- Checked at run time: that the patrol only connects to the config's site, and only writes in
  FOLDER/state.

It's only tested that a save lasts through a crash, and that tasks and commands take turns at the
ledger. So are HTTP, cookies, reading pages, the config's checks and the timetable. The tests use a
fake bank with lost and late replies, kills, power cuts and a failing disk, and a slow model of the
three settings for outages. The scripts in test/ run the built program through an outage and real
blips, and against the toy bank, with up to 200 journeys at once and 1,000 users.
test/https.sh is skipped on a machine without openssl.
