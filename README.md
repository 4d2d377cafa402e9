# patrol

The patrol tells a bank's web team whether signing in and changing preferences still work. It walks
scripted journeys through the site on a timetable, as test users, and reports the first step that
breaks. It cleans up after each journey, and stops signing a user in one attempt short of the site's
lockout.

A *journey* is a list of HTTP requests, called *steps*, such as "open preferences" and "choose
Welsh". To *walk* one, the patrol borrows a test user, signs in, takes the steps, cleans up and
gives the user back. The *cleanup* has `undo` steps, which put the language back, and `confirm`
steps, which read it again. The user isn't lent again until those have passed.

## Try it
The folder example/ has a toy bank, and a [config](example/patrol.json) with two journeys. With Stet
and Python 3 installed, paste these lines at the top of the project. They build the patrol, start
the bank, wait until it's listening, walk each journey once and stop the bank.

```sh
stet build
python3 example/bank.py &
until python3 -c 'import socket; socket.create_connection(("127.0.0.1", 8642))' 2> /dev/null; do sleep 1; done
tmp/main once example
kill $!
```

The patrol prints a line for each result, and then its report. Your times will differ, and the first
two lines may come in either order. If you run it again, bob takes his turn and the totals grow.

```text
2027-01-07T19:07:02.503Z balance: passed as cy
2027-01-07T19:07:02.507Z language: passed as ann
Journeys
  language: passed as ann
    last result at 2027-01-07T19:07:02.506Z
    so far: 1 passed, 0 site failures, 0 spoiled users, 0 without a user
  balance: passed as cy
    last result at 2027-01-07T19:07:02.503Z
    so far: 1 passed, 0 site failures, 0 spoiled users, 0 without a user
Users
  ann: ready
  bob: ready
  cy: ready
All is well.
```

## Patrol your own site
Copy example/patrol.json and example/passwords.json to a new folder, and put in your own site, users
and journeys. [REFERENCE.md](REFERENCE.md) explains every key. **Read the warnings about lockouts
and undos below before you start.** Then give the folder to these commands of tmp/main.

| Command | What it does |
|-|-|
| `check FOLDER` | It looks for mistakes in the config, and sends nothing. |
| `run FOLDER` | It walks each journey on its timetable, several at once, and prints each result. |
| `once FOLDER` | It walks each journey once, and then reports. |
| `report FOLDER` | It says how the site and the users are, even while the patrol runs. |
| `restore FOLDER USER...` | It takes back users that you've mended, even while the patrol runs. |

Restart the patrol after you edit either file. Ctrl-C or SIGTERM lets the walks that have begun
finish and clean up, however long that takes. After a kill or a second Ctrl-C, the next patrol
cleans up. Stop the patrol before you upgrade it, since it can't read state that a newer one has
saved.

| Exit code | Meaning |
|-|-|
| 0 | All is well. |
| 1 | The site is failing, which means that a journey has had a site failure and hasn't passed since. |
| 2 | The command or the config is wrong, or another patrol is using FOLDER. |
| 3 | The state couldn't be read or saved, or the output was lost. |
| 4 | No site failure is known, but a user needs attention, a journey is paused or has no recent pass, or the patrol is backing off from an outage. |

A step that breaks is a *site failure*, unless its page matches one of your `spoiled_if` checks,
such as "wrong password". The user has then been *turned away*, and the patrol tries a second user
to see [who gets the blame](REFERENCE.md#who-gets-the-blame). A user needs attention if the report
says:
- `SPOILED`. It was turned away and got the blame, so it's set aside.
- `OUT OF SIGN-IN ATTEMPTS`. One more failure would lock it, counting the sign-ins that got no
  answer. If `until TIME` follows, its count expires then, and you needn't do anything.
- `NOT CLEANED UP`. Its change may still be there. The patrol retries the cleanup, unless the user
  is also spoiled or out of attempts.

For the first two, mend the user, **clear the site's count of its failed sign-ins** (signing in by
hand usually does), and then `restore` it. Add `--cleaned` if you've also undone its change
yourself.

## Warnings about lockouts
- **Keep FOLDER/state, and give each test user to just one FOLDER,** since the counts of failed
  sign-ins are there. Nobody else may sign in as a test user, since the patrol can't count their
  failures.
- **Have `sign_in` look for something that a refusal can't have,** since a pass clears the count.
- **Only `sign_in` is counted, so a script can't test a wrong password.** The patrol refuses a
  config if another step looks like a sign-in, but one that it misses can lock a user out. It misses
  one that:
  - goes to another path, or reaches `submit`'s through a link, a placeholder or a redirect
  - has the password in a header, in the query or in a field that's named otherwise, even just in
    case
  - spells out a user's name, if no field of `submit` is just `{{password}}`
- **A second secret, such as a PIN, can lock a user out.** A step in sign_in's `before` that breaks
  uses no attempt in a walk, and nor does a further try of a read in `after`.
- **A `failures_expire_after` that's too short can lock a user out.** So can any value for a site
  that doesn't forget failed sign-ins, and so can a clock that jumps ahead. Take the value from the
  site's own policy, and round it up. If in doubt, leave it out.
- **An outage of signing in uses up every user's attempts in minutes,** and you then have to restore
  them. `tries` uses them up faster. See [Riding out an outage](REFERENCE.md#riding-out-an-outage).

## Warnings about undos
- **An undo must be safe to send repeatedly, even for a change that was never made.** Setting a
  language back is, and a transfer isn't. A retry only leaves the undo out if that has passed before
  and `confirm` passes now. So if `confirm` breaks in a retry, each retry from then on moves more
  money.
- **Only give a change its own `tries` if it's safe to make twice,** as setting a language is, and
  adding a payee isn't. The first try may have worked, or may arrive after the second.
- **A broken undo changes every user in turn,** unless its cleanup has a `max_uncleaned`.
- **Make `settle` as long as the site may take to act on a request that it didn't answer.** If the
  site acts later than that, a change can outlive its cleanup.
- **The patrol believes your checks.** So have `confirm` look for the whole value, and for something
  that only the signed-in page has. A change is wrongly taken for undone if:
  - a sign-in page with the same field is served at `confirm`'s own path, or differs only in its
    query
  - `confirm` follows a link that leads to such a page, as a relative one can once the session is
    lost
  - the text around a value is too little, as `Language: {{lang}}` finds "en" in "Language: en-GB"
  - a later form on the page has a field of the same name
- **On a page that isn't valid UTF-8, a `lacks` with non-ASCII text never passes,** since the patrol
  can't tell that the text is gone. For such a site, have it look for ASCII text.

## Known limits
A change can be left behind in these ways.
- A cleanup isn't retried if one of the journey's own steps got its user set aside, until you
  `restore` it.
- A relative link is followed from the latest page, not the one that had it, and `<base href>` is
  ignored. So an undo that follows a remembered link can go astray.
- Checks compare values as text. `null` passes for `"null"`, and a ticked box with an empty value
  for an unticked one. `10.50` doesn't pass for `10.5`, nor an object with its keys reordered.
- Over plain http, a page with no length that's cut off is taken as whole, so it can pass a `lacks`.
- The state doesn't remember its site. If you edit `site`, outstanding undos go to the new one.

The report can mislead in these ways.
- For as long as `settle` after a restart, a killed patrol's users are shown as in use. That can
  hide one that needs attention behind "All is well".
- Two spoiled users can keep the site reported as failing, if a sound third is on loan at each turn.
- With `back_off`, one wrong password can be reported as the site failing, if a waiting journey
  takes that user before a second has been tried.
- A user is set aside once the second user's walk ends, even if it has signed in or been restored
  since.

Sessions and scripts have these gaps.
- A session isn't signed out if a step in sign_in's `after` breaks.
- A session loses a cookie that has a Latin-1 byte, or comes with a page that's cut off. It ignores
  `Domain`, so a cookie for another domain is sent back, and can replace or clear the session's own.
- JSON that repeats a key can't be read, and a placeholder in a key of a `form` or `json` isn't
  filled.

The patrol can be held up, or let a second one in.
- A password that couldn't even connect uses an attempt. So with `tries`, an outage of two seconds
  can put a user out of attempts.
- As the patrol starts, no journey is walked until every retried cleanup has ended.
- If nobody reads `run`'s output, a journey stops being walked once the pipe is full.
- If you delete FOLDER/state/patrol.lock while a patrol runs, a second can start and take its users.

## What's proved, and what's only tested
The proofs are about what the patrol sends and saves. They hold for calls that finish, and don't say
that a walk ever starts or succeeds. Those that say something is saved assume that the disk works.
They rest on two things that are only tested: **whether a page matches a check,** and **waiting for
the site,** which means knowing which writes it may still act on, and waiting as long as it should.

**Lockouts.** It's proved that before a password is sent, one more failure is saved for that user,
still short of `lockout_count`, and that neither the HTTP client nor a redirect sends it again. A
count only falls when the user signs in, is restored, or has had no failure for
`failures_expire_after` plus `settle`. Counting in this way is proved never to lock a user out of a
model site, which counts at most one failure for each attempt, takes attempts in order and within
`settle`, and forgets as the config says by a right clock. It's only tested that real attempts stay
in order, that `{{user}}` is the user who was counted, and that two spellings of a name aren't
counted apart.

**Lending users.** It's proved that a walk only gets a user who suits its journey, is free, clean
and not spoiled, and has an attempt left. The saved loan lasts until a new patrol starts, or the
walk gives the user back after its cleanup. Which user is chosen, and that journeys wait in order,
are only tested.

**Cleanups.** It's proved that a journey's step that's marked as a change only runs once its cleanup
is saved, and that the cleanup then starts from the saved values whether the journey passes, breaks
or times out. It's only forgotten once its `confirm` steps pass on the paths that they asked for, or
you say `--cleaned`. An undo that has passed is only sent again after `confirm` has broken in that
retry. It's only tested that the right values are remembered, that the `undo` steps are run and
judged rightly and really undo the change, that two paths are compared rightly, and that a cleanup
is retried.

**Blame.** It's proved that a journey's steps run in order, that the first break in signing in or in
those steps is the one reported, and that a walk only passes if those passed and its cleanup was
confirmed. A user is only turned away by a `spoiled_if` check, and the blame then goes as
REFERENCE.md says. Every walk is in a saved result, even after a stop signal. It's only tested which
break is reported from a cleanup or from signing out, that a stop lets the walks finish, and that
results are printed.

**The report.** It's proved that the exit code says that the site is failing exactly when a journey
in the config has had a site failure and no pass since. It says that all is well exactly when every
journey's latest result is a recent pass, no user needs attention, no journey is shown as paused and
the patrol isn't backing off. A sign-in or a change that's under way doesn't count against a user
who is shown on loan, as a killed patrol's can be after a restart. The report's text, and which
journeys it shows as paused, are only tested.

**Further tries.** It's proved that a step has no more tries than it's allowed, and is only sent
again after a *blip*, such as a lost connection or a 503, and a wait. A further try of `submit`, or
of a write in `after`, uses an attempt, and isn't made while backing off. It's only tested that the
config's `tries` reaches each step, which faults of a connection are blips, and that a further try
is made, is the same request and keeps within `timeout`.

**Pausing and backing off.** It's proved that a journey is paused, and gets no user, while
`max_uncleaned` users have its change. With `back_off`, two failed sign-ins in a row make the patrol
back off, until one works or you `restore` a user. Meanwhile a user is only lent for a *trial*, one
at a time, after a wait from `first` to `longest`. A turn that has begun is skipped for no other
reason than these two. It's only tested that the wait doubles, who makes a trial and when, that a
killed sign-in other than a trial counts toward backing off, and that all this adds up to one
attempt in each wait.

**Passwords and cookies.** It's proved that every request is made by a client for its session's
site, with no proxy and no roots of its own, and that the passwords are private to
src/signing_in.stet, whose sign-in gives one to `submit`. It's checked at run time that the patrol
only connects to that site, and only writes in FOLDER/state. It's only tested that links can't lead
away from the site, that secrets stay out of the output and the state, which `http://` sites are
refused, and that a site with a bad certificate gets no password.

Everything else is only tested, including HTTP, cookies, the config's checks, the timetable, that a
save lasts through a crash and that commands take turns at the state. The tests use a fake bank with
lost and late replies, kills, power cuts and a failing disk. The scripts in test/ run the built
program, with up to 200 journeys and 1,000 users, and test/https.sh is skipped without openssl.

To check it all, run `stet prove --thorough` and `stet test --thorough --scripts`. The claims that
cover every command are at the top of src/main.stet, and [NOTES.md](NOTES.md) has the rules to keep.
