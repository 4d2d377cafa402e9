# Notes

## Rules that must always hold
README.md's warnings and known limits are the only exceptions to these.

1. The patrol never locks a test user out by the sign-ins that it counts, which leave out some PINs.
   It stops one attempt short of the lockout count, and a sign-in that wasn't seen to succeed counts
   as a failure, even across a crash. With `failures_expire_after`, that holds for a site that
   forgets as it says, by a clock that doesn't jump ahead.
2. A test user belongs to one journey at a time, so long as nobody deletes the patrol's lock file.
3. A test user isn't used again until `confirm`'s checks have passed, on a page that it asked for,
   or the operator says that it's clean. A check can be misled.
4. A journey's cleanup is run even if it breaks, times out or the patrol is killed. A cleanup that
   fails is kept, and retried while its user isn't spoiled and has an attempt left.
5. The report names the first step that broke. It doesn't blame the site for a spoiled user, or a
   user for a broken site, as far as "Who gets the blame" in REFERENCE.md can tell, which is
   sometimes wrong.
6. Passwords and session cookies go to the site and nowhere else. An https site whose certificate
   isn't trusted is sent nothing, and nor is an http site on another machine, without `allow_http`.
7. The report says that the site is failing from a journey's site failure until that journey passes.
   It never says that all is well while a pass is overdue, a journey is paused, the patrol is
   backing off or a user needs attention, except for a killed patrol's user while the next one waits
   for `settle`.
8. While backing off, only one trial uses an attempt in each wait, even across kills.
9. A journey never takes another user while `max_uncleaned` users have its change.
10. Only a blip has a step sent again, and no more often than its `tries` allow each time that it's
    run.
11. No waiting journey is passed over forever.
12. After one stop signal, every walk that finishes is saved and printed.

## Other rules
These are the ones that aren't in SPEC.md, README.md or its second half, REFERENCE.md.

**Turns and users**
- Every journey is first walked as the patrol starts, after any retried cleanups. One never overlaps
  itself, and the turns that it misses are dropped.
- A journey takes the suitable user who has rested longest. It waits while one is on loan, and
  otherwise its result is "no user". A freed user goes to the journey that has waited longest, of
  those that may take it, and asking for a second user after a refusal goes to the back of that
  line.
- A user who is on loan can't be restored. A killed patrol's loans last until the next one has
  started and waited for `settle`, though the report leaves them out while no patrol runs.
- The state knows a user by its exact name, and keeps its count if it leaves the config. The patrol
  won't start if it has an unexpired count, a change or a refusal under another spelling of a user's
  name, which differs only in case, in space at either end or in how an accent is typed.

**Backing off**
- Misses are noted even without `back_off` and `failures_expire_after`, so those act on earlier
  misses once they're set, and a wait's length comes from today's `first` and `longest`.
- Any sign-in that a kill cut short is a miss, which ends as the next patrol starts. Until then, the
  report reckons as if one started now.
- While backing off, a turn doesn't wait for a user who is on loan. A journey that skipped makes its
  trial as the wait ends, or within a second of getting a ready user, and that doesn't move its next
  turn. The others that skipped wait for theirs, even if the trial signs in. A cleanup makes its
  trial at the usual time for a retry, and prints nothing while it waits.

**Time**
- `timeout` covers signing in and the journey's steps. A cleanup and signing out have only
  `request_timeout`. A step breaks at once if the wait for a further try would use up the `timeout`.
- After a write gets no answer, a 202, a 408, a 499 or a 5xx, the patrol waits for `settle` before
  it undoes, confirms or gives back the user.
- A result is overdue after twice the sum of `every`, `timeout` and `settle`.
- After the clock is put back, a result that's dated further ahead than that is overdue too. Any
  that's dated ahead counts as older than the rest in choosing a trial, and a wait that's dated
  ahead starts again with the next patrol.

**Cleanups**
- `undo` goes on past a step that breaks, and skips the steps that need that one's values. It has
  passed if all of its steps did in one session, and stays so if a later undo breaks.
- A `confirm` that goes first and breaks isn't reported, and the undo gets none of its values.
- A step that breaks in a walk's cleanup or in signing out is a site failure too. A retried cleanup
  isn't counted among the journey's results.
- A cleanup isn't retried if its journey has left the config, no longer suits the user or needs a
  value that wasn't remembered.
- A refusal before the password is sent uses an attempt in a retried cleanup, and none in a walk.

**Requests and pages**
- A step breaks if it's redirected to another origin, if a write gets a 307 or a 308, or if its page
  is over 16 MiB, or comes over https with neither a length nor a clean close.
- A page that's seen to be cut off, or stalls, is a blip whatever its status, and so are headers
  that can't be read. An untrusted certificate, or another fault of TLS that won't pass by itself,
  isn't.
- A further try follows the same link with the same values, and has the cookies of every whole
  response.
- Percent escapes make no difference to a path. To `confirm`, one in another case or with a final
  slash is another page. The search for a step that signs in also ignores a fragment.
- A value that's only space is blank too. A `contains` text that's blank once it's filled fails its
  check. A step that isn't sent for a blank in its path uses no attempt, and if it's the journey's
  first change, there's nothing to clean up.
- As in a browser, a fieldset doesn't disable the legend that it starts with, an option in a
  disabled group is disabled, and a menu with nothing selected has its first enabled option.
- `contains`, `lacks` and `between` read the whole page, templates included. The first two see
  through JSON's escapes on a page of any type, and `between` captures those as they're written.
- Forms are sent as UTF-8, with LF for a text area's line breaks. A captured JSON null is an empty
  field there, and the word `null` in a path.

**The config, the state and the output**
- A null is a bad value for `back_off`, `failures_expire_after` and `max_uncleaned`.
- `report` and `restore` send nothing, so they don't refuse an `http://` site.
- A journey that has left the config isn't reported. Its unresolved failure counts again if it comes
  back under the same name.
- A broken step is described in the script's words, and never with a value from the site. Remembered
  values are saved in the state, which only its owner can read.
- Where an older patrol's state doesn't say, its counts don't start backing off, its cleanups undo
  first, it has no refusals to compare with, and a failure is only resolved if the latest result is
  a pass.
- If the state can't be saved, or the output is lost, the patrol starts no more walks and exits.
  After a stop signal it waits for its output's reader, with the results already saved. Only a
  "trying again" line is dropped if it can't be written promptly, so that it never keeps a walk from
  its cleanup.
