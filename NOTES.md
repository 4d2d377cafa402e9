# Notes

## Rules that must always hold
README.md's warnings and known limits are the only exceptions to these.

1. The patrol never locks a test user out. It stops one attempt short of the lockout count, and a
   sign-in that wasn't seen to succeed counts as a failure, even across a crash. With
   `failures_expire_after`, that holds for a site that forgets as it says, by a clock that doesn't
   jump ahead.
2. A test user belongs to one journey at a time.
3. A test user isn't used again until the site has shown that its changes are undone, on a page that
   `confirm` asked for.
4. A journey's changes are undone even if it breaks, times out or the patrol is killed.
5. The report names the first step that broke, and doesn't blame the site for a spoiled user, or a
   user for a broken site, as far as a second user, another journey's refusal in signing in or the
   journey's unresolved failure can tell. No second user is tried while backing off or for a paused
   journey, and the refusal is then a site failure. After a stop signal, the patrol guesses as it
   does with no second user.
6. Passwords and session cookies go to the site and nowhere else. An https site whose certificate
   isn't trusted is sent nothing, and nor is an http site on another machine, without `allow_http`.
7. Once a journey has had a site failure, the report says that the site is failing until that journey
   passes.
8. The report never says that all is well while a user needs attention, a pass is overdue, a journey
   is paused or the patrol is backing off.
9. While backing off, only one trial uses an attempt in each wait, even across kills.
10. A journey never takes another user while `max_uncleaned` users have its change.
11. Each time that a step is run, it's sent no more often than its `tries` allow, which is once in a
    config that has none.
12. Only a blip has a step sent again.
13. No waiting journey is passed over forever.
14. After one stop signal, every walk that finishes is printed and saved.

## Other rules
- Without `failures_expire_after`, only a successful sign-in or a `restore` clears a user's count. So
  a long outage of signing in uses up every user's attempts, and someone has to restore them
  afterward. A cleanup that was being retried waits for that too.
- A sign-in that a kill cut short is a miss, whether or not it was a trial. It's taken to end as the
  next patrol starts, so its wait runs from then. Until then, the report reckons as if one started now.
- Misses are noted even without `back_off` and `failures_expire_after`, so those act on earlier misses
  once they're set. The counts in state that an older patrol saved don't make it back off.
- A wait's length comes from today's `first` and `longest`, and the number of trials that have missed.
  A wait that's dated ahead, as after the clock is put back, starts again as the next patrol starts.
- While backing off, a turn doesn't wait for a user who is on loan, and is skipped if none is ready.
- A journey that skipped makes its trial as the wait ends, or within a second of getting a ready user.
  That stands in for the turn that it skipped, and doesn't move its next. The others that skipped wait
  for their next turns, even if the trial signs in.
- For the trial, a result that's dated ahead, as after the clock is put back, counts as older than any
  that isn't, by rule 13.
- Among retried cleanups, the trial goes to the user with the fewest failed sign-ins, and then the
  longest rested. It's made at the usual time for a retry. A cleanup that waits prints nothing.
- A change counts toward `max_uncleaned` while its cleanup is being retried, and as soon as its walk
  is killed.
- A null is a bad value for `back_off`, `failures_expire_after` and `max_uncleaned`.
- A sign-in that couldn't even connect counts as unanswered.
- Nobody else may sign in as the test users, since the patrol can't count their failures.
- The patrol takes `settle` at its word. If the site acts later than that on a request that it didn't
  answer, a change could outlive its cleanup.
- A user who is turned away is spoiled if the second user's walk ends in any other way. If both are
  turned away alike it's a site failure, even if their passwords just expired together.
- As in a browser, a fieldset doesn't disable the legend that it starts with, an option in a disabled
  group is disabled, and a menu with nothing selected has its first enabled option.
- Only fields leave templates out. `contains`, `lacks` and `between` read the whole page.
- Forms are sent as UTF-8, with LF for a text area's line breaks.
- A step breaks if its page is over 16 MiB, or comes over https with neither a length nor a clean
  close, since that one may be cut short.
- Every journey is first walked as the patrol starts, after any retried cleanups. One never overlaps itself, and the turns that
  it misses are skipped.
- Unless it's paused or the patrol is backing off, a journey takes the suitable user who has rested
  longest. It waits while one is on loan, and otherwise its result is "no user".
- A journey that asks for a second user after a refusal goes to the back of the line.
- `timeout` covers signing in and the journey's steps. A cleanup and signing out have only
  `request_timeout`.
- After a write gets no answer, a 202, a 408, a 499 or a 5xx, the patrol waits for `settle` before
  it undoes, confirms or gives back the user. It also waits as it starts, if the last patrol was
  killed with a user on loan.
- The wait before a further try is a second. If a write is in doubt, it's also at least `settle` in a
  cleanup, and before a try that uses an attempt, which mustn't overtake the one before it.
- `tries` gives way to rules 1 and 9, so a password may get fewer than the config allows. A write in
  sign_in's `after`, such as a PIN, is treated as `submit` is, since the site may count it.
- A try that uses an attempt and meets a blip is a miss at once, even if the next try signs in.
- A step isn't sent again if the wait would use up the journey's `timeout`. It breaks at once, with
  its last try's reason.
- A page that's seen to be cut off, or stalls, is a blip, whatever its status. So are headers that can't be read,
  which look the same as ones that were cut off. An untrusted certificate, or another fault of TLS
  that won't pass by itself, isn't.
- A further try has the cookies of the last one's whole responses, but follows the same link with the same values.
- `undo` goes on past a step that breaks, and skips the steps that need that one's values.
- An undo has passed if all of its steps did in one session, and stays so if a later one breaks. State
  that an older patrol saved doesn't say, so its cleanups undo first.
- A `confirm` that goes first and breaks isn't reported, and the undo gets none of its values.
- A step that breaks in a journey's cleanup or in signing out is a site failure too. A retried
  cleanup isn't counted among the journey's results.
- A refusal in a retried cleanup's sign-in uses an attempt even if it came before the password was
  sent. In a walk, such a refusal uses none.
- A cleanup isn't retried if its journey has left the config, no longer suits the user or needs a
  value that wasn't remembered.
- In looking for a step that signs in, a path's fragment and its percent escapes make no difference.
- To `confirm`, a path in another case or with a final slash is another page. One that only differs
  in its percent escapes is the same.
- A value that's only space is blank too. A step that isn't sent for a blank in its path uses no
  sign-in attempt, and if it's the journey's first change, there's nothing to clean up.
- `report` and `restore` send nothing, so they don't refuse an `http://` site.
- `contains` and `lacks` see through JSON's escapes on a page of any type, as in an HTML page's script.
  `between` captures them as they're written.
- A check fails if one of its `contains` texts is blank once it's filled, since any page has that.
- A form sends a captured JSON null as an empty field. In a path it's the word `null`.
- A 307 or 308 in answer to a write breaks the step, and so does a redirect to another origin.
- In state that doesn't say whether a site failure was resolved, it's resolved only if the journey's
  latest result is a pass.
- State that an older patrol saved has no refusals to count as another journey's second opinion.
- A journey that has left the config isn't reported. Its unresolved failure counts again if it comes
  back under the same name.
- A result is overdue after twice the sum of `every`, `timeout` and `settle`. So is one that's dated
  further ahead than that, as after the clock is put back.
- A broken step is described in the script's words, and never with a value from the site.
  Remembered values are saved in the state, which only its owner can read.
- The state knows a user by its exact name, and keeps its count if it leaves the config. The patrol
  won't start if it has an unexpired count, a change or a refusal under another spelling of a user's
  name, which differs only in case, in space at either end or in how an accent is typed.
- A user who is on loan can't be restored. A killed patrol's loans last until the next one starts,
  though the report leaves them out.
- If the state can't be saved, or the output is lost, the patrol starts no more walks and exits. But
  a "trying again" line that can't be written promptly is just dropped, so that it never keeps a walk
  from its cleanup.
- By rule 14, a patrol that's told to stop waits for its output's reader to take the last lines. Their
  results are saved first, so a kill or a second Ctrl-C then loses only the lines.
