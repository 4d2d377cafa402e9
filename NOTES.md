# Notes

## Open questions
- **Does the site forget failed sign-ins after a while?** The patrol supposes not, and that only a
  successful sign-in clears the count. So a long outage of signing in uses up every user's attempts,
  and someone has to restore them afterward.
- **Is a sign-in that couldn't even connect "unanswered"?** The patrol says yes, and counts it.
- **How late can the site act on a request that it didn't answer?** The operator says, in `settle`.
  If the site acts later than that, a change could outlive its cleanup.
- **Does anyone else sign in as the test users?** The patrol supposes not. It can't count their
  failures.

## Rules that must always hold
1. The patrol never locks a test user out. It stops one attempt short of the lockout count, and a
   sign-in that wasn't seen to succeed counts as a failure, even across a crash.
2. A test user belongs to one journey at a time.
3. A test user isn't used again until the site has shown that its changes are undone.
4. A journey's changes are undone even if it breaks, times out or the patrol is killed.
5. The report names the first step that broke, and doesn't blame the site for a spoiled user, or a
   user for a broken site.
6. Passwords and session cookies go to the site and nowhere else.
