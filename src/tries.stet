// Sends a step again after a blip, while it has tries.
part of sessions

const pause_after_blip = 1s

// Sends the step again after each blip, while it has tries. Fails with its last try's Break.
pub fn Session.run(edit self, step: Step, stage: Stage) {
  claim Session.run_once.calls.size <= step.max_tries(stage, (old self).site.tries)

  // A further try follows a blip, and the wait after it.
  claim before Session.run_once(_, sent, _, must_stay) {
    identical(sent, step)
      and must_stay == (stage is :confirm)
      and (Session.run_once never called
        or (was_blip() and last Session.prepare_retry returned true))
  }

  claim before Session.prepare_retry(_, _, broke) { Session.run_once failed broke }

  // It ends as its last try did.
  claim succeeds == (Session.run_once returned _)
  claim if fails Break(broke) {
    last Session.prepare_retry(_, _, latest) returned false and latest == broke
  }

  var retries = @retries_for(step, stage, must_settle: stage is :undo | :confirm)
  loop {
    broke = break_in(() => @run_once(step, must_stay: stage is :confirm)) else return
    if not @prepare_retry(edit retries, broke) { fail broke }
    @announce_retry(step)
  }
}

// The further tries that a step has, and what its first request is made from.
pub type Retries { pub readonly left: Size, must_settle: Bool, start: Bookmark }

// Call this before the first try. With `must_settle`, no try overtakes a write that's in doubt.
pub fn Session.retries_for(self, step: Step, stage: Stage, must_settle: Bool) -> Retries {
  left = step.max_tries(stage, @site.tries) - 1
  Retries { left, must_settle, start: @bookmark() }
}

// Returns false if the try that just broke is to be the last. Otherwise it waits for the next.
pub fn Session.prepare_retry(edit self, edit retries: Retries, broke: Break) -> Bool {
  // Only a blip has a step sent again, and that uses up a try.
  claim if result {
    old @met_blip and not broke.is_spoiled and retries.left == old retries.left - 1
  }

  claim if result {
    any wait_out(pause) returned _ { pause >= 1s }
  }

  claim if result and old retries.must_settle and old @is_unsettled {
    any wait_out(pause) returned _ { pause >= @site.settle }
  }

  // With no deadline, a blip always gets the tries that are left.
  claim if old @met_blip
      and not broke.is_spoiled
      and old retries.left > 0
      and @deadline is none
      and @site.settle < forever {
    result
  }

  if retries.left == 0 or not @met_blip or broke.is_spoiled { return false }
  settles = retries.must_settle and @is_unsettled
  pause = if settles { max(pause_after_blip, @site.settle) } else { pause_after_blip }
  if @time_left() <= pause { return false }

  wait_out(pause)
  if settles { @is_unsettled = false }
  if @time_left() <= 0s { return false }

  // The try that broke may have followed a redirect, or captured some of its values.
  @go_back(retries.start)
  retries.left -= 1
  true
}

pub fn Session.announce_retry(self, step: Step) {
  user = templates.look_up(@values, "user")
  news = "trying \"{step.name}\" again as {user.as_text()}"
  progress.mention(@journey, news, patience: min(1s, @time_left()))
}
