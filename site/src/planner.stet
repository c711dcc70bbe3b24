// The plan that the director has asked for, which is worked out on another thread.
import worker
import ./desk
import ./rules/fitting { Fit }
import ./rules/production { Production }

// `fit` is none until it has been worked out.
data Request { about: Production, fit: Fit? = none }

var request: Request? = none

// What was found for an earlier version of the play is never offered.
live current: Request? = if @request?.about == desk.production { @request } else { none }
pub live fit: Fit? = @current?.fit
pub live is_working = @current is not none and @fit is none

pub action propose() {
  restart if running

  about = copy desk.production
  @request = Request { about }

  // A worker can't start if the connection has been lost, and then the page has to wait.
  found = await worker.run(() => fitting.fit(about)) else fitting.fit(about)
  @request = Request { about, fit: found }
}

pub fn withdraw() {
  propose.stop()
  @request = none
}

// A plan stays withdrawn even if the change is undone.
task follow_play {
  restart on desk.production

  if @current is none { withdraw() }
}
