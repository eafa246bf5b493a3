// Opens the own text that the browser has kept. The page may refuse it now, if the reader has
// become stricter since then.
import widgets/toasts
import ../rules/plan { Plan }
import ../rules/subject { OwnText, from_own_text, scene_with }
import ./bench
import ./text_shelf

// A kept text that an earlier version of the page accepted, and that this one doesn't.
pub data Refused { own_text: OwnText, reason: Text, plan: Plan? }

// This is true while the page waits for the own text that was open last time.
pub var is_restoring = was_own_text_open()

fn was_own_text_open() -> Bool {
  id = bench.plans.last_opened
  not id.is_empty() and scene_with(id) is none
}

task restore {
  if not @is_restoring { return }
  await until not text_shelf.is_loading
  reopen()
  @is_restoring = false
}

pub fn reopen() {
  own_text = text_shelf.own_text else return
  subject = from_own_text(own_text) catch e { return announce(refused(own_text, e.reason)) }
  bench.open(subject)
}

pub fn find_refused() -> Refused? {
  own_text = try text_shelf.own_text

  // A large text takes seconds to read, and the one that's open is known to be good.
  if own_text.fingerprint().matches(bench.opened.id) { return none }
  _ = from_own_text(own_text) catch e { return refused(own_text, e.reason) }
  none
}

fn refused(own_text: OwnText, reason: Str) -> Refused {
  Refused { own_text, reason, plan: bench.plans.plan_made_for(own_text.fingerprint()) }
}

fn announce(refusal: Refused) {
  advice = if refusal.plan is none {
    ""
  } else {
    " Open the corrected text next to keep your envelopes."
  }

  toasts.show(
    "Your saved spikes couldn't be read. {refusal.reason} You can download them from the menu of recordings.{advice}",
    kind: :error,
    duration: 10s,
  )
}
