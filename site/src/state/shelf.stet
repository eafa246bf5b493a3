// What the browser keeps between visits: each recording's plan, and the spikes that were last
// pasted.
import json { Json }
import storage
import widgets/toasts
import ../rules/made_up { Scene }
import ../rules/plan { Plan }
import ../rules/subject { Pasted, Subject, from_pasted }
import ./bench

// Recordings are known by their ids.
pub data Saved { last_opened: Text = "", plans: Map<Text, Plan> = Map() }
pub Saved is Json { is_saved = true }

const latest = "latest"

live saved = storage.slot(
  "sorting",
  Saved {},
  shows_notice: false,
  on.outside_change: bench.adopt(plan_for(bench.opened)),
)

// Pasted spikes can be far too large for a slot.
live own_spikes = storage.records<Pasted>("pasted", shows_notice: false)
pub live kept_text: Pasted? = @own_spikes.all.get(latest)
pub live is_loading = @own_spikes.is_loading

// The page has to say so for as long as this is true. Storage's own notice can be dismissed.
pub live has_unsaved = @saved.has_failed or @own_spikes.has_failed

// This is true while the page waits for the pasted spikes that were open last time.
pub var is_restoring = not @saved.value.last_opened.is_empty() and last_scene() is none

task restore {
  if not @is_restoring { return }
  await until not @is_loading
  reopen_pasted()
  @is_restoring = false
}

pub fn last_scene() -> Scene? { Scene.from_name(@saved.value.last_opened) }

pub fn plan_for(wanted: Subject) -> Plan {
  if @saved.value.plans.get(wanted.id) is some(kept) and kept.suits(wanted.recording) {
    return kept.within(wanted.recording)
  }

  wanted.first_plan
}

pub fn keep_plan(id: Str, changed: Plan) {
  @saved.change(it => it.plans[id] = copy changed)
  retry_text()
}

pub fn note_opened(id: Str) {
  @saved.change(it => it.last_opened = copy id)
  retry_text()
}

fn retry_text() {
  if @own_spikes.has_failed and @kept_text is some(waiting) { @own_spikes.set(latest, waiting) }
}

// The envelopes that were drawn for this text, even if it can't be read now.
fn plan_made_for(pasted: Pasted) -> Plan? {
  ending = pasted.id_ending()
  for id, made in @saved.value.plans {
    if id.ends_with(ending) and not made.neurons.is_empty() { return made }
  }

  none
}

// A kept text that an earlier version of the page accepted, and that this one doesn't.
pub data Refused { pasted: Pasted, reason: Text, plan: Plan? }

pub fn find_refused() -> Refused? {
  pasted = try @kept_text

  // A large text takes seconds to read, and the one that's open is known to be good.
  if bench.opened.id.ends_with(pasted.id_ending()) { return none }
  _ = from_pasted(pasted) catch e {
    return Refused { pasted, reason: e.reason, plan: plan_made_for(pasted) }
  }

  none
}

// This drops the text that was kept. If that's a refused one, its owner has to be asked first.
pub fn keep_pasted(take pasted: Pasted) { @own_spikes.set(latest, pasted) }

pub fn reopen_pasted() {
  pasted = @kept_text else return
  kept = from_pasted(pasted) catch e {
    advice = if plan_made_for(pasted) is none {
      ""
    } else {
      " Open the corrected text next to keep your envelopes."
    }

    toasts.show(
      "Your saved spikes couldn't be read. {e.reason} You can download them from the menu of recordings.{advice}",
      kind: :error,
      duration: 10s,
    )
    return
  }

  bench.open(kept)
}
