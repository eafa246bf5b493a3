// What the browser keeps between visits: each recording's plan, and the spikes that were last
// pasted.
import json { Json }
import storage
import widgets/toasts
import ../rules/made_up { Scene }
import ../rules/plan { Plan }
import ../rules/subject { Pasted, Subject, from_pasted }
import ./bench

// Recordings are known by their ids.
data Saved is Json { last_opened: Text = "", plans: Map<Text, Plan> = Map() }

const latest = "latest"

live saved =
  storage.slot("sorting", Saved {}, on.outside_change: bench.adopt(plan_for(bench.opened)))

// Pasted spikes can be far too large for a slot.
live own_spikes = storage.records<Pasted>("pasted")
pub live pasted_title: Text? = @own_spikes.all.get(latest)?.title

// This is true while the page waits for the pasted spikes that were open last time.
pub var is_restoring = not @saved.value.last_opened.is_empty() and last_scene() is none

task restore {
  if not @is_restoring { return }
  await until not @own_spikes.is_loading
  reopen_pasted()
  @is_restoring = false
}

pub fn last_scene() -> Scene? { Scene.from_name(@saved.value.last_opened) }

pub fn plan_for(wanted: Subject) -> Plan {
  if @saved.value.plans.get(wanted.id) is some(kept) and kept.suits(wanted.recording) {
    return kept
  }

  wanted.first_plan
}

pub fn keep_plan(id: Str, changed: Plan) { @saved.change(it => it.plans[id] = copy changed) }

pub fn note_opened(id: Str) { @saved.change(it => it.last_opened = copy id) }

fn plan_made_for(pasted: Pasted) -> Plan? {
  ending = pasted.id_ending()
  for id, made in @saved.value.plans {
    if id.ends_with(ending) { return made }
  }

  none
}

// The kept text's plan, if an earlier version of the page accepted that text and it's now refused.
// Correcting the text changes its id, so the plan goes to the next text to be opened.
fn stranded_plan() -> Plan? {
  pasted = try @own_spikes.all.get(latest)
  made = try plan_made_for(pasted)
  _ = from_pasted(pasted) catch _ { return made }
  none
}

pub fn keep_pasted(take pasted: Pasted, opened: Subject) {
  if not @saved.value.plans.has(opened.id)
      and stranded_plan() is some(waiting)
      and waiting.suits(opened.recording) {
    keep_plan(opened.id, waiting)
  }

  @own_spikes.set(latest, pasted)
}

pub fn reopen_pasted() {
  pasted = @own_spikes.all.get(latest) else return
  kept = from_pasted(pasted) catch e {
    advice = if plan_made_for(pasted) is none {
      ""
    } else {
      " Open the corrected text next to keep your envelopes."
    }

    toasts.show("Your saved spikes couldn't be read. {e.reason}{advice}", kind: :error)
    return
  }

  bench.open(kept)
}
