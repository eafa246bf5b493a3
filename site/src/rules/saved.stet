// The plans that the browser keeps between visits, and how two tabs' changes to them are merged.
import json { Json }
import ./plan { Plan }
import ./subject { Fingerprint, Subject }

// Recordings are known by their ids. The times, in milliseconds from 1970, tell which of two tabs
// made the later change.
pub data Saved {
  last_opened: Text = "",
  opened_at: Int = 0,
  plans: Map<Text, Plan> = Map(),
  changed_at: Map<Text, Int> = Map(),
}

pub Saved is Json { is_saved = true }

pub fn Saved.time_of(self, id: Str) -> Int { @changed_at.get(id) else 0 }

// The time of a change that follows one at `earlier`, even if the clock has been set back.
pub fn time_after(earlier: Int, now: Moment) -> Int { max(now.ms(), earlier + 1) }

// This is so once the site's data has been cleared, or an older version has saved it.
pub fn Saved.has_no_times(self) -> Bool { @opened_at == 0 and @changed_at.is_empty() }

// The plan that a recording opens with.
pub fn Saved.plan_for(self, wanted: Subject) -> Plan {
  if @plans.get(wanted.id) is some(kept) and kept.suits(wanted.recording) {
    return kept.within(wanted.recording)
  }

  wanted.first_plan
}

// The envelopes that were drawn for a text, even if it can't be read now.
pub fn Saved.plan_made_for(self, text: Fingerprint) -> Plan? {
  for id, made in @plans {
    if text.matches(id) and not made.neurons.is_empty() { return made }
  }

  none
}

pub fn Saved.is_behind(self, changes: Saved) -> Bool {
  @opened_at < changes.opened_at or changes.plans.any((id, _) => @time_of(id) < changes.time_of(id))
}

// It has the plan and the time that `source` has for this recording.
spec fn Saved.agrees_with(self, source: Saved, id: Text) -> Bool {
  @plans.get(id) == source.plans.get(id) and @time_of(id) == source.time_of(id)
}

pub fn Saved.merge(edit self, changes: Saved) {
  spec before = old self

  // Each recording gets the later of its two plans, and one that wasn't changed keeps its own.
  claim every id: Text {
    is_later = changes.plans.has(id) and before.time_of(id) < changes.time_of(id)
    if is_later { @agrees_with(changes, id) } else { @agrees_with(before, id) }
  }

  // So a tab that has saved has nothing more to save.
  claim not @is_behind(changes)

  for id, changed in changes.plans {
    invariant every other: Text {
      is_done = changes.plans.has(other) and not _rest.has(other)
      if is_done and before.time_of(other) < changes.time_of(other) {
        @agrees_with(changes, other)
      } else {
        @agrees_with(before, other)
      }
    }

    if @time_of(id) < changes.time_of(id) {
      @plans[id] = changed
      @changed_at[id] = changes.time_of(id)
    }
  }

  if @opened_at < changes.opened_at {
    (@last_opened, @opened_at) = (changes.last_opened, changes.opened_at)
  }
}
