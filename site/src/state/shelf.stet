// What the browser keeps between visits: each recording's plan, and the last text of a person's
// own.
import json
import storage
import widgets/toasts
import ../rules/made_up { Scene }
import ../rules/plan { Plan }
import ../rules/saved { Saved, time_after }
import ../rules/subject { OwnText, Subject, from_own_text, scene_with }
import ./bench

const slot_key = "sorting"
const records_name = "pasted"
const latest = "latest"

live saved = storage.slot(slot_key, Saved {}, shows_notice: false, on.outside_change: catch_up())

// The slot says nothing of other tabs once a save has failed.
live other_tabs = storage.watch("", on.outside_change: if @saved.has_failed { catch_up() })

// All that this tab has changed, whether or not it's saved yet. A browser has no lock on a slot, so
// another tab that saves at the same moment can write over a change, which is then saved again.
var own_changes = Saved {}

// A person's own text can be far too large for a slot.
live records = storage.records<OwnText>(records_name, shows_notice: false)
pub live own_text: OwnText? = @records.all.get(latest)
pub live is_loading = @records.is_loading

// Another tab has saved a later text than the one that's waiting here, and only one can be kept.
pub var is_text_outdated = false

// The page has to say so for as long as this is true. Storage's own notice can be dismissed.
pub live has_unsaved = @saved.has_failed or @records.has_failed

// This is true while the page waits for the person's own text that was open last time.
pub var is_restoring = not @saved.value.last_opened.is_empty() and last_scene() is none

task restore {
  if not @is_restoring { return }
  await until not @is_loading
  reopen_own_text()
  @is_restoring = false
}

pub fn last_scene() -> Scene? { scene_with(@saved.value.last_opened) }

pub fn plan_for(wanted: Subject) -> Plan { @saved.value.plan_for(wanted) }

pub fn keep_plan(id: Str, changed: Plan) {
  @own_changes.plans[id] = changed
  @own_changes.changed_at[id] = time_after(@saved.value.time_of(id), Clock.now())
  save()
  retry_text()
}

pub fn note_opened(id: Str) {
  if id != @saved.value.last_opened {
    @own_changes.last_opened = id
    @own_changes.opened_at = time_after(@saved.value.opened_at, Clock.now())
  }

  save()
  retry_text()
}

fn save() {
  changes = @own_changes

  // Once a slot has failed, it takes up nothing that another tab saves, and its `change` goes on
  // failing so as not to erase that. So the two are merged here.
  if @saved.has_failed and read_stored() is some(stored) {
    var merged = stored
    merged.merge(changes)
    @saved.set(merged)
  } else {
    @saved.change(it => it.merge(changes))
  }
}

// It's none if writing it back would lose something, as when a newer version saved it.
fn read_stored() -> Saved? {
  text = Storage.get(:local, slot_key) else return Saved {}
  json.decode_saved<Saved>(text) catch _ { return none }
}

// Another tab may have changed the open recording, made room, or written over a save of this one's.
fn catch_up() {
  // Neither clearing the site's data nor an older version's save is to be undone.
  if @saved.value.has_no_times() and not @saved.has_failed { @own_changes = Saved {} }
  if @saved.has_failed or @saved.value.is_behind(@own_changes) { save() }
  bench.adopt(plan_for(bench.opened))
}

// A kept text that an earlier version of the page accepted, and that this one doesn't.
pub data Refused { own_text: OwnText, reason: Text, plan: Plan? }

pub fn find_refused() -> Refused? {
  kept = try @own_text

  // A large text takes seconds to read, and the one that's open is known to be good.
  if kept.fingerprint().matches(bench.opened.id) { return none }
  _ = from_own_text(kept) catch e {
    return Refused {
      own_text: kept,
      reason: e.reason,
      plan: @saved.value.plan_made_for(kept.fingerprint()),
    }
  }

  none
}

// This drops the text that was kept. If that's a refused one, its owner has to be asked first.
pub fn keep_own_text(take own_text: OwnText) {
  @is_text_outdated = false
  @records.set(latest, OwnText {
    ..own_text,
    kept_at: time_after(@own_text?.kept_at else 0, Clock.now()),
  })
}

action retry_text() {
  restart if running

  if not @records.has_failed { return }
  stored = await read_stored_text()
  waiting = @own_text else return
  @is_text_outdated = stored is some(other)
    and other.kept_at > waiting.kept_at
    and other.fingerprint() != waiting.fingerprint()
  if not @is_text_outdated { @records.set(latest, waiting) }
}

// While a text is waiting, `records` shows it in place of the one that's stored.
fn read_stored_text() -> OwnText? {
  :found(file) = await Storage.get_file("{records_name}/{latest}") else return none
  json.try_decode<OwnText>(try await Files.read_text(file))
}

pub fn reopen_own_text() {
  kept = @own_text else return
  reopened = from_own_text(kept) catch e {
    advice = if @saved.value.plan_made_for(kept.fingerprint()) is none {
      ""
    } else {
      " Open the corrected text next to keep your envelopes."
    }

    toasts.show(
      "Your saved spikes couldn't be read. {e.reason} You can download them from the menu of recordings.{advice}",
      kind: :error,
      duration: 10s,
    )
    return
  }

  bench.open(reopened)
}
