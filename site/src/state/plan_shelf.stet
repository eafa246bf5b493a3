// Keeps each recording's plan in the browser. A change that can't be saved waits, and is tried
// again with each change that any tab makes.
import json
import storage
import ../rules/plan { Plan }
import ../rules/saved { Saved, time_after }
import ../rules/subject { Fingerprint, Subject }

const slot_key = "sorting"

// `on.outside_change` runs once another tab's save has been taken in.
pub helper plan_shelf(on.outside_change) {
  live slot = storage.slot(slot_key, Saved {}, shows_notice: false, on.outside_change: catch_up())

  // The slot says nothing of other tabs once a save has failed.
  live other_tabs = storage.watch("", on.outside_change: if @slot.has_failed { catch_up() })

  // All that this tab has changed, saved or not. A browser has no lock on a slot, so another tab
  // that saves at the same moment can write over a change, which is then saved again.
  var own_changes = Saved {}

  pub live last_opened = @slot.value.last_opened
  pub live has_unsaved = @slot.has_failed

  // These two see the changes that are waiting too.
  pub fn plan_for(wanted: Subject) -> Plan { @slot.value.plan_for(wanted) }
  pub fn plan_made_for(text: Fingerprint) -> Plan? { @slot.value.plan_made_for(text) }

  pub fn keep(id: Str, changed: Plan) {
    @own_changes.plans[id] = changed
    @own_changes.changed_at[id] = time_after(@slot.value.time_of(id), Clock.now())
    save()
  }

  pub fn note_opened(id: Str) {
    if id != @last_opened {
      @own_changes.last_opened = id
      @own_changes.opened_at = time_after(@slot.value.opened_at, Clock.now())
    }

    save()
  }

  fn save() {
    changes = @own_changes

    // Once a slot has failed, it takes up nothing that another tab saves, and its `change` goes on
    // failing so as not to erase that. So the two are merged here.
    if @slot.has_failed and read_stored() is some(stored) {
      var merged = stored
      merged.merge(changes)
      @slot.set(merged)
    } else {
      @slot.change(it => it.merge(changes))
    }
  }

  // Another tab may have changed a plan, made room, or written over a save of this one's.
  fn catch_up() {
    // Neither clearing the site's data nor an older version's save is to be undone.
    if @slot.value.has_no_times() and not @slot.has_failed { @own_changes = Saved {} }
    if @slot.has_failed or @slot.value.is_behind(@own_changes) { save() }
    on.outside_change()
  }
}

// It's none if writing it back would lose something, as when a newer version saved it.
fn read_stored() -> Saved? {
  text = Storage.get(:local, slot_key) else return Saved {}
  json.decode_saved<Saved>(text) catch _ { return none }
}
