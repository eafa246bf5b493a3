// Keeps a person's latest own text in the browser. One that can't be saved waits, and is tried
// again with each change that this tab makes.
import json
import storage
import ../rules/saved { time_after }
import ../rules/subject { OwnText }

// Texts have always been kept under these names.
const records_name = "pasted"
const latest = "latest"

// A text can be far too large for a slot.
live records = storage.records<OwnText>(records_name, shows_notice: false)

// While a text is waiting, this is that one, and not the one that's stored.
pub live own_text: OwnText? = @records.all.get(latest)
pub live is_loading = @records.is_loading
pub live has_unsaved = @records.has_failed

// Another tab has saved a later text than the one that's waiting here, and only one can be kept.
pub var is_outdated = false

// This drops the text that was kept. If that's a refused one, its owner has to be asked first.
pub fn keep(take next: OwnText) {
  @is_outdated = false
  kept_at = time_after(@own_text?.kept_at else 0, Clock.now())
  @records.set(latest, OwnText { ..next, kept_at })
}

pub action retry() {
  restart if running

  if not @has_unsaved { return }
  stored = await read_stored()
  waiting = @own_text else return
  @is_outdated = stored is some(other)
    and other.kept_at > waiting.kept_at
    and other.fingerprint() != waiting.fingerprint()
  if not @is_outdated { @records.set(latest, waiting) }
}

fn read_stored() -> OwnText? {
  :found(file) = await Storage.get_file("{records_name}/{latest}") else return none
  json.try_decode<OwnText>(try await Files.read_text(file))
}
