// Says that something isn't saved. These take up room of their own, so they never cover anything.
import ../state/bench
import ../state/text_shelf

// The page has to say so for as long as this is true. Storage's own notice can be dismissed.
live has_unsaved = bench.plans.has_unsaved or text_shelf.has_unsaved

pub view SaveWarning() {
  if @has_unsaved {
    <p class="alert danger" role="alert">
      <span>
        <strong>"Your changes couldn't be saved on this device. "</strong>
        if text_shelf.is_outdated {
          "Another tab has saved a later text, and only one is kept. To keep yours instead, open it "
          "again with “Paste spikes”."
        } else {
          "Keep this tab open, and export your labels. To make room, delete the neurons of a "
          "recording that you've finished with."
        }
      </span>
    </p>
  }
}

// The warning can be scrolled out of sight, so panels further down have this in their headers.
pub view SaveReminder() {
  if @has_unsaved {
    <span class="badge danger reminder">"Changes not saved"</span>
  }
}
