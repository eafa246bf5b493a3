// Says that something isn't saved. These take up room of their own, so they never cover anything.
import ../state/shelf

pub view SaveWarning() {
  if shelf.has_unsaved {
    <p class="alert danger" role="alert">
      <span>
        <strong>"Your changes couldn't be saved on this device. "</strong>
        if shelf.is_text_outdated {
          "Another tab has saved a later text, and only one is kept. To keep yours instead, open it "
          "again with “Paste spikes”."
        } else {
          "Keep this tab open, and export your labels. To make room, delete the neurons of a "
          "recording that you've finished with."
        }
      </span>
    </p>
  }
}

// The warning can be scrolled out of sight, so panels further down have this in their headers.
pub view SaveReminder() {
  if shelf.has_unsaved {
    <span class="badge danger reminder">"Changes not saved"</span>
  }
}
