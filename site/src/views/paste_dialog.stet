// Takes a person's own spikes, from the clipboard or a file.
import browser
import uploads
import widgets/dialog
import widgets/toasts
import ../rules/format { Format }
import ../rules/plan { Plan }
import ../rules/recording { SampleRate }
import ../rules/subject { OwnText, Subject, from_own_text }
import ../rules/units { TimeUnit, VoltageUnit }
import ../state/bench
import ../state/reopening { Refused }
import ../state/text_shelf
import ./refused_dialog { RefusedDialog }

const example = "time, v1, v2, v3, …\n0.0132, -2.1, -48.0, -110.5, …\n0.0871, 1.4, -52.7, -121.9, …"

// These outlast the dialog, so that closing it by accident loses nothing.
var typed = ""
var file: (Text, Text)? = none
var time_unit = TimeUnit.seconds
var voltage_unit = VoltageUnit.microvolts
var sample_rate: SampleRate? = 30_000

pub view PasteDialog(on.close) {
  var problem = ""

  // A text that's ready to open, and the refused one that it would replace.
  var waiting: (OwnText, Subject, Refused)? = none

  action choose(files: List<File>) {
    restart if running

    first = files.first() else return
    text = await Files.read_text(first)
    @file = text.map(it => (Files.name(first), it))
    @problem = if text is none { "That file couldn't be read as text." } else { "" }
  }

  action submit() {
    skip if running

    // Until then, there's no telling what the new text would replace.
    await until not text_shelf.is_loading
    format = Format {
      time_unit: @time_unit,
      voltage_unit: @voltage_unit,
      sample_rate: @sample_rate else return,
    }

    (title, text) = @file else ("Pasted spikes", @typed)
    own_text = OwnText { title, text, format }
    next = from_own_text(own_text) catch e {
      @problem = e.reason
      return
    }

    if reopening.find_refused() is some(refused) {
      @waiting = (own_text, next, refused)
    } else {
      open(own_text, next, none)
    }
  }

  fn open(own_text: OwnText, next: Subject, inherited: Plan?) {
    toasts.show(
      "Opened {next.recording.spikes.size.with_noun("spike", "spikes")} of {next.recording.sample_count} samples."
    )
    if next.notice is some(notice) { toasts.show(notice, duration: 10s) }
    text_shelf.keep(own_text)
    bench.open(next)
    if inherited is some(made) { bench.change(plan => plan = made.within(next.recording)) }
    on.close()
  }

  <dialog.Dialog aria-label="Your own spikes" class="roomy" on.close={on.close()}>
    <form on.submit={submit()} on.input={@problem = ""}>
      <h2>"Your own spikes"</h2>
      <p class="muted">
        "Give each spike a line, with its time and then its voltages. Commas, tabs, semicolons or "
        "spaces may part them. Nothing leaves this browser."
      </p>
      <uploads.DropZone class="stack" on.files={choose(value)}>
        if @file is some((name, _)) {
          <p class="row">
            <strong>{name}</strong>
            <button type="button" class="small" on.click={(@file, @problem) = (none, "")}>
              "Paste instead"
            </button>
          </p>
        } else {
          // What's left from last time starts out selected, so that a paste takes its place.
          <textarea
            aria-label="Spikes"
            placeholder={example}
            wrap="off"
            spellcheck="false"
            autofocus
            value={edit @typed}
            on.mount={element.select()}
          ></textarea>
        }
        <uploads.FileButton class="small" multiple={false} on.files={choose(value)}>
          "Choose or drop a file"
        </uploads.FileButton>
      </uploads.DropZone>
      <FormatFields/>
      if not @problem.is_empty() { <p class="alert danger" role="alert">{@problem}</p> }
      <footer>
        <button type="button" on.click={on.close()}>"Cancel"</button>
        <button class="primary" disabled={choose.running}>"Open"</button>
      </footer>
    </form>
  </dialog.Dialog>
  if @waiting is some((own_text, next, refused)) {
    <RefusedDialog
      refused={refused}
      next={next}
      on.answer={open(own_text, next, value)}
      on.close={@waiting = none}
    />
  }
}

// A field won't guess whether "30,000" is thirty or thirty thousand, but only one of those is a
// rate.
fn read_thousands(entry: Str) {
  whole = entry.replace(",", "").to_int() else return
  if whole.with_commas() == entry { @sample_rate = SampleRate.of(F64(whole)) }
}

view FormatFields() {
  <div class="format">
    <label>
      "Times are in"
      <select value={edit @time_unit}>
        for unit in TimeUnit.all { <option value={unit.name}>{unit.title}</option> }
      </select>
    </label>
    <label>
      "Voltages are in"
      <select value={edit @voltage_unit}>
        for unit in VoltageUnit.all { <option value={unit.name}>{unit.title}</option> }
      </select>
    </label>
    <label>
      "Samples a second"
      <input
        inputmode="decimal"
        id="rate"
        required
        value={edit @sample_rate}
        on.change={read_thousands(document.element("input#rate").value.trim())}
      />
    </label>
  </div>
}
