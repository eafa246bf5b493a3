// Shows the labeled spike times, and hands them over as CSV.
import fields
import icons { Icon }
import extra/data_table { Query }
import widgets/dialog
import widgets/toasts
import ../rules/labeled { label_all, label_text, to_csv }
import ../rules/units { Seconds }
import ../state/bench

pub data Row { number: Int, time: Seconds, label: Text }
pub Row is fields.Fields

fn file_text() -> Text { to_csv(bench.opened.recording, bench.settled) }

pub view ExportDialog(on.close) {
  var query = Query { page_size: 10 }
  live spikes = label_all(bench.opened.recording, bench.settled)
  live rows = @spikes.map(it => Row {
    number: it.number,
    time: Seconds.units(it.time),
    label: label_text(it.group),
  })

  live columns = [
    data_table.column("label", "Label", filter: true),
    data_table.column("number", "Spike", numeric: true),
    data_table.column("time", "Time (s)", numeric: true),
  ]
  live table =
    data_table.table(@rows, row => "{row.number}", @columns, @query, on.query: @query = value)

  fn download() {
    Files.download(Files.from_bytes("labeled-spikes.csv", "text/csv", file_text().bytes))
  }

  action copy_all() {
    skip if running

    if await Clipboard.write(file_text()) {
      toasts.show("Copied.", kind: :success)
    } else {
      toasts.show("This browser wouldn't copy them. Download them instead.", kind: :error)
    }
  }

  <dialog.Dialog aria-label="Labeled spike times" class="roomy" on.close={on.close()}>
    <div class="stack">
      <h2>"Labeled spike times"</h2>
      <div class="row">
        <p class="muted">
          "The file has {@spikes.size.with_noun("row", "rows")}, one for every spike, in order of time."
        </p>
        <span class="end"><data_table.Filter table={@table} field="label"/></span>
      </div>
      <data_table.Table
        table={@table}
        label="Labeled spikes"
        cards={false}
        style.max-height="45vh"
      />
      <data_table.Footer table={@table}/>
      <footer class="row">
        <button class="end" on.click={on.close()}>"Close"</button>
        <button on.click={copy_all()}><Icon name={icons.clipboard}/>"Copy all"</button>
        <button class="primary" autofocus on.click={download()}>
          <Icon name={icons.download}/>"Download all"
        </button>
      </footer>
    </div>
  </dialog.Dialog>
}
