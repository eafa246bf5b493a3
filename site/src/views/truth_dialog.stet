// Reveals which cells are really in a made-up recording, and how well each has been sorted.
import fields
import extra/data_table
import widgets/dialog
import ../rules/grading { Outcome, grade }
import ../rules/made_up { Truth }
import ../state/bench

pub data Row { cell: Text, fired: Int, neuron: Text, caught: Int, intruders: Int, outcome: Outcome }
pub Row is fields.Fields

fn row_for(truth: Truth, cell: Size) -> Row {
  graded = grade(truth, bench.sorted, cell)
  Row {
    cell: "Cell {cell + 1}",
    fired: graded.fired,
    neuron: graded.best.map(best => bench.current.neurons[best.neuron].letter.title()) else "None",
    caught: graded.best?.caught else 0,
    intruders: graded.best?.intruders else 0,
    outcome: graded.outcome(),
  }
}

pub view TruthDialog(truth: Truth, on.close) {
  live rows = List.filled_by(truth.cell_count, cell => row_for(truth, cell))
  live columns = [
    data_table.column("cell", "Real cell"),
    data_table.column("fired", "Fired", numeric: true),
    data_table.column("neuron", "Best match"),
    data_table.column("caught", "Caught", numeric: true),
    data_table.column("intruders", "Intruders", numeric: true),
    data_table.column("outcome", "Result"),
  ]
  live table = data_table.table(@rows, row => row.cell, @columns)

  <dialog.Dialog aria-label="The answer" class="roomy" on.close={on.close()}>
    <div class="stack">
      <h2>
        "You've found {@rows.count(row => row.outcome == :found)} of {truth.cell_count} cells"
      </h2>
      <p class="muted">
        "This recording is made up, so the page knows which cell fired each spike. A cell is found "
        "when one neuron has caught 90% of its spikes, and is at most 10% intruders."
      </p>
      <data_table.Table table={@table} label="The real cells">
        view cell(row, field) {
          match field {
            "outcome" => <span class="badge {row.outcome.tone}">{row.outcome.title}</span>
            else => "{@table.cell_text(row, field)}"
          }
        }
      </data_table.Table>
      <footer class="row">
        <button class="end" autofocus on.click={on.close()}>"Close"</button>
      </footer>
    </div>
  </dialog.Dialog>
}
