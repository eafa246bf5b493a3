import widgets/dialog
import widgets/shortcuts
import ../state/commands

pub view HelpDialog(on.close) {
  <dialog.Dialog aria-label="How it works" class="roomy" on.close={on.close()}>
    <div class="stack">
      <h2>"How it works"</h2>
      <p>
        "An electrode in the brain hears several neurons, and each has its own shape of spike. "
        "Every faint line on this page is one spike. Your job is to say which neuron fired it."
      </p>
      <ol>
        <li>
          <strong>"Wrap a family. "</strong>
          "Press “Add a neuron”, or click a trace and then “Wrap spikes like this”."
        </li>
        <li>
          <strong>"Drag the handles. "</strong>
          "A neuron gets the spikes that stay between its two curves from end to end. A spike that "
          "fits two neurons is ambiguous, and one that fits none is unsorted."
        </li>
        <li>
          <strong>"Check the timing. "</strong>
          "A neuron has to rest for a millisecond or two after it fires. If two of its spikes are "
          "closer than that, the curves probably hold more than one cell."
        </li>
        <li>
          <strong>"Tighten. "</strong>
          "Each suggestion moves one handle, and says exactly how many spikes and pairs that removes."
        </li>
        <li><strong>"Export "</strong>"every spike's time and label."</li>
      </ol>
      <shortcuts.Sheet commands={commands.all} class="wide-only"/>
      <footer class="row">
        <button class="end" autofocus on.click={on.close()}>"Close"</button>
      </footer>
    </div>
  </dialog.Dialog>
}
