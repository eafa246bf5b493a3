import widgets/dialog
import widgets/shortcuts
import ../state/commands

pub view HelpDialog(on.close) {
  <dialog.Dialog aria-label="How it works" class="roomy" on.close={on.close()}>
    <div class="stack">
      <h2>"How it works"</h2>
      <p>
        "An electrode in the brain hears several neurons, and each has its own shape of spike. "
        "Every faint line on this page is one spike. Your job is to say which neuron fired it."
      </p>
      <ol>
        <li>
          <strong>"Wrap a family. "</strong>
          "Press “Add a neuron”, or click a trace and then “Wrap spikes like this”."
        </li>
        <li>
          <strong>"Drag the handles. "</strong>
          "A neuron gets the spikes that stay between its two curves from end to end. A spike that "
          "fits two neurons is ambiguous, and one that fits none is unsorted."
        </li>
        <li>
          <strong>"Check the timing. "</strong>
          "A neuron has to rest for a millisecond or two after it fires. If two of its spikes are "
          "closer than that, the curves probably hold more than one cell."
        </li>
        <li>
          <strong>"Tighten. "</strong>
          "Each suggestion moves one handle, and says exactly how many spikes and pairs that removes."
        </li>
        <li><strong>"Export "</strong>"every spike's time and label."</li>
      </ol>
      <h3>"If the electrode drifts"</h3>
      <p>
        "Spikes change size as it moves, so their band on the timeline slopes out of the curves."
      </p>
      <ol>
        <li>
          <strong>"Cut the recording into stretches. "</strong>
          "Press “Cut equally”. Or pick a time on the timeline, or type one, and press “Cut”."
        </li>
        <li>
          <strong>"Get one stretch right. "</strong>
          "Choose it by its number or on the timeline, and wrap and tighten there. Each stretch has "
          "its own curves, but the counts and the pairs are for the whole recording."
        </li>
        <li>
          <strong>"Follow the drift, "</strong>
          "later or earlier. The curves move along with the spikes, and stay as far apart."
        </li>
        <li>
          <strong>"Check it on the timeline. "</strong>
          "Following is a guess. If it went astray, mend that stretch and follow on from there, or "
          "cut shorter stretches."
        </li>
        <li>
          <strong>"Adjust every stretch at once. "</strong>
          "While “Move in all stretches” is on, a handle that you move goes by the same amount in "
          "every other stretch, until it meets the other curve there. Suggestions do too, and count "
          "what they'd remove in them all. Refit still keeps to the chosen stretch."
        </li>
      </ol>
      <shortcuts.Sheet commands={commands.all} class="wide-only"/>
      <footer class="row">
        <button class="end" autofocus on.click={on.close()}>"Close"</button>
      </footer>
    </div>
  </dialog.Dialog>
}
