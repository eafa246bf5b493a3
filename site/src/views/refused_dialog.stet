// Asks before a new text takes the place of a kept one that can't be read any more.
import icons { Icon }
import widgets/dialog
import ../rules/plan { Plan }
import ../rules/subject { OwnText, Subject }
import ../state/bench
import ../state/reopening { Refused }

pub fn download(own_text: OwnText) {
  Files.download(Files.from_bytes(own_text.title, "text/plain", own_text.text.bytes))
}

// `on.answer` has the plan to open `next` with, if the refused text's is to be used.
pub view RefusedDialog(refused: Refused, next: Subject, on.answer: Plan?, on.close) {
  live name = "“{refused.own_text.title}”"
  live is_usable = refused.plan?.suits(next.recording) else false
  live question = if @is_usable { "Use the envelopes of {@name}?" } else { "Give up {@name}?" }

  <dialog.AlertDialog aria-label={@question} class="question" on.close={on.close()}>
    <div class="stack">
      <h2>{@question}</h2>
      <p>"{@name} is saved in this browser, but can't be read any more."</p>
      <p class="muted">{refused.reason}</p>
      if refused.plan is some(made) {
        <p>
          "It has envelopes for {made.neurons.size.with_noun("neuron", "neurons")}"
          if not @is_usable {
            ", which can't be used, as the new text has another number of samples."
          } else if bench.plans.plan_for(next).neurons.is_empty() {
            ". Use them if the new text is the same recording."
          } else {
            ". They would replace those that the new text already has."
          }
        </p>
      }
      <p>"Opening the new text drops the saved one, so download that first if you need it."</p>
      <div>
        <button on.click={download(refused.own_text)}>
          <Icon name={icons.download}/>"Download the saved text"
        </button>
      </div>
      <footer class="row">
        <button class="end" autofocus on.click={on.close()}>"Cancel"</button>
        <button class="danger" on.click={on.answer(none)}>
          if refused.plan is none { "Give it up" } else { "Give them up" }
        </button>
        if @is_usable {
          <button on.click={on.answer(refused.plan)}>"Use them"</button>
        }
      </footer>
    </div>
  </dialog.AlertDialog>
}
