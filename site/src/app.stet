// Lays out the page. The rules are in rules/, and what the page remembers is in state/.
import widgets/toasts
import widgets/tooltips
import ./state/bench
import ./state/commands
import ./state/reopening
import ./views/ledger { Ledger }
import ./views/plot { Inked }
import ./views/save_warning { SaveWarning }
import ./views/scope { Scope }
import ./views/suggestions { Suggestions }
import ./views/timeline { Timeline }
import ./views/timing { Leftovers, Timing }
import ./views/top_bar { TopBar }

view Page() {
  <div class="dark page" on.keydown={commands.hear(event)}>
    <TopBar/>
    <SaveWarning/>
    if reopening.is_restoring { <p class="empty">"Opening your spikes…"</p> } else { <Workspace/> }
    <toasts.ToastList/>
    <tooltips.Tooltips/>
  </div>
}

view Workspace() {
  <main>
    <Ledger/>
    <Inked group={bench.selected}>
      <div class="workspace">
        <div class="column"><Scope/><Timeline/></div>
        <div class="column">
          if bench.index is some(index) {
            <Timing index={index}/>
            <Suggestions index={index}/>
          } else {
            <Leftovers/>
          }
        </div>
      </div>
    </Inked>
  </main>
}
