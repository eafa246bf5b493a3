// Lays out the page. The rules are in rules/, and what the page remembers is in state/.
import ./state/bench
import ./views/ledger { Ledger }
import ./views/plot { Inked }
import ./views/scope { Scope }

view Page() {
  <div class="dark page">
    <header class="top"><h1>"Nerve Spike Envelopes"</h1></header>
    <main>
      <Ledger/>
      <Inked group={bench.selected}>
        <div class="workspace">
          <div class="column"><Scope/></div>
        </div>
      </Inked>
    </main>
  </div>
}
