// The page's title, and the commands that concern the whole recording.
import icons { Icon }
import widgets/menus
import ../rules/made_up { Scene }
import ../rules/subject { from_scene, scene_with }
import ../state/bench
import ../state/reopening
import ../state/text_shelf
import ./export_dialog { ExportDialog }
import ./help_dialog { HelpDialog }
import ./paste_dialog { PasteDialog }
import ./refused_dialog { download }
import ./truth_dialog { TruthDialog }

type Sheet = paste | labels | answer | help

var sheet: Sheet? = none

pub view TopBar() {
  <header>
    <h1>
      <svg viewBox="0 0 32 24" aria-hidden="true">
        <path d="M1 10h6c3 0 2 12 5 12s3-20 7-20 4 8 8 8h4"/>
      </svg>
      "Nerve Spike Envelopes"
    </h1>
    <RecordingMenu/>
    <button class="ghost" on.click={@sheet = :paste}>
      <Icon name={icons.clipboard_paste}/><span class="words">"Paste spikes"</span>
    </button>
    <button
      class="ghost icon end"
      aria-label="Undo"
      data-tip="Undo"
      disabled={not bench.history.can_undo()}
      on.click={bench.step_back()}
    >
      <Icon name={icons.undo_2}/>
    </button>
    <button
      class="ghost icon"
      aria-label="Redo"
      data-tip="Redo"
      disabled={not bench.history.can_redo()}
      on.click={bench.step_forward()}
    >
      <Icon name={icons.redo_2}/>
    </button>
    if bench.opened.truth is not none {
      <button class="ghost" on.click={@sheet = :answer}>
        <Icon name={icons.list_checks}/><span class="words">"Check the answer"</span>
      </button>
    }
    <button class="ghost" on.click={@sheet = :help}>
      <Icon name={icons.info}/><span class="words">"Help"</span>
    </button>
    <button on.click={@sheet = :labels}>
      <Icon name={icons.download}/><span class="words">"Export"</span>
    </button>
  </header>
  if @sheet is some(sheet) {
    match sheet {
      :paste => <PasteDialog on.close={@sheet = none}/>
      :answer => if bench.opened.truth is some(truth) {
        <TruthDialog truth={truth} on.close={@sheet = none}/>
      }
      :help => <HelpDialog on.close={@sheet = none}/>
      :labels => <ExportDialog on.close={@sheet = none}/>
    }
  }
}

view RecordingMenu() {
  <menus.Menu id="recordings" aria-label="Recording: {bench.opened.title}">
    view label() {
      <span class="title">{bench.opened.title}</span>
      <Icon name={icons.chevron_down}/>
    }
    for scene in Scene.all {
      <menus.RadioItem
        checked={scene_with(bench.opened.id) == scene}
        on.click={bench.open(from_scene(scene))}
      >
        <span class="choice"><span>{scene.title}</span><small>{scene.summary}</small></span>
      </menus.RadioItem>
    }
    if text_shelf.own_text is some(kept) {
      <menus.RadioItem checked={bench.opened.truth is none} on.click={reopening.reopen()}>
        <span class="choice">
          <span class="title">{kept.title}</span>
          <small>"The last of your own that you opened"</small>
        </span>
      </menus.RadioItem>
      <menus.MenuItem on.click={download(kept)}>
        <Icon name={icons.download}/>"Download its text"
      </menus.MenuItem>
    }
  </menus.Menu>
}
