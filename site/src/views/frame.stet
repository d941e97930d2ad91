// What's around every screen.
import icons { Icon }
import router
import widgets/dialog
import widgets/shortcuts { Command }
import widgets/toasts
import widgets/tooltips
import ../workspace
import ./notices { DamageNotice, label_warning }
import ./plant_menu { PlantMenu }

type Shortcut = undo | redo

const commands: List<Command<Shortcut>> = [
  Command { id: Shortcut.undo, label: "Undo", keys: "mod+z" },
  Command { id: Shortcut.redo, label: "Redo", keys: "mod+shift+z" },
]

pub view Frame(children: view()) {
  var listener = shortcuts.Listener()
  live leaving = router.hold_before_leaving(workspace.is_unsaved, "Leave without saving?")

  // What couldn't be saved is lost only by leaving the page, so a move within it is let through.
  task allow_other_screens {
    run while @leaving.is_held

    @leaving.go_on()
  }

  fn press(key: KeyEvent) {
    match @listener.press(key, commands) {
      some(:undo) => workspace.undo_step()
      some(:redo) => workspace.redo_step()
      none => {}
    }
  }

  <div class="shell" on.keydown={press(event)}>
    <header>
      <a class="brand" href="/"><Icon name={icons.highlighter}/>"Allergen Trail"</a>
      <Sections/>
      <div class="row tools">
        <button
          class="ghost icon"
          aria-label="Undo"
          data-tip="Undo"
          disabled={not workspace.can_undo}
          on.click={workspace.undo_step()}
        >
          <Icon name={icons.undo_2}/>
        </button>
        <button
          class="ghost icon"
          aria-label="Redo"
          data-tip="Redo"
          disabled={not workspace.can_redo}
          on.click={workspace.redo_step()}
        >
          <Icon name={icons.redo_2}/>
        </button>
        <PlantMenu/>
      </div>
    </header>
    <main class="flow"><DamageNotice/>children()</main>
    <dialog.ConfirmDialog/>
    <toasts.ToastList/>
    <tooltips.Tooltips/>
  </div>
}

view Sections() {
  <nav>
    <a href="/" aria-current={if is_in("") { "page" }}>
      <Icon name={icons.table_2}/>"Review"
    </a>
    <a href="/trails" aria-current={if is_in("trails") { "page" }}>
      <Icon name={icons.route}/>"Trails"
    </a>
    <a href="/statements" aria-current={if is_in("statements") { "page" }}>
      <Icon name={icons.file_text}/>"Statements"
    </a>
    <a href="/recipes" aria-current={if is_in("recipes") { "page" }}>
      <Icon name={icons.cooking_pot}/>"Recipes & oil"
    </a>
    <LabelsLink/>
  </nav>
}

// The count is here, and not in a notice, so that it moves nothing that she's about to click.
view LabelsLink() {
  count = workspace.labels_to_check

  <a
    href="/labels"
    class="labels-link"
    aria-label="Labels"
    aria-description={label_warning()}
    data-tip={label_warning()}
    aria-current={if is_in("labels") { "page" }}
  >
    <Icon name={icons.tag}/>"Labels"
    if count > 0 {
      <span class="label-count"><b>"{count}"</b><span>" to check"</span></span>
    }
  </a>
}

fn is_in(section: Str) -> Bool { (router.segments().first() else "") == section }
