// Backing up the whole plant, and replacing it.
import browser
import icons { Icon }
import json
import router
import uploads
import widgets/dialog
import widgets/menus
import ../rules/plant { Plant }
import ../rules/sample { sample_plant }
import ../rules/saves { plant_from_backup }
import ../workspace

pub view PlantMenu() {
  var is_opening = false

  <menus.Menu class="ghost icon" aria-label="Backups and starting over">
    view label() { <Icon name={icons.ellipsis}/> }
    <menus.MenuItem on.click={download_backup()}>"Download a backup"</menus.MenuItem>
    <menus.MenuItem on.click={@is_opening = true}>"Open a backup"</menus.MenuItem>
    <menus.MenuItem on.click={replace_plant(Plant())}>"Start from nothing"</menus.MenuItem>
    <menus.MenuItem on.click={replace_plant(sample_plant())}>"Load the sample"</menus.MenuItem>
  </menus.Menu>
  if @is_opening { <OpenBackup on.close={@is_opening = false}/> }
}

fn download_backup() {
  Files.download(File([json.encode(workspace.current)], "allergen-trail-backup.json"))
}

view OpenBackup(on.close) {
  var is_refused = false

  action open(file: File) {
    restart if running

    text = await Files.read_text(file)
    opened = plant_from_backup(text else "")
    @is_refused = opened is none
    replace_plant(opened else return)
    await on.close()
  }

  <dialog.Dialog aria-labelledby="backup-title" on.close={on.close()}>
    <h2 id="backup-title">"Open a backup"</h2>
    <uploads.DropZone class="empty" on.files={open(value.first() else return)}>
      <p>"Drop a backup here."</p>
      <uploads.FileButton
        accept=".json"
        multiple={false}
        on.files={open(value.first() else return)}
      >
        "Choose a file"
      </uploads.FileButton>
    </uploads.DropZone>
    if @is_refused {
      <p class="danger" role="alert">"That isn't a backup from this page, or it's damaged."</p>
    }
    <footer><button on.click={on.close()}>"Cancel"</button></footer>
  </dialog.Dialog>
}

pub action replace_plant(replacement: Plant) {
  skip if running

  seen = copy workspace.current
  if not workspace.is_sample and seen.items.size > 0 {
    labels = if seen.labels.is_empty() { "" } else { "Labels and approvals go too. " }
    is_agreed = await dialog.confirm(
      "Replace all your statements and recipes?",
      detail: "{labels}Undo brings them back until you leave this page. To keep them, download a backup first.",
      accept: "Replace",
      is_destructive: true,
    )
    if not is_agreed { return }
  }

  if workspace.change_since(seen, plant => plant = replacement) { router.push("/") }
}
