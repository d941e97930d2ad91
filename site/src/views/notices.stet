import browser
import ../workspace

pub view DamageNotice() {
  if not workspace.is_damaged { return }

  <p class="alert danger" role="alert">
    <span>
      <span>"What this browser had saved can't be read. Open a backup if you have one."</span>
      " This is the sample, and any change will be saved in place of what's damaged. "
      <button class="link" on.click={download_damaged()}>"Download it"</button>
    </span>
  </p>
}

fn download_damaged() {
  Files.download(File([workspace.saved_text() else return], "allergen-trail-damaged.json"))
}

pub view UnreadNotice() {
  first = workspace.to_read.first() else return

  <p class="alert warning unread-notice">
    <span>
      "{workspace.to_read.size.with_noun("statement is", "statements are")} still to be read, so there may be more to find. "
      <a href="/statements/{first}">"Read {workspace.current.name(first)}"</a>
    </span>
  </p>
}

pub view PausedNotice() {
  if workspace.paused_count == 0 { return }

  <p class="alert paused-notice">
    <span>
      <a href="/recipes">{workspace.paused_count.with_noun("paused product", "paused products")}</a>
      if workspace.paused_count == 1 { " is left out." } else { " are left out." }
    </span>
  </p>
}

pub fn label_warning() -> Text? {
  match workspace.labels_to_check {
    0 => none
    1 => "1 product has an undeclared allergen or has changed since approval."
    else => "{workspace.labels_to_check} products have an undeclared allergen or have changed since approval."
  }
}
