import ../workspace

pub view UnreadNotice() {
  first = workspace.to_read.first() else return

  <p class="alert warning unread-notice">
    <span>
      "{workspace.to_read.size.with_noun("statement is", "statements are")} still to be read, so there may be more to find. "
      <a href="/statements/{first}">"Read {workspace.current.name(first)}"</a>
    </span>
  </p>
}
