// What's around every screen.
import icons { Icon }
import router

pub view Frame(children: view()) {
  live section = router.segments().first() else ""

  <div class="shell">
    <header>
      <a class="brand" href="/"><Icon name={icons.highlighter}/>"Allergen Trail"</a>
      <nav>
        <a href="/" aria-current={if @section == "" { "page" }}>
          <Icon name={icons.table_2}/>"Review"
        </a>
      </nav>
    </header>
    <main class="flow">children()</main>
  </div>
}
