// What the review says to someone who has only just arrived.
import ../rules/plant { Plant }
import ../workspace
import ./plant_menu

pub view SampleNotice() {
  if workspace.is_sample {
    <p class="alert">
      <span>
        "This snack maker is invented, for you to try things on. "
        <button class="link" on.click={plant_menu.replace_plant(Plant())}>"Start your own"</button>
      </span>
    </p>
  }
}

pub view FirstSteps() {
  <ol>
    <li>
      <h2>"Highlight the statements"</h2>
      <p>
        "Paste what each supplier wrote, and mark the phrases that contain an allergen or may carry one."
      </p>
      <a class="button" class.primary={workspace.ingredients.is_empty()} href="/statements">
        "Go to the statements"
      </a>
    </li>
    <li>
      <h2>"Say what goes where"</h2>
      <p>"Add your seasonings and products, and group the products that share frying oil."</p>
      <a class="button" class.primary={not workspace.ingredients.is_empty()} href="/recipes">
        "Go to the recipes"
      </a>
    </li>
    <li>
      <h2>"Review every snack"</h2>
      <p>
        "The table appears here with your first product. Your work is saved in this browser, and sent nowhere."
      </p>
    </li>
  </ol>
}
