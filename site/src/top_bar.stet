import icons { Icon }
import ./motion

pub view TopBar() {
  <header>
    <h1>"The " <em>"Odd"</em> " Basket Star"</h1>
    <div class="tools">
      <button
        class="ghost icon"
        aria-label="Still the water"
        data-tip="Still the water"
        aria-pressed={motion.is_still}
        on.click={motion.toggle()}
      >
        <Icon name={icons.pause}/>
      </button>
    </div>
  </header>
}
