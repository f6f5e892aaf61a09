// The round buttons in the corner, and the dialogs that they open.
import icons { Icon }
import widgets/dialog { ConfirmDialog, Dialog }
import widgets/shortcuts
import widgets/tooltips { Tooltips }
import ./keys
import ./kitchen
import ./orders
import ./panel { StarRow }
import ./play/menu
import ./saving/fridge
import ./saving/settings
import ./saving/stars

pub view Toolbar() {
  var shows_menu = false
  var shows_help = false

  <nav aria-label="Game">
    <button class="icon" aria-label="Menu" data-tip="Menu" on.click={@shows_menu = true}>
      <Icon name={icons.book_open}/>
    </button>
    <button class="icon" aria-label="Help" data-tip="Help" on.click={@shows_help = true}>
      <Icon name={icons.circle_question_mark}/>
    </button>
    <button
      class="icon"
      aria-label="Sound"
      data-tip="Sound"
      aria-pressed={settings.has_sound}
      on.click={settings.toggle_sound()}
    >
      <Icon name={if settings.has_sound { icons.volume_2 } else { icons.volume_x }}/>
    </button>
  </nav>
  if @shows_menu { <MenuCard on.close={@shows_menu = false}/> }
  if @shows_help { <Help on.close={@shows_help = false}/> }
  <ConfirmDialog/>
  <Tooltips/>
}

view MenuCard(on.close) {
  live current = kitchen.game.number
  var found = Map<Size, Size>()
  var eyes = List<Size>()

  task look_in_fridge {
    restart on fridge.changes

    @found = orders.found_by_dish()
    @eyes = fridge.dishes_with_eyes()
  }

  fn order(number: Size) {
    kitchen.cook(number)
    on.close()
  }

  <Dialog aria-label="Tonight's leftovers" on.close={on.close()}>
    <h2>"Tonight's leftovers"</h2>
    <div class="dishes">
      for number in stars.progress.dishes_on_offer(@found.keys()) {
        dish = menu.dish(number)
        <button class="plain" aria-current={number == @current} on.click={order(number)}>
          <strong>{dish.title}</strong>
          <small>
            "{dish.stirrer.paddles().size} paddles, {dish.turn_count.with_noun("turn")}"
          </small>
          <StarRow count={stars.progress.stars(number)} has_eye={@eyes.has(number)}/>
          if @found.get(number) is some(count) {
            <span class="attempt">"{count} of {dish.turn_count} found"</span>
          }
        </button>
      }
    </div>
    <footer><button on.click={on.close()}>"Close"</button></footer>
  </Dialog>
}

view Help(on.close) {
  <Dialog aria-label="How to unstir" on.close={on.close()}>
    // With the focus on Close, a short window would open this at its end.
    <h2 tabindex="-1" autofocus>"How to unstir"</h2>
    <ul>
      <li>
        "Drag around a paddle's hub to wind it. Winding it back undoes that exactly, so you can't spoil anything."
      </li>
      <li>
        "Undo the hidden turns from last to first. The last one left a whole circle, and bent the others."
      </li>
      <li>
        "The right way shortens the streaks, but they can go on shortening past the right notch. Crease shows how sharply the stew is creased at the chosen paddle's rim, and is usually lowest at the right notch. Let go at the right notch, and it sparkles."
      </li>
      <li>
        "Found counts the hidden turns that are undone now. A find ends your move, so if you wind on, Undo brings you back to it."
      </li>
      <li>
        "A hint leads back through any of your moves that are in the way, and then through one hidden turn. Each hidden turn costs a star just once, and you always keep one star. Taking back your own moves is free, and so is a hint that only leads back to your own find."
      </li>
      <li>
        "Any turns that bring every speck home will serve the dish, whatever Found and the gauges say."
      </li>
      <li>
        "Turn off Show Crease to go by the look of the stew. Serve a dish with no Crease and no hint since you stirred it up, and it's served by eye. That earns three stars, and an eye that stays in the menu. The first dish is a lesson, and can't earn one."
      </li>
      <li>
        "One glance at Crease costs the eye, and so does a free hint. Undo and Start over are allowed, but don't wipe those out. The switch is the same for every dish, so turn it off before the lid lifts, or before you come back to an attempt."
      </li>
      <li>
        "Each dish keeps your attempt until it's served, even if you close the page or order another. The menu shows how far you've got."
      </li>
      <li>
        "Start over takes back all of your moves. Stir afresh throws the attempt out, for a new scramble. Copy link lets a friend try this very scramble, without your moves or stars."
      </li>
      <li>
        "A star that you've paid stays with its scramble. If you meet that scramble again, the hint is free and the star is still gone, so it can't be served by eye."
      </li>
    </ul>
    <shortcuts.Sheet commands={keys.commands}/>
    <footer><button on.click={on.close()}>"Close"</button></footer>
  </Dialog>
}
