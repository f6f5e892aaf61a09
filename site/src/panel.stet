// The words, gauges and buttons beside the pot.
import icons { Icon }
import widgets/dialog { Dialog }
import ./address { Copier }
import ./input
import ./kitchen
import ./notices
import ./play/advice
import ./play/knobs { Knob }
import ./play/link { Link, linked_dishes }
import ./play/menu
import ./questions
import ./saving/settings

// The game changes on every frame, so the views read it through these, which seldom do.
live number = kitchen.game.number
live dish = menu.dish(@number)
live phase = kitchen.game.phase
live words = advice.for_game(kitchen.game)
live streak_length = kitchen.game.streak_length()
live knob = Knob.all[kitchen.game.controls.chosen]
live crease = kitchen.game.crease_on_show()
live found = kitchen.game.puzzle.found
live stars = kitchen.game.puzzle.stars()
live is_served_by_eye = kitchen.game.is_served_by_eye()
live can_undo = not kitchen.game.puzzle.moves.is_empty()
live has_hint = kitchen.game.hint() is not none

pub view Heading() {
  <header>
    <h1>"Unstir the Leftovers"</h1>
    <h2>{@dish.title}</h2>
    <p>"Dish {@number + 1} · {@dish.turn_count.with_noun("hidden turn")}"</p>
  </header>
}

pub view Dashboard() {
  if notices.notice is some(notice) { <p role="alert" class="notice">{notice}</p> }
  if @phase == :served { <StarRow count={@stars} has_eye={@is_served_by_eye}/> }
  <p role="status">{@words}</p>
  if @phase == :playing { <Gauges/> }
  <div class="buttons">
    match @phase {
      :plated | :covering | :stirring => {
        <button class="primary" autofocus disabled={@phase != :plated} on.click={input.begin()}>
          "Stir it up"
        </button>
      }
      :playing => {
        <button disabled={not @can_undo} on.click={input.undo()}>
          <Icon name={icons.undo_2}/>"Undo"
        </button>
        <button disabled={@has_hint} on.click={input.take_hint()}>
          <Icon name={icons.lightbulb}/>"Hint"
        </button>
      }
      :served | :replaying => {
        <button disabled={@phase == :replaying} on.click={input.replay()}>
          <Icon name={icons.play}/>"Replay"
        </button>
        <button class="primary" autofocus on.click={kitchen.cook(@number + 1)}>"Next dish"</button>
      }
    }
  </div>
  <MinorButtons/>
}

view MinorButtons() {
  // The link, if the browser has refused to copy it.
  var refused: Text? = none

  fn copy_link() {
    link = address.whole(Link { number: @number, seed: kitchen.game.seed })
    if await Copier.put(link) is :copied { notices.say("Link copied.") } else { @refused = link }
  }

  <div class="buttons minor">
    if @phase == :playing {
      <button on.click={questions.start_over()}>"Start over"</button>
      <button on.click={questions.stir_afresh()}>"Stir afresh"</button>
    }
    if @number < linked_dishes { <button on.click={await copy_link()}>"Copy link"</button> }
    <label>
      <input
        type="checkbox"
        role="switch"
        checked={settings.wants_crease}
        on.change={settings.set_wants_crease(checked)}
      />
      "Show Crease"
    </label>
  </div>
  if @refused is some(link) {
    <Dialog aria-label="Copy this link" on.close={@refused = none}>
      <h2>"Copy this link"</h2>
      <p>"This browser wouldn't copy it for you."</p>
      <textarea aria-label="Link" readonly value={link}></textarea>
      <footer><button on.click={@refused = none}>"Close"</button></footer>
    </Dialog>
  }
}

view Gauges() {
  // The bar never quite fills, however long the streaks get.
  live percent = 100.0 - 100.0 / @streak_length.pow(0.7)

  <div class="gauges">
    <div class="readout" id="streaks">
      <span>"Streaks"</span>
      <div class="gauge"><div style.width="{@percent}%"></div></div>
      <span>"×{@streak_length.to_fixed(2)}"</span>
    </div>
    if @crease is some(crease) {
      <div class="readout" id="crease">
        <span>"Crease"</span>
        <div class="gauge"><div style.width="{crease}%"></div></div>
        <span>"{@knob.name} {crease}"</span>
      </div>
    } else {
      <div class="readout" id="paddle"><span>"Paddle"</span><span>{@knob.name}</span></div>
    }
    <div class="readout" id="found">
      <span>"Found"</span>
      <div class="pips">
        for k in 0..@dish.turn_count { <span class.found={k < @found}></span> }
      </div>
      <span>"{@found} of {@dish.turn_count}"</span>
    </div>
  </div>
}

// A screen reader doesn't look inside an image, so the eye is one of its own.
pub view StarRow(count: Int, has_eye: Bool) {
  <span class="stars">
    <span role="img" aria-label="{count} of 3 stars">
      for k in 0..3 {
        <span class.won={k < count}><Icon name={icons.star}/></span>
      }
    </span>
    if has_eye {
      <span class="eye" role="img" aria-label="Served by eye"><Icon name={icons.eye}/></span>
    }
  </span>
}
