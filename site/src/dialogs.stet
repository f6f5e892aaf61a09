// What opens over the kitchen.
import widgets/dialog { Dialog }
import ./kitchen
import ./panel { StarRow }
import ./play/menu

pub view MenuCard(on.close) {
  live progress = kitchen.progress.value
  live current = kitchen.game.number

  fn order(number: Size) {
    kitchen.cook(number)
    on.close()
  }

  <Dialog aria-label="Tonight's leftovers" on.close={on.close()}>
    <h2>"Tonight's leftovers"</h2>
    <div class="dishes">
      for number in 0..@progress.dishes_on_offer() {
        dish = menu.dish(number)
        <button class="plain" aria-current={number == @current} on.click={order(number)}>
          <strong>{dish.title}</strong>
          <small>
            "{dish.stirrer.paddles().size} paddles, {dish.turn_count.with_noun("turn")}"
          </small>
          <StarRow count={@progress.stars(number)}/>
        </button>
      }
    </div>
    <footer><button on.click={on.close()}>"Close"</button></footer>
  </Dialog>
}
