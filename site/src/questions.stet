// The three ways to lose moves, each of which asks first: Start over, Stir afresh and a link.
import widgets/dialog
import ./address
import ./kitchen
import ./notices
import ./orders
import ./play/attempt { has_moves }
import ./play/menu
import ./presence
import ./saving/fridge

pub action start_over() {
  skip if running

  kitchen.finish_turning()
  detail = "You'll lose your moves, and the stew will be as it was stirred. Paid stars stay paid."
  if has_moves(kitchen.game.attempt)
      and not await ask("Start over?", detail, "Take back my moves") {
    return
  }

  kitchen.play((edit it) => it.start_over())
}

pub action stir_afresh() {
  skip if running

  kitchen.finish_turning()
  if kitchen.game.phase != :playing { return }
  if await throw_out("You'll lose your moves, and it will be stirred differently.") {
    number = kitchen.game.number
    seed = orders.new_seed(number, unlike: kitchen.game.puzzle.hidden)
    kitchen.switch_to(orders.plated(number, seed))
  }
}

// An answer mustn't play a dish that can no longer be seen.
task withdraw {
  run while not presence.has_pot

  start_over.stop()
  stir_afresh.stop()
}

// The page has opened on the link's dish, and on its attempt if there is one.
task follow_link {
  run while not presence.has_left

  link = address.link() else {
    if address.has_link() { notices.say("That link isn't a dish.") }
    address.drop_link()
    return
  }

  if kitchen.game.phase == :plated { return }
  if kitchen.game.puzzle.hidden != menu.dish(link.number).scramble(link.seed)
      and await throw_out("You'll lose your moves, and get the link's scramble instead.") {
    kitchen.switch_to(orders.plated(link.number, link.seed), keeps_link: true)
  } else {
    // The attempt is resumed, just as if its dish had been ordered.
    kitchen.switch_to(kitchen.game)
  }
}

// Throws out the dish's attempt, unless it has moves and the player would rather keep them. They
// may be another tab's.
fn throw_out(detail: Str) -> Bool {
  if has_moves(kitchen.game.attempt) or has_moves(orders.attempt_at(kitchen.game.number)) {
    if not await ask("Throw out this dish?", detail, "Throw it out") { return false }
  }

  fridge.keep(kitchen.game.number, none)
  true
}

fn ask(question: Str, detail: Str, accept: Str) -> Bool {
  await dialog.confirm(
    question,
    detail: detail,
    accept: accept,
    decline: "Keep unstirring",
    is_destructive: true,
  )
}
