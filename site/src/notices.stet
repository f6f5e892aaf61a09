// The line above the advice, where the page remarks on something other than the dish.
import ./kitchen
import ./saving/saving

// What's been said in the last few seconds.
var remark: Text? = none

pub live notice = @remark
  else if saving.has_failed {
    "This browser won't save your game, but you can play on."
  } else {
    none
  }

pub action say(words: Text) {
  restart if running

  @remark = words
  await sleep(8s)

  // In a small window the pot shifts as the words go, which would take a knob from under the hand.
  while kitchen.game.controls.is_held { await sleep(1s) }
  @remark = none
}
