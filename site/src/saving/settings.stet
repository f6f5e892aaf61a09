// The player's two switches, which are the same for every dish and tab.
import storage

live sound = storage.slot("sound", true, shows_notice: false)
live crease = storage.slot("show-crease", true, shows_notice: false)

pub live has_sound = @sound.value

// This is only the switch. `kitchen.update_crease` decides whether Crease is on show.
pub live wants_crease = @crease.value

pub live has_failed = @sound.has_failed or @crease.has_failed

pub fn toggle_sound() { @sound.set(not @sound.value) }

pub fn set_wants_crease(is_on: Bool) { @crease.set(is_on) }

// Saves whatever the browser has refused.
pub fn retry() {
  retry_slot(@sound)
  retry_slot(@crease)
}

// A slot keeps a value that was refused, but doesn't try again by itself.
fn retry_slot(setting: storage.slot<Bool>) {
  if setting.has_failed { setting.set(setting.value) }
}
