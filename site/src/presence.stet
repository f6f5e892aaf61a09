// Whether the player can see the pot.
import browser
import gpu

// This is none while the page is finding out.
pub var has_gpu: Bool? = none
pub var has_left = false

pub live has_pot = @has_gpu == true and not @has_left

pub fn can_see_pot() -> Bool {
  claim if result { Window.is_visible() returned true }

  @has_pot and Window.is_visible()
}

// A browser may take its GPU away, as after a long sleep, and then have none for a while.
task find_gpu {
  loop {
    @has_gpu = await gpu.start()
    if @has_gpu == true {
      await gpu.lost()
      @has_gpu = none
    }

    await sleep(2s)
  }
}

// For Back and Forward, a browser may bring a page back as it was left, however much has been saved
// since. So a page that's been left plays no more, and is loaded afresh.
task reload_on_return {
  window.on_pagehide(_ => @has_left = true)

  // Between addresses that differ only in their fragments, the page isn't even left.
  if window.supports("navigation") {
    window.navigation.on_currententrychange(event => {
      if event.navigation_type == :traverse { load_afresh() }
    })
  }

  loop {
    if (await window.next_pageshow()).persisted { load_afresh() }
  }
}

fn load_afresh() {
  @has_left = true
  Nav.reload()
}
