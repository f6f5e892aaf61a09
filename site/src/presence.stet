// Whether the player is at this page.
import browser

pub var has_left = false

// For Back and Forward, a browser may bring a page back as it was left, however much has been saved
// since. So a page that's been left plays no more, and is loaded afresh.
task reload_on_return {
  window.on_pagehide(_ => @has_left = true)

  // Between addresses that differ only in their fragments, the page isn't even left.
  if window.supports("navigation") {
    window.navigation.on_currententrychange(event => {
      if event.navigation_type == :traverse { load_afresh() }
    })
  }

  loop {
    if (await window.next_pageshow()).persisted { load_afresh() }
  }
}

fn load_afresh() {
  @has_left = true
  Nav.reload()
}
