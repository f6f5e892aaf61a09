// The link in the address bar.
import browser
import router
import ./play/link { Link }

pub fn has_link() -> Bool {
  router.query("dish") is not none or router.query("seed") is not none
}

// This is none for a link that isn't a dish, too.
pub fn link() -> Link? {
  Link.read(try router.query("dish"), try router.query("seed"))
}

pub fn whole(target: Link) -> Text { window.origin + window.location.pathname + target.query() }

// The rest of the address stays as it is.
pub fn drop_link() {
  if not has_link() { return }
  query = URLSearchParams(window.location.search)
  for name in ["dish", "seed"] { query.delete(name) }
  rest = if query.size == 0 { "" } else { "?{query.to_string()}" }
  router.replace(Href.on_this_site(window.location.pathname + rest + window.location.hash) else "/")
}

// The clipboard is behind a port so that a test can have it refuse.
pub port Copier {
  put(text: Str) within forever -> copied | refused
}

pub data BrowserCopier {}

pub BrowserCopier is Copier {
  fn put(self, text: Str) -> Copier.put {
    if await Clipboard.write(text) { :copied } else { :refused }
  }
}
