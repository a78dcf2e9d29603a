// A breakage's sewn and nearby bundles.
import icons { Icon }
import ../../share/entry { Entry, ShownSearch }
import ../../share/findings { BundleState }
import ./words

// `code` is the bundle whose screen this is on.
pub view NamedBundles(entry: Entry, code: Str, may_sign: Bool, on.sign_off) {
  live held_count = entry.held_codes().size

  <div class="row named-heading">
    <h3>"Bundles of this breakage"</h3>
    // A lone bundle's tag is its own screen.
    if entry.bundles.size > 1 and @held_count > 0 {
      <a class="button screen-only" href="/bundles/{code}/tags/{entry.number}">
        <Icon name={icons.printer}/>"Print {@held_count.with_noun("hold tag", "hold tags")}"
      </a>
    }
    if may_sign and @held_count >= 2 {
      <button class="screen-only" on.click={on.sign_off()}>
        <Icon name={icons.scan_search}/>"Sign off all {@held_count} bundles"
      </button>
    }
  </div>
  <ul class="list named">
    for i, bundle in entry.bundles {
      <li>
        <div>
          <a href="/bundles/{bundle.code}" aria-current={if bundle.code == code { "page" }}>
            {bundle.code}
          </a>
          if bundle.code == code { <span class="muted">" (this bundle)"</span> }
          <small>
            if i == 0 { "Sewn" } else { "Nearby, named by {words.signature(bundle.named)}" }
          </small>
        </div>
        <span class="status {tone(bundle.state, bundle.code == code)}">{bundle.state.label}</span>
        if bundle.search is some(search) { <SearchRecord search={search}/> }
      </li>
    }
  </ul>
}

// Red is kept for this bundle's own hold.
table tone(state: BundleState, is_this_bundle: Bool) -> Literal {
  :on_hold                       | true  => "danger"
  :on_hold                       | false => "warning"
  :searched or :no_search_needed | _     => "success"
}

view SearchRecord(search: ShownSearch) {
  <div class="search">
    <Icon name={icons.scan_search}/>
    <div>
      <b>"Search signed off by {words.signature(search.signed)}"</b>
      <p class="muted">{search.method.label}</p>
      if not search.note.is_blank() { <p class="note">{search.note}</p> }
    </div>
  </div>
}
