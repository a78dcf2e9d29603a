// One bundle: whether it may move on, and each of its breakages.
import icons { Icon }
import router
import ../../src/bundles { Bundle }
import ./entry_forms { EntryWithForms }
import ./freshness { freshness }
import ./saves { saves_on }
import ./search_dialog { SearchDialog }
import ./ticket_check { ScanFrame }
import ../../src/account

view BundleScreen(code: Text) at "/bundles/{code}" in ScanFrame {
  live me = await Server.account.me()
  live bundle = await Server.bundles.find(code)
  live saver = saves_on(@bundle)
  live contact = freshness()
  var is_signing = false

  task check {
    await @contact.keep_checking(() => await Server.bundles.find(code) == @bundle)
  }

  <title>"Bundle {@bundle.code}"</title>
  <header>
    <h1>"Bundle {@bundle.code}"</h1>
    <div class="row screen-only">
      <button class="ghost" on.click={Window.print()}>
        <Icon name={icons.printer}/>
        if @bundle.is_on_hold { "Print a hold tag" } else { "Print" }
      </button>
      if @me.actions.has(:work_at_desk) {
        <a class="button" href="/desk">"Record another breakage"</a>
      }
      if @bundle.is_on_hold and @me.actions.has(:sign_off_search) {
        <button class="primary" on.click={@is_signing = true}>
          <Icon name={icons.scan_search}/>"Sign off a search"
        </button>
      }
    </div>
  </header>
  if @is_signing {
    <SearchDialog bundle={@bundle} saver={@saver} on.close={@is_signing = false}/>
  }
  <Verdict bundle={@bundle} is_stale={@contact.is_stale}/>
  for entry in @bundle.entries.reversed() {
    <EntryWithForms
      entry={entry}
      code={@bundle.code}
      saver={@saver}
      is_stale={@contact.is_stale}
      may_edit={@me.actions.has(:work_at_desk)}
      may_sign={@me.actions.has(:sign_off_search)}
    />
  }
}

view Verdict(bundle: Bundle, is_stale: Bool) {
  // This screen stays until the next has come, and its verdict would be taken for that bundle's.
  if router.url != router.shown_url() and router.segments() is ["bundles", next] {
    <Banner tone="unknown" icon={icons.circle_help} heading="Checking {next}…">
      "Wait for the answer before you move it on."
    </Banner>
  } else if bundle.is_on_hold {
    <HoldBanner/>
  } else if is_stale {
    <Banner tone="stale" icon={icons.wifi_off} heading="Can't check this bundle">
      "This screen has lost the server, and the bundle may have been held since. Keep it back until the screen catches up."
    </Banner>
  } else if bundle.entries.is_empty() {
    <Banner tone="unknown" icon={icons.circle_help} heading="No breakage recorded">
      "The log has nothing under {bundle.code}. Check that this is the code on the bundle's ticket."
    </Banner>
  } else {
    <Banner tone="clear" icon={icons.circle_check} heading="Clear to move on">
      // A needle that's still short only lets go of a bundle that was searched for it.
      if bundle.entries.any(entry => entry.status is :on_hold) {
        "The compliance officer has searched this bundle. The missing piece may be in another one."
      } else if bundle.entries.any(entry => entry.status is :not_found) {
        "The compliance officer has searched this bundle. Part of a needle was never found."
      } else {
        "Every piece of needle is accounted for."
      }
    </Banner>
  }
}

pub view HoldBanner() {
  <Banner tone="held" icon={icons.octagon_x} heading="On hold">
    "Part of a needle may be in these garments. Keep the bundle off the line until the missing pieces are found, or the compliance officer has searched it."
  </Banner>
}

view Banner(tone: Literal, icon: icons.Drawing, heading: Str, children: view()) {
  <div class="verdict {tone}" role="status">
    <Icon name={icon}/>
    <div><h2>{heading}</h2><p>children()</p></div>
  </div>
}
