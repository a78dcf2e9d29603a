// Which tags may come off, once a breakage's bundles have been signed off together.
import ../../src/bundles
import ./freshness { freshness }

// This isn't a toast, since the officer takes the tags off by it. It gets the focus because the
// button that had it has gone.
pub view ReleaseMessage(number: Int, signed: List<Text>, is_screen_stale: Bool) {
  live held = Server.bundles.held_among(number)
  live contact = freshness()
  live is_stale = is_screen_stale or @contact.is_stale
  live still_held = signed.filter(code => @held?.has(code) == true)
  live others = signed.filter(code => not @still_held.has(code))
  live is_all_released = @held is not none and not @is_stale and @still_held.is_empty()

  task check {
    await @contact.keep_checking(() => await Server.bundles.held_among(number) == @held)
  }

  <div
    class="alert outcome screen-only {if @is_all_released { "success" } else { "warning" }}"
    role="status"
    tabindex="-1"
    autofocus
  >
    if not @others.is_empty() {
      <p>
        if @is_stale {
          "Can't check "
          <Codes codes={@others}/>
          ", so take no tag off until this screen catches up."
        } else if @held is none {
          "Checking " <Codes codes={@others}/> "…"
        } else {
          "Released " <Codes codes={@others}/> "."
        }
      </p>
    }
    if not @still_held.is_empty() {
      <p>
        <Codes codes={@still_held}/>
        if @still_held.size == 1 {
          " is still on hold for another breakage, so leave its tag on."
        } else {
          " are still on hold for other breakages, so leave their tags on."
        }
      </p>
    }
  </div>
}

// As in "B-1, B-2 and B-3", with no code broken at its hyphen.
view Codes(codes: List<Text>) {
  for i, code in codes key i {
    if i > 0 {
      if i == codes.size - 1 { " and " } else { ", " }
    }
    <b>{code}</b>
  }
}
