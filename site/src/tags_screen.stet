// A hold tag for each bundle that one breakage holds. It's a screen of its own because a phone goes
// on reading the page after `print` has returned, so the tags have to stay there.
import icons { Icon }
import ../../share/entry { Entry }
import ../../src/bundles
import ./bundle_screen { HoldBanner }
import ./layout { Shell }
import ./words

// `code` is the bundle whose screen led here.
view TagsScreen(code: Text, number: Int) at "/bundles/{code}/tags/{number}" in Shell {
  live bundle = await Server.bundles.find(code)
  live breakage = @bundle.entries.first_where(entry => entry.number == number)
  live held = @breakage?.held_codes() else []

  task print_at_once {
    if not @held.is_empty() { Window.print() }
  }

  <title>"Hold tags for No. {number}"</title>
  <header class="screen-only">
    <h1>"Hold tags for No. {number}"</h1>
    <div class="row">
      <a class="button" href="/bundles/{@bundle.code}">"Back to {@bundle.code}"</a>
      if not @held.is_empty() {
        <button on.click={Window.print()}><Icon name={icons.printer}/>"Print again"</button>
      }
    </div>
  </header>
  if @breakage is some(entry) {
    for tagged in @held { <Tag code={tagged} entry={entry}/> }
    if @held.is_empty() { <p class="empty">"No. {number} holds no bundle."</p> }
  } else {
    <p class="empty">"No. {number} isn't one of {@bundle.code}'s breakages."</p>
  }
}

// It has no other bundle's code, so it can't be tied to the wrong one.
view Tag(code: Str, entry: Entry) {
  <article class="stack hold-tag">
    <h2>"Bundle {code}"</h2>
    <HoldBanner/>
    <p>
      <b>"No. {entry.number} · Machine {entry.machine} · {entry.tally.missing()} mm missing"</b>
      <br/>
      "{entry.line} · {entry.needle} · {words.signature(entry.recorded)}"
    </p>
  </article>
}
