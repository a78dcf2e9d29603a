// The field that opens a ticket's bundle.
import browser
import calls
import router
import ../../share/typing
import ./layout { Shell }

var checked: Text? = none

// Until the last ticket's screen has come, Stet would drop a scan if the form's handler did this,
// and would ignore any move by the screen that's being left.
task go_to_bundle {
  restart on @checked

  code = copy @checked else return
  @checked = none
  router.push("/bundles/{code}")
}

pub view TicketCheck(on.check, ...input) {
  // The next scan mustn't be added to this one, so a bad code is selected, and a good one erased.
  fn open(ticket: Text) {
    ticket_field().select()
    @checked = typing.tidy_code(ticket) else fail calls.invalid(typing.code_advice, field: "ticket")
  }

  <form
    class="row bundle-check screen-only"
    role="search"
    on.submit={
      open(form)
      form.reset()
      on.check()
    }
  >
    <div>
      <input
        id="ticket"
        name="ticket"
        aria-label="Bundle's ticket"
        placeholder="Bundle's ticket"
        required
        autocomplete="off"
        ...
      />
    </div>
    <button>"Check"</button>
  </form>
}

fn ticket_field() -> HTMLInputElement { document.element("input#ticket") }

// Goes around a bundle's screen. The field is here so that a scan isn't cut in two when the last
// one's screen arrives, or fails to.
pub view ScanFrame(children: view()) in Shell {
  var is_touched = false  // Until then, a phone's keyboard would only cover the verdict.

  task catch_scans { document.on_keydown(event => send_to_field(event)) }

  <TicketCheck
    autofocus
    inputmode={if @is_touched { "text" } else { "none" }}
    on.pointerdown={@is_touched = true}
    on.check={@is_touched = false}
  />
  children()
}

// A scanner types wherever the focus is, and its Enter would press a button. Space is left to
// press one.
fn send_to_field(key: KeyboardEvent) {
  is_typed = key.key.char_count() == 1 and key.key != " " and not (key.ctrl_key or key.meta_key)
  if not is_typed or document.query_selector("dialog[open], #ticket:focus") is not none { return }
  ticket_field().focus()
  ticket_field().select()
}
