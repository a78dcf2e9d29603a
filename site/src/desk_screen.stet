// The needle desk's form. It compares the pieces with the needle as the clerk types.
import calls
import drafts
import editing { Draft }
import router
import widgets/dialog
import ../../share/lengths { Tolerance }
import ../../share/nearby_codes { is_bad_code, max_nearby, read_nearby, too_many_nearby }
import ../../share/tally { Tally }
import ../../share/typing
import ../../src/desk { Slip }
import ../../src/machines { ListedMachine }
import ./fields { Field }
import ./layout { Shell }
import ./machine_field { MachineField }
import ./nearby_fields { NearbyFields }
import ./needle_drawing { NeedleDrawing, TallyFigures }
import ./piece_fields { PieceFields }
import ./plain_http
import ../../src/account
import ../../src/tolerance

view DeskScreen() at "/desk" in Shell {
  live me = await Server.account.me()
  live all_machines = await Server.machines.list()
  live allowed = await Server.tolerance.current()
  live in_use = @all_machines.filter(machine => machine.details.is_in_use)

  <title>"Needle desk"</title>
  <header>
    <hgroup>
      <h1>"Needle desk"</h1>
      <p>"Measure every piece before you hand over a new needle."</p>
    </hgroup>
  </header>
  if not @me.actions.has(:work_at_desk) {
    <p class="empty">"Only a clerk or the compliance officer can record a breakage."</p>
  } else if @in_use.is_empty() {
    <p class="empty">
      <span>
        "No machine is set up yet. Add them under " <a href="/equipment">"Equipment"</a> "."
      </span>
    </p>
  } else {
    <div class="desk-frame"><BreakageForm machines={@in_use} allowed={@allowed}/></div>
  }
}

view BreakageForm(machines: List<ListedMachine>, allowed: Tolerance) {
  var draft = Draft<Slip>.blank().preset((edit slip) => plain_http.preset_page_id(edit slip))
  live machine = machines.first_where(it => typing.tidy_code(@draft.machine.text()) == it.code)
  live pieces = @draft.pieces.filter_map(typed => typing.read_length(typed.text()))
  live tally = @machine.map(it => Tally { needle: it.length, tolerance: allowed, pieces: @pieces })
  live nearby = read_nearby(
    typing.tidy_code(@draft.bundle.text()) else "",
    @draft.nearby.map(typed => typed.text()),
  )
  live has_come_back =
    drafts.all.any(kept => kept.has_form and kept.status is :restored | :not_saved)

  // Returns the bundle's code, or none if the clerk goes back to the form.
  fn review(slip: Slip) -> Text? {
    counted =
      copy @tally else fail calls.invalid("Choose a machine from the list.", field: "machine")
    bundle =
      typing.tidy_code(slip.bundle) else fail calls.invalid(typing.code_advice, field: "bundle")
    for i, piece in slip.pieces { _ = piece_fields.check_optional_length(piece, "pieces[{i}]") }
    for i, typed in slip.nearby {
      if is_bad_code(typed) { fail calls.invalid(typing.code_advice, field: "nearby[{i}]") }
    }

    others = read_nearby(bundle, slip.nearby)
    if others.size > max_nearby { fail calls.invalid(too_many_nearby) }
    if counted.verdict() is :short and not await confirm_hold([bundle] + others, counted) {
      return none
    }

    bundle
  }

  <form
    class="desk"
    edits={edit @draft}
    key="desk"
    on.submit={
      if await review(form) is some(bundle) {
        _ = await Server.desk.record(form)
        router.push("/bundles/{bundle}")
      }
    }
  >
    <div class="stack">
      <div class="kept" class.alert={@has_come_back} class.warning={@has_come_back}>
        if @has_come_back { <b>"This breakage isn't recorded yet."</b> }
        <drafts.Autosave name="breakage"/>
      </div>
      <MachineField machines={machines} typed={edit @draft.machine}/>
      <Field
        label="Bundle"
        id="bundle"
        value={edit @draft.bundle}
        placeholder="Scan or type its ticket"
        required
        autocomplete="off"
        autocapitalize="characters"
        on.keydown.enter.prevent={Window.focus("piece-0")}
      />
      <PieceFields
        typed={edit @draft.pieces}
        on.done={nearby_fields.focus_first_blank(@draft.nearby)}
      />
      <NearbyFields typed={edit @draft.nearby}/>
      <label>
        "Note (optional)"
        <textarea
          id="note"
          value={edit @draft.note}
          placeholder="What was being sewn, or why it broke"
        ></textarea>
      </label>
    </div>
    <div class="card stack comparison">
      if @machine is some(machine) and @tally is some(tally) {
        <h2>"{machine.needle} on {machine.code}"</h2>
        <NeedleDrawing tally={tally}/>
        <TallyFigures tally={tally}/>
      } else {
        <p class="empty">"Choose the machine to see its needle."</p>
      }
      <div class="stack decision">
        if @tally is some(tally) { <Advice tally={tally} nearby_count={@nearby.size}/> }
        <button class="primary">"Record the breakage"</button>
      </div>
    </div>
  </form>
}

// A hold can't be cancelled, so a slip in a bundle's code is worth catching here.
fn confirm_hold(bundles: [Text], tally: Tally) -> Bool {
  (named, subject) = if bundles is [only] {
    ("bundle {only}", "The bundle")
  } else {
    ("bundles {bundles.join(", ")}", "Each bundle")
  }

  await dialog.confirm(
    "Put {named} on hold?",
    detail: "{tally.missing()} mm of the needle is missing. {subject} stays on hold until the rest is found, or the compliance officer has searched it.",
    accept: "Record and hold",
    decline: "Go back",
  )
}

view Advice(tally: Tally, nearby_count: Int) {
  live held = if nearby_count == 0 { "the bundle" } else { "{nearby_count + 1} bundles" }

  <div class="advice" role="status">
    match tally.verdict() {
      _ if nearby_count > max_nearby => <p class="alert warning">
        "That's {nearby_count} nearby bundles, and the most is {max_nearby}."
      </p>
      :short if tally.pieces.is_empty() => <p class="alert">
        "Enter each piece. With none, {@held} will be held."
      </p>
      :short => <p class="alert danger">
        "{tally.missing()} mm is missing, so {@held} will be held."
      </p>
      :whole if nearby_count > 0 => <p class="alert success">
        "The pieces make a whole needle, so no bundle will be held."
      </p>
      :whole => <p class="alert success">"The pieces make a whole needle."</p>
      :too_long => <p class="alert warning">
        "That's more than a whole needle. Measure the pieces again."
      </p>
    }
  </div>
}
