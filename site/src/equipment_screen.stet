// What the pieces are measured against.
import ./layout { Shell }
import ./machine_list { MachineList }
import ./needle_types { NeedleTypes }
import ./tolerance_card { ToleranceCard }
import ../../src/account
import ../../src/needles
import ../../src/machines
import ../../src/tolerance

view EquipmentScreen() at "/equipment" in Shell {
  live me = await Server.account.me()
  live needles = await Server.needles.list()
  live machines = await Server.machines.list()
  live allowed = await Server.tolerance.current()

  <title>"Equipment"</title>
  <header>
    <hgroup>
      <h1>"Equipment"</h1><p>"What the pieces of a broken needle are measured against"</p>
    </hgroup>
  </header>
  <div class="columns">
    <NeedleTypes needles={@needles} actions={@me.actions}/>
    <ToleranceCard allowed={@allowed} may_edit={@me.actions.has(:loosen_checks)}/>
  </div>
  <MachineList
    machines={@machines}
    needles={@needles}
    may_edit={@me.actions.has(:set_up_equipment)}
  />
}
