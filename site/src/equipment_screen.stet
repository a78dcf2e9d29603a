// What the pieces are measured against.
import ./layout { Shell }
import ./machine_list { MachineList }
import ./needle_types { NeedleTypes }
import ../../src/account
import ../../src/needles
import ../../src/machines

view Home() at "/" in Shell { <a href="/equipment">"Set up the equipment"</a> }

view EquipmentScreen() at "/equipment" in Shell {
  live me = await Server.account.me()
  live needles = await Server.needles.list()
  live machines = await Server.machines.list()

  <title>"Equipment"</title>
  <header>
    <hgroup>
      <h1>"Equipment"</h1><p>"What the pieces of a broken needle are measured against"</p>
    </hgroup>
  </header>
  <NeedleTypes needles={@needles} actions={@me.actions}/>
  <MachineList
    machines={@machines}
    needles={@needles}
    may_edit={@me.actions.has(:set_up_equipment)}
  />
}
