// The dialogs in which the organizer adds a kind of equipment, and edits or deletes one.
import calls
import editing { Draft }
import widgets/dialog
import ../../share/recipe { Equipment }
import ../../src/chores { EquipmentForm }
import ./layout { Field }

pub view NewEquipmentDialog(day_id: Str, on.close) {
  var draft = Draft<EquipmentForm>.blank()

  <dialog.Dialog aria-label="New equipment" on.close={on.close()}>
    <h2>"New equipment"</h2>
    <form
      edits={edit @draft}
      key={day_id}
      on.submit={
        await Server.chores.add_equipment(day_id, form)
        on.close()
      }
    >
      <EquipmentFields kind={edit @draft}/>
      <footer>
        <button type="button" on.click={on.close()}>"Cancel"</button>
        <button class="primary">"Add"</button>
      </footer>
    </form>
  </dialog.Dialog>
}

pub view EquipmentEditor(day_id: Str, kind: Equipment, on.close) {
  var draft = Draft.of(EquipmentForm { name: kind.name, count: kind.count })
  live decision = calls.deciding_on(kind)

  action delete() {
    skip if running

    detail = "No chore will need it any more."
    if await dialog.confirm(
      "Delete “{kind.name}”?",
      detail: detail,
      accept: "Delete",
      is_destructive: true,
    ) {
      await Server.chores.delete_equipment(day_id, @decision.seen)
    }
  }

  <dialog.Dialog aria-label="Edit equipment" on.close={on.close()}>
    <h2>"Edit equipment"</h2>
    <form
      edits={edit @draft}
      key={kind.id}
      on.submit={
        await Server.chores.update_equipment(day_id, kind.id, form)
        on.close()
      }
    >
      <EquipmentFields kind={edit @draft}/>
      <footer>
        <button type="button" class="link danger" on.click={delete()}>
          "Delete this equipment"
        </button>
        <button type="button" class="end" on.click={on.close()}>"Cancel"</button>
        <button class="primary">"Save"</button>
      </footer>
    </form>
  </dialog.Dialog>
}

view EquipmentFields(edit kind: Draft<EquipmentForm>) {
  <div class="pair">
    <Field label="What it is" value={edit @kind.name} placeholder="Burner" required/>
    <Field label="How many you have" inputmode="numeric" value={edit @kind.count} required/>
  </div>
}
