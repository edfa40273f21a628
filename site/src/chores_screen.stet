// A day's chores and equipment. Only the organizer gets the buttons that change them.
import calls
import fields
import icons { Icon }
import extra/data_table
import ../../share/recipe { Chore, Recipe }
import ../../src/chores { ChoreForm }
import ../../src/days
import ./chore_forms { ChoreEditor, NewChoreDialog }
import ./day_layout { DayLayout }
import ./equipment_forms { EquipmentEditor, NewEquipmentDialog }
import ./words

view ChoresScreen(day_id: Text) at "/days/{day_id}/chores" in DayLayout {
  live day = await Server.days.one(day_id)
  live written = await Server.chores.all(day_id)
  live offer = await Server.chores.offer(day_id)
  live forms = await Server.chores.forms(day_id)

  <EquipmentCard day_id={day_id} recipe={@written} may_edit={@day.is_organizer}/>
  <ChoresCard
    day_id={day_id}
    recipe={@written}
    offer={@offer}
    forms={@forms}
    may_edit={@day.is_organizer}
  />
}

view EquipmentCard(day_id: Str, recipe: Recipe, may_edit: Bool) {
  var is_adding = false
  var editing: Int? = none

  <div class="card stack">
    <div class="row">
      <hgroup><h2>"Equipment"</h2><p>"Each piece does one job at a time."</p></hgroup>
      if may_edit {
        <button class="end" on.click={@is_adding = true}>
          <Icon name={icons.plus}/>"Add equipment"
        </button>
      }
    </div>
    if recipe.equipment.is_empty() { <p class="empty">"There are no pots or burners yet."</p> }
    <ul class="shelf">
      for kind in recipe.equipment {
        uses = recipe.chores.count(chore => chore.needs.has(kind.id))
        <li>
          <span class="count">"{kind.count}×"</span>
          <div>
            <strong>{kind.name}</strong><small>"for {uses.with_noun("chore", "chores")}"</small>
          </div>
          if may_edit {
            <EditButton label="Edit equipment {kind.name}" on.click={@editing = kind.id}/>
          }
        </li>
      }
    </ul>
  </div>
  if @is_adding {
    <NewEquipmentDialog day_id={day_id} on.close={@is_adding = false}/>
  }
  if @editing is some(id) and recipe.kind(id) is some(kind) {
    <EquipmentEditor day_id={day_id} kind={kind} on.close={@editing = none}/>
  }
}

data ChoreRow { id: Int, name: Text, minutes: Int, hands_on: Int?, needs: Text, after: Text }

ChoreRow is fields.Fields

fn rows_of(recipe: Recipe) -> List<ChoreRow> {
  recipe.chores.map(chore => ChoreRow {
    id: chore.id,
    name: chore.name,
    minutes: chore.minutes,
    hands_on: chore.hands_on,
    needs: recipe.equipment_names(chore.needs).join(", "),
    after: recipe.chore_names(chore.after).join(", "),
  })
}

view ChoresCard(
  day_id: Str,
  recipe: Recipe,
  offer: Chore?,
  forms: Map<Int, ChoreForm>,
  may_edit: Bool,
) {
  var is_adding = false
  var editing: Int? = none
  live columns = [
    data_table.column("name", "Chore", cell_class: "wrap"),
    data_table.column("minutes", "Minutes"),
    data_table.column("needs", "Needs", cell_class: "wrap"),
    data_table.column("after", "Comes after", cell_class: "wrap"),
    data_table.actions_column("Edit"),
  ]
  live table = data_table.table(rows_of(recipe), row => "{row.id}", @columns, is_paged: false)
  live work = words.length(recipe.chores.sum(chore => chore.work()))

  // Otherwise the form would open again when its chore is brought back.
  task forget_deleted_chore {
    restart on recipe

    if @editing is some(id) and recipe.chore(id) is none { @editing = none }
  }

  <div class="card stack">
    <div class="row">
      <hgroup>
        <h2>"Chores"</h2>
        <p>"{recipe.chores.size.with_noun("chore", "chores")}, with {@work} of work to share."</p>
      </hgroup>
      if may_edit {
        <button class="primary end" on.click={@is_adding = true}>
          <Icon name={icons.plus}/>"Add a chore"
        </button>
      }
    </div>
    if offer is some(chore) { <Offer day_id={day_id} chore={chore} key={chore.id}/> }
    <data_table.Table table={@table} label="All chores" empty="No chores have been listed yet.">
      view cell(row, field) {
        match field {
          "name" => <strong>{row.name}</strong>
          "minutes" if row.hands_on is some(hands_on) => {
            "{row.minutes}"
            <small class="muted hands-on">"({hands_on} hands-on)"</small>
          }
          "actions" => if may_edit {
            <EditButton label="Edit {row.name}" on.click={@editing = row.id}/>
          }
          else => "{@table.cell_text(row, field)}"
        }
      }
    </data_table.Table>
  </div>
  if @is_adding {
    <NewChoreDialog day_id={day_id} recipe={recipe} on.close={@is_adding = false}/>
  }
  if @editing is some(id) and recipe.chore(id) is some(chore) and forms.get(id) is some(saved) {
    <ChoreEditor
      day_id={day_id}
      recipe={recipe}
      chore={chore}
      saved={saved}
      on.close={@editing = none}
    />
  }
}

view Offer(day_id: Str, chore: Chore) {
  live decision = calls.deciding_on(chore)

  <form class="offer" on.submit={await Server.chores.bring_back(day_id, @decision.seen)}>
    <button><Icon name={icons.undo_2}/><span>"Bring back “{chore.name}”"</span></button>
  </form>
}

view EditButton(label: Str, on.click) {
  <button class="ghost icon small" aria-label={label} on.click={on.click()}>
    <Icon name={icons.pencil}/>
  </button>
}
