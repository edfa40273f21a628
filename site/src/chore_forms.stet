// The dialogs in which the organizer adds a chore, and edits or deletes one.
import calls
import editing { Draft }
import text_search
import widgets/combobox { MultiSelect, Option }
import widgets/dialog
import ../../share/recipe { Chore, Recipe }
import ../../src/chores { ChoreForm }
import ./layout { Field }

pub view NewChoreDialog(day_id: Str, recipe: Recipe, on.close) {
  var draft = Draft<ChoreForm>.blank()

  <dialog.Dialog aria-label="A new chore" on.close={on.close()}>
    <h2>"A new chore"</h2>
    <form
      edits={edit @draft}
      key={day_id}
      on.submit={
        await Server.chores.add(day_id, form)
        on.close()
      }
    >
      <ChoreFields chore={edit @draft} recipe={recipe} others={recipe.chores}/>
      <footer>
        <button type="button" on.click={on.close()}>"Cancel"</button>
        <button class="primary">"Add"</button>
      </footer>
    </form>
  </dialog.Dialog>
}

// `saved` is the server's form for this chore, which may hold an earlier chore that's deleted.
pub view ChoreEditor(day_id: Str, recipe: Recipe, chore: Chore, saved: ChoreForm, on.close) {
  var draft = Draft.of(saved)
  live decision = calls.deciding_on(chore)

  action delete() {
    skip if running

    detail = "It comes off its list, and no other chore will wait for it. "
      + "You can bring it back until you delete another."
    if await dialog.confirm(
      "Delete “{chore.name}”?",
      detail: detail,
      accept: "Delete",
      is_destructive: true,
    ) {
      await Server.chores.delete(day_id, @decision.seen)
      on.close()
    }
  }

  <dialog.Dialog aria-label="Edit a chore" on.close={on.close()}>
    <h2>"Edit a chore"</h2>
    <form
      edits={edit @draft}
      key={chore.id}
      on.submit={
        await Server.chores.update(day_id, chore.id, form)
        on.close()
      }
    >
      <ChoreFields
        chore={edit @draft}
        recipe={recipe}
        others={recipe.chores.filter(it => it.id != chore.id)}
      />
      <footer>
        <button type="button" class="link danger" on.click={delete()}>"Delete this chore"</button>
        <button type="button" class="end" on.click={on.close()}>"Cancel"</button>
        <button class="primary">"Save"</button>
      </footer>
    </form>
  </dialog.Dialog>
}

fn option_for(chore: Chore) -> Option { Option { value: "{chore.id}", label: chore.name } }

view ChoreFields(edit chore: Draft<ChoreForm>, recipe: Recipe, others: [Chore]) {
  var search = ""
  live earlier = @chore.after.value() else []
  live needed = @chore.needs.value() else []

  // Equipment that has been deleted has no box left to untick, and would stop every save.
  task forget_deleted_equipment {
    restart on recipe, @needed

    kinds = @needed.filter(id => recipe.kind(id) is not none)
    if kinds != @needed { @chore.needs.set(kinds) }
  }

  // A deleted chore isn't shown, but stays in the draft, since it may be brought back.
  fn choose_earlier(chosen: [Option]) {
    hidden = @earlier.filter(id => recipe.chore(id) is none)
    @chore.after.set((hidden + chosen.filter_map(option => option.value.to_int())).sorted())
  }

  <div class="pair">
    <Field label="Chore's name" value={edit @chore.name} placeholder="Mill the Romas" required/>
    <Field label="Minutes it takes" inputmode="numeric" value={edit @chore.minutes} required/>
  </div>
  <div class="stack tight">
    <Field
      label="Hands-on minutes (optional)"
      inputmode="numeric"
      value={edit @chore.hands_on}
      placeholder="All of them"
    />
    <small class="muted">"After these it cooks by itself, and its person is free."</small>
  </div>
  if not recipe.equipment.is_empty() {
    <fieldset>
      <legend>"Equipment it needs"</legend>
      <div class="row">
        for kind in recipe.equipment {
          <label>
            <input type="checkbox" value={kind.id} checked={edit @chore.needs}/>{kind.name}
          </label>
        }
      </div>
    </fieldset>
  }
  if not others.is_empty() {
    <div class="stack tight">
      <label for="earlier">"Chores that come first"</label>
      <MultiSelect
        id="earlier"
        chosen={others.filter(it => @earlier.has(it.id)).map(option_for)}
        options={others.filter(it => text_search.contains(it.name, @search)).map(option_for)}
        on.search={@search = value}
        on.change={choose_earlier(value)}
      />
    </div>
  }
}
