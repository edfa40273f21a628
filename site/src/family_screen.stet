// Who is in a day, the link that brings more of them, and the day's settings.
import browser
import icons { Icon }
import widgets/dialog
import widgets/toasts
import ../../src/days
import ../../src/family { Relative }
import ./day_layout { DayLayout }
import ./day_settings { DaySettings, LeaveButton, NameForm }
import ./faces { NameTag }

view FamilyScreen(day_id: Text) at "/days/{day_id}/family" in DayLayout {
  live day = await Server.days.one(day_id)
  live everyone = await Server.family.everyone(day_id)
  var removing: Relative? = none

  action remove(relative_id: Text) {
    overlap if running

    @removing = none
    await Server.family.remove(day_id, relative_id)
  }

  <div class="halves">
    <div class="stack">
      if @everyone.invitation is some(code) { <InvitationCard day_id={day_id} code={code}/> }
      <div class="card stack">
        <h2>"In the courtyard"</h2>
        <ul class="list">
          for relative in @everyone.relatives {
            <RelativeRow
              relative={relative}
              may_remove={@day.is_organizer and not relative.is_me}
              on.remove={@removing = relative}
            />
          }
        </ul>
      </div>
    </div>
    <div class="stack">
      <div class="card stack">
        <h2>"You"</h2>
        for me in @everyone.relatives if me.is_me { <NameForm day_id={day_id} name={me.name}/> }
        if not @day.is_organizer { <LeaveButton day_id={day_id}/> }
      </div>
      if @day.is_organizer { <DaySettings day={@day}/> }
    </div>
  </div>
  if @removing is some(relative) {
    <RemovalDialog
      name={relative.name}
      on.confirm={remove(relative.id)}
      on.close={@removing = none}
    />
  }
}

// `dialog.confirm` would close if they left meanwhile, since their row goes, and the link would
// stay as it was.
view RemovalDialog(name: Str, on.confirm, on.close) {
  <dialog.AlertDialog aria-label="Remove {name}?" on.close={on.close()}>
    <h2>"Remove {name}?"</h2>
    <p class="muted">"Their chores go back up for grabs, and the day gets a new link."</p>
    <footer>
      <button on.click={on.close()}>"Cancel"</button>
      <button class="danger" on.click={on.confirm()}>"Remove"</button>
    </footer>
  </dialog.AlertDialog>
}

view InvitationCard(day_id: Str, code: Str) {
  var origin = ""
  live link = "{@origin}/join/{code}"

  // The server draws this screen first, and doesn't know what address the browser calls it by.
  task find_origin { @origin = "{window.location.origin}" }

  action copy_link() {
    skip if running

    if await Clipboard.write(@link) {
      toasts.show("The link has been copied.", kind: :success)
    } else {
      toasts.show("Select the link and copy it by hand.", kind: :warning)
    }
  }

  <div class="card stack">
    <h2>"Call the family"</h2>
    <p class="muted">"Anyone who has this link can join, claim chores and see the lists."</p>
    <input aria-label="Link to join" readonly value={@link}/>
    <div class="row">
      <button class="primary" on.click={copy_link()}><Icon name={icons.link}/>"Copy link"</button>
      <button
        class="ghost"
        on.click={
          if await dialog.confirm(
            "Replace the link?",
            detail: "The old one will stop working.",
            accept: "Replace",
          ) {
            await Server.family.replace_link(day_id)
          }
        }
      >
        "Replace link"
      </button>
    </div>
  </div>
}

view RelativeRow(relative: Relative, may_remove: Bool, on.remove) {
  <li>
    <div><NameTag name={relative.name} color={relative.color}/></div>
    if relative.is_me { <span class="badge">"You"</span> }
    if relative.is_organizer { <span class="badge primary">"Organizer"</span> }
    if may_remove {
      <button class="ghost small" aria-label="Remove {relative.name}" on.click={on.remove()}>
        "Remove"
      </button>
    }
  </li>
}
