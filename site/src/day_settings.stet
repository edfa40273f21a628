// The forms for someone's own name in a day, and for the day itself.
import editing { Draft }
import router
import widgets/dialog
import widgets/toasts
import ../../src/days { Summary }
import ../../src/family { Nickname }
import ./layout { Field }

pub view NameForm(day_id: Str, name: Nickname) {
  var draft = Draft.of(name)

  <form
    edits={edit @draft}
    key={day_id}
    on.submit={
      await Server.family.rename(day_id, form)
      toasts.show("Your name has been saved.", kind: :success)
    }
  >
    <Field label="What the family calls you" value={edit @draft} required/>
    <div><button>"Save name"</button></div>
  </form>
}

pub view LeaveButton(day_id: Str) {
  <div><button class="link danger" on.click={leave(day_id)}>"Leave this day"</button></div>
}

pub view DaySettings(day: Summary) {
  var draft = Draft.of(day.details)

  <form
    class="card"
    edits={edit @draft}
    key={day.id}
    on.submit={
      await Server.days.update(day.id, form)
      toasts.show("The day has been saved.", kind: :success)
    }
  >
    <h2>"The day"</h2>
    <Field label="Title" value={edit @draft.title} required/>
    <div class="pair">
      <Field label="Date (optional)" type="date" value={edit @draft.date}/>
      <Field label="Work starts at" type="time" value={edit @draft.starts} required/>
    </div>
    <div class="row">
      <button>"Save day"</button>
      <button type="button" class="link danger end" on.click={delete(day.id)}>
        "Delete this day"
      </button>
    </div>
  </form>
}

// These two are outside the views, which go as soon as the day does.
action leave(day_id: Text) {
  skip if running

  if await dialog.confirm(
    "Leave this day?",
    detail: "Your chores go back up for grabs.",
    accept: "Leave",
  ) {
    await Server.family.leave(day_id)
    router.replace("/")
  }
}

action delete(day_id: Text) {
  skip if running

  detail = "Its chores, lists and attempts will be gone for everyone."
  if await dialog.confirm(
    "Delete this day?",
    detail: detail,
    accept: "Delete",
    is_destructive: true,
  ) {
    await Server.days.delete(day_id)
    router.replace("/")
  }
}
