// The first screen lists someone's canning days, and lets them start another.
import icons { Icon }
import router
import widgets/dialog
import ../../src/account
import ../../src/days { Source, Summary }
import ./faces { Face }
import ./layout { Field, Shell }
import ./words

view Home() at "/" in Shell {
  live my_days = await Server.days.mine()
  live name = await Server.account.my_name()
  var is_starting = false

  <header>
    <h1>"Your canning days"</h1>
    <button class="primary" on.click={@is_starting = true}>
      <Icon name={icons.plus}/>"Organize a day"
    </button>
  </header>
  if @my_days.is_empty() {
    <div class="empty">
      <img class="scene" src="/courtyard.svg" alt=""/>
      <p>"Nothing is on the boil yet. Organize a day, or ask your organizer for their link."</p>
    </div>
  }
  <ul class="days">
    for day in @my_days { <DayCard day={day}/> }
  </ul>
  if @is_starting {
    <NewDayDialog my_name={@name} earlier_days={@my_days} on.close={@is_starting = false}/>
  }
}

view DayCard(day: Summary) {
  <li class="card stack">
    <h2><a href="/days/{day.id}">{day.details.title}</a></h2>
    <p class="muted">{words.when(day.details.date, day.details.starts)}</p>
    <div class="row">
      for relative in day.family key relative.color {
        <Face name={relative.name} color={relative.color}/>
      }
      if day.is_organizer { <span class="badge end">"You organize"</span> }
    </div>
  </li>
}

view NewDayDialog(my_name: Str, earlier_days: [Summary], on.close) {
  var choice = "sample"
  live source: Source = match @choice {
    "sample" => :sample
    "blank" => :blank
    else => :copy_of(@choice)
  }

  <dialog.Dialog aria-label="A new canning day" on.close={on.close()}>
    <h2>"A new canning day"</h2>
    <form
      on.submit={
        // allow(unchecked-edit): the name is only a suggestion, and the day is new.
        day_id = await Server.days.start(@source, form)
        router.push("/days/{day_id}")
      }
    >
      <Field label="Title" name="title" required placeholder="Passata at Nonna's"/>
      <div class="pair">
        <Field label="Date (optional)" name="date" type="date"/>
        <Field label="Work starts at" name="starts" type="time" value="08:00" required/>
      </div>
      <Field label="What the family calls you" name="name" value={my_name} required/>
      <label>
        "Chores to start with"
        <select value={edit @choice}>
          <option value="sample">"A classic passata day"</option>
          <option value="blank">"None, I'll write my own"</option>
          for day in earlier_days {
            <option value={day.id}>"Those of “{day.details.title}”"</option>
          }
        </select>
      </label>
      <footer>
        <button type="button" on.click={on.close()}>"Cancel"</button>
        <button class="primary">"Start the day"</button>
      </footer>
    </form>
  </dialog.Dialog>
}
