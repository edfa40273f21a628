// Where a day's link leads.
import router
import ../../src/account
import ../../src/family
import ./layout { Field, Shell }
import ./words

view JoinScreen(code: Text) at "/join/{code}" in Shell {
  live welcome = await Server.family.invitation(code)
  live name = await Server.account.my_name()

  <div class="card stack invitation">
    <img class="scene" src="/courtyard.svg" alt=""/>
    <hgroup>
      <h1>{@welcome.details.title}</h1>
      <p>{words.when(@welcome.details.date, @welcome.details.starts)}</p>
    </hgroup>
    <p>
      "{@welcome.organizer} is calling everyone to the courtyard. {@welcome.head_count.with_noun("person has", "people have")} come so far."
    </p>
    if @welcome.day_id is some(day_id) {
      <a class="button primary" href="/days/{day_id}">"You're one of them. Go in"</a>
    } else {
      <form
        on.submit={
          // allow(unchecked-edit): the name is only a suggestion, and replaces nothing.
          joined_id = await Server.family.join(code, form)
          router.replace("/days/{joined_id}")
        }
      >
        <Field label="What the family calls you" name="name" value={@name} required/>
        <button class="primary">"Count me in"</button>
      </form>
    }
  </div>
}
