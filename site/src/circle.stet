// A circle of people who are waiting on each other.
import icons { Icon }
import locale
import ../../share/plan { Circle, Plan }
import ./faces { NameTag }

pub view CircleCard(plan: Plan, circle: Circle) {
  live people = circle.holdups.map(it => copy plan.workers[it.worker])
  live names = locale.list(@people.map(it => copy it.name))

  <div class="card stack circle">
    <h2>
      if @people.size == 1 {
        "{@names} is waiting on their own list"
      } else {
        "{@names} are waiting on each other"
      }
    </h2>
    if circle.holdups is [only] {
      <p>"{@names} can't start “{only.chore}” before “{only.awaited}”, which is further down."</p>
    } else {
      <div class="row" aria-hidden="true">
        for i, person in @people + @people[..1] key i {
          if i > 0 { <Icon name={icons.arrow_right}/> }
          <NameTag name={person.name} color={person.color}/>
        }
      </div>
      <ul>
        for holdup in circle.holdups key holdup.worker {
          <li>
            "{plan.workers[holdup.worker].name} can't start “{holdup.chore}” until {plan.workers[holdup.owner].name} does “{holdup.awaited}”."
          </li>
        }
      </ul>
    }
    <p class="muted">
      "To break the circle, move a chore that's being waited for further up its list."
    </p>
  </div>
}
