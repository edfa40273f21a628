// One attempt: how it ended, its timeline, and why it took as long as it did.
import ../../src/attempts
import ./day_layout { DayLayout }
import ./timeline { Timeline }

view AttemptScreen(day_id: Text, number: Int) at "/days/{day_id}/attempts/{number}" in DayLayout {
  live report = await Server.attempts.report(day_id, number)

  <div class="card stack"><Timeline report={@report}/></div>
}
