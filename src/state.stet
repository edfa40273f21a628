// What the server saves, and the rules that it follows. Rows are held in memory, and each change is
// synced to a log on disk before the reply is sent.
import codec
import sha256
import time
import server/members
import server/private_rows { Private }
import server/saved_state
import server/store
import /share/plan { Job, Plan, Worker }
import /share/recipe { Chore, Recipe }
import ./game/deletion { DeletedChore }
import ./game/flaws
import ./game/naming
import ./game/schedule
import ./roles { Role }

part state/specs, state/upgrades

// A form shows the message that follows each `where`.
pub type UserName = Text
  where not it.is_blank() and it.char_count() <= 100, "Enter a name of up to 100 characters."

pub type Title = Text
  where not it.is_blank() and it.char_count() <= 60, "Enter a title of up to 60 characters."

pub type Nickname = Text
  where not it.is_blank() and it.char_count() <= 24, "Enter a name of up to 24 characters."

pub data Details { title: Title, date: time.Date?, starts: time.TimeOfDay }

// `invitation` is the secret part of the link that relatives join by, and `next_id` is for the next
// chore or kind of equipment. `deleted` is the last chore that was deleted, until it's back.
pub type Day {
  pub details: Details,
  invitation: Text,
  pub recipe: Recipe = Recipe {},
  pub next_id: Int = 1,
  pub deleted: DeletedChore? = none,
}

pub fn Day.new(details: Details, invitation: Str, recipe: Recipe) -> Day {
  Day { details, invitation, recipe, next_id: recipe.highest_id() + 1 }
}

pub fn Day.replace_invitation(edit self, code: Str) { @invitation = code }

// The only way to read it. A claim in main.stet says who may call this.
pub fn Day.reveal_invitation(self) -> Text { @invitation }

// Whether an id is old enough to have been given out, and nothing has it now.
pub fn Day.has_deleted(self, id: Int) -> Bool {
  0 < id < @next_id and @recipe.chore(id) is none and @recipe.kind(id) is none
}

pub data DayIndexes { invitation: store.Index<Text> }

pub DayIndexes is store.Indexes<Text, Private<Day>> {
  fn add_keys(edit self, _id: Text, stored: Private<Day>) {
    @invitation.add_unique(invitation_key(stored.read_for_index(@invitation).invitation))
  }
}

// An index's keys aren't private, so it holds only a hash of each invitation.
pub fn invitation_key(invitation: Str) -> Text { codec.hex(sha256.sha256(invitation)) }

// There's a color for each of them.
pub const max_relatives = 12

// Someone's place in a day. `name` is what this family calls them, and `color` tells their chores
// from the others'.
pub data Seat { name: Nickname, color: Int, is_organizer: Bool, ready_with: Readiness? = none }

// How things stood when someone said that they were ready. It lapses when either part changes.
pub data Readiness { list: List<Int>, attempt_count: Int }

pub data SeatIndexes { user: store.Index<Text>, organizer: store.Index<Text> }

pub SeatIndexes is store.Indexes<(Text, Text), Seat> {
  fn add_keys(edit self, key: (Text, Text), seat: Seat) {
    @user.add(key.1)
    if seat.is_organizer { @organizer.add(key.1) }
  }
}

// Someone's list is the chores that they've claimed, in order of `position`.
pub data Claim { user_id: Text, position: Int }

// A chore's index on each list that it has been deleted from, as places.stet counts it.
pub data Places { by_user: Map<Text, Size> = Map() }

// An attempt has its own copy of the lists, so it outlasts any change to the chores or the family.
pub data Attempt { plan: Plan, jobs: List<Job>, played_by: Text, played_at: Moment }

// A private row's owner is its day's id. access.stet opens it for the people in that day.
pub type State {
  // By user id. Show these to others, and not email addresses.
  pub names: store.Table<Text, UserName> = store.Table(),
  pub days: store.Table<Text, Private<Day>, store.InMemory, DayIndexes> = store.Table(),

  // By day and user.
  pub seats: store.Table<(Text, Text), Seat, store.InMemory, SeatIndexes> = store.Table(),

  // By day and chore, so a chore can't be on two lists.
  pub claims: store.Table<(Text, Int), Claim> = store.Table(),

  // By day and chore.
  pub places: store.Table<(Text, Int), Places> = store.Table(),

  // By day and number, which counts from 1.
  pub attempts: store.Table<(Text, Int), Private<Attempt>> = store.Table(),
}

pub State is store.Tables { places as "old_places" }

pub const database = saved_state.Database<State>.new()

// Users sign in with an email address that they've shown is theirs. Their session is in a cookie.
pub const store_options: saved_state.Options = saved_state.Options {
  members: members.Options {
    token_transport: :cookie,
    names: :confirmed_emails,
    // So that an admin who leaves can be removed by another. Any admin can then demote or disable
    // the rest, so say that in your README.
    top_role: Role.admin.rank(),
  },
}

pub State is saved_state.Stored {
  keeps_members = true
  keeps_jobs = true
  staff_role = Role.staff.rank()  // The lowest rank for an export that takes `Staff`.

  // This runs after every change, whichever mutation, job or sign-up made it. If a rule is broken,
  // nothing is saved. state.tests breaks each one on purpose.
  fn rules(before: State, after: State, edit tx: saved_state.Tx) {
    State { names, days, seats, claims, places, attempts } = after

    only_own_name = names.all_changes(before.names, (member_id, _, _) => member_id == tx.user_id)
    tx.guard_rule(
      "only staff can set someone else's name",
      only_own_name or tx.role >= Role.staff.rank(),
    )

    by_organizer = days.all_changes(before.days, (day_id, old_day, new_day) => {
      old_day is none
        or before.is_organizer(day_id, tx.user_id)
        or (new_day is none
          and tx.role >= Role.admin.rank()
          and before.has_disabled_organizer(day_id, tx.members))
    })

    kept_by_organizer = tx.keeps_rule(
      "only its organizer changes or deletes a day, though an admin can delete a disabled one's",
      by_organizer,
    )
    proved require kept_by_organizer

    // Here and in `own_list`, a day that's deleted takes its rows along. `by_organizer` says who
    // may.
    own_seat = seats.all_changes(before.seats, (key, _, new_seat) => {
      key.1 == tx.user_id
        or (new_seat is none and (before.is_organizer(key.0, tx.user_id) or not days.has(key.0)))
    })

    kept_own_seat =
      tx.keeps_rule("people join by themselves, and only the organizer removes another", own_seat)
    proved require kept_own_seat

    no_takeover = seats.all_changes(before.seats, (key, old_seat, new_seat) => {
      new_seat?.is_organizer != true or old_seat?.is_organizer == true or not before.days.has(key.0)
    })

    kept_no_takeover =
      tx.keeps_rule("only the person who starts a day becomes its organizer", no_takeover)
    proved require kept_no_takeover

    // This isn't an invariant, since an earlier release let people start more.
    within_share = seats.all_changes(before.seats, (key, old_seat, new_seat) => {
      new_seat?.is_organizer != true
        or old_seat?.is_organizer == true
        or seats.count_by(it => it.organizer, key.1) <= 10
    })

    kept_within_share = tx.keeps_rule("nobody starts a day while they organize ten", within_share)
    proved require kept_within_share

    own_list = claims.all_changes(before.claims, (key, old_claim, new_claim) => {
      was_mine_or_free = old_claim is none or old_claim?.user_id == tx.user_id
      match new_claim {
        some(placed) => placed.user_id == tx.user_id and was_mine_or_free
        none => was_mine_or_free or before.is_organizer(key.0, tx.user_id) or not days.has(key.0)
      }
    })

    kept_own_list = tx.keeps_rule(
      "only you change your list, though the organizer can put a chore back",
      own_list,
    )
    proved require kept_own_list

    kept_for_owner = places.all_changes(before.places, (key, was, now) => {
      kept = now else return true
      kept.by_user.all((user_id, _) => {
        was?.by_user.has(user_id) == true or before.claims.get(key)?.user_id == user_id
      })
    })

    tx.guard_rule("a chore's old place is kept only for whoever had it", kept_for_owner)

    attempts_stay = attempts.all_changes(before.attempts, (key, old_attempt, new_attempt) => {
      old_attempt is none or (new_attempt is none and not days.has(key.0))
    })

    kept_attempts_stay =
      tx.keeps_rule("an attempt never changes, and goes only with its day", attempts_stay)
    proved require kept_attempts_stay

    played_fairly = attempts.all_changes(before.attempts, (key, _, new_attempt) => {
      stored = new_attempt else return true
      stored_day = days.get(key.0) else return false
      reader = private_rows.read_as(key.0)
      attempt = stored.read(reader) else return false
      seats.has((key.0, tx.user_id))
        and stored_day.read(reader)?.recipe == attempt.plan.recipe()
        and attempt.jobs == schedule.play(attempt.plan)
    })

    tx.guard_rule("an attempt is a relative's true playing of every chore, once", played_fairly)

    has_saved_lists = attempts.all_changes(before.attempts, (key, _, new_attempt) => {
      stored = new_attempt else return true
      attempt = stored.read(private_rows.read_as(key.0)) else return false
      before.has_lists(key.0, attempt.plan)
    })

    kept_saved_lists =
      tx.keeps_rule("an attempt has everyone's saved list, in its order", has_saved_lists)
    proved require kept_saved_lists

    // This isn't an invariant, since a day from an earlier release may have names that look alike.
    new_names_are_clear = seats.all_changes(before.seats, (key, _, _) => {
      naming.first_unclear(before.nicknames(key.0), after.nicknames(key.0)) is none
    })
      and days.all_changes(before.days, (day_id, old_day, new_day) => {
        reader = private_rows.read_as(day_id)
        (was, now) = (old_day else return true, new_day else return true)
        was.read(reader) is some(saved)
          and now.read(reader) is some(revised)
          and naming.flaw_in_edit(saved.recipe, saved.deleted, revised.recipe) is none
      })

    tx.guard_rule("a new name can be read, and told from the others", new_names_are_clear)

    // The checks on every save would refuse such a change. This proves that no mutation makes one.
    if not tx.skips_proof {
      proved require if before.has_sound_families() { after.has_sound_families() }
    }
  }

  // Each reference is tested from both ends, since a change to either can break it.
  fn invariants(before: State, after: State, edit checks: saved_state.Checks) {
    State { days, seats, claims, places, attempts, .. } = after

    owners_are_seated = claims.all_changes(
      before.claims,
      (key, _, _) => after.owners_are_seated(key.0),
    ) and seats.all_changes(before.seats, (key, _, _) => after.owners_are_seated(key.0))
    checks.guard_rule("a list belongs to someone who is in the day", owners_are_seated)

    recipes_are_playable = days.all_changes(before.days, (day_id, _, new_day) => {
      stored = new_day else return true
      stored.read(private_rows.read_as(day_id)) is some(day) and flaws.find(day.recipe) is none
    })

    checks.guard_rule("a day's chores can be done in some order", recipes_are_playable)

    ids_are_unique = days.all_changes(before.days, (day_id, _, new_day) => {
      stored = new_day else return true
      stored.read(private_rows.read_as(day_id)) is some(day) and day.has_unique_ids()
    })

    checks.guard_rule("each chore and kind of equipment has its own id", ids_are_unique)

    chores_exist = claims.all_changes(before.claims, (key, _, _) => {
      after.claimed_chores_exist(private_rows.read_as(key.0))
    })

    chores_remain = days.all_changes(before.days, (day_id, _, _) => {
      after.claimed_chores_exist(private_rows.read_as(day_id))
    })

    checks.guard_rule("a list holds only chores that exist", chores_exist and chores_remain)

    family_fits = seats.all_changes(before.seats, (key, _, _) => seats.count_under(key.0) <= 12)
    checks.guard_rule("a day has at most 12 people", family_fits)

    names_differ = seats.all_changes(before.seats, (key, _, _) => {
      naming.first_repeated(after.nicknames(key.0)) is none
    })

    checks.guard_rule("no two people in a day go by the same name", names_differ)

    is_organized = seats.all_changes(before.seats, (key, _, _) => after.is_organized(key.0))
      and days.all_changes(before.days, (day_id, _, _) => after.is_organized(day_id))
    checks.guard_rule("a day has one organizer", is_organized)

    has_no_strays = seats.all_changes(before.seats, (key, _, _) => after.has_no_strays(key.0))
      and attempts.all_changes(before.attempts, (key, _, _) => after.has_no_strays(key.0))
      and days.all_changes(before.days, (day_id, _, _) => after.has_no_strays(day_id))
    checks.guard_rule("people and attempts belong to a day that exists", has_no_strays)

    places_are_seated = places.all_changes(
      before.places,
      (key, _, _) => after.places_are_seated(key.0),
    ) and seats.all_changes(before.seats, (key, _, _) => after.places_are_seated(key.0))
    checks.guard_rule("an old place is kept for someone who is in the day", places_are_seated)
  }
}

// The proofs about waits and circles take this as given.
fn Day.has_unique_ids(self) -> Bool {
  ids = @recipe.chores.map(it => it.id) + @recipe.equipment.map(it => it.id)
  Set.of(ids).size == ids.size and ids.all(id => id < @next_id)
}

fn State.is_organizer(self, day_id: Str, user_id: Str) -> Bool {
  @seats.get((day_id, user_id))?.is_organizer == true
}

fn State.has_disabled_organizer(self, day_id: Str, accounts: members.Members) -> Bool {
  claim result == any user_id: Text { @is_disabled_organizer(day_id, user_id, accounts) }

  @seats.all().under(day_id).keys().any(key => @is_disabled_organizer(day_id, key.1, accounts))
}

pub fn State.is_disabled_organizer(
  self,
  day_id: Str,
  user_id: Str,
  accounts: members.Members,
) -> Bool {
  @is_organizer(day_id, user_id) and accounts.get(user_id)?.disabled == true
}

fn State.has_lists(self, day_id: Str, plan: Plan) -> Bool {
  claim result == @are_the_lists(day_id, plan.workers)

  keys = @seats.all().under(day_id).keys()
  prove every key in keys { @seats.row((day_id, key.1)) is not none }
  plan.workers.size == @seats.count_under(day_id)
    and keys.all(key => plan.workers.any(it => it.id == key.1))
    and plan.workers.all(worker => @has_list(day_id, worker))
}

fn State.has_list(self, day_id: Str, worker: Worker) -> Bool {
  claim result == @is_true_worker(day_id, worker)

  seat = @seats.get((day_id, worker.id)) else return false
  has_every_claim = @claims.all().under(day_id).keys().all(key => {
    @claims.get(key)?.user_id != worker.id or worker.chores.any(it => it.id == key.1)
  })

  seat.name == worker.name
    and seat.color == worker.color
    and has_every_claim
    and @is_in_list_order(day_id, worker.id, worker.chores)
}

fn State.is_in_list_order(self, day_id: Str, user_id: Str, chores: [Chore]) -> Bool {
  claim result == @follows_list(day_id, user_id, chores.map(it => it.id))

  var position = Int.min_value()
  for at, chore in chores {
    invariant @follows_list(day_id, user_id, chores[..at].map(it => it.id))
    invariant position
      == if at == 0 { Int.min_value() } else { @position_of(day_id, chores[at - 1].id) }

    claimed = @claims.get((day_id, chore.id)) else return false
    if claimed.user_id != user_id or claimed.position < position { return false }
    position = claimed.position
  }

  true
}

fn State.nicknames(self, day_id: Str) -> List<Text> {
  @seats.all().under(day_id).values().map(it => Text(it.name))
}

fn State.is_organized(self, day_id: Str) -> Bool {
  not @days.has(day_id) or @seats.all().under(day_id).values().count(it => it.is_organizer) == 1
}

fn State.has_no_strays(self, day_id: Str) -> Bool {
  @days.has(day_id) or (@seats.count_under(day_id) == 0 and @attempts.count_under(day_id) == 0)
}

fn State.owners_are_seated(self, day_id: Str) -> Bool {
  @claims.all().under(day_id).values().all(it => @seats.has((day_id, it.user_id)))
}

fn State.places_are_seated(self, day_id: Str) -> Bool {
  @places.all().under(day_id).values().all(places => {
    places.by_user.all((user_id, _) => @seats.has((day_id, user_id)))
  })
}

// Tests the day that `reader` is for.
fn State.claimed_chores_exist(self, reader: private_rows.Reader) -> Bool {
  keys = @claims.all().under(reader.owner).keys()
  stored = @days.get(reader.owner) else return keys.is_empty()
  stored.read(reader) is some(day) and keys.all(key => day.recipe.chores.any(it => it.id == key.1))
}
