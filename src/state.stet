// What the server saves, and the rules that it follows. Rows are held in memory, and each change is
// synced to a log on disk before the reply is sent.
//
// The rules are listed at the end of this file. state/rules.stet and state/invariants.stet say what
// each one tests, and state.tests breaks each one on purpose.
import codec
import sha256
import time
import server/members
import server/private_rows { Private }
import server/saved_state
import server/store
import /share/plan { Job, Plan, Worker }
import /share/recipe { Chore, Recipe }
import ./game/deletion { DeletedChore }
import ./game/flaws
import ./game/naming
import ./game/schedule
import ./roles { Role }

part state/invariants, state/rules, state/specs, state/upgrades

// A form shows the message that follows each `where`.
pub type UserName = Text
  where not it.is_blank() and it.char_count() <= 100, "Enter a name of up to 100 characters."

pub type Title = Text
  where not it.is_blank() and it.char_count() <= 60, "Enter a title of up to 60 characters."

pub type Nickname = Text
  where not it.is_blank() and it.char_count() <= 24, "Enter a name of up to 24 characters."

pub data Details { title: Title, date: time.Date?, starts: time.TimeOfDay }

// `invitation` is the secret part of the link that relatives join by, and `next_id` is for the next
// chore or kind of equipment. `deleted` is the last chore that was deleted, until it's back.
pub type Day {
  pub details: Details,
  invitation: Text,
  pub recipe: Recipe = Recipe {},
  pub next_id: Int = 1,
  pub deleted: DeletedChore? = none,
}

pub fn Day.new(details: Details, invitation: Str, recipe: Recipe) -> Day {
  Day { details, invitation, recipe, next_id: recipe.highest_id() + 1 }
}

pub fn Day.replace_invitation(edit self, code: Str) { @invitation = code }

// The only way to read it. A claim in main.stet says who may call this.
pub fn Day.reveal_invitation(self) -> Text { @invitation }

// Whether an id is old enough to have been given out, and nothing has it now.
pub fn Day.has_deleted(self, id: Int) -> Bool {
  0 < id < @next_id and @recipe.chore(id) is none and @recipe.kind(id) is none
}

pub data DayIndexes { invitation: store.Index<Text> }

pub DayIndexes is store.Indexes<Text, Private<Day>> {
  fn add_keys(edit self, _id: Text, stored: Private<Day>) {
    @invitation.add_unique(invitation_key(stored.read_for_index(@invitation).invitation))
  }
}

// An index's keys aren't private, so it holds only a hash of each invitation.
pub fn invitation_key(invitation: Str) -> Text { codec.hex(sha256.sha256(invitation)) }

// There's a color for each of them. The checks and proofs in state/ have their own 12, on purpose.
pub const max_relatives = 12

// Someone's place in a day. `name` is what this family calls them, and `color` tells their chores
// from the others'.
pub data Seat { name: Nickname, color: Int, is_organizer: Bool, ready_with: Readiness? = none }

// How things stood when someone said that they were ready. It lapses when either part changes.
pub data Readiness { list: List<Int>, attempt_count: Int }

pub data SeatIndexes { user: store.Index<Text>, organizer: store.Index<Text> }

pub SeatIndexes is store.Indexes<(Text, Text), Seat> {
  fn add_keys(edit self, key: (Text, Text), seat: Seat) {
    @user.add(key.1)
    if seat.is_organizer { @organizer.add(key.1) }
  }
}

// Someone's list is the chores that they've claimed, in order of `position`.
pub data Claim { user_id: Text, position: Int }

// A chore's index on each list that it has been deleted from, as places.stet counts it.
pub data Places { by_user: Map<Text, Size> = Map() }

// An attempt has its own copy of the lists, so it outlasts any change to the chores or the family.
pub data Attempt { plan: Plan, jobs: List<Job>, played_by: Text, played_at: Moment }

// A private row's owner is its day's id. access.stet opens it for the people in that day.
pub type State {
  // By user id. Show these to others, and not email addresses.
  pub names: store.Table<Text, UserName> = store.Table(),
  pub days: store.Table<Text, Private<Day>, store.InMemory, DayIndexes> = store.Table(),

  // By day and user.
  pub seats: store.Table<(Text, Text), Seat, store.InMemory, SeatIndexes> = store.Table(),

  // By day and chore, so a chore can't be on two lists.
  pub claims: store.Table<(Text, Int), Claim> = store.Table(),

  // By day and chore.
  pub places: store.Table<(Text, Int), Places> = store.Table(),

  // By day and number, which counts from 1.
  pub attempts: store.Table<(Text, Int), Private<Attempt>> = store.Table(),
}

pub State is store.Tables { places as "old_places" }

pub const database = saved_state.Database<State>.new()

// Users sign in with an email address that they've shown is theirs. Their session is in a cookie.
pub const store_options: saved_state.Options = saved_state.Options {
  members: members.Options {
    token_transport: :cookie,
    names: :confirmed_emails,
    // So that an admin who leaves can be removed by another. Any admin can then demote or disable
    // the rest, so say that in your README.
    top_role: Role.admin.rank(),
  },
}

pub State is saved_state.Stored {
  keeps_members = true
  keeps_jobs = true
  staff_role = Role.staff.rank()  // The lowest rank for an export that takes `Staff`.

  // This runs after every change, whichever mutation, job or sign-up made it. If a rule is broken,
  // nothing is saved. One that has a `proved require` is also proved of every mutation.
  fn rules(before: State, after: State, edit tx: saved_state.Tx) {
    // A new table won't compile until it's listed here, so give it its rules.
    State { names: _, days: _, seats: _, claims: _, places: _, attempts: _ } = after

    tx.guard_rule("only staff can set someone else's name", only_own_name(before, after, tx))

    kept_by_organizer = tx.keeps_rule(
      "only its organizer changes or deletes a day, though an admin can delete a disabled one's",
      by_organizer(before, after, tx),
    )
    proved require kept_by_organizer

    kept_own_seat = tx.keeps_rule(
      "people join by themselves, and only the organizer removes another",
      own_seat(before, after, tx),
    )
    proved require kept_own_seat

    kept_no_takeover = tx.keeps_rule(
      "only the person who starts a day becomes its organizer",
      no_takeover(before, after),
    )
    proved require kept_no_takeover

    kept_within_share =
      tx.keeps_rule("nobody starts a day while they organize ten", within_share(before, after))
    proved require kept_within_share

    kept_own_list = tx.keeps_rule(
      "only you change your list, though the organizer can put a chore back",
      own_list(before, after, tx),
    )
    proved require kept_own_list

    tx.guard_rule(
      "a chore's old place is kept only for whoever had it",
      kept_for_owner(before, after),
    )

    kept_attempts_stay = tx.keeps_rule(
      "an attempt never changes, and goes only with its day",
      attempts_stay(before, after),
    )
    proved require kept_attempts_stay

    tx.guard_rule(
      "an attempt is a relative's true playing of every chore, once",
      played_fairly(before, after, tx),
    )

    kept_saved_lists = tx.keeps_rule(
      "an attempt has everyone's saved list, in its order",
      has_saved_lists(before, after),
    )
    proved require kept_saved_lists

    tx.guard_rule(
      "a new name can be read, and told from the others",
      new_names_are_clear(before, after),
    )

    // The checks on every save would refuse such a change. This proves that no mutation makes one.
    if not tx.skips_proof {
      proved require if before.has_sound_families() { after.has_sound_families() }
    }
  }

  // These run after every change too, and on all the rows that a new release starts with.
  fn invariants(before: State, after: State, edit checks: saved_state.Checks) {
    checks.guard_rule(
      "a list belongs to someone who is in the day",
      lists_have_owners(before, after),
    )
    checks.guard_rule(
      "a day's chores can be done in some order",
      recipes_are_playable(before, after),
    )
    checks.guard_rule(
      "each chore and kind of equipment has its own id",
      ids_are_unique(before, after),
    )
    checks.guard_rule("a list holds only chores that exist", chores_exist(before, after))
    checks.guard_rule("a day has at most 12 people", family_fits(before, after))
    checks.guard_rule("no two people in a day go by the same name", names_differ(before, after))
    checks.guard_rule("a day has one organizer", days_are_organized(before, after))
    checks.guard_rule("people and attempts belong to a day that exists", no_strays(before, after))
    checks.guard_rule(
      "an old place is kept for someone who is in the day",
      places_have_owners(before, after),
    )
  }
}
