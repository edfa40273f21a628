# Reviews

## 2027-01-08, at 016b710

This looked where the review below didn't, whose two bugs weren't tried again. The code hasn't changed since. There are two more, both in names, and both seen in Chromium against the built server. Neither loses data or changes a time.

### Bugs

Each starts on a day where Sal's list is Mill and Wash, and Gino's is Jar and Scald. Mill comes after Scald and Jar after Wash, so the two wait on each other.

**1. A character that isn't drawn lets someone have another's name, or no name.**

- Input: On the Family screen, Gino saves his name as "Sal" followed by U+FFFC, the placeholder for a picture or other object in rich text. Nonna plays the lists. He then saves U+FFFC alone, and she plays again.
- Right answer: Both names are refused, as "Sal" followed by U+200B is. NOTES.md says "Two names are the same if they differ only in case, spaces or characters that aren't drawn", and that a name which shows nothing is refused. SPEC.md has a circle reported by name.
- What it did: Both were saved. The first attempt says "Sal and Sal are waiting on each other", and the second "Sal and  are waiting on each other". The server takes such names for chores too, so the Chores screen listed Wash twice, and a chore and some equipment with no name.

**2. A name that's drawn backwards is accepted, and can read as another's.**

- Input: Gino saves his name as these seven characters: U+2067, "l", U+200F, "a", U+200F, "S", U+2069. Nonna plays the lists. Nobody would enter that by accident.
- Right answer: It's refused, as U+202E followed by "laS" is. NOTES.md says that a name which "would be drawn backwards, is refused". The gap that README.md admits is only for letters from a different alphabet.
- What it did: It was saved, and is drawn as "Sal". The Family screen lists Sal twice, each with a Remove button, and the attempt says "Sal and Sal are waiting on each other".

### For the owner to decide

- **A relative whose account is disabled still counts as a pair of hands.** Nonna and Sal each did a 30-minute chore, and an admin then disabled Sal. She took his chore and played both, which takes an hour. Her Lists screen still says "30 min can't be beaten. Bravi!", though she can't match that. Nothing on the Family screen tells her that he's disabled, or that she should remove him.
- **Deleting equipment ends the earlier attempts for good, and the question doesn't say so.** It says only "No chore will need it any more." Nonna deleted the Mill, added it again and had the same chore need it, and attempt 1 still didn't count. TICKET.md does want that deletion to be final.
- **A nearly full server can refuse to show an attempt.** With 128 MB, the report of a 60-chore day with 70 attempts got a 503. README.md warns only that nobody can save, though it does advise 1 GB.
- **On a phone, the timeline's lanes can lose what tells them apart.** At 390 pixels, two pressure canners are both "Pressure can…", and Cousin Giuseppe is "Cousin Giu…" above Cousin Giulia.

### What else was tried, with no bug found

- Accounts: a reset link used twice, a changed password, joining by a day's link with a new account, and inviting or joining with an address that's taken. Also staff acting on an invited admin, a disabled invitation, Back after signing out, and a session that ends under an open form.
- A full server, where an organizer could still delete a day. It then restarted nearly full, and an admin made room.
- Reordering by mouse, touch and keys, on a slow line, offline, and while the organizer takes a chore off that list. Also double clicks, nine tabs at once, and “My list is ready” through Back and a reload.
- Minutes such as "1,5" and "1:30", half a date, a form left open on another day's copy of a chore, and choosing among 59 earlier chores.
- Plain http by a local name, four languages and time zones, a day that passes midnight, and printing in dark mode and with a list of 50 chores.
- The timeline's ticks for 12 lengths of day, at three widths and four zooms, and long labels in blocks of 12 widths.
- The largest day's screens in the browser. Its replay took 16 seconds, and with all 12 people watching, a change showed in 84 ms. Their screens were left open through a restart, and the one that was checked caught up.

Only Chromium was used. `stet release` passed, but its `--verify` and `stet deploy docker` need tools that weren't installed, so backups weren't tried. Nor was a real mail relay.

## 2027-01-08, at b9ff48d

Two bugs, both on the Chores screen, and both seen in Chromium against the built server. Nonna is the organizer, and each starts on a new classic day.

### Bugs

**1. Saving a form that was open meanwhile loses the link to a chore that's been brought back, with no warning.**

- Input: In one tab, Nonna opens "Edit Cook lunch", which comes after "Pick the basil" and "Mill the skins again". She adds "Unload the crates" to the chores that come first, and doesn't save yet. In a second tab she deletes "Mill the skins again" and brings it back, so that "Cook lunch" comes after it again. In the first tab she presses Save.
- Right answer: "Cook lunch" comes after all three, or the form stops and asks. She never took that link off, and NOTES.md says "The chores that came after it do so again". The form does stop, with "Keep mine" and "Use theirs", when an ordinary edit changes the same field.
- What it did: The chore left the open form and never returned to it. Save worked at the first press, with no message, and "Cook lunch" now comes after only the crates and the basil. The same happens if she adds the crates while the chore is deleted. If she changes only the minutes, the link is kept.

**2. "Bring back" opens the chore's edit dialog, which nobody asked for.**

- Input: Nonna presses "Edit Mill the skins again", "Delete this chore" and "Delete". Without leaving the screen, she presses "Bring back “Mill the skins again”". That's the ordinary way to use it.
- Right answer: The chore is back in the listing, and no dialog is open. That one closed when she deleted the chore.
- What it did: The chore came back, and "Edit a chore" opened over the screen with the cursor in its name, at 1280 and 390 pixels. It also opens in another tab that had the chore's form open when it was deleted, even while she's filling in "A new chore" there. Nothing is lost if she cancels it.

### For the owner to decide

Each does what TICKET.md, NOTES.md or README.md says, but could hurt someone.

- **Two chores that are brought back can swap places.** Sal's list is "Unload the crates", "Wash the Romas" and "Scald the Romas". Nonna deletes the washing and brings it back, and then does the same with the scalding. Both tell Sal "Claim it to have it back in its old place". He claims them from the top, and gets unload, scald, wash, which his list warns will be stuck. Each was second when it was deleted.
- **On a day of 60 chores, the offer stays but can never be used.** The only way to make room is to delete another chore, and that replaces the offer for good. The refusal says only "A day can have up to 60 chores."
- **Someone else can claim a relative's chore once it's back.** Gino claimed Sal's, and Sal was refused. That's the first open question in NOTES.md.
- **A relative's mischief works as README.md says.** Gino took the name "Sаl", with a Cyrillic а, beside Sal. By renaming himself he also used up the day's 200 attempts, after which it takes no new one.

### What else was tried, with no bug found

- 250 random days of up to 4 people and 12 chores, with many ties and cooking chores, through the built server. Every start time matched a separate minute-by-minute model. The 122 that got stuck each showed a circle, and the rest didn't finish below “No lists can go below”.
- On each of those, everyone pressed Play at once and got one attempt. A chore was then deleted, and four requests to bring it back were sent at once, of which just one of the organizer's two worked. Once it was claimed, the lists and scores were as before. The server was killed in between on five days.
- A stranger, a visitor, an admin, and a relative who is removed with a screen open. A deletion and a return that are sent again after a restart. A second server on the same data, which waits, and a data file cut short, which starts with what's left and warns in the log.
- Names with invisible characters, emoji and Arabic, a title with markup, dates in the years 1 and 9999, and attempts that don't exist.
- The ticket's case 8 in pictures, at 1280 and 390 pixels, and its printed sheets.
- The largest day, whose scoreboard and report took 52 ms together.

Only Chromium was used. Password resets, staff's screens and a full server weren't tried.
