# Reviews

## 2027-01-08, at b9ff48d

Two bugs, both on the Chores screen, and both seen in Chromium against the built server. Nonna is the organizer, and each starts on a new classic day.

### Bugs

**1. Saving a form that was open meanwhile loses the link to a chore that's been brought back, with no warning.**

- Input: In one tab, Nonna opens "Edit Cook lunch", which comes after "Pick the basil" and "Mill the skins again". She adds "Unload the crates" to the chores that come first, and doesn't save yet. In a second tab she deletes "Mill the skins again" and brings it back, so that "Cook lunch" comes after it again. In the first tab she presses Save.
- Right answer: "Cook lunch" comes after all three, or the form stops and asks. She never took that link off, and NOTES.md says "The chores that came after it do so again". The form does stop, with "Keep mine" and "Use theirs", when an ordinary edit changes the same field.
- What it did: The chore left the open form and never returned to it. Save worked at the first press, with no message, and "Cook lunch" now comes after only the crates and the basil. The same happens if she adds the crates while the chore is deleted. If she changes only the minutes, the link is kept.

**2. "Bring back" opens the chore's edit dialog, which nobody asked for.**

- Input: Nonna presses "Edit Mill the skins again", "Delete this chore" and "Delete". Without leaving the screen, she presses "Bring back “Mill the skins again”". That's the ordinary way to use it.
- Right answer: The chore is back in the listing, and no dialog is open. That one closed when she deleted the chore.
- What it did: The chore came back, and "Edit a chore" opened over the screen with the cursor in its name, at 1280 and 390 pixels. It also opens in another tab that had the chore's form open when it was deleted, even while she's filling in "A new chore" there. Nothing is lost if she cancels it.

### For the owner to decide

Each does what TICKET.md, NOTES.md or README.md says, but could hurt someone.

- **Two chores that are brought back can swap places.** Sal's list is "Unload the crates", "Wash the Romas" and "Scald the Romas". Nonna deletes the washing and brings it back, and then does the same with the scalding. Both tell Sal "Claim it to have it back in its old place". He claims them from the top, and gets unload, scald, wash, which his list warns will be stuck. Each was second when it was deleted.
- **On a day of 60 chores, the offer stays but can never be used.** The only way to make room is to delete another chore, and that replaces the offer for good. The refusal says only "A day can have up to 60 chores."
- **Someone else can claim a relative's chore once it's back.** Gino claimed Sal's, and Sal was refused. That's the first open question in NOTES.md.
- **A relative's mischief works as README.md says.** Gino took the name "Sаl", with a Cyrillic а, beside Sal. By renaming himself he also used up the day's 200 attempts, after which it takes no new one.

### What else was tried, with no bug found

- 250 random days of up to 4 people and 12 chores, with many ties and cooking chores, through the built server. Every start time matched a separate minute-by-minute model. The 122 that got stuck each showed a circle, and the rest didn't finish below “No lists can go below”.
- On each of those, everyone pressed Play at once and got one attempt. A chore was then deleted, and four requests to bring it back were sent at once, of which just one of the organizer's two worked. Once it was claimed, the lists and scores were as before. The server was killed in between on five days.
- A stranger, a visitor, an admin, and a relative who is removed with a screen open. A deletion and a return that are sent again after a restart. A second server on the same data, which waits, and a data file cut short, which starts with what's left and warns in the log.
- Names with invisible characters, emoji and Arabic, a title with markup, dates in the years 1 and 9999, and attempts that don't exist.
- The ticket's case 8 in pictures, at 1280 and 390 pixels, and its printed sheets.
- The largest day, whose scoreboard and report took 52 ms together.

Only Chromium was used. Password resets, staff's screens and a full server weren't tried.
