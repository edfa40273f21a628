# Notes

## Rules that always hold

Who may see and do what:

- A visitor can only create an account, sign in or reset a password.
- Anyone who is signed in can start a canning day, and is then its organizer. Nobody can while they organize ten or more, and they're told to delete one first. Days that they've only joined don't count, and nobody loses a day for being over the limit.
- A day keeps its one organizer, who can delete it but can't leave it. It has at most 12 people.
- Nobody is in a day unless they started it or joined it themselves, by its current link. Nobody but the organizer is sent that link.
- Only the people in a day can see it. That goes for the site's staff and admins too. Admins see how many days each account organizes, and how many attempts those hold in all, and nothing else of a day. Other staff don't see even that. Someone who has the link sees the day's title, date, organizer and head count.
- Only the organizer changes a day's details, chores and equipment, brings a chore back, replaces its link, or removes someone else.
- Only its organizer deletes a day, unless their account is disabled and an admin does it. After confirming, an admin deletes all the days that the account organizes and no others, and can even while the site is full.
- Everyone in a day, the organizer included, can see every list, claim chores and play the lists.

Names:

- No two people in a day go by the same name, and nor do two chores or two kinds of equipment. Names are the same if they differ only in case, spaces or characters that aren't drawn, so “Mary Ann” and “Maryann” are one name. A new name is also refused if it shows nothing, or has a character that isn't drawn, other than a space that's wide enough to see, or the joiners, selectors and break hints that scripts and emoji use. README.md says what can still look alike, and what becomes of the names that an earlier release saved.

The chores:

- A chore never needs equipment or an earlier chore that doesn't exist, and never has to come after itself. Deleting a chore or some equipment takes it off the chores that needed it.
- A chore's hands-on minutes are a whole number from 1 to its minutes. An edit that would leave more is refused, and says why.
- Saving a chore's form never silently drops an earlier chore that's in the day, unless the organizer took it off. Deleted equipment leaves an open form. A deleted earlier chore is only hidden there, and shows again if it's brought back. Neither step stops the save, though the form asks once if an earlier chore that was saved goes for good. If the form is saved while that chore is deleted, the chore comes first again on its return only if it did before, and the organizer left it on.
- Deleting a chore and bringing it back, with no edit between, leaves the day's chores exactly as they were, and the same attempts count.

The lists:

- A chore is never on two lists, and nobody can take one that's on someone else's.
- Only you can add to your list or reorder it. The organizer may put another's chores back up for grabs, and then claim them like anyone else.
- A list holds only chores that exist, and belongs to someone who is in the day.
- Deleting chores and bringing them back never reorders anyone's list. While a list has changed only by deletions and by its person claiming those chores back, its chores stay in the order that they gave them, whichever they claim first. README.md says how a list keeps a deleted chore's place.

Playing:

- The lists are played only when every chore belongs to someone.
- An attempt plays everyone's list just as they had saved it, and never changes once it's been played.
- Nobody has their hands on two chores at once, and no pot, burner or other piece of equipment does two jobs at once.
- A chore keeps its person for its hands-on minutes, which come first. It cooks by itself for the rest, and nobody has to come back for it. One person may have any number cooking.
- A chore isn't done until all its minutes are up. Until then it keeps its equipment, and nothing that has to come after it starts. The day finishes when the last is done, even if everyone is resting.
- A pot that two people want goes to whoever has been ready for it longest. Someone is ready once their hands are free and the earlier chores are done. In a tie, it goes to the chore that the organizer listed first.
- Everyone follows their list in order. No chore starts before its earlier chores are done, or without its equipment.
- Nobody stands idle when their next chore could start.
- If people end up waiting on each other in a circle, everyone in it is named, and the attempt has no finishing time. Waiting for your own pot is a wait, and never a circle.
- The chain of waits runs from the first minute to the last, with no gap. A link ends when the hands come free, if the following link just came next on that list. Otherwise it ends when its chore is done.
- No lists ever finish below “No lists can go below”.
- The people in a day can always match its time to beat. So an attempt counts only while the minutes, hands-on minutes, equipment and earlier chores are as they were, whatever they're called, and the day has at least as many people as had chores in it, whoever they are.

## Other rules

Days and people:

- Removing someone replaces the day's link, so that they can't walk back in, even if they leave before the removal is confirmed. Otherwise someone who leaves by themselves can come back.
- A day's date is only a label, so the day can be used after it has passed.
- Anyone in a day may start a new day from a copy of its chores and equipment. Its people, lists, attempts and deleted chore aren't copied.

The chores:

- A day has at most 60 chores and 12 kinds of equipment, with up to 12 of each. A chore takes 1 to 480 minutes.
- A chore takes one of each kind of equipment that it needs, all at the same moment. Nobody holds a pot while they wait for a burner.
- Leaving a chore's hands-on minutes blank, or entering all its minutes, means hands-on throughout, even if the minutes change later. Cutting its minutes down to its hands-on minutes does the same.
- A new classic day has 5 hands-on minutes for sterilizing, and 10 for each simmering and sealing chore.
- The Chores and Lists screens show both figures for a chore that cooks. Totals of work count hands-on minutes.

Bringing a chore back:

- The Chores screen offers the organizer the last chore that was deleted, until it's back or another is deleted. The offer outlasts a restart, and nobody else gets it.
- A chore comes back as it was and where it was listed, but without any equipment that has been deleted since. The chores that came after it do so again, and other edits are kept.
- The organizer's own chore goes straight back on their list. Any other comes back up for grabs, marked with everyone whose list keeps a place for it, and anyone may claim it first.
- Bringing a chore back is refused, and says why, if its name has been taken, the day has 60 chores, or edits since would make it come after itself, in which case the circle is named. The offer stays.
- A screen that's behind is refused unless the chore on offer is just as it last saw it. So is a second press, once the chore is back.
- A chore's own form closes when it's deleted, and bringing it back opens no dialog, in any tab.

The lists:

- Going back to an attempt restores only your own list, without any chores that someone else has claimed since.
- “My list is ready” only tells the family, and never stops anyone from playing. It lapses when that list changes or a new attempt is played. Undoing the change before anyone plays brings it back.

Attempts and scores:

- Playing opens an earlier attempt, and doesn't add another, if it has the same lists, people, chores and equipment, down to their names and colors. After a rename, or with one more relative, the same lists make a new attempt, since the printed sheets need the new names. A day holds 200 attempts.
- Every attempt's clock times follow the day's current start time.
- Matching the best time doesn't beat it. The earlier attempt stays the best.
- An attempt's verdict compares it with the earlier ones that counted when it was played, so it stays the same whoever comes or goes.
- An attempt that doesn't count never asks “Can you beat it?”. Where only the head count rules it out, the list of attempts and its own page say how many people it needs. If the chores have changed too, they say that instead.
- “No lists can go below” is a limit for the people who are in the day now. It shares only hands-on minutes among them, but counts all the minutes for equipment and earlier chores, and the cooking that's left once the last hands come free. It can't always be reached.
- While an attempt counts and equals that limit, its page says that it can't be beaten. It doesn't ask anyone to beat it, and marks no link to break. The lists can be played again, but the Lists screen doesn't suggest it.

What an attempt shows:

- Waiting starts when someone's hands come free. Time after their last hands-on minute is rest, and isn't counted as waiting.
- If several things held a chore up, the one that cleared last is blamed. Where they cleared together, one chain is shown.
- A wait for a chore that cooks names that chore. Nothing says that someone is waiting for themselves.
- A list that's stuck on its own order is a circle of one, under “Nonna is waiting on their own list”, and names the chore that's further down.
- On the timeline, each chore that cooks has a row under its person's lane, which says when it's done. Equipment lanes show the whole chore.
- A tick that has no room for its whole time is left out. A label that's too long for its block ends with “…”, and a cooking block's words keep clear of its border.
- “By the clock” gives a cooking chore's hands-on minutes and the time that it will be done, and the replay says what's cooking.
- A stuck attempt's replay stops when the last chore is done, and then says who is stuck.
