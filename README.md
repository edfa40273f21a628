# Everyone to the Courtyard

A cooperative scheduling game about a family's tomato canning day. An organizer lists the chores, or starts from a classic passata day, and sends the family a link. Each relative claims chores and drags their own list into order. A chore with hands-on minutes cooks by itself once they're up, while its person gets on with the next. The app plays the lists together, draws who worked and who stood waiting for the mill, and shows the chain of waits that set the finishing time. The family then revises to beat its best attempt, and can print everyone's day by the clock. To try the day without a chore, the organizer can delete it and then bring it back.

    stet run --watch    # serves it at http://127.0.0.1:8081, and prints the mail that it would send
    stet test           # runs the tests, and with --scripts also tries the built server
    stet prove          # proves the claims

It needs no settings, but those commands need Node 22.15 or later. Create an account with the code that's printed, and press "Organize a day". To play a second relative, open the day's link in a private window.

[NOTES.md](NOTES.md) has the rules, and what was decided where the brief is silent.

## What's proved

These proofs are about the server's calls that return, and trust Stet's store. That the times, circles, waits and best attempt reach your screen as they were worked out is only tested. So is that a request which the rules allow is accepted.

About playing any lists (src/game/schedule.stet):

- Nobody has their hands on two chores at once, and no piece of equipment does two jobs at once.
- Everyone works down their own list in order. A chore that's started takes all its minutes and keeps its equipment for all of them, even while it cooks by itself. It starts only when all its earlier chores' minutes are up.
- Nobody stands idle: each chore starts in the first minute that its person's hands, its earlier chores and its equipment allow.
- Playing always ends. It leaves someone with chores undone only if their next one needs a chore that was never started, or equipment that the day doesn't have.

About circles, waits and the chain (src/game/circles.stet and waits.stet). These take as given that no chore is listed twice, and that the day has everything its chores need. Both are checked on every save.

- Everyone who is in a circle is named, and every step of a reported circle is true.
- Lists that get stuck always show a circle, and lists that finish never do.
- The waits fill all the time from when someone's hands come free to the next chore that they get to start. Each blames the earlier chore that ended last, or else equipment that was all in use and the job that freed it first. Which kind is blamed when several are all in use is only tested.
- The chain runs from the first minute to the last with no gap, and gives a true reason for each link. A link that only came next on someone's list starts when their hands come free. Any other, after the first, starts when the link before it is done, and that's one of its earlier chores or used the equipment that's named.

About every change that's saved (src/state.stet):

- Only you can add to your list or reorder it, and you can't claim a chore that's on another. Only you or the organizer can take one off yours, unless the whole day is deleted.
- A new attempt has just the people who are in the day, by their names, each with their whole saved list in its order. That it has each chore just once, with the right minutes and equipment, is only checked on every save.
- Only the organizer changes a day's details, chores or equipment, brings a chore back, or removes someone else from a day that goes on. Nobody is put in a day by someone else, or becomes the organizer of one that already exists.
- Only its organizer deletes a day, unless their account is disabled and an admin does it. That an admin's deletion takes all of that account's days, and works on a full server, is only tested.
- Nobody starts a day while they organize ten or more. That they can while they have fewer is only tested.
- A day keeps its one organizer, and its people have different names and different colors, of which there are 12. That's true of a new server, and every change keeps it true. That names which look alike count as the same is only tested.
- A saved attempt never changes, and goes only when its day does.

About the chores (src/chores.stet, src/game/flaws.stet and deletion.stet) and the score (src/game/scoring.stet and src/attempts.stet):

- Chores that pass the check on an organizer's edits number at most 60, with at most 12 kinds of equipment, and need only what exists. As long as their ids differ, none has to come after itself. That sound chores do pass is only tested.
- A chore's form is refused for its hands-on minutes just when they're more than its minutes. Otherwise the chore that's made of it has the figures that were entered. That saving it keeps them is only tested.
- The chore that's made of a form comes after each of the day's chores that the form names, and no other of them. That saving it keeps those links, and that an open form holds on to them while chores are deleted and brought back, are only tested.
- Deleting a chore and bringing it back, with no edit between, leaves the chores and equipment exactly as they were. The proof covers taking it out and putting it in, for chores that pass the check above and are kept in the order they were added. The rest is only tested: that order, saving the result, the chore's place on someone's list, that the same attempts count, and bringing it back after other edits.
- An attempt that has any chores has a finishing time just when every list got done, and that's when the last job ends.
- The best attempt is the earliest of the quickest that count. Which ones count is only tested.

About a day's link (src/access.stet and main.stet):

- Only the organizer is given a day's link. Outside src/state.stet, the compiler lets just one function read it, and that one gives it to nobody else. A test also looks for the link in the replies that a relative and an admin get, but can't make the calls that take a record or a list.

## What's only checked or tested

- **Checked on every save:** an attempt is a relative's true playing of every chore once, with the day's equipment. A new name for a person, a chore or some equipment can be read, and told from the others in its day. A deleted chore's place is kept only for whoever had it. Only staff set someone else's account name.
- **Checked on every save, and on the rows that a new release starts with:** a list holds only chores that exist and belongs to someone in the day, as does a deleted chore's place. A day's chores pass the check above, and have their own ids. A day has one organizer and at most 12 people, with different names, and leaves no people or attempts behind.
- **Tested on generated days,** up to the app's limits, with any equipment, any chores cooking and ids in any order: who gets a contested pot, against a model that ticks minute by minute, that a wait blames someone's own chore only while it cooks, and the time that no lists can go below. For days of up to six chores and four people, that's compared with the best of all possible lists.
- **Names** are tested with every character that Unicode gives no shape, every emoji and every direction mark. Which other characters are blank, or can reorder a name, was only tried in Chromium, with a few fonts.
- **Tested through the server:** that a report passes on its attempt's circles, waits and chain, when playing adds an attempt, and that valid requests are accepted. Generated joins, departures and changes test that the people in a day can match its time to beat, that verdicts don't change, and that a confirmed removal shuts a relative out. Generated claims, moves, deletions and returns test each chore's place on its list, against a plain model, and that deletions and claims never reorder a list. Scenes test when bringing a chore back is refused, and what it keeps of other edits. Scenes also start on data that earlier releases saved, which is in src/earlier_releases/. Two searches for a request that breaks a rule get every route in src/ that writes to save, between them.
- **Who can see a day.** Its details, chores and attempts are private rows, and it's proved that only someone in the day gets the `Viewer` that opens them. Who is in it, and who has or had claimed which chore, aren't private rows. What a link shows, that joining takes one, and that no reply tells an outsider anything are only tested. It's proved that only admins get an account's count of days and attempts from the function that works it out, and tested that the figures are right.
- **The page.** Nothing about it is proved. Its tests read back the lists, figures and timeline, with several people at once, screens that are behind and lost replies, and draw each of a day's screens on a phone with the widest names. Generated deletions and returns test what an open form saves, and which dialog shows. The “…” that ends a long label on the timeline was only checked in pictures, in Chromium.

## Details and limits

**A deleted chore's place.** A list keeps a place for each chore that's deleted from it, and the places are numbered along with the chores. However the list is changed, each place stays at its number, and the chores go around the places in their order. A chore that's claimed back fills its place, and the place of one that's gone for good closes up. Whenever a place is made, filled or closed, any that are past the list's end move up to it. So if just one chore was deleted from a list, it returns at its old number, or last if the list is now too short.

A place is kept until its chore is on that list again, the chore is gone for good or the list's person leaves the day. A chore that has been deleted from two people's lists has a place on each. An earlier release didn't record the order of several chores that were missing from one list. Their saved numbers are taken as their places, and two with the same number go in the order that they're listed.

**Mischief.** A day doesn't guard against a relative's mischief. One can use up its 200 attempts by renaming themselves, or imitate another's name. The organizer can remove that relative, and copy the day to start again with its chores and equipment.

**Names that look alike.** Characters that aren't drawn never tell two names apart, and those that could reverse a name are refused. Names can still look alike through what is drawn: letters such as a Latin and a Cyrillic a, or l and I, an accent that's hard to see, characters that a device has no font for, or words and numbers that swap places around right-to-left writing.

Names that an earlier release saved stay until someone changes them, even if they look alike, and a deleted chore can come back beside a look-alike that it already had. A saved name that would now be refused may be drawn in another order, so no new name beside it may have just the same letters.

**A disabled account still counts.** A relative whose account is disabled counts as a pair of hands until the organizer removes them. Until then, the time to beat and “No lists can go below” may be out of the others' reach.

**Deleting equipment is final.** Deleting equipment that a chore needs stops the earlier attempts counting for good. Adding it again under the same name doesn't bring them back.

**A full day can't take a chore back.** On a day of 60 chores, the offer to bring one back can't be used. The only way to make room is to delete another chore, and that replaces the offer.

**A nearly full server can fail a request,** even one that saves nothing, such as showing a large day's attempt. “Putting it online” says how much memory to give it.

## Finding your way

- share/ has the game's types, and src/game/ has its logic, as pure functions. Their longer proofs are in src/game/proofs/.
- src/state.stet has what's saved and its rules, and src/access.stet says who may see and do what. days, family, chores, lists and attempts export what the screens in site/src/ call.
- Accounts are Stet's starter's. Anyone can make one. The site's staff invite and disable accounts, and its admins also give roles and can demote or disable each other. Neither can see a family's day, though admins see how many days and attempts an account has, and can delete a disabled account's days.

The page uses Stet's look, sortable list, data table, MultiSelect, dialogs, tabs, toasts, tooltips, avatars and icons. It leaves out extra/zoomable, which would enlarge the timeline's text and pan the names out of view, where only time should stretch. Removing a relative asks with the dialog widget's AlertDialog, since its `confirm` closes if that relative leaves meanwhile. A day's four sections are links and not the tabs widget, so that each has an address.

## Putting it online
Stet's pages are experimental, and `stet doc KNOWN.pages` lists their known bugs.

For a hosting service, run `stet release --verify --target x86_64-linux-gnu` and then `stet deploy docker`, which adds a Dockerfile and out/backup. Ship everything in out/, and give it these settings. `stet doc DEPLOY BACKUPS` has the rest.
- HOST=0.0.0.0 serves other machines, and PORT is 8080 by default. HOSTS lists the names that people call it by, separated by commas, such as notes.example.com or a router's nas.lan or nas.fritz.box. The server refuses any other, apart from an address or a local name such as localhost.
- STET_BEHIND_PROXY=https says that a proxy in front of it handles TLS. With no proxy, as on a local network, set it to `none`. Passwords and cookies then travel unencrypted.
- DATA is the folder that it saves in, which has to be on a disk that lasts. After the first start, set DATA_THERE=1, so that it won't start empty if that disk is missing. Back it up with `out/backup --from FOLDER --to NEW_FOLDER`, and never with cp.
- Everything that's saved is held in memory, and once that's three quarters full nobody can save. STET_MEMORY sets the limit. Give it at least 1 GB if strangers can join, since the largest day takes about 30 MB, and one account may have ten. Below 112 MB, not even an admin can sign in to a full server.
- Several accounts can still fill a server of any size. If they do, sign in as an admin and open People from your account's page. Disable the accounts that have the most days and attempts, and press "Delete their days" beside each. That works while the site is full, and saving resumes with no restart. If new accounts keep coming, set `anyone_may_join` to false in share/joining.stet and release again.
- ADMIN_EMAIL and ADMIN_PASSWORD add an admin. Use an address that's yours, since its mail can reset the password. If no admin can sign in, a new address adds another.
- SMTP is the mail relay's HOST:PORT, and SMTP_LOGIN is user:password@HOST if it needs a login. MAIL_FROM is the sender's address, and SITE_URL is where a mail's links lead.
