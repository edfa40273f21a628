# Everyone to the Courtyard

This is a cooperative scheduling game about a family's tomato canning day, for a family to play together in their browsers. An organizer lists the day's chores, with the minutes, equipment and earlier chores that each one needs. Each relative claims some chores and puts their own list in order. The app then plays the lists together, and draws who worked and who stood waiting for the mill. It shows the chain of waits that set the finishing time, and the family revises its lists to beat its best attempt.

## Playing a day

You need Stet, and Node 22.15 or later. There's nothing to set up. Start the server from this folder:

    stet run --watch

1. Open http://127.0.0.1:8081 and press “Create an account”. Enter any email address, a name and a password, and press “Join”.
2. The server prints the mail that it would have sent. Enter the code from it, and press “Join” again.
3. Press “Organize a day”, and give the day a title. Leave it starting at 8:00 with “A classic passata day”, and press “Start the day”.
4. Under “Up for grabs”, press “Claim” on the top chore until all 21 are on your list.
5. Press “Play the lists”. The attempt's page says **“All done at 4:00 PM”**, which is 8 hours from start to finish.

You spent 30 minutes of that waiting for pots. A chore that has hands-on minutes cooks by itself once they're up, so you could have got on with something else:

6. Press “Revise your list”. Drag “Write the labels” to just above “Jar the Romas”, and “Set the long table” to just above “Cook lunch”.
7. Press “Play the lists” again. It now says **“All done at 3:30 PM”** and “7 h 30 min can't be beaten. Bravi!”.

Only more hands can do better. The Family screen has a link to send to your relatives, and you can play a second relative by opening it in a private window. On the Chores screen, the organizer can change the chores and equipment, or delete a chore to try the day without it and then bring it back. An attempt's page can print everyone's day by the clock.

[NOTES.md](NOTES.md) has the game's rules, and “Details and limits” below has a few more.

## What's proved, and what isn't

Each statement here is backed in one of three ways:

- **Proved** means that `stet prove` shows it for every input. The proofs are about the server's calls that return, and they trust Stet's store.
- **Checked** means that the server tests it on every save, and saves nothing if it's false.
- **Tested** means that `stet test` tries it on chosen or generated cases.

In short, the rules of play and the main rules about who may change what are proved. Nothing about the page is. It's only tested that the times, circles, waits and best attempt reach your screen as they were worked out, and that a request which the rules allow is accepted.

### Playing the lists

These are proved, in src/game/schedule.stet:

- Nobody has their hands on two chores at once, and no piece of equipment does two jobs at once.
- Everyone works down their own list in order. A chore starts only when all its earlier chores' minutes are up.
- A chore that's started takes all its minutes and keeps its equipment for all of them, even while it cooks by itself.
- Nobody stands idle. Each chore starts in the first minute that its person's hands, its earlier chores and its equipment allow.
- Playing always ends. It leaves someone with chores undone only if their next one needs a chore that was never started, or equipment that the day doesn't have.

Who gets a contested pot is only tested, against a model that ticks minute by minute. The generated days go up to the app's limits, with any equipment, any chores cooking and ids in any order.

### Circles, waits and the chain

These are proved, in src/game/circles.stet and waits.stet. They take as given that no chore is listed twice and that the day has everything its chores need, both of which are checked.

- Everyone who is in a circle is named, and every step of a reported circle is true.
- Lists that get stuck always show a circle, and lists that finish never do.
- The waits fill all the time from when someone's hands come free to the next chore that they get to start. Each blames the earlier chore that ended last, or else equipment that was all in use and the job that freed it first.
- The chain runs from the first minute to the last with no gap, and gives a true reason for each link. A link that only came next on someone's list starts when their hands come free. Any other, after the first, starts when the link before it is done, and that's one of its earlier chores or used the equipment that's named.

It's only tested which kind of equipment is blamed when several are all in use, and that a wait blames someone's own chore only while it cooks.

### Attempts and scores

These are proved, in src/state.stet, src/attempts.stet and src/game/scoring.stet:

- A new attempt has just the people who are in the day, by their names, each with their whole saved list in its order.
- A saved attempt never changes, and goes only when its day does.
- An attempt that has any chores has a finishing time just when every list got done, and that's when the last job ends.
- The best attempt is the earliest of the quickest that count.

It's only checked that an attempt is a relative's true playing of every chore once, with the right minutes and equipment.

It's only tested which attempts count, when playing adds one, that verdicts don't change, and that the people in a day can match its time to beat. So is “No lists can go below”, which is compared with the best of all possible lists for days of up to six chores and four people.

### Who may change what

These are proved of every change that's saved, in src/state.stet:

- Only you can add to your list or reorder it, and you can't claim a chore that's on another. Only you or the organizer can take one off yours, unless the whole day is deleted.
- Only the organizer changes a day's details, chores or equipment, brings a chore back, or removes someone else from a day that goes on.
- Nobody is put in a day by someone else, or becomes the organizer of one that already exists.
- Only its organizer deletes a day, unless their account is disabled and an admin does it.
- Nobody starts a day while they organize ten or more.
- A day keeps its one organizer, and its people have different names and different colors, of which there are 12. That's true of a new server, and every change keeps it true.

These are only checked. All but the first are also checked on the rows that a new release starts with.

- Only staff set someone else's account name, and a deleted chore's place is kept only for whoever had it.
- A list holds only chores that exist. Lists and places belong to people who are in the day.
- A day from any release has one organizer and at most 12 people, with different names, and leaves no people or attempts behind.

It's only tested that someone with fewer than ten days can start one, and that a confirmed removal shuts a relative out. So is that an admin's deletion takes all of an account's days, and works on a full server. Two searches look for a request that breaks a rule, and between them they get every route in src/ that writes to save.

### Who may see what

These are proved, in src/access.stet and main.stet:

- A day's details, chores and attempts are private rows, and only someone in the day gets the `Viewer` that opens them.
- Only the organizer is given a day's link. Outside the module `state`, the compiler lets just one function read it, and that one gives it to nobody else.
- Only admins get an account's count of days and attempts from the function that works it out.

Who is in a day, and who has or had claimed which chore, aren't private rows. It's only tested that no reply tells an outsider anything, what a link shows, that joining takes one, and that the admins' figures are right. A test also looks for the link in the replies that a relative and an admin get, but can't make the calls that take a record or a list.

### Writing the chores

These are proved, in src/chores.stet, src/game/flaws.stet and deletion.stet:

- Chores that pass the check on an organizer's edits number at most 60, with at most 12 kinds of equipment, and need only what exists. As long as their ids differ, none has to come after itself.
- A chore's form is refused for its hands-on minutes just when they're more than its minutes. Otherwise the chore that's made of it has the figures that were entered.
- That chore comes after each of the day's chores that the form names, and no other of them.
- Taking a chore out and putting it back in, with no edit between, leaves the chores and equipment exactly as they were. That's for chores that pass the check above and are kept in the order they were added.

It's checked that a day's chores pass that check and have their own ids, both on every save and when a new release starts.

These are only tested:

- Sound chores pass the check, and are kept in the order they were added.
- Saving a form keeps its figures and its earlier chores, and an open form holds on to those while chores are deleted and brought back.
- A chore that's brought back is saved, the same attempts count, and other edits are kept. Bringing it back is refused when it should be.
- A deleted chore keeps its place on a list as a plain model says it should, and deletions and claims never reorder a list.

### Names, the page and older data

It's checked that a new name for a person, a chore or some equipment can be read, and told from the others in its day. That names which look alike count as the same is only tested, with every character that Unicode gives no shape, every emoji and every direction mark. Which other characters are blank, or can reorder a name, was only tried in Chromium, with a few fonts.

The page is only tested. Its tests read back the lists, figures and timeline, with several people at once, screens that are behind and lost replies. They follow the example above, and draw each of a day's screens on a phone with the widest names. Generated deletions and returns test what an open form saves, and which dialog shows. The “…” that ends a long label on the timeline was only looked at in pictures, in Chromium.

Tests also start the server on data that three earlier releases saved.

## Details and limits

**A deleted chore's place.** A list keeps a place for each chore that's deleted from it, and the places are numbered along with the chores. However the list is changed, each place stays at its number, and the chores go around the places in their order. A chore that's claimed back fills its place, and the place of one that's gone for good closes up. Whenever a place is made, filled or closed, any that are past the list's end move up to it. So if just one chore was deleted from a list, it returns at its old number, or last if the list is now too short.

A place is kept until its chore is on that list again, the chore is gone for good or the list's person leaves the day. A chore that has been deleted from two people's lists has a place on each. An earlier release didn't record the order of several chores that were missing from one list. Their saved numbers are taken as their places, and two with the same number go in the order that they're listed.

**Mischief.** A day doesn't guard against a relative's mischief. One can use up its 200 attempts by renaming themselves, or imitate another's name. The organizer can remove that relative, and copy the day to start again with its chores and equipment.

**Names that look alike.** Characters that aren't drawn never tell two names apart, and those that could reverse a name are refused. Names can still look alike through what is drawn: letters such as a Latin and a Cyrillic a, or l and I, an accent that's hard to see, characters that a device has no font for, or words and numbers that swap places around right-to-left writing.

Names that an earlier release saved stay until someone changes them, even if they look alike, and a deleted chore can come back beside a look-alike that it already had. A saved name that would now be refused may be drawn in another order, so no new name beside it may have just the same letters.

**A disabled account still counts.** A relative whose account is disabled counts as a pair of hands until the organizer removes them. Until then, the time to beat and “No lists can go below” may be out of the others' reach.

**Deleting equipment is final.** Deleting equipment that a chore needs stops the earlier attempts counting for good. Adding it again under the same name doesn't bring them back.

**A full day can't take a chore back.** On a day of 60 chores, the offer to bring one back can't be used. The only way to make room is to delete another chore, and that replaces the offer.

**A nearly full server can fail a request,** even one that saves nothing, such as showing a large day's attempt. “Putting it online” says how much memory to give it.

## Finding your way

These commands check a change:

    stet test     # runs the tests, and with --scripts also tries the built server
    stet prove    # proves the claims

This is where things are:

- share/ has what the server and the page both use, and src/game/ has the game's logic, as pure functions. Their longer proofs are in src/game/proofs/. src/game/naming.stet decides whether a name may be used.
- src/state.stet has what's saved, and lists its rules. src/state/ has what each rule tests, the spec functions that the proofs use, and the upgrades of earlier releases' rows.
- src/access.stet says who may see and do what. days, family, chores, lists and attempts export what the screens in site/src/ call, and src/places.stet keeps a deleted chore's place on a list.
- Each .tests file in src/ is named for a module or a subject. The helpers that they share are in src/helpers/, apart from `play` in main.tests and the starter's for accounts. src/earlier_releases/ has data that earlier releases saved, and test/ has the scripts that try the built server.
- Accounts are Stet's starter's. Anyone can make one. The site's staff invite and disable accounts, and its admins also give roles and can demote or disable each other. Neither can see a family's day, though admins see how many days and attempts an account has, and can delete a disabled account's days.

The page uses Stet's look, sortable list, data table, MultiSelect, dialogs, tabs, toasts, tooltips, avatars and icons. It leaves out extra/zoomable, which would enlarge the timeline's text and pan the names out of view, where only time should stretch. Removing a relative asks with the dialog widget's AlertDialog, since its `confirm` closes if that relative leaves meanwhile. A day's four sections are links and not the tabs widget, so that each has an address.

## Putting it online
Stet's pages are experimental, and `stet doc KNOWN.pages` lists their known bugs.

For a hosting service, run `stet release --verify --target x86_64-linux-gnu` and then `stet deploy docker`, which adds a Dockerfile and out/backup. Ship everything in out/, and give it these settings. `stet doc DEPLOY BACKUPS` has the rest.
- HOST=0.0.0.0 serves other machines, and PORT is 8080 by default. HOSTS lists the names that people call it by, separated by commas, such as notes.example.com or a router's nas.lan or nas.fritz.box. The server refuses any other, apart from an address or a local name such as localhost.
- STET_BEHIND_PROXY=https says that a proxy in front of it handles TLS. With no proxy, as on a local network, set it to `none`. Passwords and cookies then travel unencrypted.
- DATA is the folder that it saves in, which has to be on a disk that lasts. After the first start, set DATA_THERE=1, so that it won't start empty if that disk is missing. Back it up with `out/backup --from FOLDER --to NEW_FOLDER`, and never with cp.
- Everything that's saved is held in memory, and once that's three quarters full nobody can save. STET_MEMORY sets the limit. Give it at least 1 GB if strangers can join, since the largest day takes about 30 MB, and one account may have ten. Below 112 MB, not even an admin can sign in to a full server.
- Several accounts can still fill a server of any size. If they do, sign in as an admin and open People from your account's page. Disable the accounts that have the most days and attempts, and press "Delete their days" beside each. That works while the site is full, and saving resumes with no restart. If new accounts keep coming, set `anyone_may_join` to false in share/joining.stet and release again.
- ADMIN_EMAIL and ADMIN_PASSWORD add an admin. Use an address that's yours, since its mail can reset the password. If no admin can sign in, a new address adds another.
- SMTP is the mail relay's HOST:PORT, and SMTP_LOGIN is user:password@HOST if it needs a login. MAIL_FROM is the sender's address, and SITE_URL is where a mail's links lead.
