# The Class Crosses an Ocean

This page is an attendance log for a retirement village's water aerobics class, with a goal that its
frailest member can help to reach. After each session, members tap their names on a tablet by the
pool, and say whether they met targets of their own. Every tap moves one shared boat towards an
island that's a few weeks away. At each island there's a postcard for the noticeboard, and a card
for each member.

You can [run it](#running-it), follow [an example](#an-example), or read
[what's proved](#whats-proved-and-whats-only-tested), [the rules](#the-rules),
[the limits](#the-limits) and the guide to [the code](#the-code).

## Running it

The page has no server, and is written in Stet. Run these in the project's folder.

    stet run --watch    # serves it at http://127.0.0.1:8080
    stet test           # runs the tests, some of them in Chromium
    stet prove          # proves the claims
    stet release        # writes site/dist, which works from any folder of a static host

## An example

This takes a new class to its first postcard in one sitting.

1. Open the page. Type Ann under **Name**, tap **Get into the water**, and press **Add to the
   crew**. Do the same for Bo and Dot.
2. Set **The class meets** to "once a week". To make the first leg short, set **How many usually
   come?** to 1. Press **Set sail**, and the page says "6 miles to Lantern Rock".
3. Tap **Ann**, and then **Yes, I met it**. It says "3 miles to Lantern Rock".
4. Tap **Bo**, and then **Not this time**. It says "1 mile to Lantern Rock".
5. Tap **Dot**, and then **Yes, I met it**. It says "Land ho! It's Lantern Rock", and that 2 miles
   will carry into the next leg.
6. Press **Go ashore**. The postcard has today's date, and reads:

   > Dear all,
   >
   > Together we sailed 6 miles from Handrail Harbour, and arrived with 2 to spare. The keeper
   > leaves the light on, and the kettle too.
   >
   > Aboard: Ann, Bo and Dot.
   >
   > With love from the whole crew

   Under it is "Next, Teapot Island. We've been sailing 8 miles a week, so it's 24 miles on. We
   start with 2 carried over."
7. Press **Sail on**. It says "22 miles to Teapot Island".

That screen is **Today**. **Chart** shows the whole voyage, with twelve islands to an ocean.
**Postcards** keeps every card, and **Crew** changes the list. **Logbook** corrects a session,
enters one that was missed, and has backups and **Start again** under Safekeeping. On the first
screen, **Try a sample class** opens an invented class that's a few taps from an island, and saves
nothing.

## What's proved, and what's only tested

The rules for miles, islands, check-ins, the crew and who is celebrated are proved for every voyage.
The proofs are about what the screens are given. Passing each tap to those rules is only tested, and
so is all that's worded, drawn, printed or saved. Each subject below says which of its rules are
which, and [Where the proofs stop](#where-the-proofs-stop) gives the gaps.

Most tests are examples that drive the page and read it back. They try second taps, half-filled
forms, two tabs at once, midnight, a full browser, bad backups, small windows and printing. Others
compare the page with plain models, on generated input. Those cover the boat's miles, every word of
both kinds of card, and two tabs in a browser that's sometimes full.

## The rules

A *leg* is the stretch from one island to the next. Its *postmark* is the day of its last session.
"On that leg" means at a session that belongs to the leg, whatever its date.

### The boat and the islands

These are proved.

- **A modest target moves the boat as far as an ambitious one.** Coming is 2 miles, and meeting the
  target makes it 3. Nothing else earns miles, not even a return.
- **An island never moves once it's announced.** Only restoring a backup or starting again replaces
  the voyage, and each is done only after a yes.
- **The first leg** has 2 miles for each member who usually comes, at each of three weeks' sessions.
  That number of members is never more than the list, and is the whole list unless someone chooses.
- **Each later island is three weeks from the last, at the class's pace.** The pace is the average
  of the last four weeks in which the class met, rounded up to a whole mile. A week is the seven
  days that end with a session, so a closed pool doesn't shrink the leg.
- **Every extra mile carries into the next leg.** If that would leave less than a week to sail, the
  island goes a week beyond the boat. The number carried over is the same before the landfall, on
  the postcard and on the next leg. Later corrections can change it, but never to less than 0.
- **The class can go ashore exactly when the boat has reached the island** and the leg has a
  session. It waits for someone to press Go ashore, so that everyone can check in first.
- **If nobody does, the first tap of a new session makes the landfall,** when that session is later
  than all of the leg's. That tap belongs to the new leg, and has no say in where its island goes.
- **"At our pace" gives the time to the island, to the nearest week.** It uses the same average, of
  the sessions before today. Until those make four weeks, it uses the pace that the island was
  announced with, however few have come.

It's only tested that "How many usually come?" follows the size of the list until someone chooses,
and that proud moments and No fuss have no say in where later islands go.

### Check-ins and corrections

These are proved.

- **There's one session a day, and a member's first answer in it is never refused.** A second answer
  replaces the first, and neither changes any other check-in or anyone's present target.
- **Any check-in can be changed or undone,** unless that would put the boat behind an island where
  the class has landed. Then nothing changes.
- **A session keeps its leg for as long as anyone is in it,** so a latecomer on the day of a
  landfall is still on the postcard. A session that's emptied and entered again is a new one.
- **A missed session goes on the first postcard whose postmark is later than its day.** It then
  makes no landfall, and its miles all count. Any other new session goes on the leg being sailed. No
  new session changes the postmark of a postcard that has anyone on it.
- **A check-in is saved with a target, and keeps it through a change of answer.** Today's takes the
  member's present target. An earlier day's takes the one that was chosen for it, or else that of
  their latest earlier check-in, or else that of their earliest later one, or else the present one.
  A chosen target is accepted exactly when it isn't blank or [too long](#sizes).

It's only tested that, for an earlier day, **Change my target** chooses the target of that check-in
alone. The choice is saved with the answer, and forgotten if the question is cancelled.

### The crew

These are proved.

- **A member is added or changed exactly when they'd have a name of their own and a target,** and
  neither is [too long](#sizes).
- **A change to one member changes nobody else,** and no check-in or island. It alters the class's
  postcards only to show their new name, or to follow their No fuss.
- **Someone who leaves is taken off the list,** and their miles and their place on postcards stay.

### Returns, milestones and No fuss

These are proved.

- **A return** is coming after more than 14 days, in which the class met at least twice.
- **A milestone** is a first session, a 10th, every 25th, or meeting a target for the first time. A
  target that's met at a first session earns no cheer, then or later.
- **What a member earns** depends only on their own check-ins, and on which days the class met.
- **The class's postcard and each day's good news** have just the returns and milestones that were
  earned on that leg or that day.
- **"No fuss, please" keeps a member's returns and milestones off both,** on old postcards too.
  They're still Aboard, their own cards keep everything, and turning it off brings it all back.

It's only tested that No fuss starts off, and that the thanks and the dolphins follow it too.

### The class's postcard

These are proved.

- **Aboard has everyone who came on that leg, once, and nobody else.** It's in alphabetical order,
  and names that sort alike are in the order of joining. It follows corrections and changes of name.
- **On the horizon has just those who came on that leg and are one, two or three sessions short** of
  a 10th or a multiple of 25, in the order of Aboard. So it names someone who came and has since
  left the list. It leaves out anyone with No fuss, and anyone whose name would point to an absence.
- **It counts all of a member's sessions up to and including the postmark,** on any leg, as the
  cheers do. So it never gives notice of a session that was cheered by then, and while the postmark
  stays the same, no later session changes it.
- **The postcard gives away no proud moment, and no target's words.** It's the same whoever is on or
  off the list, and whoever has joined but never come.

These are only tested.

- **Its wording ranks nobody, and mentions no absence.** The first postcard leaves out first
  sessions, since everyone is new.
- **On the horizon comes just above the signature,** on old postcards too, as in "On the horizon:
  Ann and Dot are nearing their 25th session. Bo is nearing their 10th session." As under Three
  cheers, the sentences follow the order of the names. With nobody to name, there's no paragraph.
  Members' cards, the good news and the thanks don't have it.

### Members' cards and proud moments

These are proved.

- **There's one card for each member who came on that leg,** and for anyone else now on the list
  whose first session was on or before its postmark. They're in the order of Aboard. **Print all**
  is given just the cards of those on the list.
- **A card has its member's name and the day of their first session.** From that leg, it has just
  their own "Welcome aboard!" (but not on the first leg), "Welcome back!", milestone sessions,
  reached targets as worded that day, and proud moments. Targets and moments go earliest first.
  Cards follow corrections and changes of name.
- **Someone who was away gets the same card as someone with nothing to celebrate.** Other members
  have no bearing on a card's own lines, except through which days the class met.
- **A check-in can have one proud moment.** It's accepted exactly when it isn't [too long](#sizes),
  once its spaces are tidied as a target's are, and a blank removes it. It survives a change of
  answer, and goes when its check-in is undone. It changes no answer, no other check-in, no
  announced island and none of the boat's miles.

These are only tested.

- **Members' cards, on any postcard, lists the names,** and shows no card until one is tapped, since
  the whole class may be looking.
- **A card takes only its picture, postmark and opening from the class's postcard.** "Welcome back!"
  brings a dolphin, and milestone sessions come once each, earliest first.
- **Cards print one at a time or all together,** and each starts a fresh sheet.
- **A member who has checked in writes a moment by tapping their name again.** One that's too long
  is refused with the reason. Its words show only in its form and on their own card.
- **Moments and targets are printed as typed,** so a member's own words may name someone else or
  mention an absence. Nothing else on their card does, and it ranks nobody.

### The Today screen

These are only tested.

- **The thanks says "You moved the boat" for either answer,** though the chart's figures move by 2
  or 3.
- **Only the latest thanks shows,** at the foot of the window, where it covers neither the chart nor
  the links. It goes after five seconds, on OK, or when the crew changes.
- **On a wide screen the good news is under the chart,** and scrolls there if there's a lot. The
  chart shrinks to make room for it, and further while Go ashore shows. In a window under 576 pixels
  high, they all scroll with the page. On a narrow screen the news stays below the names, so that
  they don't move.

### Saving, backups and other tabs

These are proved.

- **No backup is restored whose crew breaks [the crew's rules](#the-crew),** or that has a proud
  moment or an island's pace [over the limit](#sizes).
- **An unread text is discarded only after a yes.** That's a saved voyage that couldn't be read.
- **Every save goes through one of three functions,** which the compiler checks. They're
  `club.change`, `club.replace_voyage` and `unread.discard`.

These are only tested.

- **The voyage is kept in this browser, and a backup has all of it.** A good backup is accepted, and
  a bad one is refused with one reason: the crew, or else the pace, or else the moment. Voyages and
  backups from before proud moments and No fuss open with no moments, and No fuss off.
- **A backup or a saved voyage is checked as it's read.** Its islands must be in order, the boat
  can't be behind a landfall, and each check-in must have a member and a leg.
- **The voyage that's already in the browser opens even if its backup would be refused,** as it may
  be after an earlier version or an edit by hand. The Logbook then warns of each reason. Renaming a
  member or shortening the moment mends those two.
- **If the saved voyage can't be read, the page says so,** and the next change starts a new one.
  **Download the unread voyage** gives the old text, unchanged. It's beside that notice, and then on
  the first screen and under Safekeeping for as long as the browser holds the text, even after Start
  again. If there are several such texts, each has its own buttons.
- **Discard, beside each download, asks first and advises downloading.** After a yes, just that text
  goes, its room is free, and any unsaved changes are tried again. A save that fails while any such
  text is held says that discarding it may help.
- **If the browser can't save, a notice says so** at the foot of the window. The changes stay on the
  page, go into a backup, and are included in the next save that works. If another tab saves first,
  this one says that its own changes can't be saved, and to reload and enter them again.
- **A form gives way to another tab.** A member's form closes, unsaved, when another tab changes
  that member. A proud moment's form does the same when another tab changes that moment, undoes its
  check-in or renames its member. A target for an earlier day is dropped when another tab renames
  its member, and gives way to a check-in that another tab has saved for that day.

## The limits

### Sizes

| What | Its limit |
|-|-|
| A name | It has at most 30 letters. |
| A target or a proud moment | It has at most 80 letters. |
| A missed session | It can be entered for 90 days. |
| An island's pace in a backup | It's at most 1,000,000 miles a week. |
| The class's postcard on paper | One A4 or Letter sheet, with half-inch margins, holds 40 names of 30 letters that are each named twice, unless most of the letters are as wide as a W. It also holds 24 that are each under Aboard, Three cheers and On the horizon. The picture shrinks to make room, the type is never under 10 points, and a longer card runs on to more sheets. |
| A member's card on paper | It's for A4 or Letter, in type of at least 14 points, and a long one runs on. |
| A name's button | On a tablet held either way, it keeps an ordinary word of up to 12 letters whole, on Today, in a Logbook session and under Members' cards. A word that's too wide to go beside the icon goes under it. One that's wider than the button is split, as 12 very wide capitals may be. |
| A screen of 1024 by 768 | The good news begins in sight, however long the list is. A postcard's long message scrolls beside the picture, and the buttons stay in sight. |
| The window | From 360 by 360 up, Go ashore and every line of the news can be brought into sight. That's tested in 25 sizes. |

### Islands and postcards

- **Going ashore before everyone has tapped shortens the next leg for good.** A week counts in full
  even if it's only part done, which makes the pace too low. A session that was held a day early
  makes it too high.
- **"At our pace" takes four weeks to catch up** with a change in turnout.
- **If nobody says how many usually come,** the first leg counts even those who never do.
- **A missed session can take the boat past the next island.** If the new leg has no session yet,
  Today says "0 miles", and there's no Go ashore until it has one.
- **A forgotten check-in can cost someone their cheer.** It may move their 10th session on to a
  postcard that's already printed, and nothing announces it.
- **Undoing a session's only check-in can move it off its postcard,** with no warning. The postmark
  goes back, and if the session is entered again, it may go on the next leg. So to mend a wrong
  name, enter the right one first.
- **A finished leg whose check-ins have all been undone keeps its postcard,** with nobody aboard.
  Its postmark is then the day of the landfall.
- **A session that a wrong clock dated in the future counts until it's undone** in the Logbook. It
  dates its leg's postcard, and draws missed sessions on to it, and that landfall waits for someone
  to press Go ashore. One that's dated in the past can become the day of a member's first session.
- **Earlier versions put every missed session on the leg being sailed,** and those stay there.

### Names, targets and moments

- **A missed check-in's target is a guess unless someone changes it,** since the page keeps no
  record of when a target changed. Earlier versions gave it the present target. Cheers and cards go
  by the target that was saved, so to mend one, undo the check-in and enter it again.
- **Mending a target's spelling makes it a new target,** which is cheered again.
- **The class's postcard can tell that a member met a target for the first time,** unless they have
  No fuss.
- **Names that only look alike count as different,** such as O'Neil and O’Neil. So do names that
  differ by an invisible mark, and a name may be only that.
- **Undo this check-in erases its proud moment without asking.**
- **Take off the list drops the form's other changes,** such as No fuss.

### The browser

- **The page has been tried only in Chromium,** and Stet's pages are experimental.
- **The voyage is sent nowhere,** so whoever has the device can see and change it.
- **Two copies of the page on one host share one voyage,** even in different folders. So Start again
  in one erases the other's.
- **A change that couldn't be saved is lost on a reload,** even a landfall and its new island.
- **Unsaved changes aren't merged with another tab's save.** Until the first tab is reloaded,
  neither it nor its backups have the other's changes.
- **An unread text that takes over half of the browser's room can stop every save,** and nothing on
  the page repairs one. After a discard, reload any other tab whose unsaved changes were made over
  that text, or its next change may put the text back.
- **Where a backup's islands lie is taken on trust,** beyond the checks above. If the voyage in the
  browser has a pace over the limit, Go ashore can fail.

### Where the proofs stop

- **The proofs rely on four jobs that are only tested.** These are tidying spaces, deciding that two
  names are the same, deciding that two targets are, and alphabetical order.
- **They say nothing of a step that ends in "Something went wrong",** and they rest on Stet's
  experimental model of a page.
- **The tests measure a printed card, but can't count sheets or read the size of its type.** Those
  were checked by hand, in Chromium.

## The code

All of it is in `site/src`. The claims are in the files of rules, apart from those on what may
replace or discard saved data, which are in `app`, `club` and `backup`.

| Part | Files |
|-|-|
| The rules | `logbook`, `crew`, `pace`, `voyage`, `occasions`, `postcard`, `member_card` |
| Lemmas for their proofs | `proofs/` |
| The invented world | `atlas`, `shapes`, `wording`, `sample` |
| The page's state | `club` changes the voyage, `saving` keeps it, `unread` has the unread texts, and `calendar` has today's date. The saved layout is recorded in the project's `saved/`. |
| The screens | `app`, `harbour` (the first screen), `deck` (Today), `ocean_chart`, `album` (Postcards), `logbook_screen`, `crew_screen` |
| Their dialogs and parts | `check_in`, `crew_forms`, `moment_form`, `form_dialog`, `bounce`, `landfall`, `member_cards_dialog`, `backup`, `unread_notices` |
| The drawings | `leg_chart`, `island_art`, `sea_art`, `postcard_view` |

Each file's tests are beside it, and `no_fuss.tests` follows that rule across the screens. Tests
take their voyages from `fixtures.tests`, and their steps on the page from `page_steps.tests`.
`older_backup.json` is a backup from before proud moments and No fuss.

Spec functions and the tests' plain models, such as `is_target_for` and `own_lines`, only look like
copies of the code that they check. Keep them apart from it, so that one slip can't change both.

The page uses Stet's look, dialogs, toasts, icons, file button, data table and zoomable frame. It
leaves out these parts.

- It doesn't use `widgets/tabs`, since the look's navigation links give each screen an address and a
  Back button. Members' cards aren't tabs either, since one would always be showing.
- It doesn't use `widgets/combobox`, since three large buttons suggest a target more easily than a
  list that opens.
- It doesn't use `avatar`, since a name in full is easier to find than initials.
- It doesn't use `extra/undo`, since going back to an earlier voyage could take an announced island
  away.
