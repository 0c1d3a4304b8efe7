# The Class Crosses an Ocean

A water aerobics log that turns attendance into one shared voyage. It's meant for a tablet by the
pool, with a goal that the frailest member of the class can help to reach.

1. Add the crew, each with a target of their own, and **set sail**. Or choose **Try a sample
   class**, which is a few taps from an island.
2. After each session, members **tap their names** and say whether they met their targets.
3. When the boat reaches the island, **go ashore**. There's a postcard for the noticeboard and a card
   for each member, and the next island is announced.

**Chart** shows the whole voyage, twelve islands to an ocean. **Logbook** corrects a session, enters
one that was missed, and makes a backup. The voyage is kept in one browser and sent nowhere, so
whoever has the device can see and change it.

It's written in Stet, whose pages are experimental. It has been tried only in Chromium.

    stet run --watch    # serves it at http://127.0.0.1:8080
    stet test           # runs the tests
    stet prove          # proves the claims
    stet release        # writes site/dist, which works from any folder of a static host

## What's been decided

The brief left these open, and they're now settled.

- **Does someone who misses their target move the boat?** Yes. Coming is 2 miles, and meeting the
  target makes it 3. A return is celebrated, but earns no extra miles. The thanks says "You moved
  the boat" for either answer, though the chart's figures still move by 2 or 3.
- **How far is "a few weeks"?** Three weeks from the last island, at the average of the last four
  weeks in which the class met. Weeks with no session are skipped, so a closed pool doesn't shrink
  the leg. If the miles carried over would leave less than a week to sail, the island goes a week
  beyond the boat. The first leg counts 2 miles for each member who usually comes, at each of three
  weeks' sessions. Set sail asks how many that is. It follows the size of the list until someone
  chooses, and is never more than that.
- **What's "at our pace"?** That same average, of the sessions before today, rounded up to a whole
  mile. While those make fewer than four weeks, it's the pace that the island was announced with,
  however few have come. The time is to the nearest week. It takes four weeks to catch up with a
  change in turnout, and it never moves an island.
- **When is a landfall?** When someone presses Go ashore, so that the whole class can check in
  first. If nobody does, the next session's first answer does it. A latecomer on the same day is
  still on the postcard.
- **What's a return?** Coming after more than 14 days, in which the class met at least twice.
- **What's a milestone?** A first session, a 10th, every 25th, and meeting a target for the first
  time, after one's first session. The class's postcard never says what the target was. The first
  postcard leaves out first sessions, since everyone is new.
- **How much fits on a postcard?** Forty names of 30 letters, each named twice, print on one A4 or
  Letter sheet with half-inch margins, unless most of the letters are as wide as a W. So do 24, each
  named under Aboard, Three cheers and On the horizon. The picture shrinks to make room, and the
  message's type is never under 10 points. A longer card runs on to more sheets. On a screen of 1024
  by 768, a long message scrolls beside the picture, and the buttons stay in sight.
- **How much fits on a name's button?** On a tablet held either way, it keeps an ordinary word of up
  to 12 letters whole: on Today, in a Logbook session and under Members' cards. A word that's too
  wide to go beside the icon goes under it. One that's wider than the button is still split, as 12
  very wide capitals may be.
- **Can a mistake be undone?** Any check-in can, unless that would put the boat back behind an island
  where the class has landed. Postcards follow corrections and changes of name. There's one session
  a day, and a missed one can be entered for 90 days.
- **Which postcard does a missed session go on?** The first whose postmark is later than its day, and
  then it makes no landfall. If there's none, it's treated as today's would be. A postmark is the day
  of the leg's last session. A saved session keeps its leg, but one that's emptied and entered again
  is a new one, so a leg's last session may then go on the next leg.
- **Which target is a missed check-in about?** A new check-in for a day before today takes the target
  of that member's latest earlier check-in, or else their earliest later one, or else their present
  target. That can be wrong, so for such a day **Change my target** changes the target of that
  check-in alone, with a target's usual limits. It's saved with the answer, and forgotten on Cancel. A
  saved check-in keeps its target, so to mend one, undo it and enter it again.
- **What about a session that a wrong clock dated in the future?** It counts until it's undone in the
  Logbook. So it dates its leg's postcard, and that landfall waits for someone to press Go ashore.
- **Can someone leave?** They can be taken off the list. Their miles and postcards stay.
- **What if a backup has two members with one name?** It's refused with the reason, as is any other
  crew that breaks the crew's rules, which are below. Those are checked on a backup, and not on the
  voyage that's already in the browser.
- **What if a backup has an absurd pace?** It's refused with the reason if any island's pace is over
  1,000,000 miles a week.
- **What if the saved voyage can't be read?** The page says so, and the next change starts a new one.
  **Download the unread voyage** gives the old text, unchanged. It's beside that notice, and then on
  the first screen and under Safekeeping for as long as the browser holds the text, even after Start
  again. If there are several such texts, each has a button.
- **What if an unread text takes up the room?** One that takes over half of it can stop every save. A
  save that fails while any is held says that discarding it may help. Beside each download button is
  one to discard that text, which asks first and advises downloading it. After a yes its room is
  free, and any unsaved changes are tried again. Nothing on the page repairs such a text. Another
  tab whose unsaved changes were made over it has to be reloaded, or its next change may put the
  text back.
- **What if the browser can't save?** A notice says so at the foot of the window. The changes stay on
  the page, go into a backup, and are included in the next save that works. But if another tab saves
  first, the two aren't merged. The first tab then says that its own changes can't be saved, and to
  reload and enter them again. Until it's reloaded, neither it nor its backups have the other's.
- **What if two tabs change one member?** A member's form closes, unsaved, when another tab changes
  that member. A proud moment's form does the same when another tab changes that moment, undoes its
  check-in or renames its member. A target for an earlier day is dropped when another tab renames its
  member, and gives way to a check-in that another tab has saved for that day.

## Members' cards, proud moments and No fuss

- **Who has a card?** Everyone who came on that leg, and anyone else now on the list whose first
  session was on or before its postmark. **Members' cards**, on any postcard, lists their names in
  the order of Aboard. No card is shown until a name is tapped, since the whole class may be looking.
- **What does it say?** The class card's opening, and the day of their first session. Then, from that
  leg: "Welcome aboard!" (but not on the first leg), "Welcome back!" with the dolphin, their
  milestone sessions, the targets that they reached, as worded that day, and their proud moments.
  Lines of one kind go earliest first. Someone who was away gets the same card as someone with
  nothing to celebrate. Cards follow corrections and changes of name.
- **How do they print?** One at a time, or by **Print all**, which leaves out anyone who is off the
  list. Each starts a fresh A4 or Letter sheet, in type of at least 14 points, and a long one runs on.
- **What's a proud moment?** Up to 80 letters, which a member who has checked in writes by tapping
  their name again. There's one for each check-in. Its spaces are tidied as a target's are, a blank
  removes it, and a longer one is refused with the reason, in a backup too. It survives a change of
  answer, and goes when its check-in is undone. Its words show only in its form and on their own card.
- **Moments and targets are printed as typed, whatever they say.** So a member's own words may name
  someone else, or mention an absence. Nothing else on their card does, and it ranks nobody.
- **What does "No fuss, please" do?** It starts off. While it's on, that member is still Aboard. But
  the class's postcards, old ones too, the good news, the thanks and the dolphins show nothing of
  their first session, returns or milestones. Their own cards keep everything, and turning it off
  brings it all back.
- **Are they saved?** Both go into backups, and neither moves the boat or an island. Older voyages and
  backups open with no moments, and No fuss off.
- **What does Today show?** Only the latest thanks, at the foot of the window, where it covers neither
  the chart nor the links. It goes after five seconds, on OK, or when the crew changes. On a wide
  screen the good news is under the chart, and scrolls there if there's a lot. So at 1024 by 768 it
  begins in sight, however long the list is. The chart shrinks to make room for the news, and further
  while Go ashore shows. In a window under 576 pixels high, they all scroll with the page. On a
  narrow screen the news stays below the names, so that they don't move. In any window of at least
  360 by 360, Go ashore and every line of the news can be brought into sight.

## On the horizon

- **What does it say?** The class's postcard, old ones too, gives notice just above the signature:
  "On the horizon: Ann and Dot are nearing their 25th session. Bo is nearing their 10th session."
  That's for one, two or three sessions short of a 10th or a multiple of 25. Names and sentences are
  ordered as in Three cheers, and with nobody to name there's no paragraph. Members' own cards, the
  good news and the thanks don't have it.
- **Which sessions count?** All of that member's, on any leg, up to and including the day of the
  postmark. So it follows corrections and changes of name, and no later session changes it.
- **Who is left out?** The ticket says "each member", but two standing rules come first. Someone with
  No fuss isn't named, since the class is told nothing of their milestones. Nor is someone who didn't
  come on that leg, since a name that's missing from Aboard would point to an absence. Someone who
  came and has since left the list is still named, as they are in the rest of the postcard.

## Known limits

These are staying as they are, as are those given above.

- **A forgotten check-in can cost someone their cheer.** It may move their 10th session on to a
  postcard that's already printed, and nothing announces it.
- **A missed session can take the boat past the next island.** If the new leg has no session yet,
  Today says "0 miles", and there's no Go ashore until it has one.
- **Going ashore before everyone has tapped shortens the next leg for good.** The pace is also too low
  if the last week is only part done, and too high if a session was held a day early.
- **Undoing a session's only check-in can move it off its postcard,** with no warning, and the
  postmark then goes back. So to mend a wrong name, enter the right one first.
- **A finished leg whose check-ins have all been undone keeps its postcard,** with nobody aboard. Its
  postmark is then the day of the landfall.
- **A session that a wrong clock dated in the future draws missed sessions on to its postcard.** One
  that's dated in the past can become the day of a member's first session.
- **Mending a target's spelling makes it a new target,** which is cheered again.
- **Undo this check-in erases its proud moment without asking.**
- **Take off the list drops the form's other changes,** such as No fuss.
- **Two copies of the page on one host share one voyage,** even in different folders. So Start again
  in one erases the other's.

## The rules, and how they're kept

### Proved

These are proved of the rules, for every voyage. What's shown, printed and saved is only tested, and
the next section has the other limits. The claims are in the files of rules listed under The code.

**The boat and the islands**

- **A modest target moves the boat as far as an ambitious one.** A check-in is worth 3 miles or 2, by
  its answer alone.
- **A member's first answer of the day is never refused.** A second replaces it, and neither changes
  any other check-in. A correction is refused only if it would put the boat behind an island where
  the class has landed, and then nothing changes.
- **An answer is saved with the target described above:** today's with the present one, and an earlier
  day's with the one chosen for it, or else that of the visit before, or else the visit after, or else
  the present one. A change of answer keeps its target. A chosen one is accepted exactly when it isn't
  blank and has at most 80 letters.
- **Entering or correcting a day changes no member's present target,** and no other check-in's.
- **An island never moves once it's announced.** Restoring a backup or starting again replaces the
  whole voyage, and those are only done after a yes.
- **Each island is placed as described above:** the first by how many usually come, and the others
  by the average of the last four weeks in which the class met. A week is the seven days that end
  with a session, and counts in full even if the class met for only part of it.
- **The weeks to the island are worked out as described above,** from the sessions before today.
- **The class can go ashore exactly when the boat has reached the island** and the leg has a session.
- **Every extra mile carries into the next leg.** Each comes off the three weeks to the next island,
  until only a week is left. The number carried over is the same before the landfall, on the
  postcard and on the next leg. Later corrections can change it, but never to less than 0.
- **A missed session goes on the first postcard with a later postmark,** if there is one. It then
  makes no landfall, and its miles all count.
- **Any other new session is on the leg being sailed.** If the boat has arrived, and the session is
  later than all of that leg's, its first tap makes the landfall. That tap belongs to the new leg,
  and has no say in where its island goes.
- **A session keeps its leg for as long as anyone is in it.** No new session changes the postmark of
  a postcard that has anyone on it.

**The class's postcard**

- **It has everyone who came on that leg, once, and nobody else,** in alphabetical order. Names that
  sort alike are in the order of joining.
- **Each has just the returns and milestones that they earned on that leg,** or none with No fuss. The
  same goes for each day's good news. What a member earns depends only on their own check-ins, and on
  which days the class met. A target that's met at a first session earns no cheer, then or later.
- **On the horizon has just those who came on that leg and are one to three sessions short of a
  milestone,** apart from anyone with No fuss. Each is there once, with that milestone, in the order
  of Aboard.
- **On the horizon counts sessions as the cheers do,** so it never gives notice of one that was
  cheered on or before the postmark. While the postmark stays the same, no later session changes it.
- **It gives away no proud moment, and no target's words.** It can tell that a member met a target for
  the first time, and with No fuss, not even that. It's the same whoever is on or off the list, and
  whoever has joined but never come.

**Members' cards and proud moments**

- **There's one card for each member who came on that leg,** and for anyone else on the list whose
  first session was on or before its postmark. They're in the order of Aboard. Print all is given
  just the cards of those on the list.
- **A card has its member's name and first session, and just their own welcomes, milestones, targets
  and moments from that leg,** with or without No fuss. Someone who was away has only the name and
  first session. Other members have no bearing on these, except through which days the class met.
  Targets and moments are earliest first.
- **A proud moment is accepted exactly when its member has checked in and it has at most 80 letters,**
  once its spaces are tidied. A blank removes it. It survives a change of answer, and goes with its
  check-in. It changes no answer, no other check-in, no announced island and none of the boat's miles.

**The crew and backups**

- **A change to one member changes nobody else,** and no check-in or island. So it alters none of the
  class's postcards, except to show their new name, or to follow their No fuss.
- **A member is added or changed exactly when they'd have a name of their own and a target,** of at
  most 30 and 80 letters.
- **No backup is restored that breaks that rule,** or has a proud moment of over 80 letters, or a pace
  of over 1,000,000 miles a week.
- **An unread text is only discarded after a yes.**

### Where the proofs stop

- **The screens.** The proofs are about what the screens are given. Putting that into sentences,
  drawing it and printing it are only tested, and so are the thanks and the dolphins. So is passing
  each tap to the rules, with the right day and member.
- **Saving.** The compiler checks that only three functions, all in `club.stet`, write what's saved.
  That a change is really kept is only tested. One that the browser couldn't save is lost on a
  reload, even a landfall and its new island. It's also only tested that a save keeps an unread text,
  that a discard takes just the one that was asked about, and that a tab notices another's save.
- **Text.** Tidying spaces, deciding that two names or targets are the same, and alphabetical order
  are only tested, and the proofs rely on them. Names that only look alike, such as O'Neil and
  O’Neil, count as different. So do names that differ by an invisible mark, and a name may be only
  that.
- **Targets.** Cheers and cards go by the target that's saved with each check-in. The page keeps no
  other record of when a target changed, so a missed session's is a guess unless someone changes it.
  Earlier versions gave such a check-in the present target, and those stay as they were saved.
- **Members' cards.** A card takes its picture, postmark and opening from the class's postcard. That
  it takes nothing else is only tested, as is that its milestone sessions come once each, in order.
- **Legs.** "On that leg" means at a session that belongs to the leg, whatever its date. Earlier
  versions put every missed session on the leg being sailed, and those stay there. If nobody says
  how many usually come, the first leg's length counts the whole list, even those who never come.
- **Backups.** That a good one is accepted is only tested. A backup or a saved voyage is checked as
  it's read: its islands are in order, the boat isn't behind a landfall, and each check-in has a
  member and a leg. Where its islands lie is otherwise taken on trust.
- **The voyage that's already in the browser** isn't held to a backup's limits. An earlier version or
  an edit by hand may have left two members with one name, a long moment or an absurd pace. It still
  opens, and the Logbook says that its backups can't be restored. Renaming a member or shortening
  the moment mends those two. With an absurd pace, Go ashore can fail.
- **Errors.** The proofs say nothing of a step that ends in "Something went wrong", and they rest on
  Stet's experimental model of a page.

### Only tested

**A postcard's wording,** that it ranks nobody and mentions no absence, is tested on the page with
generated terms. One test allows a fixed set of sentences and not a word more. Another reads the
postcards of two classes that differ only in their targets and in members who never come. On the
horizon is compared with a plain model that reads the logbook.

**A member's card's wording** is tested in the same way, against a plain model that allows not a word
more. That no other screen shows a moment is tested by comparing the screens with and without one.

**That moments and No fuss have no say in where later islands go** is tested on generated voyages.

**Two tabs and a browser that's sometimes full** are compared with a plain model, on generated turns.
**That Go ashore and the news can be reached** is tested in 25 sizes of window, from 360 by 360 up.

Everything else on the screen is tested by example. Page tests read back the figures, the lists and
the boat's position, and try second taps, half-filled forms, two tabs at once, midnight, a full
browser, bad backups, doubled full stops, a phone's width, long words on a tablet's buttons, and
printing. The boat's miles are also compared with a plain model. The tests measure a printed card,
but can't count sheets or read the size of its type. Those were checked by hand, in Chromium.

## The code

All of it is in `site/src`, with each file's tests beside it. `older_backup.json` is a test's backup
from before moments and No fuss.

| | |
|-|-|
| The rules | `logbook`, `crew`, `pace`, `voyage`, `occasions`, `postcard`, `member_card` |
| Lemmas for their proofs | `proofs/` |
| The invented world | `atlas`, `shapes`, `wording`, `sample` |
| What's saved | `club`, with its layout recorded in the project's `saved/` |
| The screens | `app`, `harbour`, `deck`, `check_in`, `moment_form`, `landfall`, `member_cards_dialog`, `ocean_chart`, `album`, `logbook_screen`, `backup`, `crew_screen`, `crew_forms` |
| The drawings | `leg_chart`, `island_art`, `sea_art`, `postcard_view` |

It uses Stet's look, dialogs, toasts, icons, file button, data table and zoomable frame. It leaves
these parts out:

- `widgets/tabs`, since the look's navigation links give each screen an address and a Back button.
  Members' cards aren't tabs either, since one would always be showing.
- `widgets/combobox`, since three large buttons suggest a target more easily than a list that opens.
- `avatar`, since a name in full is easier to find than initials.
- `extra/undo`, since going back to an earlier voyage could take an announced island away.
