# Reviews

The bugs below have since been fixed. The owner has kept the other points as they are, and README.md
gives them.

## 9 January 2027, at 09d193b

I drove the built page in Chromium, with its real storage, and counted the sheets of real PDFs.
Three random terms of taps, late entries, undos, new targets and No fuss, in three time zones,
gave the same islands and 18 postcards as a separate model. I also tried the ticket's cases 1 and 2,
17 crowded postcards on A4 and Letter, long names at 22 tablet sizes, names in several alphabets,
12 damaged or extreme backups, wrong clocks, a full browser, two tabs and a killed browser. With ten
years of 40 members, no step that I timed took over 0.4 s. I found nothing wrong in On the horizon.

### Bugs, worst first

**1. A missed session takes today's target, so a card credits the wrong one.**

- Input: Ann and Dot meet once a week from 1 March 2027, both with "Get into the water". Ann comes
  on 1, 8 and 15 March and Dot on the 1st, all "Not this time". On the 15th, Dot changes her target
  to "Swim a length" and says "Not this time". Then her forgotten 8 March is entered in the
  Logbook, with "Yes, I met it". They go ashore. On 22 March, Dot meets "Swim a length".
- Right: her card says "You reached your target: “Get into the water”", since README.md gives
  targets "as worded that day". On 22 March she's cheered for first meeting the new one.
- Seen: the question for 8 March shows "Swim a length", and her card says "You reached your target:
  “Swim a length”", which she hadn't. On 22 March she gets only "Thank you, Dot!", and no good news.
- Undoing an old check-in and entering it again swaps its target in the same way. Using "Change my
  target" in the old session is no way round, since it changes her present target too.

**2. After a large voyage becomes unreadable, nothing can be saved, even a good backup.**

- Input: a saved voyage of 2,622,977 characters, which is 40 members, three times a week, for ten
  years. Cut off its last nine characters, and open the page. Restore the whole one from a backup,
  as the notice says to, and reload.
- Right: the backup is there, since it fitted in this browser before. README.md says that "the next
  change starts a new one".
- Seen: "This browser couldn't save the last change", and after the reload it's the empty first
  screen again. Adding one member fails too, and so does Start again. Nothing on the page gets out
  of this. With 2,521,899 characters, the restore worked.

**3. After a failed save, one save in another tab stops the first tab from saving.**

- Input: fill the browser's storage, and check in Ann and Bo, which gives the warning. Free the
  storage. In a second tab, check in Cy, and close that tab. In the first, check in Dot, download a
  backup as the warning says to, and reload.
- Right: all four are checked in. README.md says that unsaved changes "are included in the next save
  that works", and there's room. Without the second tab's save, they are.
- Seen: the first tab never shows Cy, and goes on saying that the browser couldn't save. Its backup
  has Ann, Bo and Dot. After the reload there's only Cy. So either copy loses someone, and nothing
  says that the backup is incomplete.

### For the owner to decide

I saw each of these. They follow README.md, or it leaves them open, but they could hurt someone.

- **A target that's met at a first session is never cheered.** Dot meets "Get into the water" at her
  first three sessions, and neither card says so. Ann misses it at her first, meets it at her
  second, and is cheered. That's likeliest to pass over those with modest targets.
- **Part of a week counts as a whole one in the pace.** Eight members sail 72 miles every week, and
  land on their third Monday. They're told "We've been sailing 56 miles a week". The other way, a
  weekly class that sails 16 holds one session a day early, and is told 22. That island can't move.
- **A wrong clock's session draws missed sessions onto its postcard.** With one dated 2028 on the
  first leg, Dot is entered for a day in the middle of the second. She's Aboard on the first postcard
  and missing from the second. One dated in the past gives "part of the crew since January 1, 2000".
- **Mending a wrong name can move a session off its postcard.** Only Ann was tapped at a leg's last
  session, and it should have been Dot. Undo Ann and then enter Dot, and the postmark goes back a
  week, with no Dot aboard. Nothing warns of it.
- **On the horizon leaves out someone who was away all leg,** though they're two short of their 10th,
  so they may get no cake. It names someone who has left the list. The ticket says "each member".
- **A landfall that couldn't be saved goes with a reload,** after the usual warning. Teapot Island was
  announced 15 miles on, and after the reload and one more check-in, 18.
- **Take off the list drops the form's other changes.** Tick "No fuss, please" and press it, and No
  fuss is still off.
- **Names that look alike make two members,** such as O'Neil and O’Neil, or Ann with a pasted
  invisible mark (U+200E). A name that's only U+2060 is accepted too.
- **Twelve capitals can still split on a button.** RAMACHANDRAN does on Today, at 960 by 600 and at
  912 by 1368.

## 9 January 2027, a second look, at 48eafe5

The code is the same as above, so those three bugs stand. I drove the built page in Chromium, by
touch, mouse and keyboard, and looked where that review didn't. I found nothing wrong in these:

- **Cards and paper.** In 24 random voyages, 2,428 members' cards matched a separate model, and each
  of 144 postcards printed on one Letter sheet. In the PDFs, the message of the ticket's case 6 is
  10.09 points and a member's is 14.09. A card that runs on keeps all its lines. I also printed from
  the sample, from a landfall in the Logbook, in dark mode and after a failed save.
- **Taps.** I tried 31 steps with every tap doubled, Escape and Back with dialogs open, midnight,
  waking a week later, a frozen tab, and about 2,500 random presses in two tabs.
- **The rest.** I tried the chart and the album at 143 landfalls, the Logbook's pages and sorting,
  the 90-day limit, four locales, blocked storage, and backups with odd text or a byte order mark.

### Bugs, worst first

**1. In a wide, short window, the good news and Go ashore can't be scrolled into sight.**

- Input: in a window of 1366 by 650, as on a small laptop, have 24 on the list. All come on
  1 February 2027, and only Ann on the 15th and 22nd. On 1 March, check in Dot, and scroll down.
- Right: "Welcome back, Dot! It's lovely to see you." can be read. README.md says that on a wide
  screen the good news is under the chart, and SPEC.md is about celebrating returns.
- Seen: the names scroll, but the chart stays put, and the news stays below the window's edge. Only
  the five-second thanks says it. It's the same at 1536 by 730, and with 12 members at 1280 by 600.
- Input: at 915 by 412, as on a phone held sideways, choose Try a sample class. Check in Dot, Arthur,
  Beryl and Clive with "Yes, I met it", and scroll down.
- Right: Go ashore can be pressed. README.md says that the chart shrinks to make room for it.
- Seen: "Land ho!" is at the foot of the window, and no swipe brings the button up. It's the same
  for a real class of 12 or 24, and at 960 by 464. With the device upright, it can be reached.

**2. A name that ends in an initial puts two full stops on the postcard.** This one is small.

- Input: add Ann and Margaret, and then another Margaret. The form says "An initial would tell them
  apart", so add "Margaret T.". They meet once a week, and one usually comes. All three check in
  and go ashore.
- Right: "Aboard: Ann, Margaret and Margaret T."
- Seen: "Aboard: Ann, Margaret and Margaret T..", on the card for the noticeboard.

### For the owner to decide

I saw each of these. They follow README.md, or it leaves them open, but they could hurt someone.

- **A forgotten check-in can cost someone their cheer.** The printed postcard says "Bo is nearing
  their 10th session". Then a session that Bo forgot is entered, and the 10th moves on to that old
  postcard. Neither that entry nor Bo's next tap says more than "Thank you, Bo!", so the class hears
  of it only if someone opens the old postcard again.
- **Two copies of the page on one host share one voyage.** With copies in /monday/ and /friday/ and
  one tablet, the Friday class sees Monday's crew. Its Start again erases Monday's voyage.
- **Going ashore before everyone has tapped shortens the next leg for good.** A weekly class of eight
  that goes ashore after the day's first tap gets a leg of 36 miles, and after all eight taps, 48.
  The only guard is "Go ashore once everyone has tapped".
- **Undo this check-in erases a proud moment without asking.** It's next to My proud moment, and
  nothing says that the words will go.
- **Mending a target's spelling makes it a new target.** Ann has twice met "Walk two widhts". She
  changes it to "Walk two widths", meets it, and is cheered for reaching a personal target.
- **A missed session can take the boat past the next island, with no Go ashore.** If it belongs to
  the last leg and the new leg has no session yet, Today can say "0 miles to Teapot Island. Nearly
  there! We've sailed 30 of 26 miles".
