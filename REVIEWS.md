# Reviews

## 9 January 2027, at 09d193b

I drove the built page in Chromium, with its real storage, and counted the sheets of real PDFs.
Three random terms of taps, late entries, undos, new targets and No fuss, in three time zones,
gave the same islands and 18 postcards as a separate model. I also tried the ticket's cases 1 and 2,
17 crowded postcards on A4 and Letter, long names at 22 tablet sizes, names in several alphabets,
12 damaged or extreme backups, wrong clocks, a full browser, two tabs and a killed browser. With ten
years of 40 members, no step that I timed took over 0.4 s. I found nothing wrong in On the horizon.

### Bugs, worst first

**1. A missed session takes today's target, so a card credits the wrong one.**

- Input: Ann and Dot meet once a week from 1 March 2027, both with "Get into the water". Ann comes
  on 1, 8 and 15 March and Dot on the 1st, all "Not this time". On the 15th, Dot changes her target
  to "Swim a length" and says "Not this time". Then her forgotten 8 March is entered in the
  Logbook, with "Yes, I met it". They go ashore. On 22 March, Dot meets "Swim a length".
- Right: her card says "You reached your target: “Get into the water”", since README.md gives
  targets "as worded that day". On 22 March she's cheered for first meeting the new one.
- Seen: the question for 8 March shows "Swim a length", and her card says "You reached your target:
  “Swim a length”", which she hadn't. On 22 March she gets only "Thank you, Dot!", and no good news.
- Undoing an old check-in and entering it again swaps its target in the same way. Using "Change my
  target" in the old session is no way round, since it changes her present target too.

**2. After a large voyage becomes unreadable, nothing can be saved, even a good backup.**

- Input: a saved voyage of 2,622,977 characters, which is 40 members, three times a week, for ten
  years. Cut off its last nine characters, and open the page. Restore the whole one from a backup,
  as the notice says to, and reload.
- Right: the backup is there, since it fitted in this browser before. README.md says that "the next
  change starts a new one".
- Seen: "This browser couldn't save the last change", and after the reload it's the empty first
  screen again. Adding one member fails too, and so does Start again. Nothing on the page gets out
  of this. With 2,521,899 characters, the restore worked.

**3. After a failed save, one save in another tab stops the first tab from saving.**

- Input: fill the browser's storage, and check in Ann and Bo, which gives the warning. Free the
  storage. In a second tab, check in Cy, and close that tab. In the first, check in Dot, download a
  backup as the warning says to, and reload.
- Right: all four are checked in. README.md says that unsaved changes "are included in the next save
  that works", and there's room. Without the second tab's save, they are.
- Seen: the first tab never shows Cy, and goes on saying that the browser couldn't save. Its backup
  has Ann, Bo and Dot. After the reload there's only Cy. So either copy loses someone, and nothing
  says that the backup is incomplete.

### For the owner to decide

I saw each of these. They follow README.md, or it leaves them open, but they could hurt someone.

- **A target that's met at a first session is never cheered.** Dot meets "Get into the water" at her
  first three sessions, and neither card says so. Ann misses it at her first, meets it at her
  second, and is cheered. That's likeliest to pass over those with modest targets.
- **Part of a week counts as a whole one in the pace.** Eight members sail 72 miles every week, and
  land on their third Monday. They're told "We've been sailing 56 miles a week". The other way, a
  weekly class that sails 16 holds one session a day early, and is told 22. That island can't move.
- **A wrong clock's session draws missed sessions onto its postcard.** With one dated 2028 on the
  first leg, Dot is entered for a day in the middle of the second. She's Aboard on the first postcard
  and missing from the second. One dated in the past gives "part of the crew since January 1, 2000".
- **Mending a wrong name can move a session off its postcard.** Only Ann was tapped at a leg's last
  session, and it should have been Dot. Undo Ann and then enter Dot, and the postmark goes back a
  week, with no Dot aboard. Nothing warns of it.
- **On the horizon leaves out someone who was away all leg,** though they're two short of their 10th,
  so they may get no cake. It names someone who has left the list. The ticket says "each member".
- **A landfall that couldn't be saved goes with a reload,** after the usual warning. Teapot Island was
  announced 15 miles on, and after the reload and one more check-in, 18.
- **Take off the list drops the form's other changes.** Tick "No fuss, please" and press it, and No
  fuss is still off.
- **Names that look alike make two members,** such as O'Neil and O’Neil, or Ann with a pasted
  invisible mark (U+200E). A name that's only U+2060 is accepted too.
- **Twelve capitals can still split on a button.** RAMACHANDRAN does on Today, at 960 by 600 and at
  912 by 1368.
