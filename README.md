# The Class Crosses an Ocean

A water aerobics log that turns attendance into one shared voyage. It's meant for a tablet by the
pool, with a goal that the frailest member of the class can help to reach.

1. Add the crew, each with a target of their own, and **set sail**. Or choose **Try a sample
   class**, which is a few taps from an island.
2. After each session, members **tap their names** and say whether they met their targets.
3. When the boat reaches the island, **go ashore**. There's a postcard to print, and the next island
   is announced.

**Chart** shows the whole voyage, twelve islands to an ocean. **Logbook** corrects a session, enters
one that was missed, and makes a backup. The voyage is kept in one browser and sent nowhere, so
whoever has the device can see and change it.

It's written in Stet, whose pages are experimental. It has been tried only in Chromium.

    stet run --watch    # serves it at http://127.0.0.1:8080
    stet test           # runs the tests
    stet prove          # proves the claims
    stet release        # writes site/dist, which works from any folder of a static host

## Where the brief was open

- **Does someone who misses their target move the boat?** Yes. Coming is 2 miles, and meeting the
  target makes it 3. A return is celebrated, but earns no extra miles.
- **How far is "a few weeks"?** Three weeks from the last island, at the average of the last four
  weeks in which the class met. Weeks with no session are skipped, so a closed pool doesn't shrink
  the leg. If the miles carried over would leave less than a week to sail, the island goes a week
  beyond the boat. The first leg counts 2 miles for each member at each of three weeks' sessions.
- **When is a landfall?** When someone presses Go ashore, so that the whole class can check in
  first. If nobody does, the next session's first answer does it. A latecomer on the same day is
  still on the postcard.
- **What's a return?** Coming after more than 14 days, in which the class met at least twice.
- **What's a milestone?** A first session, a 10th, every 25th, and meeting a target for the first
  time, after one's first session. A postcard never says what the target was.
- **Can a mistake be undone?** Any check-in can, unless that would put the boat back behind an island
  where the class has landed. Postcards follow corrections and changes of name. There's one session
  a day, and a missed one can be entered for 90 days. It counts towards the leg being sailed.
- **Can someone leave?** They can be taken off the list. Their miles and postcards stay.

## The rules, and how they're kept

These are proved for every voyage, in `site/src/logbook.stet`, `pace.stet`, `voyage.stet` and
`postcard.stet`.

- **A modest target moves the boat as far as an ambitious one.** A check-in is worth 3 miles or 2, by
  its answer alone. A member's first answer of the day is never refused, a second replaces it, and
  neither changes any other check-in.
- **An island never moves once it's announced,** whatever is done to the voyage. The boat is never
  behind an island where the class has landed. Restoring a backup or starting again replaces the
  whole voyage, and it's proved that those are only done after a yes.
- **Extra miles carry into the next leg,** every one of them. After a landfall, the new island is
  from one to three weeks beyond the boat, at the pace that's announced with it. Working out that
  pace, and noticing that the boat has arrived, are only tested.
- **A postcard's list of who was aboard has everyone who came on that leg, and nobody else,** in
  alphabetical order. Finding their milestones and returns is only tested, and so is the wording:
  that it ranks nobody, and mentions no absence. The record that it's written from has no place for
  a member's miles, their target or their time away.

Everything on the screen is only tested. Page tests read back the figures, the lists and the boat's
position, and try second taps, half-filled forms, two tabs at once, midnight, a full browser, bad
backups, a phone's width and printing. The boat's miles are also compared with a plain model.

## The code

All of it is in `site/src`, with each file's tests beside it.

| | |
|-|-|
| The rules | `logbook`, `crew`, `pace`, `voyage`, `occasions`, `postcard` |
| The invented world | `atlas`, `shapes`, `wording`, `sample` |
| What's saved | `club`, with its layout recorded in the project's `saved/` |
| The screens | `app`, `harbour`, `deck`, `check_in`, `landfall`, `ocean_chart`, `album`, `logbook_screen`, `backup`, `crew_screen`, `crew_forms` |
| The drawings | `leg_chart`, `island_art`, `sea_art`, `postcard_view` |

It uses Stet's look, dialogs, toasts, icons, file button, data table and zoomable frame. It leaves
these parts out:

- `widgets/tabs`, since the look's navigation links give each screen an address and a Back button.
- `widgets/combobox`, since three large buttons suggest a target more easily than a list that opens.
- `avatar`, since a name in full is easier to find than initials.
- `extra/undo`, since going back to an earlier voyage could take an announced island away.
