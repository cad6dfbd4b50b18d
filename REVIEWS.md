# Reviews

The bugs below are fixed and the questions settled. README.md says how things stand.

## 2027-01-09, of b72f66c

**Tried,** in Chromium, by page tests and by real keys and clicks on the built site: runs of the
moonflower, the taper and the twin's wager, and then their offers; two of those offers on phones
from 320×568 to 640×300; double clicks, held keys and dialogs within dialogs; a pause in a
demonstration; a timeline past 120 s, which kept its frame rate; two tabs, full storage and damaged
logbooks; and 750 random steps. On the rules alone: 2,500 guided walks, which all arrived, and 1,168
offers asked for at rest, which were all made. No proved rule was seen to break. Nothing was tried
on a real phone.

### Bugs, worst first

**1. A house behind her can be painted over the whole view.**

- Input: on a new visit, hold ↑ for 12 s without steering. She pulls up at the north end of the High
  Street, at (0, 172.3). Press B.
- Right answer: the High Street, with the Gate Tower, the North End clock and the poster. That's
  what she's looking at, and the page gives both clocks a tag and the poster its card. Turning ten
  degrees shows them all.
- What it did: the canvas is two flat colors, blue on the left and green on the right, with the tags
  floating on them. It stays so while she stands, and in a pause with "Standing here". Seen at
  1280×720, 1000×600 and 390×780.
- It happens elsewhere too, and in the logbook's pictures. Saved entries with these poses, all at
  rest, gave pictures that were mostly or wholly a flat color:

  | x, in µm | y, in µm | facing |
  |-|-|-|
  | 0 | -3000000 | 0 |
  | -47820899 | 17262989 | 59932 |
  | 39856007 | -3131479 | 357195 |
  | -881852 | 148453469 | 64385 |

  Those last three are among 20 of 32,686 random poses, at rest and at speed, in which a nearby
  face's outline disagreed badly with rays cast through the screen.

**2. An offer can give a route of 7.0 s, and say that there's no route of 7 s.** This one is small.

- Input: make TICKET.md's first run with the slider at 23000, for a best of 7.5 s, and come back.
  Press "Not now", hold → for 1.6 s, and talk again.
- Right answer: an offer that agrees with itself. README.md says that arriving on the very second is
  in time, so a route that's said to take 7.0 s reads as meeting "Beat it: 7 s".
- What it did: it says "A route from where you stand takes 7.0 s on your watch", and then "No route
  of 7 s was found from here.", and has no "Beat it".
- It needn't take a turn. After "Back to the start", the taper's route reads 9.0 s and takes a
  little over, so any best from just over 9 s to 10 s should meet this. That run wasn't made.

### For the owner to decide

- **Should "Beat it" depend on which way she faces?** TICKET.md always offers it, but SPEC.md wants
  a checked route. With a best of 7.5 s she has the button facing north, and loses it on the same
  spot facing south. The offer doesn't say that turning round would bring it back.
- **Should a held ↑ count when she takes an errand?** If she presses it while the offer is open, to
  be ready, and then clicks "Take the errand", she stands at 0.0% with both deadlines running until
  she presses it again. README.md gives that rule for a pause, but not for a dialog.
- **Is "More speed would have spared your watch" right for someone who went flat out?** Press
  "Beat it: 7 s", and put the slider at its top 0.6 s later. She's told that at 99.0%, when it was
  the late start that lost the run.
- **Should "Walk me there" give up an errand without asking?** Pressed in the logbook during a run,
  even in a pause, it drops the run, and its card goes without a word.
- **Should an erase hold against another open tab?** If that tab's watch is ten seconds behind, it
  catches "The slow watch" again as soon as it's shown. The erased tab, where she hasn't moved, then
  has 1/22 and no welcome card.
- **Should news of finds keep off the map?** At 1000×600 three of them cover its south end for a few
  seconds. At 1366×650 and in larger windows they didn't.

## 2027-01-09, second review, of 654834b

The code is as it was for the review above, so its bugs and questions still stand.

**Tried,** on the built site in Chromium, where that review didn't look: all 14 effects and 4 posters
in one visit, at 1280×720 and 390×780; 60 pictures from random spots, for things painted in the
wrong order; the tags away from the High Street; the seconds after an arrival; drags that end on a
panel; two fingers at once; Dvorak and Russian keys; larger default fonts; and blocked storage. On
the rules alone: 680 "Walk me" trips from random places and speeds, which all led to their find or
offer, with posters at both ends of their ranges; and 236 runs of the four errands, after which the
guide never got stuck. No proved rule was seen to break. Touches and layouts were emulated, and
nothing was tried on a real phone.

### Bug

**The Gate Tower doesn't count as in sight from about a third of the square, where it's plain to see.**

- Input: on a new visit at 1280×720, pick (44, 90) on the map, which is by the Quay's name. Once she
  has stopped, hold ← for 1.2 s, and wait. She's at (43.4, 89.5), with two whole faces of the tower
  in the middle of the view, and the West Lane clock far off to their left.
- Right answer: the tower has a tag, and "Clocks that disagree" is caught. The hint is "Stop where
  you can see a near clock and a far one", and she has. README.md lets only houses and the gate's
  piers hide a clock, and neither hides these faces. From (44, 72) she gets both the tag and the
  find.
- What it did: only the West Lane clock has a tag. After 20 s nothing had been caught there, and the
  hint still asked her to do what she was doing. Heading straight for the tower from that spot, at
  up to 92%, it never got a tag either.
- It's the same on the Green, as at (-29, 92). On the rules alone, facing the tower from each whole
  meter with y from 56 to 112, it didn't count at 1,453 of the 4,512 spots that had its south face on
  the screen.

### For the owner to decide

- **Should a fast arrival be led round in a loop?** Make TICKET.md's first run, but hold ↑. The card
  says "Watch it grow!", and the guide swerves her west to (-6, 165), turns her back, speeds her up
  to 81% heading away from the flower, and turns her again. She only glimpses it on the way, and
  five seconds later, when she faces it, it's nearly full grown. At that case's own 96.0% she's spun
  a full circle. At 95.0% she just stops and watches. "Beat it" asks for the faster runs.
- **Should Stop work while another finger is on the view?** With one finger down to steer, a tap on
  Stop did nothing, and she went on at 64.6%. The slider does work that way.
- **Should a slip of one pixel end a demonstration?** Three seconds into "Show me the route", click
  the view and let the mouse move a pixel. The card goes without a word, and she runs on at 96.9%
  with nobody steering.
- **Should the notice that nothing can be saved cover the controls?** With storage full, her first
  find brings up "Your changes couldn't be saved on this device." At 390×780 and 780×360 it lies over
  the slider and Stop, while she walks on, until she dismisses it.
- **Should a phone's layout allow for larger text?** With the browser's default font at 20 px, at
  390×780, the Help button is wholly off the screen unless she pauses, and the page doesn't scroll.
- **Should the letter keys suit other layouts?** Steering goes by a key's place, and the rest by its
  letter. On Dvorak the key that steers right is E, so beside the florist it opens her offer instead.
  With a Russian layout on, W works, and P, L and B do nothing.
