# Reviews

## 2027-01-09, of 30d53dc

I played the built page in Chromium, by mouse and by touch, in windows from 320 by 568 to 1920 by
950. I touched the middle of every patch, ran the ticket's cases 3, 6 and 7, and tried the Sound
switch with storage that was full, refused or garbled. Nothing panicked in 38,000 random steps with
four fingers, the controls, interruptions and resizing. For two thirds of those, a scratch copy also
checked after each frame the slats' order and rest, the pencils' gaps, and that the cat set off only
from a stretch and used up the print. All of that held. I didn't listen to the sound.

### Bugs

All three are about what a tap on or near the cat does. Each begins as the ticket's cases do, with
both cords down, the slats shut and Time at 1:00 pm. Positions are pixels from the window's top left.

1. **A tap on bare floor near the cat strokes it, and pats nothing.**
   - Input: at 320 by 568, wait five seconds for the cat to sit up, and touch (207, 295). That's the
     middle of row 3, place 8, and is clear of the cat. At 1500 by 890 it's (920, 739), 30 pixels
     from the nearest fur.
   - Right: a print on that patch. The ticket's case 8 says that "a touch on the middle of a patch
     puts the print on that patch".
   - Seen: no print, and "The cat is purring." At 1500 by 890, the middles of ten patches can't be
     patted, and five of them are bare floor: row 1, places 6 and 9; row 2, places 6 and 8; and
     row 3, place 8. So tap row 1, place 9 and haul, and the cat is "off to a better patch".
     README.md lists this among its choices, but the ticket didn't leave it open.
2. **On a phone, a tap on the cat's face throws a pencil off the sill.**
   - Input: at 320 by 568, set both cords to 40%, and wait six seconds for the cat to reach row 1,
     place 7. Press Let down, wait six more for it to sit up, and touch it between the eyes, at
     (172, 238).
   - Right: it purrs. The ticket and README.md both say that a tap on the cat only strokes it.
   - Seen: the yellow pencil jumps to the finger and tumbles back to the sill. The cat doesn't purr,
     and "Stroke the cat" isn't ticked. It's the same at 390 by 664, but it purrs at 1500 by 890.
3. **A tap on the cat's tail pats the floor.**
   - Input: at 1500 by 890, wait five seconds for the cat to sit up, and click the white tip of its
     tail, at (716, 713). At 320 by 568 that's (141, 284).
   - Right: it purrs, and there's no new print, by the same rule as in 2.
   - Seen: no purr, and a print on row 2, place 6. That replaces any print that was showing, so after
     a pat on row 1, place 3, this tap and a haul, the cat is "coming over" to the wrong patch.

### For the owner to decide

- **The cat can ignore a print, even one in the sun.** The ticket sends it to any print, but SPEC.md
  only to a patch that has stayed sunnier, and the program follows SPEC.md. That's easy to meet with
  one hand, which hauls one cord at a time. Pat row 2, place 10, set the left cord to 60%, and the
  right a second and a half later. The print is in good sun as the cat sets off, but it vanishes and
  the cat goes elsewhere, with no word of why. Haul both together, and it comes over. Should a pat
  outrank the wait?
- **A pat does nothing for a cat that's already in full sun,** since it never gets up. That's as the
  ticket's rules say, but with the blinds right up it's the very case that the ticket opens with.
- **On a phone, a print can be off the screen.** At 320 by 568, touch (3, 320). The cat wakes, but
  no print shows, since the nearest patch is 15 pixels beyond the left edge.
- **A tap's few pixels are added up along its path.** A press on the floor that trembles eight times
  by one pixel, and ends where it began, counts as a drag and pats nothing.
- **On a phone, the lowest gap can't be held open in the middle.** At 320 by 568 and at 390 by 664,
  a press there opens no peephole, since it's within reach of the pencil on the sill.
- **In a short window, the controls cover the telephone and can cover the cat.** They lie across the
  telephone at 1280 by 585. At 1100 by 520, set 8:00 am with the slats shut, and press Peek and five
  of Right. The cat lies down mostly behind them. The ticket asked only about 1500 by 890.

### What's called proved

I planted slips in a scratch copy. These left every claim proved, though tests caught each kind, and
README.md now says that those parts are only tested:

- Other figures for the cat's 8 points and 125 glances, and for a fall's 175 steps.
- A newly wedged pencil knocks out all the others, however far away (`Pencils.contenders`).
- Picking up one pencil knocks out the others (`Room.pick_up_pencil`).
- Each frame knocks the pencils out, and makes a paw print (`Room.advance`).

## 2027-01-09, of 4cec41a

A second review of the same code, away from taps on the cat. On the built page in Chromium I tried
the list of things to try, the Time slider's keys, a cord let go over the controls, two mouse buttons
at once, a second tab and a hidden one, and twelve windows from 375 by 553 to 3440 by 900. I metered
the sound of a visit's first purr. Six of the room's days in a row raised no error, and took under
4 MB of script memory. In a scratch copy I dropped three pencils at random into 400 hauled rooms, half
of them with a finger held as well. The slats stayed against the pencils' ends in all, and were at
rest after six seconds in all but one, which had a finger and still trembled by 2 mm.

### Bugs

The three above still stand, since the code hasn't changed. This one is smaller than those.

1. **"Lure it to a peephole in the dark" is ticked when the cat wasn't lured.**
   - Input: at 1500 by 890, set Time to midnight, let both cords down and shut the slats. Drag the
     blue pencil from (920, 529) to (930, 115), at the top right. Set Time to 1:00 pm, and both cords
     to 40%. Once the news reads "The cat is off to a better patch.", press Let down.
   - Right: the lure stays unticked, as it does without Let down. The cat set off across a bright
     room for the sun under the rail, in row 1, and the pencil's light falls on row 5. README.md says
     that a lure is ticked off only when it happens.
   - Seen: it's ticked, seven times out of seven, and stays so for the visit. The cat lies down in
     the dark, with 0% or 1% sun, four rows from the pencil's light. In the scratch copy, shutting
     open slats during an ordinary walk, with that pencil in, did the same in 10 of 40 walks.

### For the owner to decide

- **On a touch screen, a visit's first purr is silent.** At 390 by 664, load the page and tap the
  cat. The news says that it's purring and Sound is on, but nothing reaches the speakers. A second
  tap is heard, and so is a mouse's first click. A browser allows no sound until the finger lifts,
  but nearly all of the purr comes after that.
- **Early and late in the day, a high peephole can't lure the cat.** With the cords down and the
  slats shut, set 8:00 am, and press Peek and four of Up. The light lands beyond the last row, below
  the picture at 1500 by 890, and the cat "would like its sun back". The scratch copy did the same at
  9:00 am, 5:00 pm and 6:00 pm.
- **A sudden haul can pop a pencil that a slow one leaves in.** With the cords down, press Wedge, and
  set both to 47% at once. The rail overshoots and the pencil falls. Raise them a point at a time,
  and it stays. That's within README.md's rule, but it doesn't mention the bounce.
