# Reviews

## 2027-01-09, of 30d53dc

I played the built page in Chromium, by mouse and by touch, in windows from 320 by 568 to 1920 by
950. I touched the middle of every patch, ran the ticket's cases 3, 6 and 7, and tried the Sound
switch with storage that was full, refused or garbled. Nothing panicked in 38,000 random steps with
four fingers, the controls, interruptions and resizing. For two thirds of those, a scratch copy also
checked after each frame the slats' order and rest, the pencils' gaps, and that the cat set off only
from a stretch and used up the print. All of that held. I didn't listen to the sound.

### Bugs

All three are about what a tap on or near the cat does. Each begins as the ticket's cases do, with
both cords down, the slats shut and Time at 1:00 pm. Positions are pixels from the window's top left.

1. **A tap on bare floor near the cat strokes it, and pats nothing.**
   - Input: at 320 by 568, wait five seconds for the cat to sit up, and touch (207, 295). That's the
     middle of row 3, place 8, and is clear of the cat. At 1500 by 890 it's (920, 739), 30 pixels
     from the nearest fur.
   - Right: a print on that patch. The ticket's case 8 says that "a touch on the middle of a patch
     puts the print on that patch".
   - Seen: no print, and "The cat is purring." At 1500 by 890, the middles of ten patches can't be
     patted, and five of them are bare floor: row 1, places 6 and 9; row 2, places 6 and 8; and
     row 3, place 8. So tap row 1, place 9 and haul, and the cat is "off to a better patch".
     README.md lists this among its choices, but the ticket didn't leave it open.
2. **On a phone, a tap on the cat's face throws a pencil off the sill.**
   - Input: at 320 by 568, set both cords to 40%, and wait six seconds for the cat to reach row 1,
     place 7. Press Let down, wait six more for it to sit up, and touch it between the eyes, at
     (172, 238).
   - Right: it purrs. The ticket and README.md both say that a tap on the cat only strokes it.
   - Seen: the yellow pencil jumps to the finger and tumbles back to the sill. The cat doesn't purr,
     and "Stroke the cat" isn't ticked. It's the same at 390 by 664, but it purrs at 1500 by 890.
3. **A tap on the cat's tail pats the floor.**
   - Input: at 1500 by 890, wait five seconds for the cat to sit up, and click the white tip of its
     tail, at (716, 713). At 320 by 568 that's (141, 284).
   - Right: it purrs, and there's no new print, by the same rule as in 2.
   - Seen: no purr, and a print on row 2, place 6. That replaces any print that was showing, so after
     a pat on row 1, place 3, this tap and a haul, the cat is "coming over" to the wrong patch.

### For the owner to decide

- **The cat can ignore a print, even one in the sun.** The ticket sends it to any print, but SPEC.md
  only to a patch that has stayed sunnier, and the program follows SPEC.md. That's easy to meet with
  one hand, which hauls one cord at a time. Pat row 2, place 10, set the left cord to 60%, and the
  right a second and a half later. The print is in good sun as the cat sets off, but it vanishes and
  the cat goes elsewhere, with no word of why. Haul both together, and it comes over. Should a pat
  outrank the wait?
- **A pat does nothing for a cat that's already in full sun,** since it never gets up. That's as the
  ticket's rules say, but with the blinds right up it's the very case that the ticket opens with.
- **On a phone, a print can be off the screen.** At 320 by 568, touch (3, 320). The cat wakes, but
  no print shows, since the nearest patch is 15 pixels beyond the left edge.
- **A tap's few pixels are added up along its path.** A press on the floor that trembles eight times
  by one pixel, and ends where it began, counts as a drag and pats nothing.
- **On a phone, the lowest gap can't be held open in the middle.** At 320 by 568 and at 390 by 664,
  a press there opens no peephole, since it's within reach of the pencil on the sill.
- **In a short window, the controls cover the telephone and can cover the cat.** They lie across the
  telephone at 1280 by 585. At 1100 by 520, set 8:00 am with the slats shut, and press Peek and five
  of Right. The cat lies down mostly behind them. The ticket asked only about 1500 by 890.

### What's called proved

I planted slips in a scratch copy. These left every claim proved, though tests caught each kind, and
README.md now says that those parts are only tested:

- Other figures for the cat's 8 points and 125 glances, and for a fall's 175 steps.
- A newly wedged pencil knocks out all the others, however far away (`Pencils.contenders`).
- Picking up one pencil knocks out the others (`Room.pick_up_pencil`).
- Each frame knocks the pencils out, and makes a paw print (`Room.advance`).
