# Notes

## Open questions
None.

## Rules that must always hold
README.md explains the words, such as whole, clean and sure, and gives the known limits.

1. An accepted number has four letters, seven digits and a correct check digit.
2. When another valid number scores nearly as well, a clerk chooses, and the server doesn't.
3. Readings from different lanes or passages are never combined. A reading from more than `--early`
   before a truck's arrival never counts for it, and a booking counts only for its own passage.
4. No character is made up. The check digit never supplies one when no camera saw it or a lookalike,
   and a partial reading's digits are never moved to fill a place that no other reading shows. Where
   the readings can't show which characters are the number's, a clerk is asked. The limit is a
   reading with no letters, which has no known place, and may fill a gap where it fits best.
5. When the readings leave it unclear whether there are one or two containers, a clerk is asked.
6. Every passage that ends gets one answer: accepted numbers, a short list for a clerk, or `EMPTY`.
7. If no character is misread and some camera read all of a container's number, no other number is
   accepted for that container, however the other readings are cut and whatever size code follows.
8. A size code is no evidence for any character of the number, and sends hardly any more trucks to a
   clerk than the same readings would without it.
9. A truck never passes without a clerk if it has a sure whole reading whose serial differs in two
   digits or more from every accepted one. This only adds clerks, and never gets a number accepted.
   Nor does any other protection for a reading that's whole but not clean.
10. A number that could be the truck's other one, with a digit dropped and a code's first added, is
    never accepted from one camera or from a few frames among many.
11. A booked truck passes without a clerk only if the accepted numbers are exactly the booked ones.
12. A booking never chooses for the cameras. An accepted number still leads every other valid number
    by at least half the margin, on the readings alone.

## Other rules
### Accepting a number
- A wrong number is worse than a wait, so the clerk counts in README.md's table are acceptable.
- The order in which a passage's readings arrive makes no difference to its answer.
- Any four letters are accepted. The fourth needn't be U, J or Z, and owners' codes aren't looked up.
- The check digit may overrule at most 700 points, and an accepted number needs 85% of the score that
  it would have if all its readings agreed.

### Counting the containers
- Two parts of a number are joined only if they overlap by more than one character.
- A reading that fits two containers about equally, such as an owner's code that they share, counts
  for neither, unless that would leave one of them with nothing to show a clerk.
- A second container is worth a clerk if one reading fits no known container and its confidences add
  up to about 335, as four characters at 85 or seven at 50 do. So is another valid number of a known
  one's series that's surely shown, even if it differs by one lookalike. Less than that is ignored.
- Two similar numbers are both accepted only if they differ in two characters or more, and two
  cameras each read both. If two lines would accept the same booked number, both are `confusable`.
- Under rule 10, the other number counts even if it goes to a clerk, and a reading counts with any
  confidence. The line is `confusable`, unless the readings give it another reason. Neither a booking
  nor being of one series lets it off.

### Another number that was read
- Under rule 9, the container that the reading fits best is held up as `inconsistent`, and the other
  may still be accepted. None is held up if a `CLERK` line already lists the number.
- To list such a number, a full line first drops a candidate that's only there for its points, and
  then one that was read in some other way. Its best candidate always stays, so there's room for two.
- For parts to overrule a number that was read whole, the best number needs a clean reading too, or
  one that begins with it but for a wrong character that leaves it invalid.
- If a whole reading has to be shifted to fit the best number, a clerk is asked, unless two cameras
  read the best one cleanly, only one read the other, and rule 9 doesn't apply.
- A container is `inconsistent` if it has a whole reading of another number that isn't clean, and
  there would be another container, or its best wouldn't win, if that reading had just the number.
- If leaving out a doubtful character, and keeping a surer last one, gives another valid number, a
  clerk is asked, unless some other reading is against that number.

### Size codes
- README.md's check for a number that's made from a size code also covers two dropped digits and a
  code's first two. Two containers of one series are let off it if two cameras each read both.
- If a reading has a code, up to its type letter, where the number's last digit or two should be, some
  reading has to show a check digit that can't be part of that code. Otherwise a clerk is asked. The
  same goes for a code anywhere in the serial, if the reading has a digit for the last letter.
- A reading of just a size code is ignored if another reading shows a code. Otherwise it's treated as
  any other text is.

### Each character's place (rule 4)
- A digit may stand for the first letter only in a reading that also shows where the letters end. A
  reading shows that if the serial follows its last letter, or if it has a digit for that letter and
  then all of the serial. Without such a reading, or if the readings by themselves put that digit in
  the serial, a clerk is asked.
- Places are counted from a reading's last letter, so a slip among the letters moves no digit. But one
  character too many after that letter may be a misread first digit, even if it repeats the letter. A
  reading with no letters shows no place at all if it needs a skip or a drop.
- A reading with a twin still counts as having all eleven characters. No other lookalike will do.
- A `?` inside a reading may be skipped. But if the check digit is 1 to 4, as a code's first may be,
  each character has to be read without such a skip. Otherwise a clerk is asked.
- A reading that fits in two places, as a few digits may, can add points to a character, but can't be
  the only one to show it. The number's end and the start of a code count as one such place.
