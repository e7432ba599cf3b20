# Notes

## Open questions
None.

## Rules that must always hold
1. An accepted number has four letters, seven digits and a correct check digit.
2. When another valid number scores nearly as well, a clerk chooses, and the server doesn't.
3. Readings from different lanes or passages are never combined.
4. The check digit is never used to make up a character when no camera saw it or a lookalike.
5. When the readings leave it unclear whether there are one or two containers, a clerk is asked.
6. Every passage that ends gets one answer: accepted numbers, a short list for a clerk, or `EMPTY`.
7. If no character is misread and some camera read a container's whole number, no other number is
   accepted for that container, however the other readings are cut and whatever size code follows.
8. A size code is no evidence for any character of the number. README.md has the limits on finding one.
9. Where the readings can't show which characters are the number's, a clerk is asked.
10. Size codes send hardly any more trucks to a clerk than the same readings would without them.
11. A truck never passes without a clerk if a camera surely read a valid number whose seven digits
    differ in two places or more from those of every accepted one, whatever is beside it in the
    reading. The one exception is if its last digit or two begin a size code, up to its type letter,
    and the reading isn't clean. A clean reading is a number, and at most a well-formed code after it.
12. Rule 11 only adds clerks. It never gets a number accepted that wouldn't be without it. Nor does
    protecting a number whose reading isn't clean.
13. A booked truck passes without a clerk only if the accepted numbers are exactly the booked ones.
14. A booking never chooses for the cameras. An accepted number still leads every other valid number
    by at least half the margin, on the readings alone, and none of its characters is made up.
15. A booking counts only for its own passage, and has no effect on the answer for any other.
16. A reading that was taken more than `--early` before a truck's arrival never counts for that truck.
17. Without `--early`, or with `--early 0`, every reply is just as if there were no such option.
18. A partial reading's digits are never moved to fill a place that no other reading shows. The limit
    is a reading with no letters, which has no known place, and may fill a gap where it fits best.
19. A number that could be the truck's other one, with a digit dropped and a code's first added, is
    never accepted from one camera or from a few frames among many.

## Other rules
- Two valid numbers score "too closely" if they're less than 700 points apart, which `--margin`
  changes. If the better one is booked, half of that is enough, rounded up.
- A number needs more points than one perfect reading gives, unless it's booked and has a sure clean
  reading.
- A wrong number is worse than a wait, so the clerk counts in README.md's table are acceptable, with
  size codes and without.
- The cameras and the sensors share a clock. A reading belongs to a truck by the time that it was
  taken, and not by when it reached the server.
- A reading that was taken up to `--early` before an open passage's arrival is one of its readings like
  any other, unless it was taken before the lane's previous passage ended. So a truck whose `ARRIVE`
  ends that passage gets no early readings. Marks and bookings still go by the time on the `ARRIVE`.
- A truck carries at most two containers. More than that goes to a clerk, since it may be two trucks
  that the sensors took for one.
- A truck with no readings goes to a clerk, with a reason of its own, since the server can't tell an
  empty truck from dead cameras. But if it's booked `EMPTY`, it passes. With any reading it doesn't.
  A `READ` that's refused as `bad_reading` doesn't hold it up, since the `ERR` tells the gate.
- A booking gives no points, and doesn't change which containers are found or their best numbers. It's
  ignored if the passage lacks its departure, ran out of room or is crowded.
- A `BOOK` line of over 256 bytes closes the connection, as any line that long does.
- If two lines would accept the same booked number, both are `confusable`.
- On a booked truck, a number that isn't booked is never accepted. Its reason is `not_booked` only if
  there's no other, so a near number that was surely read still makes it `inconsistent`.
- If two numbers are booked and just one container is found, a `not_seen` line follows. It has no
  effect on the first line. If none is found, there's only the `no_readings` or `unreadable` line.
- A second container is worth a clerk if one reading fits no known container and its confidences add
  up to about 335, as four characters at 85 or seven at 50 do. So is a valid number that's surely
  shown and differs from a known one only in its last three digits, even by one lookalike. Less than
  that is ignored, so a container can be missed.
- A code's type letter is one that ISO 6346 has assigned: A, B, G, H, K, N, P or R to W. What follows
  that letter makes no difference to rule 11's exception.
- A container is held up as `inconsistent` if another number is in a reading of it that isn't clean,
  and there would be another container, or its best wouldn't win, if that reading had nothing else.
- Under rule 11, the container that the reading fits best is held up as `inconsistent`, and the other
  may still be accepted. None is held up if a `CLERK` line already lists the number.
- To list such a number, a full line first drops a candidate that's only there for its points, and
  then one that was read in some other way. Its best candidate always stays.
- A valid number that two cameras read whole, one of them surely, is never just outvoted, unless it
  has the same serial as the best one. A clerk is asked, whatever the margin.
- Parts alone never overrule a valid number that was read whole. That takes a clean reading of the
  best number too, or one that begins with it but for one wrong character, not a `?`, that leaves it
  invalid.
- If a whole reading of a valid number has to be shifted to fit the best one, a clerk is asked, unless
  two cameras read the best one cleanly, only one read the other, and rule 11 doesn't apply.
- A number isn't accepted if it could be another one that was read whole, with a digit or two dropped
  and a size code's first digits in their place, unless one of its own clean readings rules that out.
  Two containers of one series are let off if two cameras each read both, but not from rule 19.
- Under rule 19, the other number is another container's best, even if that goes to a clerk. A
  reading counts for either if it has exactly its eleven characters in a row, with any confidence
  and whatever is beside them. The line is `confusable`, unless it has a reason from the readings
  already, and a booking makes no difference.
- If a reading has a code, up to its type letter, where the number's last digit or two should be, some
  reading has to show a check digit that can't be part of that code. Otherwise a clerk is asked. The
  same goes for a code anywhere in the serial, if the reading has a digit for the last letter.
- In these rules, a number is read whole if its eleven characters are in a row, but for rule 11's
  exception.
- A character is read surely if its confidence is over 50.
- A lane's cameras and sensors share one connection. Lanes belong to their connection, and open
  passages end with it, unanswered.
- Any four letters are accepted. The fourth needn't be U, J or Z, and owners' codes aren't looked up.
- A digit may stand for the first letter only in a reading that also shows where the letters end. A
  reading shows that if the serial follows its last letter, or if it has a digit for that letter and
  then the whole serial. Without such a reading, or if the readings by themselves put that digit in
  the serial, a clerk is asked.
- If leaving out a doubtful character, and keeping a surer last one, gives another valid number, a
  clerk is asked, unless some other reading is against that number.
- A `?` inside a reading may be skipped as a stray mark. But if the check digit is 1 to 4, as a code's
  first may be, each character has to be read without such a skip. Otherwise a clerk is asked.
- Under rule 18, skipping any stray character moves a digit, just as skipping a `?` does. Places are
  counted from a reading's last letter, so a slip among the letters moves no digit. But one character
  too many after that letter may be a misread first digit, even if it repeats the letter. A reading
  with no letters shows no place at all if it needs a skip or a drop.
- A reading may have a twin, such as O for 0, and still have all eleven characters for rule 18. No
  other lookalike will do.
- A reading that fits in two places, as a few digits may, can add points to a character, but can't be
  the only one to show it. The number's end and the start of a code count as one such place.
- A reading of just a size code is ignored if another reading shows a code. Otherwise it's treated as
  any other text is.
- Two parts of a number are joined only if they overlap by more than one character.
- A reading that fits two containers about equally, such as an owner's code that they share, counts
  for neither, unless that would leave one of them with nothing to show a clerk.
- Two similar numbers are both accepted only if they differ in two characters or more, and two
  cameras each read both.
- The check digit may overrule at most 700 points, and an accepted number needs 85% of the score that
  it would have if all its readings agreed.
- The order in which a passage's readings arrive makes no difference to its answer.
- A connection is dropped if it's silent for 60 seconds before its first request or partway through
  a line. Otherwise it may be silent for as long as it likes.
