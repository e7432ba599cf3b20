# Reviews
Bugs 1 to 6 below have since been fixed. README.md has the limits that remain.

## 2027-01-07, after `--early`
I ran the built server with: the edges of `--early`, of times and of lines; lost, repeated and refused
marks; bad options; 16 callers at once; a shutdown; 64 full lanes; and 1000 different numbers in one
passage (0.6 s at worst). I also sent about 600,000 drawn passages, with cuts, gaps, codes, bookings,
reversed order and up to 600 frames. `--early` did what README.md says, and nothing panicked.

### Bugs
Each input is one passage, with the default options and no booking. A reading is written as
`camera:text`, and every confidence is 90.

**1. One `?` in a size code gets a wrong number accepted over a right one.** The container is
MSCU2791524, with the code 22G1. Two cameras read all of the number. Two drop its 1, and go on to the
code's first 2.

    a:MSCU279152422?1 d:MSCU279152422?1 b:MSCU2795242 c:MSCU2795242

- Right: a clerk, or MSCU2791524. Rule 8 says that a code is no evidence for any character, and
  NOTES.md says that a valid number that two cameras surely read whole is never just outvoted. The
  protocol allows a `?` for any character.
- Got: `ACCEPT MSCU2795242`, and no clerk. With `22G1` for `22?1`, it's `CLERK inconsistent`.
- With just one right reading, this happened for 6688 of 10,188 drawn numbers that such a drop leaves
  valid.

**2. A second container is lost if its code has a `?` or a misread character.** The truck has
TCLU8587844 and TCLU5587840, which are two digits apart.

    a:TCLU858784422G1 b:TCLU858784422G1 a:TCLU558784022?1

- Right: a clerk, with TCLU5587840 listed. That's rule 11: a camera surely read all eleven characters.
  None of the exceptions under "A second container with a near number can still be missed" applies.
- Got: only `ACCEPT TCLU8587844`. With `22G1` or no code, it's `CLERK inconsistent`.
- It's the same if the number is followed by `2261` (6 for G), `?`, `22G1?`, `2210` or `9510`. Each lost
  the container in 1523 of 4593 drawn near pairs, and a clean code lost none.
- It can happen though two cameras read both. This gets only `ACCEPT HLXU8779917`:

      a:HLXU877991722G1 b:HLXU877991722G1 a:HLXU837799122?1 b:HLXU837799122?1

**3. Two bad frames add a container that isn't there, and the truck passes.** The only container is
GESU9933470, with the code 22G1. Four cameras read it rightly, and two more frames drop a 9.

    a:GESU993347022G1 b:GESU993347022G1 c:GESU993347022G1 d:GESU993347022G1
    c:GESU9334702G1 d:GFSU93347022G1

- Right: GESU9933470 alone, or a clerk (rules 5 and 8). The second number's check digit is the code's
  2, and only one frame has its eleven characters. README.md's limits allow this only for readings that
  lost their start or for a number of the same series, and this is neither.
- Got: `ACCEPT GESU9933470` and `ACCEPT GESU9334702`. It's the same with 25 right frames from each camera.
- It gets likelier the longer a truck stands in view. I drew trucks with one container and a code, four
  cameras, and 5 characters in 100 misread or dropped. With 60 frames, 23 of 21,195 passed with a number
  that wasn't there, and with 200 frames, 89 of 6757. Some of those were of the same series. With 200
  frames and no code, it was 1 of 7751.

### For the owner to decide
I saw each of these. README.md or NOTES.md allows it, but it could hurt.

- **A loaded truck that's booked `EMPTY` passes if none of its frames count.** With `--early 500`, after
  `DEPART 1 3000` and `ARRIVE 1 3200`, frames from 2900 get `ERR late`, and the answer is `EMPTY`. Frames
  that were taken at or after the `DEPART`'s time even get `OK`, and then don't hold it up. An `EMPTY`
  booking also stands if its correction is refused as `bad_booking`.
- **With `--early`, a truck can pass with the number of the one before.** After the same two marks, two
  frames of the first truck from 3050 got its number accepted for both trucks. If the first truck's
  `ARRIVE` was lost, frames from 2800 do it too, although the server was sent that truck's `DEPART`.
- **A second container can pass unrecorded.** Beside two good readings of PCIU6884552, one of PCIU6885902
  at 45 is ignored. Beside two of MSKU2222229, one of BSIU2222220 at 60 is ignored, though that has
  another owner. So are two of `3333002` beside two of OOLU3333300.
- **A wrong number can be accepted.** Two readings each of `SIOU168` and `O1686609` give SIOU1686609. Two
  of `WHLU03034149` give WHLU0303414. Two of `WHLU8036802`, which is WHLU8803680 less an 8 and with a
  code's 2, are accepted. One `MSKU123456522G1` is accepted over three of `MSKU1234562`.
- **More frames mean more clerks,** which README.md's tables don't show. With one container and 5
  characters in 100 misread or dropped, about 4% of trucks needed one at 16 frames, 10% at 50, 36% at 200
  and 69% at 600.

## 2027-01-07, a second look, away from size codes
I sent the built server about 1.3 million drawn passages, most with no code: two or three containers
with related numbers, a character that no camera saw, stray marks, weights, uneven confidences and
bookings. Shuffling the readings or renaming the cameras changed none of 40,000 answers. No number was
accepted twice, and nothing panicked. These did what README.md says: lines sent a byte at a time, cut
short or run together; a half-closed connection; a bad line amid others; the three cases of 60 seconds'
silence; the smallest and largest `--margin`; and 1000 readings with doubtful strays (0.4 s at worst).

### Bugs
They're written as above, and numbered on from there. Bugs 1 to 3 are still open. None of these has a
size code.

**4. A number is accepted though no camera saw one of its digits, and a container is lost.** The truck
has the consecutive numbers BMOU0263930 and BMOU0263945. Nothing is misread, but neither camera can
read the tenth character of either.

    a:BMOU02639?0 b:BMOU02639?0 a:BMOU02639?5 b:BMOU02639?5

- Right: a clerk (rules 4, 5 and 9). README.md says that nothing is accepted if every camera has a `?`
  for the same character or stops before it.
- Got: only `ACCEPT BMOU0263950`, which is neither container. Of 20,000 consecutive pairs that were read
  this way, 605 passed with one wrong number, and 580 with just one of the two.
- It also happens if every reading stops before the check digit. BMOU2465570 and BMOU2465436 pass as
  `ACCEPT BMOU2465457`. Of 20,000 pairs of one series, 161 passed with a wrong number, and 211 with just
  one of the two.

      a:BMOU246557 b:BMOU246557 a:BMOU246543 b:BMOU246543

- One container is enough, if a frame misreads its check digit. BMOU2465570 passes as
  `ACCEPT BMOU2465550`. Of 20,000 drawn, 1127 passed with the unread digit filled in, 152 of them wrongly.

      a:BMOU24655?0 b:BMOU24655?0 c:BMOU24655?5

**5. A mark before a second container's number loses that container.** The truck has BMOU0035349 and
BMOU0075341, which are two digits apart.

    a:BMOU0035349 b:BMOU0035349 a:?BMOU0075341

- Right: a clerk, with BMOU0075341 listed. That's rule 11: a camera surely read all eleven characters.
  This is like bug 2, but at the other end. "What's proved" says that the proofs leave it out, but
  neither rule 11 nor README.md's limits make an exception for it.
- Got: only `ACCEPT BMOU0035349`, and the same if just that number is booked. Without the `?`, it's
  `CLERK inconsistent`. The mark lost the container in 3210 of 5000 drawn near pairs, and without it
  none was lost.
- It can happen though two cameras read both. This gets only `ACCEPT BSIU8431491`:

      a:BSIU8431491 b:BSIU8431491 a:?BSIU8433149 b:?BSIU8433149

**6. The truck's other container changes which owner's code is accepted.** The truck has MSCU3387306 and
TCLU3387360. Both cameras take an edge before the second for an L.

    a:MSCU3387306 b:MSCU3387306 a:LTCLU3387360 b:LTCLU3387360

- Right: both numbers, or a clerk (rules 2 and 9). The last two readings alone get `ACCEPT TCLU3387360`,
  and the first two say nothing about that container.
- Got: `ACCEPT LTCU3387360` and `ACCEPT MSCU3387306`. No reading has LTCU.
- It's rare: 13 of 20,000 drawn pairs with near serials and such a stray, and none of 20,000 unrelated
  pairs.

### For the owner to decide
I saw each of these. README.md allows it or comes close to, but it could hurt.

- **One consecutive pair in five passes as one container if the second's check digit isn't read.** Two
  readings of `BMOU0003589` and two of `BMOU000359?` give only `ACCEPT BMOU0003589`, though both cameras
  surely read the other serial. That was 4005 of 20,000 pairs, with two cameras or with four. The limits
  allow it, as "only a part", but consecutive numbers often travel together.
- **A weight can be accepted as a container.** Two readings of `TARE7080LBS` give `ACCEPT TARE7080185`,
  alone or beside the real number, and the truck passes. That was 9% of drawn tares in pounds. README.md
  says only that other text may be taken for part of a number.
- **A doubled letter can give a wrong owner.** Two readings of `MRKUU1710084` give `ACCEPT RKUU1710084`,
  though MRKU1710084 is valid too. The limits say that a sure character too many is taken to be the
  last, and here it's the first.
