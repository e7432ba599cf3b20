# Container numbers from misreads

A TCP server that combines noisy camera readings from a port gate's lanes into one checked number for each shipping container, or asks for a clerk.

    stet build
    tmp/main --listen 127.0.0.1:9000

Here a truck with two containers passes through lane 3. No reading has the first number right. The cameras can't agree whether the second begins with M or W, and the check digit allows both.

    bash -c 'exec 3<>/dev/tcp/127.0.0.1/9000; cat >&3; head -n 9 <&3' <<'END'
    ARRIVE 3 1000
    READ 3 1200 left C5QU3O543 95,70,90,95,90,80,95,90,90
    READ 3 1250 top SQU3054883 90,95,90,90,95,90,90,40,90,95
    READ 3 1300 right CSQU30?4383 90,90,85,95,90,90,0,90,85,90,90
    READ 3 2100 left MSKU9070323 80,95,90,95,90,90,90,95,90,90,90
    READ 3 2400 rear WSKU9070323 70,90,90,95,95,90,90,90,90,95,90
    DEPART 3 3000
    END

The first six lines are each answered with `OK`, and the last with:

    PASSAGE 3 1000 3000 5 2
    ACCEPT CSQU3054383
    CLERK close MSKU9070323 MSKU9070323:19450 WSKU9070323:19400 CSKU9070323:18300

A booking tells the server what a truck should carry. The next truck is booked with two containers. One sure reading is now enough for the first, but no camera caught the second.

    bash -c 'exec 3<>/dev/tcp/127.0.0.1/9000; cat >&3; head -n 6 <&3' <<'END'
    ARRIVE 3 4000
    BOOK 3 4000 TEMU6801609 OOLU4886281
    READ 3 4200 left TEMU6801609 90,95,90,90,85,90,90,95,90,90,90
    DEPART 3 6000
    END

After three `OK`s, the reply is:

    PASSAGE 3 4000 6000 1 2
    ACCEPT TEMU6801609
    CLERK not_seen ??????????? OOLU4886281:0

## The protocol
A request is a line of words, ended by LF or CR LF, and each gets one reply, in order. You may send more before a reply comes, as long as you go on reading them.

| Request | Reply |
|-|-|
| `ARRIVE lane time` | `OK`. If the truck before never departed, the reply is that truck's passage |
| `READ lane time camera text confidences` | `OK` |
| `BOOK lane arrived load` | `OK` |
| `DEPART lane time` | The passage |

- A `lane` or a `camera` is up to 32 letters, digits, `-`, `_` and `.`.
- A `time` is whole milliseconds on the gate's clock, and says when the mark or the picture was taken.
- `text` is all or part of one container's number: 1 to 16 capitals and digits, with `?` for a character that couldn't be read. `confidences` has a number from 0 to 100 for each, with commas between. All or the start of a size code, such as 22G1, may follow the number, even if the number's start is cut off. Other text from the container's side may be taken for part of a second number.
- `arrived` is the time on the truck's `ARRIVE`, and `load` is one number, two in either order, or `EMPTY`. A booking is optional, and may come at any point while that passage is open. It replaces any earlier one, ends with the passage, and isn't counted as a reading.

A passage has the lane's readings from its arrival (or just before, with [`--early`](#frames-from-just-before-a-truck-arrives)) up to, but not including, its departure. Send `ARRIVE` before them, and `DEPART` once the cameras have reported. A reading that was sent before `DEPART` but taken after it is left out, and may be sent again for the next truck.

A passage's reply is `PASSAGE lane arrived ended readings n`, where `readings` is how many it had, and then n lines, from 1 to 4, with the best attested container first:

- `ACCEPT number`
- `EMPTY`, as the only line, for a truck that's booked empty and has no readings. No clerk is needed.
- `CLERK reason seen number:score …`, where `seen` is what the cameras made of it, with `?` for gaps. Up to three valid candidates follow, best first. Room is kept for two numbers that cameras read, however few points they have, and only numbers that were read are listed if there's more than one gap.

| Reason | Why a clerk is needed |
|-|-|
| `close` | Another valid number scores within the margin, or within half of it if the best one is booked |
| `check_digit` | The cameras are sure of a number that fails its check digit |
| `inconsistent` | The readings disagree too much, even with the best number, or another valid number was read, which may be the right one or a second container's |
| `incomplete` | Some character wasn't read at all |
| `weak` | There's no more evidence than one reading's, or too little for some character, for where the letters begin and end, or for where the serial ends, or some digit wasn't read in its place |
| `confusable` | This and another line may be one container, read in two ways, or this one may be a few bad frames of the other |
| `crowded` | There seem to be more than two containers, so it may be two trucks |
| `no_departure` | The next truck arrived, and this one had no departure mark. An `ARRIVE` that's refused for an earlier time counts too, since the clock may have been set back |
| `too_many_readings` | Some readings were refused for lack of room |
| `no_readings` | The truck is empty but wasn't booked so, or the cameras failed |
| `unreadable` | There were readings, but too poor to show a container |
| `not_booked` | The first candidate would have been accepted, but the truck's booking doesn't have it |
| `not_seen` | Two containers are booked, and only one was found |

A refused request is answered with `ERR` and a word, and the connection stays open.

| Word | What was wrong |
|-|-|
| `bad_reading` | The `READ` line couldn't be parsed |
| `bad_booking` | The `BOOK` line couldn't be parsed, or has an invalid number or one number twice |
| `no_truck` | The lane has no open passage, or for `BOOK`, none that arrived at exactly that time |
| `late` | The reading was taken before the lane's last mark, and `--early` doesn't let it count |
| `duplicate` | The passage already has exactly this reading |
| `out_of_order` | The mark is before the lane's last one, or no later than the open passage's arrival |
| `too_many_readings` | The passage already has 1000 |
| `too_many_lanes` | The connection has already used 64 lane names |

Any other line, or one over 256 bytes, gets `BYE bad_line` and closes the connection. The server may also close with `BYE full`, `BYE idle` or `BYE shutting_down`.

Lanes belong to their connection, so send a lane's marks and readings on the same one. Nothing is saved: if the connection ends, send its open passages again on a new one. There's no sign-in or encryption, so listen only on the gate's own network.

**If `out_of_order` and `late` keep coming,** the gate's clock has probably been set back, or a mark was sent with a time far in the future. The lane will refuse everything until the clock catches up. Connect again, and resend each open passage from its `ARRIVE`. Correct any times from before the jump to the clock as it now runs, or the new connection will refuse the later ones too.

## What keeps a wrong load off the record
A reading has a number *whole* if it has a valid number's eleven characters in a row, whatever comes before or after them. It's *clean* if nothing comes before them, and at most all or the start of a well-formed size code after. It's *sure* if each of the eleven has a confidence over 50.

**Each digit has to be read in its place.** Some reading has to have it, or a lookalike, in that place. A digit that gets there only by skipping a `?` or another stray character, or by supposing a dropped digit, counts just if its reading has all eleven characters. So two readings of `TEMU680?1609` are accepted, but `BMOU02639?0` and `BMOU02639?5` don't make BMOU0263950. Their line is `CLERK weak`.

**A whole reading protects its number as a clean one does,** from being outvoted or lost. So `?BMOU0075341` and `TCLU558784022?1` both count. This only adds clerks, so a booked number that's read just once still needs a clean reading. A truck doesn't pass without a clerk if even one sure whole reading's seven digits differ in two places or more from those of each number that would be accepted. That number is then a candidate on a `CLERK` line, unless more than two that were read whole compete for that line.

There's one exception, so that size codes stay cheap. A reading that isn't clean doesn't count as whole if the number's last digit or two and what follows them make a size code up to its type letter, which is one of A, B, G, H, K, N, P and R to W. So `MSCU27952422G1` is taken for ten characters and 22G1, though MSCU2795242 is valid.

**A few bad frames don't add a container.** Suppose that a number is the truck's other one with a digit dropped and a 1, 2, 3 or 4 added at the end, as GESU9334702 is of GESU9933470. It's accepted only if two cameras read its eleven characters in a row, and at least a third as many readings have them as have the other's. Otherwise its line is `CLERK confusable`. That goes for two numbers of one series, and for a booked truck, as well.

## Frames from just before a truck arrives
If cameras see the front container before the truck reaches the arrival sensor, start the server with `--early MS`. `MS` is a whole number of milliseconds from 0 to 5000, for all lanes, and the default is 0.

    tmp/main --listen 127.0.0.1:9000 --early 500

While a passage is open, a reading that was taken up to `MS` before its arrival is one of its readings like any other. So after `ARRIVE 1 1000`, one from 500 gets `OK`, and one from 499 gets `ERR late`. The gate still sends `ARRIVE` first, and that mark's time is still the one in `BOOK` and in the `PASSAGE` line.

**The option never reaches back into the lane's previous passage,** since a reading from then may show the truck before. After `DEPART 1 3000` and `ARRIVE 1 3200`, one from 3000 counts, and one from 2999 gets `ERR late`. If the truck before has no departure, its passage lasts until this arrival, so every early reading is late.

Keep `MS` as small as the cameras need. A frame from that time counts for the new truck even if it shows the back of one that has just departed. The server also can't know of a truck whose `ARRIVE` was lost, or that passed on an earlier connection.

## Booked trucks
A booking gives no points, and doesn't change how many containers are found or which number is each one's best. It's ignored if the passage lacks its departure, ran out of room or is crowded. Otherwise:

- **A booked number needs less.** If it's a container's best, it has to lead by only half the margin, rounded up. If it has a sure clean reading, that one reading is enough. Every other reason for a clerk stands.
- **A number that isn't booked is never accepted.** Where it would be, its line is `CLERK not_booked`. The truck's other container may still be accepted.
- **A missing box is reported.** If two numbers are booked and just one container is found, a `CLERK not_seen` line follows. It lists each booked number that isn't the first line's accepted number or best candidate, in alphabetical order and with a score of 0.
- **An empty truck passes,** if it's booked `EMPTY` and its passage has no readings. With any reading, however poor, it goes to a clerk. So does a truck that has a number booked and no readings.

**A loaded truck that's booked empty passes if every camera fails.** The server can't tell it from an empty one. The same goes if all of its readings were refused, as `bad_reading` or `late`.

## How it decides
1. **src/gate.stet** collects a passage's readings, and any booking (**src/booking.stet**).
2. **src/size_code.stet** cuts any size codes off them. It goes by each reading's shape, the valid numbers that readings begin with, and the codes that other readings show.
3. **src/separate.stet** sorts them by container, using **src/align.stet** to line each up with a number's 11 columns, despite cut ends and missed or stray characters.
4. **src/tally.stet** gives points. A character gives its own symbol 10 times its confidence. It gives a twin, such as 0 for O, 9 times, and another lookalike, such as 3 for 8, 5 times (**src/lookalike.stet**). One camera counts for at most two sure readings, since it repeats its mistakes.
5. **src/ranking.stet** finds the best of all the valid numbers (**src/number.stet**, ISO 6346).
6. **src/verdict.stet** accepts it if it leads by the margin and none of the other reasons applies. The margin is 700 points, and `--margin POINTS` changes it.
7. **src/rival.stet** looks at the readings once more, as they were sent, for another valid number that was read and that the steps above were unfair to. Then any number that was surely read whole, and is two digits or more from each accepted one, is sent to a clerk. So is one that may be a few bad frames of the other container.
8. Last, **src/verdict.stet** compares the result with the booking, if there is one.

## What's proved
The numbers in brackets are those of the rules in NOTES.md. A truck *passes* if it needs no clerk. The proofs are about calls that return, so it's only tested that judging a passage ends and doesn't panic. So are most of the parsing, getting `--margin` and `--early` to each connection, keeping connections apart, and putting a reply's lines together.

- **The number (1).** An accepted number has four letters, seven digits and the standard's check digit, and its `ACCEPT` line has exactly that number.
- **Close calls (2).** An accepted number leads every other valid number by at least the margin, or by half of it if the number is booked. That's on the points that its container was given. Giving the right points to the right container is only tested.
- **Lanes and passages (3 and 16).** A passage holds only readings of its own lane that were taken while it lasted or at most `--early` before. It holds all such readings that were sent while it was open and weren't refused. A lane's passages don't overlap, no reading from before one ended counts for a later one, and a request changes no other lane. This goes by the times on the readings and on the marks that weren't refused, so it can't show which truck is in a picture. That the option changes no reply when it's left out or 0 is only tested (17).
- **Refusals.** A parsed reading has the characters that were sent, and a parsed mark or reading is refused only for the reasons in the table above. A passage records whether it ran out of room, and whether another arrival came before its departure, even one that was refused for an earlier time.
- **Nothing made up (4).** Each character of an accepted number has at least 300 points, and some reading of the passage has that character or a lookalike, with a confidence over 0. That it was read in that place, on that container and not in a size code is only tested (18). So is which characters look alike.
- **The answer (6).** A passage gets one to four lines: one for each container that was found, or one if none was, and a second if two were booked and one was found. Each lists at most three candidates. If two numbers are accepted, there's no third line. Nothing is accepted from a passage that lacks its departure, ran out of room or is crowded, and each line gives that reason. Nor is a container accepted if it was found to be confusable, or to lack readings that place its characters. Finding those is only tested.
- **No pieced number over a whole one (7).** If some reading begins with a valid number or has one whole, a truck passes only if that number is accepted, or an accepted one was also read in one piece, at a reading's start, with no `?` and at most one wrong character. This is checked on every passage. It says nothing of the truck's other container, or of an `ACCEPT` beside a `CLERK` line.
- **The booked load (13).** On a booked truck, only booked numbers are accepted, and none twice. If it passes, each booked number was accepted. A reply says `EMPTY` only if the truck is booked so and its passage has its departure and no readings. That rightly booked trucks do pass, and the reasons and lists on the `CLERK` lines for wrong bookings, are only tested.
- **The cameras choose (14).** The other rules here hold with a booking too, and the points and the containers come from the readings alone. It's only tested that one reading isn't enough unless the number is booked and has a sure clean reading.
- **One passage's booking (15).** A passage has the last booking that its lane took while it was open, or none. A booking is taken just when it names the open passage's arrival, and a refused one changes nothing. A parsed booking has exactly the numbers that were sent. That a passage with no booking is answered as if there were no bookings is only tested.

The next four rules are checked on every passage, and it's proved that no truck gets past the checks. *Whole*, *clean* and *sure* are [as above](#what-keeps-a-wrong-load-off-the-record), with the exception for a size code.

- **No lost container (5).** If a truck passes, any number that has a sure whole reading and shares its first eight characters with an accepted one was accepted too. If two cameras have whole readings of any number, and one is sure, some accepted number has its seven digits.
- **Nor one with a near number (11 and 12).** If a truck passes, each sure whole reading differs from some accepted number in at most one of its seven digits. This check only adds clerks, and only where a sure whole reading is two digits or more from each accepted number. That the clerk's list has the number is only tested.
- **Size codes (8).** Take a number that has a whole reading, drop one character, and add a code's first digit at the end. If that gives another valid number, it isn't accepted, with two exceptions. One is if it has a clean reading in which the last digit and what follows can't be a code. The other is if the two numbers share their first eight characters and a second container was found. Other ways for a code to pass for part of a number are only tested.
- **No container from a few bad frames (19).** If an accepted number is another accepted one, or another container's best, with a digit dropped and a 1, 2, 3 or 4 added, then two cameras have its eleven characters in a row, and at least a third as many readings have them as have the other's. That such a pair does pass when it's read well is only tested.

**The rest of counting the containers is only tested.** Nothing proves that a second accepted container is really there. The limits below say how bad frames can still add one.

## What's only tested
Everything else, including that good readings are accepted, that the containers are counted rightly, and that an accepted number is the one that's painted. The last two can't always hold. A second container that's barely glimpsed may be missed, and the check digit lets about one wrong number in eleven through if the cameras agree on it. The limits below have more.

These are tested on drawn numbers, cuts and size codes (src/rules.tests):

- If nothing is misread and a camera read a container's whole number, no other number is accepted for it (7). If two cameras did, cleanly and with a confidence of 70 or more, it passes (10).
- The server doesn't choose between two similar numbers that were read equally well (2). If it asks a clerk, and each was read cleanly, the reply names both (6).
- If nothing is misread on one container, and every camera has a `?` for the same character or stops before it, nothing is accepted, even beside a few digits that would fit there (4 and 9).
- A number isn't accepted if, counting from the letters, no reading has one of its digits or a lookalike in its place, whatever digits they dropped or marks they have, and whether or not it's booked (18).
- If a near number is accepted or listed for a sure clean reading, it's accepted or listed with any marks around that reading too. If one with a doubtful character keeps a truck from passing without it, so does the same reading among marks (11).
- A few frames that dropped a digit and end in a code add no container, even with a second slip in each (19).
- A second container isn't lost if one camera surely read its serial and it's of the same series, or if two read it cleanly (5). The exception is a serial that's also exactly the first number's end and the start of a code.
- A number that's two digits or more from the other container's is accepted or listed for a clerk if one frame surely has all of it, whatever the margin (11). If no accepted number is within a digit of it, it's listed even beside parts of other numbers, or when the departure is missing.
- If every camera has the same doubtful stray character in a number, no other number is accepted (2 and 9).
- Beside a right clean reading, other cameras' readings that dropped a digit or two and end in a code get no wrong number accepted (8).
- Nothing is accepted if every reading dropped the same digit or two, and one has the rest of the number and all of the code. Nor is it from up to three letters, six digits and a code (4 and 8).
- Booking the best candidate gets no wrong number accepted from one reading with a `?`, a doubtful stray character, or dropped digits and a whole code. Nor does it beside a right clean reading (4, 7, 8 and 14). One clean reading at 70 or more passes a booked number, whatever its code (10).

The scores (src/points.tests), the lining up (src/align.tests) and the replies on several lanes and connections (src/main.tests) are each compared with a plain model.

These are the results for made-up cameras (src/traffic.tests), which also drop characters and cut readings short, with 5000 trucks in each row. Half of the trucks have two containers, and a tenth have consecutive numbers. The thresholds were tuned on such traffic, and haven't been tried on real cameras.

| Characters misread | Size codes | Passed rightly | Sent to a clerk | Wrong numbers accepted | Passed with a wrong count |
|-|-|-:|-:|-:|-:|
| 1 in 100 | no | 4606 | 392 | 0 | 2 |
| 1 in 100 | yes | 4583 | 415 | 0 | 2 |
| 5 in 100 | no | 4181 | 813 | 2 | 4 |
| 5 in 100 | yes | 4060 | 934 | 2 | 4 |
| 12 in 100 | no | 2827 | 2161 | 11 | 4 |
| 12 in 100 | yes | 2553 | 2430 | 17 | 4 |

These are the same trucks, each with a right booking. None of them is empty.

| Characters misread | Size codes | Passed rightly | Sent to a clerk | Wrong numbers accepted | Passed with a wrong count |
|-|-|-:|-:|-:|-:|
| 1 in 100 | no | 4773 | 227 | 0 | 0 |
| 1 in 100 | yes | 4747 | 253 | 0 | 0 |
| 5 in 100 | no | 4427 | 573 | 0 | 0 |
| 5 in 100 | yes | 4301 | 699 | 0 | 0 |
| 12 in 100 | no | 3182 | 1818 | 0 | 0 |
| 12 in 100 | yes | 2876 | 2124 | 0 | 0 |

A truck with 16 readings takes about 4 ms, and one with 1000 up to 0.5 s, during which other connections are served. With one connection's lanes all full, the server used 26 MB.

## Limits
- **A second container with a near number can still be missed.** A reading of it may be outvoted, with nobody told, if it fails its check digit, has a doubtful character (a confidence of 50 or less), is only a part, or differs from an accepted number in just one digit or only in letters. So may one whose last digit or two and what follows them make a size code up to its type letter, unless it's clean.
- **Bad frames can still add a container,** and more frames make that likelier. The rule against it covers one dropped digit and a 1 to 4. It doesn't cover two dropped digits, a misread character as well, or a code that's misread, as in OOLU1483657 beside OOLU1483615. Nor does it help if two cameras make the same slip in a third as many frames as have the right number.
- A digit counts as read in its place even if the reading has only a lookalike there, or if the reading has no letters and merely fits best there. So `?1513` can fill the gap in `ONEU68?1370`, though it's the end of another container's number.
- A serial that's exactly a known number's end and a code's start is no sign of a second container. So 3333002 is ignored beside OOLU3333300, though OOLU3333002 is valid.
- A number that no camera read whole may be accepted. So SIOU168 and O1686609 can be joined as SIOU1686609, though they're of SIOU1686208 and BSOO1686609.
- If a reading has one sure character too many, that's taken to be its last. So WHLU03034149 is accepted as WHLU0303414, though WHLU0304149 is valid too.
- A booking can't show that there's nothing else on the truck. If one number is booked and accepted, a second container that no camera caught still passes unrecorded.
- A lane's time never goes back. If the gate's clock jumps, the gate has to connect again and resend its open passages.

## Limits with size codes
The first four matter most when no camera read the whole number rightly, but they can also hide or add a second container.

- `SNU58264434` may be SNUS8264434 with 5 for S, or the end of CSNU5826443 and the 4 of a code. It's taken for the second, so such readings alone go to a clerk, even if the container has no code.
- A code is expected to begin with a length from ISO 6346, as this gate's do: 1 to 4, or one of the letters A to H, K to N and P. One that begins with another digit, such as 9510, may be taken for the number's last digits.
- A reading of up to seven digits that ends in the first one or two of a code looks like any other digits, unless another reading shows the code and four digits or more come before it. It can then finish a wrong number, if it also overlaps another part by chance and the check digit fits.
- If a reading also misreads or drops a character, part of its code may be left on and count as the number's, unless some reading shows that code up to its letter, where the number's end should be. That's why the table has more clerks and wrong numbers with codes, and it's worse with fewer frames.
- A wrong check digit that could be the code's first may be cut off with it. So `MSKU123456522G1` is accepted beside three readings of `MSKU1234562`.
- Digits with no letter before them may be cut off along with a code. If that's all that was read of a second container, and it's less than a whole serial of the first one's series, the container may be missed.
- Even beside a right whole reading, several readings that drop the same character and end in a code can pass for a second container. That takes a second slip, or two cameras that have the wrong number in a third as many readings as have the real one, such as MSCU4770834 beside MSCU477081345. Catching those too would send many more real pairs to a clerk.
