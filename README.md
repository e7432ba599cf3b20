# Container numbers from misreads

Cameras at a port's gate read each container's painted number several times, and they often disagree. This TCP server takes those readings, works out how many containers are on each truck, and answers with one checked number for each. When it can't be sure, it asks for a clerk and gives a short list of candidates.

## Running it
Build the server and start it. It runs until you stop it with Ctrl-C.

    stet build
    tmp/main --listen 127.0.0.1:9000

In a second terminal, send it a truck with two containers, in lane 3. Each `READ` line has what one camera saw, and its confidence in each character.

    bash -c 'exec 3<>/dev/tcp/127.0.0.1/9000; cat >&3; head -n 9 <&3' <<'END'
    ARRIVE 3 1000
    READ 3 1200 left C5QU3O543 95,70,90,95,90,80,95,90,90
    READ 3 1250 top SQU3054883 90,95,90,90,95,90,90,40,90,95
    READ 3 1300 right CSQU30?4383 90,90,85,95,90,90,0,90,85,90,90
    READ 3 2100 left MSKU9070323 80,95,90,95,90,90,90,95,90,90,90
    READ 3 2400 rear WSKU9070323 70,90,90,95,95,90,90,90,90,95,90
    DEPART 3 3000
    END

After six `OK`s, the reply is:

    PASSAGE 3 1000 3000 5 2
    ACCEPT CSQU3054383
    CLERK close MSKU9070323 MSKU9070323:19450 WSKU9070323:19400 CSKU9070323:18300

The first number is accepted, though no reading had it right. The cameras can't agree whether the second begins with M or W, so a clerk has to choose.

A booking tells the server what a truck should carry. The next truck is booked with two containers. One good reading is now enough for the first, but no camera caught the second.

    bash -c 'exec 3<>/dev/tcp/127.0.0.1/9000; cat >&3; head -n 6 <&3' <<'END'
    ARRIVE 3 4000
    BOOK 3 4000 TEMU6801609 OOLU4886281
    READ 3 4200 left TEMU6801609 90,95,90,90,85,90,90,95,90,90,90
    DEPART 3 6000
    END

After three `OK`s, the reply is:

    PASSAGE 3 4000 6000 1 2
    ACCEPT TEMU6801609
    CLERK not_seen ??????????? OOLU4886281:0

The options [`--margin`](#points) and [`--early`](#readings-from-just-before-an-arrival) are described below. With a bad option, the server exits with code 2.

## Words
- A *valid* number follows ISO 6346. It has four letters, which name the container's owner, and then a *serial* of seven digits, whose last is a *check digit* that's worked out from the other ten characters.
- Two numbers are of one *series* if they share their first eight characters. Such containers often travel together.
- A *size code*, such as 22G1, may be painted after the number. Its third character is its *type letter*, which is one of A, B, G, H, K, N, P and R to W.
- A *passage* is one truck's time in a lane, between the sensors' *marks* for its arrival and its departure. The truck *passes* if it needs no clerk.
- A *reading* is what one camera made of one container in one picture, or *frame*. A character is *sure* if its confidence is over 50, and otherwise it's *doubtful*.
- *Lookalikes* are characters that cameras confuse, such as 3 and 8. *Twins* are a letter and a digit that look almost the same, such as O and 0.
- A reading is *clean* if it's a valid number with nothing before it, and at most all or the start of a well-formed size code after it.
- A reading is *whole* if it has a valid number's eleven characters in a row, whatever is beside them, as `?BMOU0075341` does. But unless it's clean, it isn't whole if the number's last digit or two begin a size code that goes on to its type letter. So `MSCU27952422G1` is taken for ten characters and 22G1, though MSCU2795242 is valid.
- A clean or whole reading is *sure* if all eleven of the number's characters are.

### Points
A character gives its own symbol 10 times its confidence in points. It gives a twin 9 times, and another lookalike 5 times. One camera counts for at most two perfect readings, since it repeats its mistakes.

A number's *score* is the sum of its characters' points, and a container's *best* number is the valid one that scores highest. To be accepted, that has to lead every other valid number by the *margin*. The margin is 700 points, and `--margin POINTS` sets it to any number from 1 up.

## The protocol
A request is a line of words, ended by LF or CR LF. Each gets one reply, in order. You may send more before a reply comes, as long as you go on reading the replies.

| Request | Reply |
|-|-|
| `ARRIVE lane time` | `OK`. If the truck before never departed, the reply is that truck's passage |
| `READ lane time camera text confidences` | `OK` |
| `BOOK lane arrived load` | `OK` |
| `DEPART lane time` | The passage |

- A `lane` or a `camera` is up to 32 letters, digits, `-`, `_` and `.`. Capitals and small letters are different.
- A `time` is in milliseconds, with no fraction, on a clock that the cameras and the sensors share. It says when the mark or the picture was taken.
- `text` is all or part of one container's number, and any size code that follows. It has 1 to 16 capitals and digits, with `?` for a character that couldn't be read.
- `confidences` has a number from 0 to 100 for each character, with commas between. The one for a `?` is ignored.
- `arrived` is the time on the truck's `ARRIVE`, and `load` is one number, two in either order, or `EMPTY`.

A passage has the lane's readings from its arrival up to, but not including, its departure. Send `ARRIVE` before them, and `DEPART` once the cameras have reported. A reading that was sent before `DEPART`, but taken at or after its time, is left out, and may be sent again for the next truck.

### A passage's reply
The reply begins with `PASSAGE lane arrived ended readings n`, where `readings` is how many the passage had. Then come n lines, from 1 to 4, with the best attested container first.

- `ACCEPT number` gives a container's number.
- `EMPTY` is the only line for a truck that's booked empty and has no readings.
- `CLERK reason seen number:score …` asks for a clerk. `seen` is what the cameras made of the number, with `?` for gaps. Up to three valid candidates follow, best first. Room is kept for two numbers that cameras read, however few points they have. If there's more than one gap, only numbers that were read are listed.

| Reason | Why a clerk is needed |
|-|-|
| `close` | Another valid number scores within the margin |
| `check_digit` | The cameras are sure of a number that fails its check digit |
| `inconsistent` | The readings disagree too much, even with the best number. Or another valid number was read, which may be the right one or a second container's |
| `incomplete` | Some character wasn't read at all |
| `weak` | There are no more points than one perfect reading gives. Or there's too little evidence for some character, for its place, or for where the letters or the serial begin and end |
| `confusable` | This and another line may be one container that was read in two ways, or this one may be a few bad frames of the other |
| `crowded` | There seem to be more than two containers, so it may be two trucks |
| `no_departure` | The next truck arrived, and this one had no departure mark. An `ARRIVE` that's refused for an earlier time counts too, since the clock may have been set back |
| `too_many_readings` | Some readings were refused for lack of room |
| `no_readings` | The truck is empty but wasn't booked so, or the cameras failed |
| `unreadable` | There were readings, but they were too poor to show a container |
| `not_booked` | The first candidate would have been accepted, but the truck's booking doesn't have it |
| `not_seen` | Two containers are booked, and only one was found |

If `no_departure`, `too_many_readings` or `crowded` applies, every line has the first of them that does, and any booking is ignored.

### Bookings
A booking is optional, and may come at any point while its passage is open. It replaces any earlier one, ends with the passage, and isn't counted as a reading. It gives no points, and doesn't change which containers are found or which number is each one's best.

- **A booked number needs less.** It has to lead by only half the margin, rounded up. If it has a sure clean reading, that one reading is enough. Every other reason for a clerk stands.
- **A number that isn't booked is never accepted.** The truck's other container still may be.
- **A missing container is reported.** The `not_seen` line comes second, and has no effect on the first. It lists each booked number that isn't the first line's accepted number or best candidate, in alphabetical order and with a score of 0. If no container is found, there's no such line.
- **Any reading, however poor, holds up a truck that's booked `EMPTY`.**

### Readings from just before an arrival
If cameras see the front container before the truck reaches the arrival sensor, start the server with `--early MS`. `MS` is from 0 to 5000 milliseconds, for all lanes, and the default is 0.

While a passage is open, a reading that was taken up to `MS` before its arrival counts like any other. So with `--early 500`, after `ARRIVE 1 1000`, one from 500 gets `OK`, and one from 499 gets `ERR late`. The gate still sends `ARRIVE` first, and its time is still the one in `BOOK` and `PASSAGE`.

The option never reaches back into the lane's previous passage. After `DEPART 1 3000` and `ARRIVE 1 3200`, a reading from 2999 is late. If the truck before has no departure, its passage lasts until this arrival, so every early reading is late.

### Refusals
A refused request is answered with `ERR` and a word, and the connection stays open.

| Word | What was wrong |
|-|-|
| `bad_reading` | The `READ` line couldn't be parsed |
| `bad_booking` | The `BOOK` line couldn't be parsed, or has an invalid number or one number twice |
| `no_truck` | The lane has no open passage, or for `BOOK`, none that arrived at exactly that time |
| `late` | The reading was taken before the lane's last mark, and `--early` doesn't let it count |
| `duplicate` | The passage already has exactly this reading |
| `out_of_order` | The mark is before the lane's last one, or no later than the open passage's arrival |
| `too_many_readings` | The passage already has 1000 |
| `too_many_lanes` | The connection's arrivals have already used 64 lane names. A departure doesn't free one |

### Connections
Lanes belong to their connection, so send a lane's marks and readings on the same one. Nothing is saved, so if the connection ends, send its open passages again on a new one. There's no sign-in or encryption, so listen only on the gate's own network.

The server may close a connection, with `BYE` and a word.

| Word | Why it closed |
|-|-|
| `bad_line` | A line was none of the requests above, or had over 256 bytes before its ending |
| `idle` | The gate was silent for 60 seconds before its first request, or partway through a line. At other times it may be silent for as long as it likes |
| `full` | The server has no room for the connection |
| `shutting_down` | The server is stopping |

If `out_of_order` and `late` keep coming, the gate's clock has probably been set back, or a mark was sent with a time far in the future. The lane refuses everything until the clock catches up. Connect again, and resend each open passage from its `ARRIVE`. Correct any times from before the jump to the clock as it now runs, or the new connection will refuse the later ones too.

## What's proved
`stet prove` proves these for every input. The numbers in brackets are those of the rules in NOTES.md. The proofs are about calls that return, so it's only tested that judging a passage ends and doesn't panic.

- **The number (1).** An accepted number is valid, and its `ACCEPT` line has exactly that number.
- **Close calls (2 and 12).** An accepted number has the lead that it needs over every other valid number, on points that come from the readings alone. Giving the right points to the right container is only tested.
- **Lanes and passages (3).** A passage holds just those readings of its own lane that were sent while it was open, weren't refused, and were taken while it lasted or as early as `--early` allows. A lane's passages don't overlap, no reading from before one ended counts for a later one, and a request changes no other lane. This goes by the times that were sent, so it can't show which truck is in a picture.
- **One passage's booking (3).** A passage has the last booking that its lane took while it was open, or none. A booking is taken just when it names the open passage's arrival, and a refused one changes nothing.
- **Refusals.** A parsed reading has the characters that were sent, and a parsed booking has the numbers. A parsed mark or reading is refused only for the reasons in the table. A passage records whether it ran out of room or lacks its departure.
- **Nothing made up (4).** Each character of an accepted number has at least 300 points, and some reading has that character or a lookalike, with a confidence over 0. That it was read in that place, on that container and not in a size code is only tested. So is which characters look alike.
- **The answer (6).** A passage gets a line for each container that was found, or one if none was, and any `not_seen` line. There are at most four, with at most three candidates each, and no third beside two accepted numbers. A passage that lacks its departure, ran out of room or is crowded has that reason on every line. A container isn't accepted if it was found to be confusable, or to lack readings that place its characters. Finding those is only tested.
- **The booked load (11).** On a booked truck, only booked numbers are accepted, and none twice. If it passes, each booked number was accepted. A reply says `EMPTY` only if the truck is booked so, and its passage has its departure and no readings. The other rules for bookings are only tested.

The next five are checked on every passage, and it's proved that no truck gets past the checks.

- **No lost container (5).** If a truck passes, any number of an accepted one's series that has a sure whole reading was accepted too. If two cameras have whole readings of any number, and one is sure, some accepted number has its serial.
- **No lost near number (9).** If a truck passes, each sure whole reading's serial differs from some accepted one in at most one digit. This check only adds clerks, and only to a passage that would break the rule.
- **No pieced number over one that was read (7).** If a reading is whole or begins with a valid number, the truck passes only if that number is accepted, or an accepted one was also read in one piece. That means at a reading's start, with no `?` and at most one wrong character. This says nothing of the truck's other container, or of an `ACCEPT` beside a `CLERK` line.
- **No number from a size code (8).** Take a number that has a whole reading, drop one character, and add a 1, 2, 3 or 4, as a code's first digit would. If that gives another valid number, it isn't accepted, with two exceptions. One is if it has a clean reading in which the last digit and what follows can't be a code. The other is if the two are of one series and a second container was found.
- **No container from a few bad frames (10).** Suppose that a number is another container's best, with a digit dropped and a 1, 2, 3 or 4 added, as GESU9334702 is of GESU9933470. It's accepted only if two cameras have its eleven characters in a row, and at least a third as many readings have them as have the other's.

## What's only tested
Everything else is only tested, by `stet test --scripts`. That includes that good readings are accepted, that the containers are counted rightly, and that an accepted number is the one that's painted. The last two can't always hold, as [the limits](#limits) show. It also includes what's on a clerk's list, most of the parsing, passing the options to each connection, keeping connections apart, and putting a reply's lines together.

src/rules.tests tries these on drawn numbers, partial readings and size codes:

- **Good readings pass (8).** If nothing is misread, a number passes on two cameras' clean readings with a confidence of 70 or more, or on one if it's booked.
- **A close call goes to a clerk (2).** The server doesn't choose between two similar numbers that were read equally well. A doubtful stray character gets no other number accepted.
- **No character is made up (4).** Nothing is accepted if every camera has a `?` for the same character, or stops before it. Each digit, or a lookalike, has to be read in its place. One that gets there only by skipping a character, or by supposing a dropped digit, counts just if its reading has all eleven characters. So two readings of `TEMU680?1609` are accepted, but `BMOU02639?0` and `BMOU02639?5` don't make BMOU0263950.
- **A second container isn't lost (5 and 9).** It's enough that one camera surely read its serial, if it's of the first one's series, or that two read it cleanly. It's as safe with stray characters beside its number.
- **A number that was read isn't replaced (7).** If nothing is misread and a camera read all of a number, no other is accepted for it.
- **A size code is no evidence (8 and 10).** Readings that dropped a digit or two and go on to a code get no wrong number accepted beside a right clean reading. If every reading dropped the same digits, nothing is accepted, as long as one has the rest of the number and all of the code. A few frames that dropped a digit add no container, even with a second slip in each.
- **A booking doesn't choose for the cameras (12).** Booking the best candidate doesn't get a wrong number accepted from a gap, a stray character or a code.
- **The clerk is told what was read (6 and 9).** If two similar numbers were read cleanly and a clerk is asked, the reply names both. It also lists a sure number that's two digits or more from each accepted one.

The scores (src/points.tests), the lining up (src/align.tests) and the replies on several lanes and connections (src/main.tests) are each compared with a plain model.

The table is for made-up cameras (src/traffic.tests), which also drop characters and cut readings short, with 5000 trucks in each row. Half of the trucks have two containers, a tenth have consecutive numbers, and none is empty. The thresholds were tuned on such traffic, and haven't been tried on real cameras.

| Characters misread | Size codes | Rightly booked | Passed rightly | Sent to a clerk | Wrong numbers accepted | Passed with a wrong count |
|-|-|-|-:|-:|-:|-:|
| 1 in 100 | no | no | 4606 | 392 | 0 | 2 |
| 1 in 100 | yes | no | 4583 | 415 | 0 | 2 |
| 5 in 100 | no | no | 4181 | 813 | 2 | 4 |
| 5 in 100 | yes | no | 4060 | 934 | 2 | 4 |
| 12 in 100 | no | no | 2827 | 2161 | 11 | 4 |
| 12 in 100 | yes | no | 2553 | 2430 | 17 | 4 |
| 1 in 100 | no | yes | 4773 | 227 | 0 | 0 |
| 1 in 100 | yes | yes | 4747 | 253 | 0 | 0 |
| 5 in 100 | no | yes | 4427 | 573 | 0 | 0 |
| 5 in 100 | yes | yes | 4301 | 699 | 0 | 0 |
| 12 in 100 | no | yes | 3182 | 1818 | 0 | 0 |
| 12 in 100 | yes | yes | 2876 | 2124 | 0 | 0 |

A truck with 16 readings takes about 4 ms, and one with 1000 up to 0.5 s, during which other connections are served. With one connection's lanes all full, the server used 26 MB.

## Limits
The worst come first. In all but the last two, a truck can pass with the wrong load on record, and nobody is told.

**A wrong number can be accepted.** If the cameras agree on one, the check digit lets about one in eleven through.
- Other text can pass for a container, alone or beside a real one. Two readings of the weight `TARE7080LBS` give TARE7080185.
- If a reading has a sure character too many, the wrong one may be left out. So `WHLU03034149` gives WHLU0303414, though WHLU0304149 is valid too. A doubled letter can give a wrong owner in that way, as `MRKUU1710084` gives RKUU1710084, though MRKU1710084 is valid too.
- Parts of two containers can be joined. `SIOU168` and `O1686609` give SIOU1686609, though they're of SIOU1686208 and BSOO1686609.
- A reading with no letters may fill a gap where it fits best. So one of `?1513` fills `ONEU68?1370`, though it's the end of another container's number.

**A second container can be missed.** A booking can't show that there's nothing else on the truck, so one that no camera caught, or that was barely glimpsed, passes unrecorded.
- A consecutive container can be lost if its check digit isn't read. Two readings each of `BMOU0003589` and `BMOU000359?` give only BMOU0003589.
- Any reading of a similar number may be outvoted if it fails its check digit, has a doubtful character or isn't whole. So may one that differs from an accepted number in just one digit, or only in letters.
- A serial that's exactly a known number's end and a code's start is ignored. So `3333002` is lost beside OOLU3333300, though OOLU3333002 is valid.
- Digits with no letter before them may be cut off along with a code. If that's all that was read of a container, it may be lost, unless it's all of a serial in the first one's series.

**A loaded truck that's booked `EMPTY` passes if it has no readings.** That happens if every camera fails, or if its readings are all refused as `bad_reading` or `late`. It also happens if they were all taken at or after its departure, though those get `OK`. And the `EMPTY` booking stands if its correction gets `ERR bad_booking`.

**Bad frames can add a container that isn't there,** and more frames make that likelier. The check doesn't cover two dropped digits, a misread character as well, or a misread code, as in OOLU1483657 beside OOLU1483615. Nor does it help if two cameras make the same slip often enough, as in MSCU4770834 beside `MSCU477081345`. Catching those would send many more real pairs to a clerk.

**Part of a size code can be taken for the number, or the reverse.** This matters most when no camera read all of the number rightly, and it can also hide or add a container.
- If a reading also misreads or drops a character, part of its code may count as the number's, unless some reading shows that code up to its type letter. That's why the table is worse with codes, and it's worse still with fewer frames.
- A reading of up to seven digits that ends in a code's first one or two looks like any other digits, unless another reading shows the code and four digits or more come before it. It can then finish a wrong number.
- A code is expected to begin with a length from ISO 6346: 1 to 4, A to H, K to N or P. One such as 9510 may be taken for the number's last digits.
- A wrong check digit that could be the code's first may be cut off with it. So one reading of `MSKU123456522G1` is accepted beside three of `MSKU1234562`.
- `SNU58264434` is taken for the end of CSNU5826443 and a code's 4. So if it's really SNUS8264434, with 5 for S, such readings alone go to a clerk.

**With `--early`, a frame of the truck before can count for the next one.** That happens if it was taken after that truck departed, if that truck's `ARRIVE` was lost, or if it passed on an earlier connection. So keep `MS` as small as the cameras need.

**More frames mean more clerks.** Of 2000 drawn trucks with one container, a size code, four cameras and 5 characters in 100 misread, 53 needed a clerk with 12 frames, and 443 with 100.

**A lane's time never goes back.** If the gate's clock jumps, the gate has to [connect again](#connections).

## The code
src/main.stet reads the options, src/talk.stet serves each connection, and src/protocol.stet turns lines into requests and replies. A passage then goes through these modules in src/, in order.

| Module | Its job |
|-|-|
| gate.stet | It collects a passage's readings (reading.stet) and any booking (booking.stet) |
| size_code.stet | It cuts size codes off the readings |
| separate.stet | It sorts them by container, and lines each up with a number's 11 columns (align.stet) |
| tally.stet | It gives the points (lookalike.stet) |
| ranking.stet | It finds the best of all the valid numbers (number.stet) |
| anchor.stet | It decides whether each character was read in its place |
| evidence.stet | It gathers the containers, and the valid number in each reading as it was sent (sighting.stet) |
| verdict.stet | It accepts each best number, or gives the first reason not to |
| rival.stet, marks.stet, phantom.stet | They look for a number that the points were unfair to, one that stray characters hid, and one that's made of dropped digits and a code |
| verdict/clerk.stet, verdict/load.stet | They fill the clerk's lists, and check the booking |

The main claims are on `judge_passage` in src/verdict.stet, and their terms are in src/verdict/specs.stet.
