// Turns lines into requests, and results into lines. README.md describes the protocol.
import ./booking { Booking }
import ./gate { Passage, Refusal }
import ./reading { Reading, Time }
import ./verdict { Verdict }

const max_name_size = 32

pub type Request =
  | arrive(lane: Text, time: Time)
  | depart(lane: Text, time: Time)
  | add(Reading)
  | book(lane: Text, arrived: Time, booking: Booking)
  | bad_reading
  | bad_booking

// Returns none if the line isn't a request.
pub fn parse_request(line: [u8]) -> Request? {
  text = line.utf8_lossy()
  words = text.words().list()
  match words {
    ["ARRIVE", lane, time] => :arrive(try parse_name(lane), try parse_time(time))
    ["DEPART", lane, time] => :depart(try parse_name(lane), try parse_time(time))
    ["READ", ..] => if parse_reading(words[1..]) is some(found) {
      :add(found)
    } else {
      :bad_reading
    }
    ["BOOK", ..] => parse_booking(words[1..]) else Request.bad_booking
    else => none
  }
}

fn parse_reading(words: [Str]) -> Reading? {
  [lane, time, camera, text, confidences] = words else return none
  Reading {
    lane: try parse_name(lane),
    time: try parse_time(time),
    camera: try parse_name(camera),
    glyphs: try reading.parse_glyphs(text, confidences),
  }
}

fn parse_booking(words: [Str]) -> Request? {
  [lane, arrived, ..] = words else return none
  :book(try parse_name(lane), try parse_time(arrived), try booking.parse(words[2..]))
}

fn parse_name(word: Str) -> Text? {
  is_plain = word.bytes.all(byte => byte.is_letter() or byte.is_digit() or byte is '-' | '_' | '.')
  if is_plain and word.size <= max_name_size { word } else { none }
}

fn parse_time(word: Str) -> Time? { Time.of(try word.parse_digits(10)) }

pub fn refusal_reply(refusal: Refusal) -> Text { "ERR {refusal.name}\n" }

// The first line says how many follow it, one for each verdict.
pub fn passage_reply(passage: Passage, verdicts: [Verdict]) -> Text {
  var reply = "PASSAGE {passage.lane} {passage.arrived} {passage.ended}"
  reply.add(" {passage.readings.size} {verdicts.size}\n")
  for verdict in verdicts { reply.add("{verdict_line(verdict)}\n") }
  reply
}

fn verdict_line(verdict: Verdict) -> Text {
  claim match verdict {
    :accept(accepted) => result.size == 18
      and result.starts_with("ACCEPT ")
      and result.bytes[7..] == accepted.text.bytes
    :empty => result == "EMPTY"
    :clerk(_, _, _) => result.starts_with("CLERK ")
  }

  match verdict {
    :accept(number) => "ACCEPT {number.text}"
    :empty => "EMPTY"
    :clerk(reason, seen, candidates) => {
      var line = "CLERK {reason.name} {seen.utf8_lossy()}"
      for candidate in candidates { line.add(" {candidate.number.text}:{candidate.score}") }
      line
    }
  }
}
