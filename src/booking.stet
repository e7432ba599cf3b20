// What a haulier says that a truck will carry.
import ./number { Number }

// An empty truck's booking has no numbers.
pub type Booking { pub readonly numbers: List<Number> }
  // There are at most two, which differ and are in alphabetical order.
  claim @numbers.size <= 2
  claim if @numbers.size == 2 { @numbers[0].text < @numbers[1].text }

// Returns none unless the words are one valid number, two different ones, or just EMPTY.
pub fn parse(words: [Str]) -> Booking? {
  claim if result is some(booking) {
    if booking.numbers.is_empty() {
      words.size == 1 and words[0] == "EMPTY"
    } else {
      booking.numbers.size == words.size
        and every word in words { booking.numbers.any(booked => booked.text == word) }
        and every booked in booking.numbers { words.any(word => word == booked.text) }
    }
  }

  match words {
    ["EMPTY"] => Booking { numbers: [] }
    [only] => Booking { numbers: [try Number.of(only)] }
    [a, b] if a < b => Booking { numbers: [try Number.of(a), try Number.of(b)] }
    [a, b] if b < a => Booking { numbers: [try Number.of(b), try Number.of(a)] }
    else => none
  }
}
