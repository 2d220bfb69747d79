// Turns the window that the researcher wrote into a plan, or says what's wrong with it.
import unicode
import ./named_window { Length, Name, max_length }
import ./plan { Hop, Plan, Weight }

const separators = ascii_set(", \t\r\n")

pub type BadWindow { pub message: Text }

// Returns the weights that `--window` names or lists.
pub fn weights_for(window: Str, length: Size, hop: Hop) -> List<Weight> {
  begins_with_letter = window.bytes.decode_char(0) is some((first, _)) and unicode.is_letter(first)
  if not begins_with_letter { return parse_weights(window) }

  name = Name.from_name(window) else fail BadWindow {
    message: "--window has to be hann, hamming, blackman or a list of weights",
  }

  allowed_length = Length.of(length)
    else fail BadWindow { message: "--length can't be above {max_length} for a named window" }
  named_window.weights(name, allowed_length, hop)
}

pub fn plan_for(take weights: List<Weight>, length: Size, hop: Hop) -> Plan {
  if weights.size != length {
    fail BadWindow {
      message: "--length is {length}, but the window has {weights.size.with_noun("weight", "weights")}",
    }
  }

  Plan(weights, hop) catch refusal {
    fail BadWindow {
      message: match refusal {
        :hop_too_long => "--hop is above --length, so some samples would be in no chunk"
        :uneven(offset, sum, first_sum) => "at this hop the windows don't add up to a constant: "
          + "they make {first_sum} at offset 0, and {sum} at offset {offset}"
        :zero_sum => "the windows add up to 0, which can't be divided by"
      },
    }
  }
}

pub fn parse_weights(window: Str) -> List<Weight> {
  var weights = List<Weight>()
  for word in window.split_in(separators) {
    if word.is_empty() { continue }
    weight = parse_weight(word)
      else fail BadWindow { message: "weight {weights.size + 1} isn't a 32-bit integer" }
    weights.push(weight)
  }

  weights
}

fn parse_weight(word: Str) -> Weight? { Weight.of(try word.to_int()) }
