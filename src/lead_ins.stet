// Words that lead into a group of sets and change none of them, such as "top set" or "up to".
import ./meanings { is_harmless_word }
import ./tokens { is_punctuation }

// A label is reported as a comment, and a link isn't reported.
pub type LeadIn = label | link

// Returns the lead-in that the words begin with, and how many of them it takes, with any colon.
pub fn leading_lead_in(words: [Text]) -> (LeadIn, Size)? {
  (kind, size) = match words {
    ["top" | "drop", "set" | "sets", ..] | ["back", "off" | "offs", ..] => (LeadIn.label, 2)
    ["backoff" | "backoffs" | "amrap" | "amraps", ..] => (LeadIn.label, 1)
    ["work" | "worked", "up", "to", ..] => (LeadIn.link, 3)
    ["up", "to", ..] => (LeadIn.link, 2)
    ["set" | "sets" | "hit" | "at" | "on" | "the" | "and", ..] => (LeadIn.link, 1)
    else => return none
  }

  (kind, if words.get(size) == ":" { size + 1 } else { size })
}

// This is also true if there are no words.
pub fn is_only_lead_ins(words: [Text]) -> Bool {
  claim if result {
    every word in words { is_harmless_word(word) }
  }

  var rest = words
  while leading_lead_in(rest) is some((_, size)) {
    invariant rest.size <= words.size and rest == words[words.size - rest.size..]
    invariant every at in 0..words.size - rest.size { is_harmless_word(words[at]) }

    rest = rest[size..]
  }

  rest.is_empty()
}

pub spec fn has_words_of(words: [Text], tokens: [Text]) -> Bool {
  every token in tokens {
    words.has(token) or token is "," | ";" | "--" | "then" | ":" | "work"
  }
}

// Rewrites the tokens as a phrase that means the same without punctuation. The "work" of "work: up
// to" is a role, so it becomes "working", or it would turn into the link "work up to".
pub fn as_one_phrase(tokens: [Text]) -> List<Text> {
  claim has_words_of(result, tokens)
  claim every word in result { tokens.has(word) or word == "working" }

  var words = List<Text>()
  for at, token in tokens {
    if token == "work" and tokens.get(at + 1) is some(next) and is_punctuation(next) {
      words.push("working")
    } else if not is_punctuation(token) {
      words.push(token)
    }
  }

  words
}
