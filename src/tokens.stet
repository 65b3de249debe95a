// Splits shorthand into lower-case words, numbers and signs.
//
// A comma stays a comma, since it may continue a list of reps. A dash or a bracket, which may only
// set a few words off inside a phrase, becomes "--". Any other sign that ends one becomes ";".
import scan
import unicode

const digits = ascii_set("0123456789")
const words_with_times: List<Text> = ["bwx", "barx", "kgx", "kgsx", "lbx", "lbsx"]

pub fn tokenize(line: Str) -> List<Text> {
  lowered = unicode.lower(line)
  var scanner = scan.new(lowered), tokens = List<Text>()
  while scanner.peek() is some(next) {
    if next.is_digit() {
      is_after_spaced_comma =
        tokens.last() == "," and not lowered[..scanner.offset()].ends_with(",")
      tokens.push(eat_number(edit scanner, is_after_spaced_comma))
    } else if unicode.is_letter(next) {
      add_words(edit tokens, eat_word(edit scanner))
    } else {
      _ = scanner.next()
      if next.is_space() or next == '\u{a0}' { continue }
      tokens.push(sign(next, is_before_digit: is_number(scanner.rest)))
    }
  }

  tokens
}

// "Empty bar" is just "bar".
pub fn add_words(edit tokens: List<Text>, words: [Text]) {
  if words is ["bar", ..] and tokens.last() == "empty" { _ = tokens.pop() }
  tokens.extend(words)
}

// The 1,100 of "900x10, 1,100x10" is kept whole, so that it's refused and not read as a single.
fn eat_number(edit scanner: scan.Scanner, is_after_spaced_comma: Bool) -> Text {
  start = scanner.offset()
  is_thousands = scanner.rest.get(1) == ',' and scanner.rest.skip(2, digits) == 5
  scanner.skip_while(digits)
  if is_after_spaced_comma and is_thousands {
    _ = scanner.next()
    scanner.skip_while(digits)
  }

  if scanner.rest.strip_prefix(".") is some(fraction) and is_number(fraction) {
    _ = scanner.next()
    scanner.skip_while(digits)
  }

  scanner.text_since(start)
}

// Tokens don't keep the spaces that tell "60x5, 22,5kg x5" from "30x10,10,25x12". This finds each
// comma that may be inside a number like that 22,5, and returns the text from it to the next comma.
pub fn after_inner_commas(line: Str) -> List<Str> {
  parts = line.split(',').list()
  var found = List<Str>()
  for at in 1..parts.size {
    (whole, after_slash) = parts[at - 1].cut_last('/')
    (space, count) = leading_space(after_slash else whole)
    is_spaced_count = not space.is_empty() and count.parse_digits(10) is not none
    if is_spaced_count and leading_space(parts[at]).0.is_empty() { found.push(parts[at]) }
  }

  found
}

fn leading_space(text: Str) -> (Str, Str) { unicode.split_prefix_where(text, c => c.is_space()) }

// Returns two tokens if the word has a times sign stuck to it, as in 100kgx5.
fn eat_word(edit scanner: scan.Scanner) -> List<Text> {
  if scanner.eat("w/o ") { return ["without"] }
  if scanner.eat("w/") { return ["with"] }
  if scanner.eat("warm up") or scanner.eat("warm-up") {
    if scanner.eat(" to ") { return ["warmup", "up", "to"] }  // The "up" is part of both terms.
    _ = scanner.eat("s")
    return ["warmup"]
  }

  word: Text = scanner.eat_chars_while(c => unicode.is_letter(c) or c is '\'' | '’')
  if words_with_times.has(word) { return [word.trim_suffix("x"), "x"] }

  // The hyphen in "pull-up" is only a space.
  if scanner.rest.strip_prefix("-") is some(after) and is_word(after) { _ = scanner.next() }
  [word]
}

// The signs in -30 and .5 are kept, so that neither can be taken for a plain 30 or 5.
fn sign(symbol: Char, is_before_digit: Bool) -> Text {
  match symbol {
    '×' => "x"
    '*' if is_before_digit => "x"
    '-' | '–' | '—' if not is_before_digit => "--"
    '(' | ')' | '[' | ']' => "--"
    '.' if not is_before_digit => ";"
    '!' => ";"
    else => "{symbol}"
  }
}

pub fn is_number(token: Str) -> Bool { token.get(0) is some(first) and first.is_digit() }

pub fn is_word(token: Str) -> Bool {
  scan.new(token).peek() is some(first) and unicode.is_letter(first)
}

// A separator ends a phrase.
pub fn is_separator(token: Str) -> Bool { token is "," | ";" | "--" | "then" }

pub fn is_punctuation(token: Str) -> Bool { is_separator(token) or token == ":" }

const number_words: List<Text> = [
  "zero", "one", "two", "three", "four", "five", "six", "seven", "eight", "nine", "ten",
  "eleven", "twelve", "thirteen", "fourteen", "fifteen", "sixteen", "seventeen", "eighteen",
  "nineteen", "twenty",
]

// Reads "5" or "five".
pub fn whole_number(token: Str) -> Int? {
  token.to_int() else number_words.find_where(word => word == token)
}
