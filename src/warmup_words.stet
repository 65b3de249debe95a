// Tells a word for a warmup that gives a group its role from an aside, which only speaks of warmups
// that he didn't write down. An aside changes no set, and is reported as a comment.
import ./places { Place }
import ./sets { Role }

pub table role_named(word: Str) -> Role? {
  "warmup" or "warmups" or "wu" => :warmup
  "work" or "working"           => :working
  else                          => none
}

// Returns how many of the leading words are an aside, as in "315 3x5 + warmups", "405x5, no warmup"
// and "315 3x5, then warmups".
pub fn warmup_aside_size(words: [Text], place: Place) -> Size? {
  if place is :lead { return none }
  match words {
    [link, word, ..] if begins_aside(link) and role_named(word) == :warmup => 2
    [word, ..] if place is :across_then and role_named(word) == :warmup => 1
    else => none
  }
}

fn begins_aside(word: Str) -> Bool { word is "+" | "plus" | "with" | "after" | "no" | "without" }

// Before a line's first group, an aside needs a "then" after it: "squat warmups, then 315 3x5".
// Returns the other words, and whether there was one.
pub fn without_warmup_asides(head: [Text]) -> (List<Text>, Bool) {
  claim every word in result.0 { head.has(word) }
  claim every word in head {
    result.0.has(word) or begins_aside(word) or role_named(word) == :warmup
  }

  last_then = head.find_last_where(token => token == "then") else 0
  var words = List<Text>(), has_aside = false
  var at: Size = 0
  while at < head.size {
    if warmup_aside_size(head[at..], if at < last_then { :across_then } else { :lead })
        is some(size) {
      has_aside = true
      at += size
    } else {
      words.push(head[at])
      at += 1
    }
  }

  (words, has_aside)
}

// So it is with the heading "squat warmup:" above "then 315 3x5".
pub fn is_heading_an_aside(heading_role: Role, head: [Text]) -> Bool {
  heading_role is :warmup and head.has("then")
}
