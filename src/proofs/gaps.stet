// What it means for a gap to be cut rightly. Only claims use this.
part of gaps

// No word is left out of the phrases, and no group begins among them.
pub spec fn Gap.is_cut_from(self, line: Layout, start: Int) -> Bool {
  identical(@line, line)
    and @phrases.last() is some(last)
    and are_phrases_of(@phrases, @line.tokens, start, last.end)
    and is_next_sequel(@sequel, line, start, last.end)
    and if @sequel is :line_end { @remark_count == @phrases.size } else { @has_lead() }
}

// A lead of several phrases begins with lead-ins, unless its group is faulty.
spec fn Gap.has_lead(self) -> Bool {
  first = @phrases.get(@remark_count) else return false
  @remark_count == @phrases.size - 1
    or @sequel is :faulty(_)
    or every at in first.start..first.end {
      @line.tokens.get(at) is some(word) and is_harmless_word(word)
    }
}

spec fn are_phrases_of(phrases: [Phrase], tokens: [Text], start: Int, end: Int) -> Bool {
  every at, phrase in phrases {
    start <= phrase.start <= phrase.end <= end <= tokens.size
      and has_no_separator(tokens, phrase.start, phrase.end)
      and if at == 0 {
        phrase.start == start
      } else {
        phrase.start == phrases[at - 1].end + 1
          and tokens[phrase.start - 1] is "," | ";" | "--" | "then"
      }
  }
}

pub spec fn has_no_separator(tokens: [Text], start: Int, end: Int) -> Bool {
  0 <= start <= end <= tokens.size
    and every at in start..end { tokens[at] is not "," | ";" | "--" | "then" }
}

spec fn is_next_sequel(sequel: Sequel, line: Layout, start: Int, end: Int) -> Bool {
  opaque

  line.has_no_group(start, end) and match sequel {
    :group(group) => line.group_at(end) == group
    :faulty(_) => true
    :line_end => end == line.tokens.size
  }
}

// Where the phrase begins, or where the gap ends if there are no more.
pub spec fn Gap.start_of(self, at: Int) -> Int {
  @phrases.get(at)?.start else @phrases.last()?.end else 0
}

pub spec fn Gap.lead_start(self) -> Int { @start_of(@remark_count) }

// The words are the lead's, and only its last phrase may rule out a record.
pub spec fn Gap.has_lead_words(self, words: [Text]) -> Bool {
  start = @lead_start()
  last = @phrases.last() else return false
  0 <= start <= last.start
    and has_no_separator(@line.tokens, last.start, last.end)
    and has_words_of(words, @line.tokens[start..last.end])
    and every word in words { @line.tokens[start..last.end].has(word) or word == "working" }
    and every at in start..last.start { not rules_out_record(@line.meaning_at(at)) }
}
