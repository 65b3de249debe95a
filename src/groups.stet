// Reads a group of sets at one weight, such as "315 3x5", "3x5 @ 315" or "225x5,5,4".
import ./details { detail_named }
import ./dialect { Dialect }
import ./outcomes { outcome_named }
import ./problems { Problem }
import ./sets { LoggedSet, Reps, is_consistent }
import ./tokens { is_number, is_separator, whole_number }
import ./warmup_words { warmup_aside_size }
import ./weights { Amount, Hundredths, Unit, Weight, unit_named }

pub type SetCount = Int where 1 <= it <= 20

// 12x3 is twelve triples, but 15x12 is a dumbbell.
const max_likely_sets = 12

// In "45x10, 95", the 95 is more likely a weight whose reps were left out.
const max_likely_reps = 30

// A weight up to this with no unit may be a count of reps, as the 20 of 20x225 is.
const max_doubtful_weight = max_likely_reps

// In "15x12 @ 8", the 8 rates the effort.
pub const max_effort = 10

pub data Group {
  sets: List<LoggedSet>,
  is_unit_assumed: Bool,
  token_count: Size,
  ends_with_load: Bool,
  may_take_plus: Bool,  // A plus after "3x5 @ 315" or after "got 8" makes no plus set.
}

data Load { weight: Weight, is_unit_assumed: Bool, is_bar: Bool = false, ends_group: Bool = false }

type Reader { tokens: [Text], dialect: Dialect, at: Size = 0 }
  claim @at <= @tokens.size and every index in 0..@at { is_group_token(@tokens[index]) }

pub spec fn is_group_token(token: Str) -> Bool {
  token is "x" | "@" | "at" | "for" | "a" | "set" | "sets" | "of" | "rep" | "reps" | "," | "/" | "+"
    or token is "bar" | "bw" | "bodyweight" | "single" | "double" | "triple"
    or is_number(token)
    or whole_number(token) is not none
    or unit_named(token) is not none
}

proof fn is_no_remark(token: Str) {
  about is_group_token(token)
  claim if is_group_token(token) {
    token != "got" and outcome_named(token) is none and detail_named(token) is none
  }
}

spec fn Group.is_written_as(self, weight: Str, count: Int?, reps: Str, unit: Unit) -> Bool {
  count == @sets.size and every set in @sets {
    Hundredths.read(weight) == set.weight.amount
      and set.weight.unit == unit
      and whole_number(reps) == set.reps
  }
}

// Returns none if the tokens don't begin with a group. A bodyweight lift needs no weight.
pub fn read_group(tokens: [Text], dialect: Dialect, is_bodyweight_lift: Bool) -> Group? {
  claim if succeeds and result is some(group) {
    1 <= group.token_count <= tokens.size and 1 <= group.sets.size <= 20
  }

  // The sets have one weight, and each was intended as it's written. No reps is a missed single.
  claim if succeeds and result is some(group) {
    every set in group.sets {
      set.weight == group.sets[0].weight
        and set.intended_reps == max(set.reps, 1)
        and is_consistent(set)
        and not set.is_marked_pr
    }
  }

  // A group never swallows a word for a miss, for help or for a detail.
  claim if succeeds and result is some(group) {
    every token in tokens[..group.token_count] {
      (is_group_token(token) or token == "got")
        and outcome_named(token) is none
        and detail_named(token) is none
    }
  }

  // It only takes a "got" that follows a plus, and then its last set has just the reps that he got.
  claim if succeeds and result is some(group) {
    every at in 0..group.token_count {
      if tokens[at] == "got" {
        0 < at < group.token_count - 1
          and tokens[at - 1] == "+"
          and whole_number(tokens[at + 1]) == group.sets[group.sets.size - 1].reps
      }
    }
  }

  // So that "340x5+ got 3" is left to be a miss, those reps are never under the target.
  claim if succeeds and result is some(group) {
    match tokens[..group.token_count] {
      [_, "x", target, "+", "got", ..] | [_, _, "x", target, "+", "got", ..] if is_number(target) =>
        whole_number(target) is some(reps) and reps <= group.sets[group.sets.size - 1].reps
      else => true
    }
  }

  // A long set with a light weight may be written back to front, so it has to say what it weighs.
  claim if succeeds and result is some(group) {
    every set in group.sets {
      if 0 < set.weight.amount <= 30 and set.reps > 30 {
        any token in tokens[..group.token_count] { token == "bar" or unit_named(token) is not none }
      }
    }
  }

  // In the commonest forms, each number is taken for what it stands for.
  claim if succeeds and result is some(group) and is_number(tokens[0]) {
    match tokens[..group.token_count] {
      [weight, "x", reps] if is_number(reps) and not is_bodyweight_lift =>
        group.is_written_as(weight, 1, reps, dialect.unit)
      [weight, count, "x", reps] if is_number(count) and is_number(reps) =>
        group.is_written_as(weight, whole_number(count), reps, dialect.unit)
      [count, "x", reps, "@", weight] if is_number(reps) and is_number(weight) =>
        group.is_written_as(weight, whole_number(count), reps, dialect.unit)
      [weight, "for", count, "sets", "of", reps] if whole_number(reps) is not none =>
        group.is_written_as(weight, whole_number(count), reps, dialect.unit)
      else => true
    }
  }

  var reader = Reader { tokens, dialect }
  var found = reader.sets_first(is_bodyweight_lift)
  if found is none {
    reader.at = 0
    found = reader.weight_first()
  }

  // A number in words is none of the other words that reps are written with.
  prove whole_number("a") is none and whole_number("single") is none
  prove whole_number("double") is none and whole_number("triple") is none

  (load, scheme) = try found
  var sets = scheme.map(reps => LoggedSet(load.weight, reps)), token_count = reader.at
  if not load.ends_group
      and plus_set(sets[sets.size - 1], tokens[reader.at..]) is some((set, size)) {
    sets[sets.size - 1] = set
    token_count += size
  }

  // 20x225 is more likely twenty reps with 225.
  may_be_reps =
    load.is_unit_assumed and not load.is_bar and load.weight.amount <= max_doubtful_weight
  if may_be_reps and sets.any(set => set.reps > max_likely_reps) { fail Problem.reps_first }

  may_take_plus = not load.ends_group and token_count == reader.at
  Group {
    sets,
    is_unit_assumed: load.is_unit_assumed,
    token_count,
    ends_with_load: load.ends_group,
    may_take_plus,
  }
}

// This is true of "5kg" and "25x12", but not of "3x5 @ 25" or of one more count in a list of reps.
pub fn begins_with_weight(tokens: [Text], dialect: Dialect) -> Bool {
  if tokens is [number, unit, ..] and is_number(number) and unit_named(unit) is not none {
    return true
  }

  var reader = Reader { tokens, dialect }
  if reader.sets_first(is_bodyweight_lift: true) is not none { return false }
  reader.at = 0
  reader.weight_first() is not none
}

// Reads the "+ got 8" after a group whose last set is `target`. Returns the set that he did, and
// how many tokens say so. Fewer reps than the target are a miss, which is left to be a remark.
fn plus_set(target: LoggedSet, after: [Text]) -> (LoggedSet, Size)? {
  (count, size) = match after {
    ["+", "got", _, "set" | "sets" | "for", ..] => return none  // The number isn't reps.
    ["+", "got", number, "rep" | "reps", ..] => (number, 4)
    ["+", "got", number, ..] => (number, 3)
    else => return none
  }

  reps = try Reps.of(try whole_number(count))
  if target.outcome is :missed or reps < target.reps { return none }
  (LoggedSet { ..LoggedSet(target.weight, reps), has_final_reps: true, details: [:comment] }, size)
}

// Reads "3x5 @ 315", "3x5x315" or "three sets of five at 315".
fn Reader.sets_first(edit self, is_bodyweight_lift: Bool) -> (Load, List<Reps>)? {
  count = try @count()
  is_spelled_out = @eat_sets_of()
  if not (is_spelled_out or @eat("x")) { return none }
  reps = try @reps()

  // 20x3x12 begins with its weight, but 20x3x315 ends with it.
  may_be_triple = @peek() == "x" and count > max_likely_sets and not is_spelled_out
  has_link = @eat("@") or @eat("at") or @eat("x")
  if has_link and @load() is some(load) {
    is_clearly_weight = not load.is_unit_assumed
      or load.weight.amount > max_doubtful_weight
      or (load.weight.amount > max_effort and not may_be_triple)
    if is_clearly_weight {
      return (Load { ..load, ends_group: true }, repeated(count, reps))
    }
  }

  if count > max_likely_sets and not is_spelled_out { return none }
  if has_link or not is_bodyweight_lift { fail Problem.no_weight }
  if @peek() == "sets" and not is_spelled_out { fail Problem.sets_or_reps }
  (@no_added_load(), repeated(count, reps))
}

// Reads "315 3x5", "315 for three sets of five", "315x5x3" or "315x5,5,4".
fn Reader.weight_first(edit self) -> (Load, List<Reps>)? {
  load = try @load()
  has_times = @eat("x")
  has_link = has_times or @eat("for")

  if @peek(1) is "set" | "sets" or (@peek(1) == "x" and not has_times) {
    count = try @count()
    is_spelled_out = @eat_sets_of()
    if not (is_spelled_out or @eat("x")) { return none }
    reps = try @reps()
    if @peek() == "sets" and not is_spelled_out { fail Problem.sets_or_reps }
    return (load, repeated(count, reps))
  }

  if not has_link { return none }
  first = try @reps()
  (load, try @scheme_from(first))
}

// Reads what follows 315x5: a count of sets, the reps of more sets, or nothing.
fn Reader.scheme_from(edit self, first: Reps) -> List<Reps>? {
  claim @tokens == old @tokens and @at >= old @at
  claim if succeeds and result is some(scheme) { 1 <= scheme.size <= 20 }
  claim if succeeds and result is some(scheme) {
    if @at == old @at {
      scheme == [first]
    } else {
      @at >= old @at + 2 and @tokens[old @at] is "x" | "for" | "," | "/"
    }
  }

  if @eat("x") or (@peek(2) == "sets" and @eat("for")) {
    second = try @count()
    if @eat("sets") or (not @eat("reps") and @dialect.triple is :reps_sets) {
      return repeated(second, first)
    }

    return repeated(first, Reps.of(second) else fail Problem.bad_reps)
  }

  // A list keeps to one separator, since the 8/10 of "315x5, 8/10" is a rating or a date.
  separator = if @peek() == "/" { "/" } else { "," }
  var scheme: List<Reps> = [first]
  while @peek() == separator
      and is_number(@peek(1))
      and may_follow_listed_reps(@tokens[@at + 2..]) {
    @at += 1
    reps = try @reps()
    if reps > max_likely_reps { fail Problem.reps_or_weight }
    scheme.push(reps)
  }

  // 315x4/5 may be four reps out of five. In "315x5/5/4 belt", it's the 4 that can't be read.
  if separator == "/" and scheme.size == 2 {
    fail if @peek() == "/" { Problem.stray_number } else { Problem.reps_out_of }
  }

  if SetCount.of(scheme.size) is none { fail Problem.bad_set_count }
  scheme
}

// Tells the 4 of "225x5,4" from a number that isn't a set, as in "225x5, 2 forced".
fn may_follow_listed_reps(rest: [Text]) -> Bool {
  token = rest.first() else return true
  is_separator(token)
    or token is "/" | "@" | "rpe" | "with" | "+" | "last"
    or warmup_aside_size(rest, :after_group) is not none
}

// Reads "315", "140kg", "bar", "bw", "bw+25" or "+25".
fn Reader.load(edit self) -> Load? {
  if @eat("bar") {
    amount: Amount = if @dialect.unit is :lb { 45 } else { 20 }
    return Load {
      weight: Weight { amount, unit: @dialect.unit },
      is_unit_assumed: true,
      is_bar: true,
    }
  }

  is_bodyweight = @eat("bw") or @eat("bodyweight")
  if not @eat("+") and is_bodyweight { return @no_added_load() }
  if not is_number(@peek()) { return none }

  amount = read_amount(@peek()) else fail Problem.bad_weight
  unit = unit_named(@peek(1))
  @at += if unit is none { 1 } else { 2 }
  Load { weight: Weight { amount, unit: unit else @dialect.unit }, is_unit_assumed: unit is none }
}

fn Reader.no_added_load(self) -> Load {
  Load { weight: Weight { amount: 0, unit: @dialect.unit }, is_unit_assumed: false }
}

// A leading zero is refused, since it's likely the end of a number such as 1,005.
fn read_amount(token: Str) -> Amount? {
  if token.strip_prefix("0") is some(rest) and is_number(rest) { return none }
  Amount.of(try Hundredths.read(token))
}

// Reads "5", "five reps" or "a triple".
fn Reader.reps(edit self) -> Reps? {
  _ = @eat("a")
  if @eat("single") { return 1 }
  if @eat("double") { return 2 }
  if @eat("triple") { return 3 }

  if is_number(@peek()) and whole_number(@peek()) is none { fail Problem.bad_reps }
  reps = Reps.of(try @count()) else fail Problem.bad_reps
  _ = @eat("reps") or @eat("rep")
  reps
}

fn repeated(count: Int, reps: Reps) -> List<Reps> {
  List.filled(SetCount.of(count) else fail Problem.bad_set_count, reps)
}

fn Reader.count(edit self) -> Int? {
  number = try whole_number(@peek())
  @at += 1
  number
}

fn Reader.eat_sets_of(edit self) -> Bool {
  is_next = @peek() is "set" | "sets" and @peek(1) is "of" | "x"
  if is_next { @at += 2 }
  is_next
}

fn Reader.eat(edit self, token: Str) -> Bool {
  proved require is_group_token(token)

  is_next = @peek() == token
  if is_next { @at += 1 }
  is_next
}

// Returns "" past the end.
fn Reader.peek(self, ahead: Size = 0) -> Str {
  if @at + ahead < @tokens.size { @tokens[@at + ahead] } else { "" }
}
