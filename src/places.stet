// Where a phrase stands among a line's groups, which decides how its words are read.
pub type Place =
  | lead           // It leads into a group, and is about that one: ", missed 405x1".
  | after_group    // It's about the group before it: "405x1 (missed)".
  | set_off        // It's given to the group before, but is closer to the next: ", (belt) 405x1".
  | across_then    // A "then" parts it from the group that it's given to: "315x5, then warmups".
  | doubtful_lead  // It's one of the last two, read again to see what it would say of the next.

pub fn Place.may_hold_lead_ins(self) -> Bool { self is :lead | :doubtful_lead }

// Anywhere else, a PR is only a comment.
pub fn Place.may_mark_pr(self) -> Bool { self is :after_group }
