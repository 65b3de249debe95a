// Where a phrase stands among a line's groups, which decides how its words are read.
pub type Place =
  | lead           // It leads straight into a group: ", missed 405x1".
  | after_group    // It follows a group, and is no closer to the next: "405x1 (missed), 315x5".
  | set_off        // Only dashes or brackets part it from the next group: ", (belt) 405x1".
  | across_then    // A "then" parts it from its group: "315x5, then warmups".
  | before_colon   // It ends its line as a heading does: "225x3, slingshot:".
  | doubtful_lead  // It may be about the next group, and is read again to see what it would say.

pub fn Place.may_hold_lead_ins(self) -> Bool { self is :lead | :doubtful_lead }

// Anywhere else, a PR is only a comment.
pub fn Place.may_mark_pr(self) -> Bool { self is :after_group | :before_colon }

// Though it doesn't lead straight into the next group or line, he may have meant it for that.
pub fn Place.may_be_about_next(self) -> Bool { self is :set_off | :across_then | :before_colon }
