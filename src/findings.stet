// What a person should know about the journals, besides the sales and the drawers.
import ./entry { LineId }

// A problem needs looking into. A note is part of an ordinary day.
pub type Severity = note | problem

pub type Issue = lines_missing(count: Int) | copies_differ

pub data Finding { line: LineId, issue: Issue }

pub fn Issue.severity(self) -> Severity {
  match self {
    :lines_missing(_) | :copies_differ => :problem
  }
}

pub fn Issue.message(self) -> Text {
  match self {
    :lines_missing(count) => "{count.with_noun("line is", "lines are")} missing or unreadable here"
    :copies_differ => "different lines have this number, so none of them was used"
  }
}
