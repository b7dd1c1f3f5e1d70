// Where a lot stands with the quality lead.

pub type Verdict = released | rejected

pub type Standing = back_on_hold | undecided | released | rejected

pub table Standing.title(self) -> Text {
  :back_on_hold => "Back on hold"
  :undecided    => "Awaiting release"
  :released     => "Released"
  :rejected     => "Rejected"
}

pub fn Standing.is_settled(self) -> Bool { self is :released | :rejected }
