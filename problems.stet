// What can be wrong with a table, and how it's worded.
import ./table { Case }
import ./wording { describe_kind }

pub type Problem =
  // No rule matches.
  | missing(Case)
  // Several rules match. It doesn't help if they have the same output.
  | competing(Case)
  // A rule names a kind that the table doesn't declare.
  | unknown_kind(Case)
  // A rule calls a state on this branch, which the kind doesn't have.
  | unknown_branch(Case, Text)
  // This kind is declared again.
  | repeated_kind(Text)
  // This kind has a second branch of this name.
  | repeated_branch(Text, Text)
  // A rule names a text that its kind's list lacks.
  | unlisted_text(Case)
  // This kind lists this text again.
  | repeated_text(Text, Text)

Problem is Shown {
  fn text(self) -> Text {
    match self {
      :missing(case) => "state {case.state} has no rule for kind {subject(case)}"
      :competing(case) => "state {case.state} has competing rules for kind {subject(case)}"
      :unknown_kind(case) => "state {case.state} has a rule for undeclared kind {subject(case)}"
      :unknown_branch(case, branch) =>
        "state {case.state} calls branch {branch}, which kind {subject(case)} doesn't have"
      :repeated_kind(kind) => "kind {kind} is declared more than once"
      :repeated_branch(kind, branch) => "kind {kind} has more than one branch named {branch}"
      :unlisted_text(case) =>
        "state {case.state} has a rule for kind {subject(case)}, which isn't listed"
      :repeated_text(kind, text) => "kind {describe_kind(kind, text)} is listed more than once"
    }
  }
}

// All that's wrong with a table.
pub data Refused { problems: List<Problem> }

Refused is Shown {
  fn text(self) -> Text { @problems.map(problem => "{problem}").join("; ") }
}

fn subject(case: Case) -> Text { describe_kind(case.kind, case.text) }
