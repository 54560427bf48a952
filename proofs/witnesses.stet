// Nodes and texts that the proofs make up, to show that some input reaches a rule. No public claim
// rests on them.
import ../machine { Choice }
import ../meaning { Term }

// A node that has these nodes in one of its branches, and nothing in the others.
pub spec fn holding(kind: Text, text: Text, branches: Size, branch: Int, nodes: [Term]) -> Term {
  claim result.kind == kind and result.text == text and result.branches.size == branches
  claim every at in 0..branches {
    result.branches[at] == if at == branch { nodes } else { nodes[..0] }
  }

  Term {
    kind,
    text,
    branches: range_list(0, branches).map(at => if at == branch { nodes } else { nodes[..0] }),
  }
}

// A text that's longer than this.
pub spec fn text_beyond(size: Int) -> Text {
  decreases max(size + 1, 0)
  claim result.size > size

  if size < 0 { "" } else { text_beyond(size - 1) + "x" }
}

pub spec fn total_size(texts: Set<Text>) -> Int {
  claim result >= 0
  claim every text in texts { text.size <= result }

  texts.keys().sum(text => text.size)
}

// A text that gets the rule for the other texts.
pub spec fn other_text(choice: Choice) -> Text {
  claim not choice.texts.has(result)

  text_beyond(total_size(choice.texts))
}
