// A translation as its author writes it. Nothing here has been checked yet.

// A kind of input node, with the names that rules use for its branches.
pub data Kind { name: Text, branches: List<Text> = [] }

// The roots of the input are translated in the start state.
pub data Table { kinds: List<Kind>, start: Text, rules: List<Rule> }

// Says what a node becomes when it's translated in this state. The order of rules doesn't matter.
pub data Rule { state: Text, pattern: Pattern, output: List<Output> }

// `otherwise` matches each kind that no rule of the same state names.
pub type Pattern = kind(Text) | otherwise

// A part of a rule's output.
pub type Output =
  // A new node.
  | node(Node)
  // What the nodes in one branch become in some state.
  | call(Call)
  // What the nodes in all of the branches become in this state.
  | call_all(Text)
  // The matched node's kind and text, around what each of its branches becomes in this state.
  | rebuild(Text)

pub data Node { kind: Text, label: Label = :fixed(""), branches: List<List<Output>> = [] }
pub data Call { state: Text, branch: Text }

// A new node's text, which is either given by the rule or taken from the matched node.
pub type Label = fixed(Text) | matched
