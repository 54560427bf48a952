# Notes

## Open questions about the spec
- **What is a node's "child"?** The classic transducer gives each kind a fixed number of children, but a paragraph has any number. Here each kind has a fixed number of *branches*, and a branch is a list of nodes. A call translates each node of a branch and joins the results, so a rule can drop or unwrap a node. That's why a run takes and returns a list of trees.
- **Does a gap in an unreachable state matter?** The spec refuses missing rules, and removes unreachable states, without saying which comes first. The table is refused, since such a state is usually one that its author meant to call.

## Rules that must always hold
1. A fused translation gives me exactly the trees that running its stages in order would.
2. A table with a missing rule, or with two rules for the same case, is refused, and I'm told the state and the node kind.
3. A branch that the final output never uses is never visited.
4. Removing states never changes what a translation gives.
5. A translation that was accepted never gets stuck on a tree of the kinds that its table declares.
6. Every rule that copies or discards a branch is pointed out, and no other rule is.
