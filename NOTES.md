# Notes

## Open questions about the spec
- **What is a node's "child"?** The classic transducer gives each kind a fixed number of children, but a paragraph has any number. Here each kind has a fixed number of *branches*, and a branch is a list of nodes. A call translates each node of a branch and joins the results, so a rule can drop or unwrap a node. That's why a run takes and returns a list of trees.
- **Does a gap in an unreachable state matter?** The spec refuses missing rules, and removes unreachable states, without saying which comes first. The table is refused, since such a state is usually one that its author meant to call.
- **When does the output "use" a branch?** When something that the branch could hold would change the output. So a branch that's searched for titles is visited even if it turns out to have none, since there's no other way to know.
- **May a fused pass be slower than its stages?** It builds no intermediate tree, so when a stage copies a branch, the earlier stages' work on it is repeated. With a million drafts to drop, under 1,000 nested sections that each list their subsections, it took 13 s and the stages in order 0.06 s. The alternative is to keep a copied branch's result, which is an intermediate tree.
- **Should fusing have a size limit?** It has none. Five stages of `s a => a(a(s@x s@x))` and then one of `s a => ;` pass 5 GB, though the result has two rules, and `then` makes it at once from the right. Going from the right would refuse some lists that fit (rule 8), and so could a limit.
- **Should a tree that's too deep fail, and not panic?** A run that uses up the stack panics, as on 1,999 levels through eight stages of `s a => a(a(s@x))`. A limit would make that a failure, but it would be an exception to rules 1 and 5.
- **Should writing refuse what can't be read back?** Eleven of those stages fuse into a rule that's 2,048 levels deep. `format_table` writes it, and `parse_table` then fails with `TooDeep`. The alternatives are for writing to fail, or for the caller to set the limit.

## Rules that must always hold
1. A fused translation gives me exactly the trees that running its stages in order would.
2. A table with a missing rule, or with two rules for the same case, is refused, and I'm told the state and the node kind.
3. A branch that the final output never uses is never visited.
4. Removing states never changes what a translation gives.
5. A translation that was accepted never gets stuck on a tree of the kinds that its table declares.
6. Every rule that copies or discards a branch is pointed out, and no other rule is.
7. A translation does what its table says, and a table with no mistakes is accepted.
8. Stages are refused only if some tree of the first one's kinds would get them stuck when they're run in order.

## Other rules
- Rules that compete are refused even if their outputs are the same. Two `else` rules compete only over the kinds that they both cover.
- A state exists as soon as the table mentions it, so a misspelled one is reported as missing a rule for each kind.
- A table is also refused for a rule on an undeclared kind, a call on a branch that the kind doesn't have, and a kind or a branch that's declared twice.
- Output kinds aren't declared. They're checked when another stage is fused on.
- Branches pass from stage to stage by position. Their names aren't compared, so `pair(x, y)` fits a stage that declares `pair(y, x)`.
- Input is checked only where it's visited. So a fused translation may accept a tree that its first stage would refuse, if the bad node is in a branch that the output never uses.
- The roots are always visited, and the start state is never removed, even if it builds nothing.
- Findings are about the rules that remain after states are removed, so a call to a state that builds nothing doesn't count as a use. An `else` rule is reported once for each kind.
- A fused state's name is its stages' names joined by `/`, with `.2`, `.3` and so on added if that name is taken.
- A fused translation's `removals` lists only the pairs that its last fusion made and then removed. Unreachable pairs are never made.
- Fusing an empty list of stages fails.
- A comment runs to the next line feed. A carriage return alone doesn't end it.
