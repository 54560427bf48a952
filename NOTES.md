# Notes

## Open questions about the spec
None.

## Rules that must always hold
1. A fused translation gives me exactly the trees that running its stages in order would.
2. A table with a missing rule, or with two rules for the same case, is refused, and I'm told the state and the node kind, and the text if the case is one text's.
3. A branch that the final output never uses is never visited.
4. Removing states never changes what a translation gives.
5. A translation that was accepted never gets stuck on a tree of the kinds and texts that its table declares.
6. Every rule that copies or discards a branch is pointed out, and no other rule is.
7. A translation does what its table says, and a table with no mistakes is accepted.
8. Stages are refused only if some tree of the first one's kinds and texts would get them stuck when they're run in order.
9. Each node gets exactly one rule, the most exact one that fits it, in whatever order I write the rules.
10. Where I put fixed text around `$`, the new node's text is exactly the text before, then the matched node's text, then the text after.
11. A table or a list of trees means the same whichever line ends it has outside quotes, with or without a byte-order mark.
12. Every problem in a refusal is true, and is listed once.

## Other rules
- Rules that compete are refused even if their outputs are the same. Two `else` rules, or two for a whole kind, compete only over the cases that they're left with.
- A gap is refused even in a state that's unreachable, since that's usually one that its author meant to call.
- A state exists as soon as the table mentions it, so a misspelled one is reported as missing a rule for each kind.
- A table is also refused for a rule on an undeclared kind, a call on a branch that the kind doesn't have, and a kind or a branch that's declared twice. The calls of a rule that's left with no case aren't checked, though the states that it names need their rules.
- If a kind is declared more than once, a text is unlisted only if no declaration allows it, and a branch is unknown only if none has it. The cases of each declaration need their rules.
- A problem that arises several times is listed where it first comes.
- A kind's problems and findings come in the order of its list. With no list, they follow the order of the state's rules for texts, and those for the other texts come last.
- A node of an undeclared kind, or with the wrong number of branches, is named without its text, since no text would fit.
- A refusal to fuse names one text only if that state can't also get that kind with an unrestricted text from the input. If it can, but only with the wrong number of branches, the refusal is about those. A state never gets what's inside a node that it's stuck on.
- Where different states or kinds would get stuck, any one may be named.
- Output kinds aren't declared. They're checked when another stage is fused on.
- Branches pass from stage to stage by position. Their names aren't compared, so `pair(x, y)` fits a stage that declares `pair(y, x)`.
- Input is checked only where it's visited. So a fused translation may accept a tree that its first stage would refuse, if the bad node is in a branch that the output never uses.
- The output uses a branch if something that the branch could hold would change it. So one that's searched for titles is visited even if it turns out to have none.
- The roots are always visited, and the start state is never removed, even if it builds nothing.
- Findings are about the rules that remain after states are removed, so a call to a state that builds nothing doesn't count as a use. An `else` rule is reported once for each kind, or for each text of a kind that lists them.
- A fused state has a rule of its own for each text that its first stage has one for, and for each that, once it's passed on with any fixed text around it, is one that a later stage tests. That's so even if the output is the same as for other texts, so each has its own findings.
- A refusal names the text that the stuck stage would get, with any fixed text that earlier stages put around it.
- When a table is written out, an empty text beside `$` is left out. If both are empty it's written `"" + $`, so that it reads back as the same data.
- A fused state's name is its stages' names joined by `/`, with `.2`, `.3` and so on added if that name is taken.
- A fused translation's `removals` lists only the pairs that its last fusion made and then removed. Unreachable pairs are never made.
- Fusing an empty list of stages fails.
- An error's line counts only line feeds, so a text whose lines end in a carriage return alone is all line 1.
