# Notes

## Open questions about the spec
None.

## Rules that must always hold
1. A fused translation gives me exactly the trees that running its stages in order would.
2. A table with no mistakes is accepted. One with a missing rule, or with two rules for the same case, is refused, and I'm told the state and the node kind, and the text if the case is one text's. Every problem in a refusal is true, and is listed once.
3. A branch that the final output never uses is never visited.
4. A translation does what its table says, whichever states are removed. Where I put fixed text around `$`, the new node's text is exactly the text before, then the matched node's text, then the text after.
5. A translation that was accepted never gets stuck on a tree of the kinds and texts that its table declares.
6. Every rule that copies or discards a branch is pointed out, and no other rule is.
7. Stages are refused only if some tree of the first one's kinds and texts would get them stuck when they're run in order.
8. Each node gets exactly one rule, the most exact one that fits it, in whatever order I write the rules.
9. A table or a list of trees means the same whichever line ends it has outside quotes, with or without a byte-order mark.

## Other rules
- Rules that compete are refused even if their outputs are the same. Two `else` rules, or two for a whole kind, compete only over the cases that they're left with.
- A state needs its rules even if it's unreachable, or is only named by a rule that's left with no case. The branches that such a rule calls on aren't checked.
- If a kind is declared more than once, a text is unlisted only if no declaration allows it, and a branch is unknown only if none has it. The cases of each declaration need their rules.
- A kind's problems and findings come in the order of its list. With no list, they follow the order of the state's rules for texts, and those for the other texts come last. A problem that arises several times is listed where it first comes.
- An `else` rule has findings for each kind that it covers.
- The start state is never removed, even if it builds nothing.
- A node of an undeclared kind, or with the wrong number of branches, is named without its text, since no text would fit.
- A refusal to fuse may name any state and kind that would get stuck. It names one text only if that state can't also get that kind with an unrestricted text from the input, and then it's the text that the state would get, with any fixed text around it.
  - If the state can get an unrestricted text, but only with the wrong number of branches, the refusal is about those.
  - A state never gets what's inside a node that it's stuck on.
- A fused state has a rule of its own for each text that its first stage has one for, and for each that, once it's passed on with any fixed text around it, is one that a later stage tests. That's so even if the output is the same as for other texts, so each has its own findings.
- A fused state's name is its stages' names joined by `/`, with `.2`, `.3` and so on added if that name is taken.
- A fused translation's `removals` lists only the pairs of states that its last fusion made and then removed. Unreachable pairs are never made.
- When a table is written out, an empty text beside `$` is left out. If both are empty it's written `"" + $`, so that it reads back as the same data.
- An error's line counts only line feeds, so a text whose lines end in a carriage return alone is all line 1.
