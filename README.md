# treefuse

treefuse is a Stet package for programs that change a tree in several steps, as a document converter does. You write each step as a table of rules, which say what each kind of node becomes. The package checks each table for missing and competing rules. It then fuses the steps, which are called stages, into one pass that builds no intermediate tree.

It's proved that the fused pass gives exactly the trees that running the stages in order would. Reading and writing tables and trees as text is only tested. [What's proved](#whats-proved) has the details.

## A first converter
Add the package to your project with `stet add DIR local/treefuse`, where DIR is this folder. This program fuses a stage that drops drafts with one that makes HTML, and runs them on a document.

```stet
import local/treefuse { Translation }

const publish = """
  kinds doc(body) draft(body) emph(body) text;
  start keep;
  keep draft => ;        # Drop each draft.
  keep else => *(keep);  # Keep any other node, and go on inside it.
  """

const to_html = """
  kinds doc(body) emph(body) text;
  start html;
  html doc => p(html@body);
  html emph => em(html@body);
  html text => text $;
  """

fn main() {
  converter = treefuse.fuse([Translation.parse(publish), Translation.parse(to_html)])
  document = treefuse.parse_trees(`doc(text "Hello" draft(text "um") emph(text "world"))`)
  Console.print(treefuse.format_trees(converter.run(document)))
  for finding in converter.findings() { Console.print("{finding}") }
}
```

Save it as the project's src/main.stet, and `stet run` prints the converted document. It also prints a finding, which points out a rule that copies or discards part of its input.

```text
p(text "Hello" em(text "world"))
state keep/html on kind draft discards branch body
```

The demo is a converter of five stages, whose tables are in demo/stages/. To try it, run `stet run demo/main.stet` in this folder.

## Two surprises
- **Branches pass between stages by position, and not by name.** If one stage builds `sec(title, body)` and the next declares `sec(body, title)`, the title and the body are swapped without warning.
- **`a.then(b.then(c))` can accept stages that `fuse([a, b, c])` refuses.** `then` fuses two stages, and `fuse` works through a list from left to right. Suppose that `a` puts a node that `b` has no rule for inside a draft, and that `c` drops drafts. `fuse` refuses them, since `b` would get stuck. But `b.then(c)` never looks inside a draft, so `a` fits it. Use `fuse` if you want each stage checked against those before it.

## Trees
A `Tree` has a `kind`, a `text` and `branches`. Each kind has a fixed number of branches, and each branch is a list of trees. A tree is written as its kind, then any text in double quotes, and then any branches in parentheses. Commas separate the branches and spaces separate the trees in one, so `section(text "Title", para() para())` has two branches, of one tree and two.

## Tables
A table is what's known as a top-down tree transducer. It translates each node in some state, which is a name that you choose, and which lets it treat a kind differently in different places.

A table begins by declaring the kinds of its input, with names for their branches, and then the state that the roots start in. Each rule is `STATE KIND => OUTPUT;`, and every state needs exactly one for each kind. With `else` for the kind, a rule covers the kinds that its state has no other rule for. An output is any number of these:

| Write | To give |
|-|-|
| `kind` or `kind(OUTPUT, OUTPUT)` | A new node, with its branches |
| `kind "text"` or `kind $` | One with that text, or with the matched node's. Branches may follow |
| `kind "before" + $`, `kind $ + "after"` or `kind "before" + $ + "after"` | One with fixed text around the matched node's. Branches may follow |
| `state@branch` | What that state makes of each node in the branch, joined |
| `state@*` | The same, for all of the branches |
| `*(state)` | The matched node's kind and text, around what the state makes of each branch |

A rule sees only its state and the node's kind and text. It can't look at the children first, which is what lets tables be fused.

## Testing a node's text
A rule can be for just some of a kind's texts, and a kind can list the only texts that it may have.
```text
kinds heading "1" "2" "3"(title) div(body) text;
start s;
s heading "1" => h1(s@title);
s heading "2" "3" => h2(s@title);
s div "draft" => ;
s else => *(s);
```
- A rule may give texts after its kind, which is the same as one rule for each. They match only if they're exactly equal, and `""` matches a node with no text. A bare `else` takes none.
- A node gets its state's rule for its kind and text, or failing that the one for its kind, or failing that `else`. The order of the rules doesn't matter.
- A kind with no list, like `div`, can have any text. So each state needs a rule for the texts that it doesn't name.
- A kind with a list, like `heading`, can have only those texts. Each is a case of its own, with its own problems and findings, and a state needs no rule for others. It's a mistake to list a text twice, or to have a rule for one that isn't listed. A run fails if it visits such a node.
- A rule that's left with no case is allowed. It keeps no state alive, and gives no finding.

A message about one text quotes it after the kind, as in `state s has no rule for kind heading "3"`. As data, that's the `text` of a `Case`, a `Site` or a `Misfit`, which is otherwise none. In a `Table`, the list is a `Kind`'s `texts`, and a rule's pattern is `:text(kind, text)`.

## Putting text around `$`
A rule can give a new node the matched node's text, with fixed text before it, after it or on both sides.
```text
kinds ref(words) page text;
start s;
s ref => a(href "#" + $ s@words);
s page => file $ + ".html" link "/" + $ + "/";
s text => text $;
```
This turns `ref "intro"(text "see") page "tea"` into `a(href "#intro" text "see") file "tea.html" link "/tea/"`.
- The parts are joined in order, with nothing put between them and nothing trimmed. If the matched node has no text, the new one gets just the fixed parts.
- There's exactly one `$`, with at most one fixed text on each side, which may be empty. Spaces around `+` don't matter. Any other use of `+` is a parse error, as is one in a pattern, a declaration or a tree.
- As data, the `Node`'s `label` is `:around(before, after)`, with `""` for a side that has no text.

## Fusing
A table doesn't declare the kinds of its output. They're checked when another stage is fused on, and the stages are refused if one could reach a node that it has no rule for. The refusal names that stage's state and the node's kind.
- A rule tests the text that it would really get, whether an earlier stage wrote it, passed it on or put fixed text around it. After `href "#" + $`, a later stage's rule for `href "#top"` is used where the input's text is `top`, and one for `href "top"` is never used.
- Stages are refused if one could get a text that it doesn't list. So the text of a kind with no list can't be passed on to one with a list, even with fixed text around it.
- Input is checked only where it's visited, and a branch that the final output doesn't use is never visited. So a fused translation can't stand in for the first stage's check of its input.

## Calls
| Call | What it does |
|-|-|
| `Translation.parse(text)`, `Translation.new(table)` | Checks a table, and fails with `Refused`, which lists each of its problems once |
| `translation.run(trees)` | Translates a list of trees. It fails with `Misfit` on reaching a node that isn't as the table declares |
| `fuse(stages)`, `first.then(second)` | Makes one translation. It fails if there are no stages, or if one can give a node that the next would reach and has no rule for |
| `translation.findings()` | Lists the rules that copy or discard a branch |
| `translation.removals` | Lists the states that were removed, as unreachable or as never building a node |
| `translation.table()` | Gives its rules back as a `Table`, to read or save |
| `check(table)` | Only checks a table |
| `parse_table`, `format_table`, `parse_trees`, `format_trees` | Read and write the notation |

You can also build a `Table` as data, from the types in table.stet.

## What's proved
The proofs are about tables, trees and refusals as data. They cover the calls that return or fail, and not those that run out of memory or stack (see the limits below). A run is also proved to end, and not to panic for any other reason. For the other calls, that's only tested.

**Tables**
- A table is accepted just if it's sound. Each state that it mentions needs exactly one rule for each case of each declared kind, and that rule may only call on the kind's branches. A kind's cases are its listed texts, or with no list, each text that the state names, and the rest. No kind, text or branch may be declared twice, and no rule may be for an undeclared kind or an unlisted text.
- In each state of an accepted table, a node of a declared kind and text gets exactly one rule. It's the one that fits most exactly, in whatever order the rules are.
- Every problem in a refusal is true, and is listed once. It names the state, kind and any text of every missing or competing rule. That it lists all of a table's other mistakes, and the order of the list, are only tested.
- A translation gives exactly what its table says, so removing states changes nothing. It runs on any tree of the kinds and texts that its table declares.
- That includes a node with fixed text around `$`, whose text is exactly the text before, then the matched node's, then the text after.

**Fusing**
- If the stages run in order on some input and can be fused, then the fused translation runs on it too, and gives exactly the same trees. It also runs on any tree that the first stage declares. It may accept a tree that the first stage alone would refuse, if the bad node is in an unused branch.
- A list of one or more stages is refused just if some tree that the first stage declares would get a later stage stuck, and the refusal gives the position of the first such stage. `then` refuses two stages in the same cases. Which state and kind it names, and whether it names a text, are only tested.

**Unused branches**
- A run fails just if there's a bad node among the roots, or in a branch that the output uses. So nothing in an unused branch can make it fail. A node is bad if its kind, text or number of branches isn't as declared. A branch is used if filling it in some way would give a different output from leaving it empty. So one that's searched for titles is used even if it turns out to have none.
- That holds for any number of fused stages, where the output is that of the stages in order.
- That a run spends no time in an unused branch is only tested.

**Findings**
- They name each branch that a rule calls on several times or not at all, and no other branch. Each has the right count, and the rule's text if it has one. Only calls to states that can build a node are counted.
- That's proved of the rules that the translation runs, so a removed state has no findings. That those rules match the ones you wrote, in their names, texts and calls, is only tested.

The claims are in treefuse.stet and proved.stet. To see what their terms mean, read table_meaning.stet for what a table says, soundness.stet for which tables are sound, meaning.stet for what a translation gives, visits.stet for which branches are used, and the end of findings.stet. The proofs rely on the claims of Stet's `graph` package, and `stet prove` checks them.

## What's only tested
`stet test --scripts` runs the tests. They check these things too, besides those that are named above:
- The notation is read and written as this page says, and the messages are worded as it shows.
- The right states are listed as removed, for the right reasons, and no unreachable one is kept. Random tables are compared with a plain model.
- A `Misfit` names the right state and node, fused states get the right names, and `table()` gives the rules that a translation runs.
- A fused pass builds no intermediate tree.
- A large glossary is quick to read, fuse and run, and the safe depths fit the stack.

## Costs and limits
- On a million nodes, the demo's fused pass took 0.15 s, and its five stages in order took 0.7 s. To time them, run `stet build bench/main.stet -o tmp/bench` and then `tmp/bench`.
- A node's rule is found by hashing its kind and text, and not by a search. Two glossaries of 10,000 words were read and fused in 0.05 s, and translated a million words in 0.2 s. With ten words, whose rules fit in the processor's cache, that took 0.1 s.
- Each state has its own copy of a rule for each text of a listed kind. For other kinds, it has one for each text that it tests.
- Fusing makes a state for each combination of the stages' states that can occur, so their numbers can multiply, as can the sizes of rules that copy or nest. `fuse` goes from left to right, so it makes those rules even if a later stage drops them. Five stages of `s a => a(a(s@x s@x))` need gigabytes.
- If a stage copies a branch, the fused pass repeats the earlier stages' work on it for each copy, and can be much slower than the stages in order. `findings` shows where.
- The times on this page are for an optimized native build.

## How deep a document may be
The calls are recursive, and panic if they run out of stack. A long list in one branch needs no depth. **Let in up to 50,000 levels in a native program, and up to 300 as WebAssembly or JavaScript.** Allow fewer if your rules make the output deeper than the input, since it has to be within that depth too.

These depths are safe, whether or not the build is optimized:

| Call, and what's deep | Native | WebAssembly or JavaScript |
|-|-:|-:|
| `run`: the input and the output | 50,000 | 300 |
| `parse_trees`: the trees | 1,999 | 1,999 |
| `format_trees`: the trees | 150,000 | 1,500 |
| `parse_table`: a rule's output | 1,999 | 1,000 |
| `format_table`: a rule's output | 100,000 | 1,000 |
| `Translation.new`, and then `table` and `findings`: a rule's output | 70,000 | 800 |
| `fuse`: this many stages of `s a => a(a(s@x))`, each of which doubles the rule's depth | 16 | 8 |

- Native means a program or a test, with Stet's usual stack of 64 MiB. The figures were measured on x86-64 Linux. They don't hold for a native library that another language calls, which gets its caller's stack, and that's often 8 MiB or less.
- The others were measured as programs in Node 22, with its usual stack. A browser's may be smaller, and your own calls use some of it too.
- The figures leave some room. In the worst build, `run` panicked at about 90,000 levels natively and 600 as WebAssembly, `format_trees` at 300,000 and 2,900, and `Translation.new` at 125,000 and 1,400.
- The notation is read up to 1,999 levels deep, and fails with `TooDeep` beyond that. But as unoptimized WebAssembly, `parse_table` panics first, at about 1,500. Deeper trees and fused rules can be written, up to the depths above, but not read back. `Translation.parse` has the limits of both `parse_table` and `Translation.new`.
- Seventeen of those stages fuse only in an optimized native build. Their rule is 131,072 levels deep, so even there `Translation.new` panics on their `table()`. Eighteen overflow the stack.
- A fused pass can need more stack than any of its stages, since its rules can nest more deeply.

test/depth.sh tries the table's figures, and slow/depth.sh does so in releases.

## Comments, quotes and byte-order marks
In tables and trees, `#` starts a comment, which ends at a carriage return or a line feed. A name with anything but ASCII letters, digits and `_-.:/` goes in single quotes, as does a kind named `else`. A rule with a bare `else` is always for the other kinds. Both kinds of quotes have the escapes `\n \r \t \\ \" \'`.

One byte-order mark at the very start of a table or of trees is skipped. An error's column doesn't count it, though its offset is into the text that you gave. Any other mark is kept inside quotes, and is an error elsewhere outside a comment.
