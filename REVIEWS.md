# Reviews

## 2027-01-08, at 32404d4
One minor bug, in which misfit a refusal names. No wrong tree, finding or acceptance was seen.

### What was tried
All of it ran in an optimized program that imports the package.
- 20,000 random lists of one to four stages, written as text with odd names, texts, spacing and comments, and with all the forms of `+`. Each stage's gaps, findings and removals, and the fused output, matched a separate model in Python. So did the output after the fused table was written out and read back.
- README's example, and some 35 cases by hand: no kinds, keywords as names, CR LF, NUL, unclosed quotes, several mistakes at once, and refusals of joined texts.
- The depth limits that README gives, 50,000 kinds, 200,000 listed or tested texts, 30,000 branches, two million nodes, a text of 40 MB, 2,000 stages, and 100 glossaries of 2,000 words. The last was the slowest, at 6 s.

### Bugs
1. **Minor: a refusal names one text, though the stage would also get stuck on all the unlisted ones.**
   - Input: fuse `kinds a; start s; s a => tag "zz" tag $;` with `kinds tag "h1"; start t; t tag => ok;`.
   - Right answer: `state t has no rule for kind tag with a text that isn't listed`. NOTES.md says "If a stage would get stuck both on one text and on the texts that no rule names, the refusal is about the latter, and names no text."
   - What it did: `state t has no rule for kind tag "zz"`. With the two outputs swapped it gives the right answer. A first stage of `kinds a b; start s; s a => tag "zz"; s b => tag $;` also names `"zz"`.
   - The stages are rightly refused and the message is true, so it may be the note that says too much.

### Gaps for the owner to decide
README.md or NOTES.md names each of these, so they aren't counted as bugs.
1. **Branches that are declared in another order are swapped without warning.** Fuse `kinds sec(title, body) text; start s; s else => *(s);` with `kinds sec(body, title) text; start t; t sec => h1(t@title) p(t@body); t text => text $;`. It turns `sec(text "T", text "B")` into `h1(text "B") p(text "T")`, with no finding. The stages in order do the same.
2. **A fused translation can't stand in for the first stage's check of its input.** With a second stage that drops drafts, `doc(draft(junk))` gives `doc()`, where the first stage alone refuses `junk`.
3. **Nothing limits what fusing makes.** Sixteen stages of two states each, over 101 kinds, each of which remembers whether it's inside a different kind, took 13 s to fuse into 6.6 million rules. With `table()`, that needed 6 GB. Each further stage doubles it.
4. **A fused pass can be far slower than its stages.** One stage picks a node out of 200,000, and three more each copy it ten times. That took 0.03 s in order, and 4.9 s fused.
5. **Too much depth is a panic, and not only in a run.** README says that deeper trees can be written, and gives no limit. `format_trees` writes 200,000 levels, and panics at 300,000. The 17 nesting stages that fit the stack fuse and run, but `Translation.new(fused.table())` panics.

## 2027-01-08, at bb26f84
A second look, where the first didn't go. One minor bug, in a refusal's list of problems. Again, no wrong tree or acceptance was seen. The first review's bug and gaps weren't tried again, and the code hasn't changed since.

### What was tried
- 100,000 damaged tables and trees, against a separate parser in Python. What was read, and the line and column of each of the 74,000 errors, matched. The 74,000 inputs with no `+` gave the same errors, problems, findings, removals and written tables as at 737b7b5, before `+` was added.
- 20,000 random lists of two or three stages, often ill-fitting, on trees with bad nodes. They ran in order, through `fuse`, and through `then` grouped from the right. The trees and each run's `Misfit` matched a model. Each refusal by `fuse` named a state of that stage, and something that it doesn't declare.
- A chain of 300,000 states (2 s to read and fuse), a million small runs of it (0.05 s), and 10,000 kinds that each put their own prefix before a glossary of 100,000 texts (3 s).
- Depth in four tasks at once, in unoptimized builds, and as JavaScript and Wasm. `format_table` and `findings` work on the 17 nesting stages.

### Bugs
1. **Minor: when a kind is declared twice, the refusal also lists a problem that isn't true.**
   - Input: `Translation.parse` of `kinds h "1" h "2"; start s; s h "1" => x; s h "2" => y;`.
   - Right answer: just `kind h is declared more than once`. The table lists both texts, and the rules need no change once it says `h "1" "2"`.
   - What it did: it added `state s has a rule for kind h "1", which isn't listed`. With the two declarations swapped, it says that of `"2"`.
   - The table is rightly refused, and the true problem comes first.

### Gaps for the owner to decide
1. **README's depths hold only for native builds, and it doesn't say so.** It says that 50,000 levels fit with `*(state)` rules. Run `kinds a(x); start s; s else => *(s);` on nested `a(…)` that `parse_trees` accepts:
   - In a caller built with `--lib wasm`, 600 levels ran and 1,000 panicked. With `--lib js`, 1,600 panicked, though 1,999 then ran in the same process. So one document of 3 to 5 KB can abort the call.
   - Under `stet test --wasm`, a run panics at 600 levels. There `parse_table` also panics on an output of 1,600 levels, and at 2,000 it panics where README promises `TooDeep`. Both built libraries read those properly.
   - The 17 nesting stages fit only an optimized build: `stet run bench/depth.stet` panics. Sixteen fit a `--dev` build.
2. **How stages are grouped decides whether a broken one is caught.** This follows from the first review's gap 2. Take three stages that each declare `kinds doc(b) draft(b) text;`, with these rules:
   - a: `start s; s draft => draft(junk); s else => *(s);`
   - b: `start t; t else => *(t);`
   - c: `start u; u draft => ; u else => *(u);`

   `fuse([a, b, c])` is refused, since b has no rule for `junk`, and in order they get stuck on `doc(draft(text))`. But `a.then(b.then(c))` is accepted, and gives `doc()`.
3. **A table saved with a byte-order mark is refused** with `expected kinds, on line 1, column 1`, though in an editor it begins with `kinds`. `io.read_text` keeps the mark.
4. **With carriage returns alone as line ends, a comment hides all the rules after it.** NOTES.md gives that rule. If there's an `else`, nothing warns: `kinds a b;\rstart s;\rs else => x;\r# c\rs b => y;\r` is accepted, and its rule for `b` gives `x`.
