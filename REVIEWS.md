# Reviews

## 2027-01-08, at 32404d4
One minor bug, in which misfit a refusal names. No wrong tree, finding or acceptance was seen.

### What was tried
All of it ran in an optimized program that imports the package.
- 20,000 random lists of one to four stages, written as text with odd names, texts, spacing and comments, and with all the forms of `+`. Each stage's gaps, findings and removals, and the fused output, matched a separate model in Python. So did the output after the fused table was written out and read back.
- README's example, and some 35 cases by hand: no kinds, keywords as names, CR LF, NUL, unclosed quotes, several mistakes at once, and refusals of joined texts.
- The depth limits that README gives, 50,000 kinds, 200,000 listed or tested texts, 30,000 branches, two million nodes, a text of 40 MB, 2,000 stages, and 100 glossaries of 2,000 words. The last was the slowest, at 6 s.

### Bugs
1. **Minor: a refusal names one text, though the stage would also get stuck on all the unlisted ones.**
   - Input: fuse `kinds a; start s; s a => tag "zz" tag $;` with `kinds tag "h1"; start t; t tag => ok;`.
   - Right answer: `state t has no rule for kind tag with a text that isn't listed`. NOTES.md says "If a stage would get stuck both on one text and on the texts that no rule names, the refusal is about the latter, and names no text."
   - What it did: `state t has no rule for kind tag "zz"`. With the two outputs swapped it gives the right answer. A first stage of `kinds a b; start s; s a => tag "zz"; s b => tag $;` also names `"zz"`.
   - The stages are rightly refused and the message is true, so it may be the note that says too much.

### Gaps for the owner to decide
README.md or NOTES.md names each of these, so they aren't counted as bugs.
1. **Branches that are declared in another order are swapped without warning.** Fuse `kinds sec(title, body) text; start s; s else => *(s);` with `kinds sec(body, title) text; start t; t sec => h1(t@title) p(t@body); t text => text $;`. It turns `sec(text "T", text "B")` into `h1(text "B") p(text "T")`, with no finding. The stages in order do the same.
2. **A fused translation can't stand in for the first stage's check of its input.** With a second stage that drops drafts, `doc(draft(junk))` gives `doc()`, where the first stage alone refuses `junk`.
3. **Nothing limits what fusing makes.** Sixteen stages of two states each, over 101 kinds, each of which remembers whether it's inside a different kind, took 13 s to fuse into 6.6 million rules. With `table()`, that needed 6 GB. Each further stage doubles it.
4. **A fused pass can be far slower than its stages.** One stage picks a node out of 200,000, and three more each copy it ten times. That took 0.03 s in order, and 4.9 s fused.
5. **Too much depth is a panic, and not only in a run.** README says that deeper trees can be written, and gives no limit. `format_trees` writes 200,000 levels, and panics at 300,000. The 17 nesting stages that fit the stack fuse and run, but `Translation.new(fused.table())` panics.
