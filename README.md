# treefuse

A Stet package that expresses tree-to-tree translations as tables of rules with states, and fuses several into one pass.
