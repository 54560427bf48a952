// Expresses tree-to-tree translations as tables of rules with states, and fuses several into one
// pass that builds no intermediate tree.

pub module

import scan
import ./check as checking
import ./compile { compile }
import ./decompile { decompile }
import ./findings as finding
import ./fusion
import ./machine { Machine }
import ./meaning { fits, is_declared, runs_if_fits, runs_on, terms, translated }
import ./notation/tables as table_notation
import ./notation/trees as tree_notation
import ./problems
import ./shape { calls_only_builders, is_complete }
import ./soundness { is_right_refusal, is_sound }
import ./table as tables
import ./table_meaning { table_declares, table_gives }
import ./tree
import ./trim as trimming
import ./visits { branch_at, is_used, visits_just_what_is_used }

pub type Tree = tree.Tree

pub type Table = tables.Table
pub type Kind = tables.Kind
pub type Rule = tables.Rule
pub type Pattern = tables.Pattern
pub type Output = tables.Output
pub type Node = tables.Node
pub type Call = tables.Call
pub type Label = tables.Label

pub type Refused = problems.Refused
pub type Problem = problems.Problem
pub type Case = tables.Case
pub type Misfit = machine.Misfit
pub type Removal = trimming.Removal
pub type Finding = finding.Finding
pub type Site = finding.Site

// A table that has been checked, and is ready to run. `removals` lists the states that it did
// without.
pub type Translation { machine: Machine, pub readonly removals: List<Removal> }
  claim is_complete(@machine)
  claim calls_only_builders(@machine)

// Fails if `check` would.
pub fn Translation.new(table: Table) -> Translation fails Refused {
  claim succeeds == is_sound(table)
  claim if fails Refused(refused) { is_right_refusal(refused.problems, table) }
  claim if succeeds { result.follows(table) }

  trimmed(compile(table))
}

fn trimmed(untrimmed: Machine) -> Translation {
  proved require is_complete(untrimmed)
  claim identical(result.machine.kinds, untrimmed.kinds)
  claim every nodes: List<Term> { result.gives(nodes) == translated(untrimmed, 0, nodes) }
  claim every nodes: List<Term> { result.can_run(nodes) or not runs_on(untrimmed, 0, nodes) }

  kept = trimming.trim(untrimmed)
  Translation { machine: kept.machine, removals: kept.removals }
}

// Reads a table and checks it.
pub fn Translation.parse(text: Str) -> Translation fails Refused | scan.ParseError | TooDeep {
  claim if parse_table(text) returns table {
    if succeeds {
      is_sound(table) and result.follows(table)
    } else {
      not is_sound(table) and fails Refused(refused) and is_right_refusal(refused.problems, table)
    }
  }

  Translation.new(parse_table(text))
}

// Translates each tree in the start state, and joins the results. It fails if it reaches a node
// whose kind, text or number of branches isn't as the table declares.
pub fn Translation.run(self, trees: [Tree]) -> List<Tree> fails Misfit {
  claim if succeeds { terms(result) == @gives(terms(trees)) }
  claim succeeds == @can_run(terms(trees))
  claim if @accepts(trees) { succeeds }
  claim never panics except ["deep recursion"]
  claim terminates

  // It visits a branch only if the output can depend on it, so no other can make it fail.
  claim succeeds == every place: Place {
    if place.steps.is_empty() or @uses(terms(trees), place) {
      every node in branch_at(terms(trees), place.steps) { @declares_kind(node) }
    }
  }

  proof visits_just_what_is_used(@machine, terms(trees))
  proof if @accepts(trees) { runs_if_fits(@machine, 0, terms(trees)) }
  @machine.run(trees)
}

// Returns one translation that gives what running this one and then `next` would. It fails if this
// one can give a node that `next` would reach and has no rule for.
pub fn Translation.then(self, next: Translation) -> Translation fails Misfit {
  claim succeeds == every nodes: List<Term> {
    if @declares(nodes) { next.can_run(@gives(nodes)) }
  }

  claim if succeeds { result.has_kinds_of(self) }

  claim if succeeds {
    every nodes: List<Term> { result.gives(nodes) == next.gives(@gives(nodes)) }
  }

  claim if succeeds {
    every nodes: List<Term> {
      next.can_run(@gives(nodes)) and (result.can_run(nodes) or not @can_run(nodes))
    }
  }

  trimmed(fusion.fuse(@machine, next.machine))
}

pub type FuseError = no_stages | mismatch(Mismatch)

// `stage` is the position, from 0, of the stage that can't take what those before it give.
pub data Mismatch { stage: Size, misfit: Misfit }

FuseError is Shown {
  fn text(self) -> Text {
    match self {
      :no_stages => "there are no stages to fuse"
      :mismatch(mismatch) => "in the stage at position {mismatch.stage}, {mismatch.misfit}"
    }
  }
}

// Returns one translation that gives what running the stages in order would.
pub fn fuse(stages: [Translation]) -> Translation fails FuseError {
  claim succeeds == (stages.size > 0 and every at in 1..stages.size { stage_fits(stages, at) })
  claim if fails :mismatch(mismatch) {
    1 <= mismatch.stage < stages.size
      and not stage_fits(stages, mismatch.stage)
      and every at in 1..mismatch.stage { stage_fits(stages, at) }
  }

  claim if succeeds { result.has_kinds_of(stages[0]) }

  claim if succeeds {
    every nodes: List<Term> { result.gives(nodes) == in_order(stages, nodes) }
  }

  claim if succeeds {
    every nodes: List<Term> { result.can_run(nodes) or not stages[0].can_run(nodes) }
  }

  var fused = stages.first() else fail FuseError.no_stages
  for stage in 1..stages.size {
    fused = fused.then(stages[stage]) catch misfit {
      fail FuseError.mismatch(Mismatch { stage, misfit })
    }
  }

  fused
}

// Lists each branch that one of its rules copies or discards.
pub fn Translation.findings(self) -> List<Finding> {
  claim finding.are_findings_of(@machine, result)

  finding.findings(@machine)
}

// Returns the rules that it runs, one for each case. `Translation.new` accepts them.
pub fn Translation.table(self) -> Table { decompile(@machine) }

// Fails with all of a table's problems, unless it has exactly one rule for each state that it
// mentions and each case of the kinds that it declares.
pub fn check(table: Table) fails Refused {
  claim succeeds == is_sound(table)
  claim if fails Refused(refused) { is_right_refusal(refused.problems, table) }

  checking.check(table)
}

// Reads trees such as `para(text "Hello" emph(text "world"))`. It fails with a `scan.ParseError`,
// or with TooDeep if they're nested 2,000 levels deep.
pub fn parse_trees(text: Str) -> List<Tree> fails scan.ParseError | TooDeep {
  tree_notation.parse(text)
}

// Writes trees in the notation that `parse_trees` reads.
pub fn format_trees(trees: [Tree]) -> Text {
  var out = ""
  tree_notation.write(edit out, trees)
  out
}

// Reads a table without checking it. It fails as `parse_trees` does.
pub fn parse_table(text: Str) -> Table fails scan.ParseError | TooDeep {
  table_notation.parse(text)
}

// Writes a table in the notation that `parse_table` reads, with one rule on each line.
pub fn format_table(table: Table) -> Text {
  var out = ""
  table_notation.write(edit out, table)
  out
}

// The claims above are written in terms of these definitions, which are never compiled.

pub type Term = meaning.Term
pub type Place = visits.Place
pub type Step = visits.Step

// Whether every node is of a kind that its table declares, with that kind's branches and a
// text that it allows.
pub spec fn Translation.accepts(self, trees: [Tree]) -> Bool { @declares(terms(trees)) }

pub spec fn Translation.declares(self, nodes: [Term]) -> Bool { fits(@machine.kinds, nodes) }

// Whether it accepts the trees that this table declares, and gives what the table says.
pub spec fn Translation.follows(self, table: Table) -> Bool {
  every nodes: List<Term> {
    @declares(nodes) == table_declares(table, nodes)
      and @gives(nodes) == table_gives(table, table.start, nodes)
  }
}

// Whether they declare the same kinds, and so accept the same trees.
pub spec fn Translation.has_kinds_of(self, other: Translation) -> Bool {
  identical(@machine.kinds, other.machine.kinds)
}

// Whether one node is as declared, whatever is inside it.
pub spec fn Translation.declares_kind(self, node: Term) -> Bool {
  is_declared(@machine.kinds, node.kind, node.text, node.branches.size)
}

// Whether each node that it visits is as declared.
pub spec fn Translation.can_run(self, nodes: [Term]) -> Bool { runs_on(@machine, 0, nodes) }

pub spec fn Translation.gives(self, nodes: [Term]) -> [Term] { translated(@machine, 0, nodes) }

// Whether something in the branch at this place would give another output than nothing does.
pub spec fn Translation.uses(self, nodes: [Term], place: Place) -> Bool {
  is_used(@machine, nodes, place)
}

pub spec fn in_order(stages: [Translation], nodes: [Term]) -> [Term] {
  last = stages.last() else return nodes
  last.gives(in_order(stages[..stages.size - 1], nodes))
}

// Whether this stage can run on whatever those before it make of the kinds that the first declares.
pub spec fn stage_fits(stages: [Translation], at: Int) -> Bool {
  require 1 <= at < stages.size

  every nodes: List<Term> {
    if stages[0].declares(nodes) { stages[at].can_run(in_order(stages[..at], nodes)) }
  }
}
