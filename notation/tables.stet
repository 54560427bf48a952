// Tables as text. README.md describes the notation.
//
//     kinds section(title, body) note "foot" "side"(body) text;
//     start strip;
//     strip note => ;
//     strip section "draft" "todo" => ;
//     strip section => div "section-" + $(h1(strip@title) strip@body);
//     strip else => *(strip);
import ../table { Call, Kind, Label, Node, Output, Pattern, Rule, Table }
import ./reader { Reader }
import ./tokens

pub fn parse(text: Str) -> Table {
  var input = Reader(text)
  tokens.expect_keyword(edit input, "kinds")
  var kinds = List<Kind>()
  while tokens.is_at_name(edit input) { kinds.push(read_kind(edit input)) }
  input.expect_token(";")

  tokens.expect_keyword(edit input, "start")
  start = tokens.read_name(edit input, "a state")
  input.expect_token(";")

  var rules = List<Rule>()
  while tokens.is_at_name(edit input) { rules.append(read_rules(edit input)) }
  input.expect_end()
  Table { kinds, start, rules }
}

fn read_kind(edit input: Reader) -> Kind {
  claim if succeeds { input.remaining() < (old input).remaining() }

  // A rule that spelled the kind this way would cover all of its state's gaps, and so hide them.
  _ = input.skip_to_token()
  start = input.offset()
  if tokens.eat_keyword(edit input, tokens.otherwise) {
    fail input.error_at(start, "a kind named {tokens.otherwise} needs single quotes")
  }

  name = tokens.read_name(edit input, "a kind")
  texts = read_texts(edit input)
  var branches = List<Text>()
  if input.eat_token("(") {
    branches.push(tokens.read_name(edit input, "a branch"))
    while input.eat_token(",") { branches.push(tokens.read_name(edit input, "a branch")) }
    input.expect_token(")")
  }

  Kind { name, texts, branches }
}

// A rule with several texts is read as one for each.
fn read_rules(edit input: Reader) -> List<Rule> {
  claim if succeeds { input.remaining() < (old input).remaining() }

  state = tokens.read_name(edit input, "a state")
  patterns = read_patterns(edit input)
  input.expect_token("=>")
  output = read_outputs(edit input)
  input.expect_token(";")
  patterns.map(pattern => Rule { state, pattern, output })
}

fn read_patterns(edit input: Reader) -> List<Pattern> {
  claim if succeeds { input.remaining() <= (old input).remaining() }

  if tokens.eat_keyword(edit input, tokens.otherwise) { return [:otherwise] }
  kind = tokens.read_name(edit input, "a kind")
  texts = read_texts(edit input)
  if texts.is_empty() { [:kind(kind)] } else { texts.map(text => Pattern.text(kind, text)) }
}

fn read_texts(edit input: Reader) -> List<Text> {
  claim input.remaining() <= (old input).remaining()

  var texts = List<Text>()
  while tokens.read_text(edit input) is some(text) { texts.push(text) }
  texts
}

fn read_outputs(edit input: Reader) -> List<Output> {
  max_depth tokens.max_nesting
  claim if succeeds { input.remaining() <= (old input).remaining() }

  var outputs = List<Output>()
  while input.skip_to_token() == '*' or tokens.is_at_name(edit input) {
    outputs.push(read_output(edit input))
  }

  outputs
}

fn read_output(edit input: Reader) -> Output {
  claim if succeeds { input.remaining() < (old input).remaining() }

  if input.eat_token("*") {
    input.expect_token("(")
    state = tokens.read_name(edit input, "a state")
    input.expect_token(")")
    return :rebuild(state)
  }

  name = tokens.read_name(edit input, "a kind or a state")
  if input.eat_token("@") {
    if input.eat_token("*") { return :call_all(name) }
    return :call(Call { state: name, branch: tokens.read_name(edit input, "a branch") })
  }

  label = read_label(edit input)
  var branches = List<List<Output>>()
  if input.eat_token("(") {
    branches.push(read_outputs(edit input))
    while input.eat_token(",") { branches.push(read_outputs(edit input)) }
    input.expect_token(")")
  }

  :node(Node { kind: name, label, branches })
}

// Reads what follows a new node's kind. Any `+` that's left over is an error to the caller.
fn read_label(edit input: Reader) -> Label {
  claim if succeeds { input.remaining() <= (old input).remaining() }

  before = tokens.read_text(edit input)
  if before is some(text) {
    if not input.eat_token("+") { return :fixed(text) }
    input.expect_token("$")
  } else if not input.eat_token("$") {
    return :fixed("")
  }

  if input.eat_token("+") {
    after = tokens.read_text(edit input) else fail input.error("expected a text in double quotes")
    return :around(before else "", after)
  }

  if before is some(text) { :around(text, "") } else { :matched }
}

pub fn write(edit out: Text, table: Table) {
  out.add("kinds")
  for kind in table.kinds {
    out.add(" {tokens.format_name(kind.name)}")
    for text in kind.texts { tokens.write_text(edit out, text) }
    if not kind.branches.is_empty() {
      out.add("({kind.branches.map(branch => tokens.format_name(branch)).join(", ")})")
    }
  }

  out.add(";\nstart {tokens.format_name(table.start)};\n")
  for rule in table.rules {
    out.add("{tokens.format_name(rule.state)} ")
    match rule.pattern {
      :text(name, text) => {
        tokens.write_name(edit out, name)
        tokens.write_text(edit out, text)
      }
      :kind(name) => tokens.write_name(edit out, name)
      :otherwise => out.add(tokens.otherwise)
    }

    out.add(" => ")
    write_outputs(edit out, rule.output)
    out.add(";\n")
  }
}

fn write_outputs(edit out: Text, outputs: [Output]) {
  for at, output in outputs {
    if at > 0 { out.push(' ') }
    match output {
      :node(node) => write_node(edit out, node)
      :call(call) => out.add("{tokens.format_name(call.state)}@{tokens.format_name(call.branch)}")
      :call_all(state) => out.add("{tokens.format_name(state)}@*")
      :rebuild(state) => out.add("*({tokens.format_name(state)})")
    }
  }
}

fn write_node(edit out: Text, node: Node) {
  tokens.write_name(edit out, node.kind)
  match node.label {
    :fixed(text) => tokens.write_text_unless_empty(edit out, text)
    :matched => out.add(" $")
    :around(before, after) => {
      // One text is written even if both are empty, or it would be read back as `:matched`.
      if not before.is_empty() or after.is_empty() {
        tokens.write_text(edit out, before)
        out.add(" +")
      }

      out.add(" $")
      if not after.is_empty() {
        out.add(" +")
        tokens.write_text(edit out, after)
      }
    }
  }

  for number, branch in node.branches {
    out.add(if number == 0 { "(" } else { ", " })
    write_outputs(edit out, branch)
  }

  if not node.branches.is_empty() { out.push(')') }
}
