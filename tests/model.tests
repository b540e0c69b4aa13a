// Compares the package with a plain model, which keeps no table of owners. It keeps each writer's
// declaration as a tree, and the record is whatever those trees add up to.

import fieldowners { Conflicts, KeyDefault, KeyedList, Place, SharedRecord }
import json
import ./helpers { Rules, plain_order }

// `label` is the node's part of its path, such as .a, [id=1] or [=1]. `kind` is "object", "list",
// or the JSON of a value that's owned whole. `written` is what its writer submits, if that differs.
data Node { label: Text, kind: Text, children: List<Node> = [], written: Text? = none }

// Returns a member's name as JSON. Its label has the quotes already, unless it's a plain word.
fn Node.name(self) -> Text {
  if @label[1] == '"' { @label[1..] } else { "\"{@label[1..]}\"" }
}

fn empty_root() -> Node { Node { label: "", kind: "object" } }

fn Node.child(self, label: Str) -> read Node? { @children.first_where(each => each.label == label) }

// Adds a child, unless there's one with its label.
fn Node.add(edit self, take child: Node) {
  if @child(child.label) is none { @children.push(child) }
}

fn Node.json(self) -> Text {
  match @kind {
    "object" => "\{" + @children.map(each => "{each.name()}:{each.json()}").join(",") + "}"
    "list" => "[" + @children.map(each => each.json()).join(",") + "]"
    else => @kind
  }
}

fn Node.submitted(self) -> Text {
  if @written is some(text) { return text }
  children = @children.map(each => Node { label: each.label, kind: each.submitted() })
  Node { ..self, children }.json()
}

// Returns the paths of all the nodes below this one, whose own path is `prefix`.
fn Node.paths(self, prefix: Str = "") -> List<Text> {
  @children.flat_map(each => {
    path = (prefix + each.label).trim_prefix(".")
    [Text(path)] + each.paths(path)
  })
}

// Returns what's left of this tree without the branches that disagree with `other`.
fn Node.yielding_to(self, other: Node) -> Node {
  children = @children.filter_map(mine => {
    theirs = other.child(mine.label) else return some(mine)
    if theirs.kind == mine.kind { some(mine.yielding_to(theirs)) } else { none }
  })

  Node { ..self, children }
}

// Returns this tree with the branches that only `other` has added at the end.
fn Node.joined(self, other: Node) -> Node {
  both = @children.map(mine => if other.child(mine.label) is some(theirs) {
    mine.joined(theirs)
  } else {
    mine
  })

  Node { ..self, children: both + other.children.filter(theirs => @child(theirs.label) is none) }
}

// Returns this tree with the branches that `earlier` has too coming first, in their earlier order.
fn Node.ordered_like(self, earlier: Node) -> Node {
  kept = earlier.children.filter_map(was => @child(was.label).map(now => now.ordered_like(was)))
  Node { ..self, children: kept + @children.filter(now => earlier.child(now.label) is none) }
}

fn Node.is_item(self) -> Bool { @label.starts_with("[") and not @label.starts_with("[=") }

// Returns this tree with each keyed list ordered for the writer who declared `mine`. `others` has
// what the other writers declare here, and `earlier` is what the record had.
fn Node.ordered_for(self, mine: Node, others: [Node], earlier: Node) -> Node {
  var labels = @children.map(each => each.label)
  if @children.any(each => each.is_item()) {
    labels = plain_order(
      kept: labels.filter(label => earlier.child(label) is not none),
      declared: mine.children.map(each => each.label),
      theirs: others.flat_map(other => other.children.map(each => each.label)),
    )
  }

  children = labels.map(label => {
    child = @child(label) else panic("a label has no node")
    declared = mine.child(label) else return copy child
    theirs = others.filter_map(other => copy other.child(label))
    child.ordered_for(declared, theirs, earlier.child(label) else empty_root())
  })

  Node { ..self, children }
}

data Model { record: Node, declared: Map<Text, Node> = Map() }

// Returns the other writers who would lose each path.
fn Model.losses(self, writer: Str, declaration: Node) -> Map<Text, List<Text>> {
  var losses = Map<Text, List<Text>>()
  for other in @declared.keys().sorted() {
    if other == writer { continue }
    kept = @declared[other].yielding_to(declaration).paths()
    for path in @declared[other].paths() {
      if not kept.has(path) { losses.get_or_insert(path, []).push(other) }
    }
  }

  losses
}

fn Model.accept(edit self, writer: Str, declaration: Node) {
  for _, edit tree in @declared { tree = tree.yielding_to(declaration) }
  @declared[writer] = declaration

  var record = declaration
  for _, tree in @declared { record = record.joined(tree) }
  others = @declared.filter((name, _) => name != writer).values()
  @record = record.ordered_like(@record).ordered_for(declaration, others, @record)
}

fn Model.ownership(self) -> Map<Text, List<Text>> {
  var owners = Map<Text, List<Text>>()
  for writer in @declared.keys().sorted() {
    for path in @declared[writer].paths() { owners.get_or_insert(path, []).push(writer) }
  }

  owners
}

// There are few names, keys and values, so that declarations often overlap.
type Writer = ann | bot | cat
type Name = a | b
type Id = Int where 1 <= it <= 3
type Shape = one | null | object(Members) | list(List<Item>)
data Item { id: Id, members: Members, omits_defaults: Bool }
type Members = List<(Name, Shape)>
data Submission { writer: Writer, members: Members, force: Bool }

// What the names and ids stand for in one run. `key` has the names that lists are keyed by, and
// `labels`, `key_labels` and `ids` are spelled as they should be in a path.
data Words { labels: List<Text>, key: List<Text>, key_labels: List<Text>, ids: List<List<Text>> }

const vocabularies: List<Words> = [
  Words { labels: ["a", "b"], key: ["id"], key_labels: ["id"], ids: [["1"], ["2"], ["3"]] },
  Words {
    labels: ["a", "A"],
    key: ["id"],
    key_labels: ["id"],
    ids: [[`"Web"`], [`"web"`], [`"w eb"`]],
  },
  Words {
    labels: ["a", `"a[id=1]"`],
    key: ["id"],
    key_labels: ["id"],
    ids: [["1"], [`"1"`], [`"1].a"`]],
  },
  Words {
    labels: [`""`, `"\".\""`],
    key: ["x", "x=1,y"],
    key_labels: ["x", `"x=1,y"`],
    ids: [["1", "true"], ["1", `"true"`], ["true", "1"]],
  },
]

// The words and the rules of one run. Lists are keyed in the top two levels of members, and are
// owned whole below those. With `has_sets`, only those named `a` are keyed, and the rest are sets.
// Objects and items are owned whole at `whole_level`. With `has_defaults`, the key defaults to the
// first id, which an item may then leave out.
data Setup { words: Words, has_sets: Bool, whole_level: Size?, has_defaults: Bool }

fn each_setup() -> Setup {
  Setup {
    words: vocabularies[each(0..vocabularies.size)],
    has_sets: each(false, true),
    whole_level: each(none, some(1), some(2)),
    has_defaults: each(false, true),
  }
}

fn Setup.keyed_lists(self) -> List<KeyedList> {
  label = @words.labels[0]
  name: Text = if @has_sets { json.unquote(label) else label } else { "*" }
  [
    KeyedList { at: [name], key: @words.key, defaults: @defaults() },
    KeyedList { at: ["*", name], key: @words.key, defaults: @defaults() },
  ]
}

fn Setup.defaults(self) -> List<(Text, KeyDefault)> {
  if not @has_defaults { return [] }
  List.filled_by(@words.key.size, at => (@words.key[at], default_from(@words.ids[0][at])))
}

fn default_from(spelled: Str) -> KeyDefault {
  if json.unquote(spelled) is some(text) { return :text(text) }
  if spelled == "true" { :bool(true) } else { :number(spelled) }
}

fn Setup.sets(self) -> List<Place> {
  if @has_sets { [["*"], ["*", "*"]] } else { [] }
}

fn Setup.whole_objects(self) -> List<Place> {
  if @whole_level is some(level) { [List.filled(level, Text("*"))] } else { [] }
}

fn Setup.rules(self) -> Rules {
  Rules { keyed_lists: @keyed_lists(), sets: @sets(), whole_objects: @whole_objects() }
}

fn Setup.object_node(self, label: Str, members: Members, level: Int) -> Node {
  var object = Node { label, kind: "object" }
  for (name, shape) in members { object.add(@node_of(name, shape, level + 1)) }

  object
}

fn Setup.item_node(self, drawn: Item, level: Int) -> Node {
  key = List.filled_by(@words.key.size, at => Node {
    label: ".{@words.key_labels[at]}",
    kind: @words.ids[drawn.id - 1][at],
  })

  label = "[" + key.map(member => "{member.label[1..]}={member.kind}").join(",") + "]"
  var item = @object_node(label, drawn.members, level)
  if @has_defaults and drawn.omits_defaults and drawn.id == 1 {
    // No rule applies inside what's owned whole, so nothing is filled in there.
    if @whole_level is some(whole) and whole < level { return item }
    item.written = item.submitted()
  }

  item.children.append(key)
  @whole_if_ruled(item, level)
}

fn Setup.whole_if_ruled(self, object: Node, level: Int) -> Node {
  if @whole_level != level { return object }
  Node { label: object.label, kind: json.normalize(object.json()), written: object.submitted() }
}

fn Setup.node_of(self, name: Name, shape: Shape, level: Int) -> Node {
  label = ".{@words.labels[Int(name)]}"
  match shape {
    :one => Node { label, kind: "1" }
    :null => Node { label, kind: "null" }
    :object(members) => @whole_if_ruled(@object_node(label, members, level), level)
    :list(items) if level > 2 => Node { label, kind: "[{items.size}]" }
    :list(items) => {
      var list = Node { label, kind: "list" }
      for item in items {
        if @has_sets and name != :a {
          for entry in @words.ids[item.id - 1] {
            list.add(Node { label: "[={entry}]", kind: entry })
          }
        } else {
          list.add(@item_node(item, level))
        }
      }

      list
    }
  }
}

// Returns a table's rows, sorted by path.
fn sorted_rows(owners: Map<Text, List<Text>>) -> List<(Text, List<Text>)> {
  owners.keys().sorted().map(path => (path, owners[path]))
}

// Makes one submission to both, and expects the same outcome.
fn submit_to_both(
  edit config: SharedRecord,
  edit model: Model,
  setup: Setup,
  submission: Submission,
) {
  writer = submission.writer.name
  declaration = setup.object_node("", submission.members, 0)
  losses = model.losses(writer, declaration)
  config = config.submit(
    writer,
    declaration.submitted(),
    submission.force,
  ) catch Conflicts(refusal) {
    expect not submission.force and not losses.is_empty()
    expect refusal.fields.map(field => (field.path, field.owners)) == sorted_rows(losses)
    return
  }

  expect submission.force or losses.is_empty()
  model.accept(writer, declaration)

  again = config.submit(writer, declaration.submitted())
  expect again.record() == config.record()
  expect again.ownership().entry_list() == config.ownership().entry_list()
}

fn compare_with_model(submissions: [Submission], is_restored_each_time: Bool) {
  setup = each_setup()
  var config = setup.rules().empty_record(), model = Model { record: empty_root() }
  for submission in submissions {
    submit_to_both(edit config, edit model, setup, submission)
    if is_restored_each_time { config = setup.rules().restored(config) }
    expect config.record() == model.record.json()
    expect config.ownership().map((path, owners) => (path, owners))
      == sorted_rows(model.ownership())
    for writer, tree in model.declared {
      expect config.owned_by(writer) == tree.ordered_like(model.record).json()
    }
  }
}

// As one test with an `each`, these two would get little over half as many runs.
test "the record and its owners are what the declarations add up to" (
  submissions: List<Submission>,
) {
  compare_with_model(submissions, is_restored_each_time: false)
}

test "a record that's restored after each submission behaves the same" (
  submissions: List<Submission>,
) {
  compare_with_model(submissions, is_restored_each_time: true)
}
