import fieldowners { Conflicts, KeyedList, Place, SharedRecord }
import json

// The rules of a record, for a test that gives them to more than one call.
pub data Rules {
  keyed_lists: List<KeyedList> = [],
  sets: List<Place> = [],
  whole_objects: List<Place> = [],
}

pub fn Rules.empty_record(self) -> SharedRecord {
  SharedRecord.new(@keyed_lists, @sets, @whole_objects)
}

// Saves a record and its ownership, and restores them under these rules.
pub fn Rules.restored(self, config: SharedRecord) -> SharedRecord {
  SharedRecord.restore(config.record(), config.ownership(), @keyed_lists, @sets, @whole_objects)
}

pub fn Rules.moved(self, before: SharedRecord) -> SharedRecord {
  before.move_to(@keyed_lists, @sets, @whole_objects)
}

// Runs a test with what's at this place owned member by member, and again with it owned whole.
pub fn apart_or_whole(place: Place) -> List<Place> {
  if each(false, true) { [place] } else { [] }
}

// Lists a field's owners, as in "ann bot".
pub fn owners(config: SharedRecord, path: Str) -> Text {
  (config.ownership().get(path) else []).join(" ")
}

// Lists the rows of the ownership, each as in "a: ann bot".
pub fn rows(config: SharedRecord) -> List<Text> {
  config.ownership().map((path, names) => "{path}: {names.join(" ")}")
}

// Lists a submission's conflicts, as in "a: ann bot; b: ann".
pub fn conflicts(config: SharedRecord, writer: Str, declaration: Str) -> Text {
  _ = config.submit(writer, declaration) catch Conflicts(refusal) {
    return refusal.fields.map(field => "{field.path}: {field.owners.join(" ")}").join("; ")
  }

  ""
}

// Returns what the writer of an invalid declaration is told.
pub fn complaint(config: SharedRecord, declaration: Str) -> Text {
  _ = config.submit("ann", declaration) catch json.Error(error) { return error.public_message() }
  ""
}

// Returns every text of up to `length` characters, from those that mean something in a path or in
// JSON, and a few that are easily confused.
pub fn awkward_texts(length: Size) -> List<Text> {
  if length == 0 { return [""] }
  shorter = awkward_texts(length - 1)
  [Text("")] + `aA1 é.[]=,"\`.char_list().flat_map(first => shorter.map(rest => "{first}{rest}"))
}

// Returns an object that has these members, whose values are JSON.
pub fn object_of(members: Map<Text, Text>) -> Text {
  "\{" + members.map((name, value) => "{json.quote(name)}:{value}").join(",") + "}"
}

// Returns an object that has each of these members once, with the same value.
pub fn uniform_object(names: [Text], value: Str) -> Text {
  object_of(Map.of(names, name => (name, Text(value))))
}

// Returns a declaration with an item for each word.
pub fn env(names: Str) -> Text {
  `{"env":[` + names.words().map(name => "\{\"name\":\"{name}\"}").join(",") + "]}"
}

// A plain, slow way to order a keyed list. `kept` is the list once the removed items are gone, and
// `theirs` has the items that other writers still own.
pub fn plain_order(kept: [Text], declared: [Text], theirs: [Text]) -> List<Text> {
  mine = declared.filter(item => not theirs.has(item))
  var list = copy kept, waiting = mine.filter(item => kept.has(item))
  for edit item in list {
    if mine.has(item) { item = waiting.remove(0) }
  }

  shared = declared.filter(item => theirs.has(item))
  if has_same_order(kept, shared) {
    for item in shared { list = with_declared_sides(list, item, declared) }
  }

  // A new item tries every place, and takes the nearest that leaves the writer's items in order.
  for at, item in reverse declared {
    if kept.has(item) { continue }
    wanted = list.find_where(each => declared.get(at + 1) == each) else list.size
    tries = List
      .filled_by(list.size + 1, place => place)
      .sorted_by(place => (place - wanted).abs())
      .map(place => list[..place] + [item] + list[place..])

    list = tries.first_where(tried => has_same_order(tried, mine)) else panic("no place will do")
  }

  list
}

// Takes out the items that are on the wrong side of `shared`, and puts them back right next to it.
fn with_declared_sides(list: [Text], shared: Text, declared: [Text]) -> List<Text> {
  (ahead, behind) = sides_of(shared, list)
  (declared_ahead, declared_behind) = sides_of(shared, declared)
  ahead.filter(item => not declared_behind.has(item))
    + declared_ahead.filter(item => behind.has(item))
    + [shared]
    + declared_behind.filter(item => ahead.has(item))
    + behind.filter(item => not declared_ahead.has(item))
}

fn sides_of(item: Text, list: [Text]) -> (List<Text>, List<Text>) {
  at = list.find(item) else panic("a shared item is missing")
  (list[..at], list[at + 1..])
}

// Whether the items that are in both lists are in the same order in each.
pub fn has_same_order(a: [Text], b: [Text]) -> Bool {
  a.filter(item => b.has(item)) == b.filter(item => a.has(item))
}
