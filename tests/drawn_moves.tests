// Moves generated records from one mix of the rules to each of the others.

import fieldowners { Conflicts, KeyedList, PartsDiffer, Place, SharedRecord }
import json
import ./helpers { Rules, object_of, uniform_object }

// What `ports` is keyed by, if anything. A protocol in the key defaults to TCP.
type PortKey = unkeyed | port | protocol | both

data Mix { port_key: PortKey, has_sets: Bool, has_whole_ports: Bool, has_whole_selector: Bool }

fn each_mix() -> Mix {
  Mix {
    port_key: each(PortKey.all),
    has_sets: each(false, true),
    has_whole_ports: each(false, true),
    has_whole_selector: each(false, true),
  }
}

fn Mix.keyed_lists(self) -> List<KeyedList> {
  key: List<Text> = match @port_key {
    :unkeyed => return []
    :port => return [KeyedList { at: ["ports"], key: ["port"] }]
    :protocol => ["protocol"]
    :both => ["port", "protocol"]
  }

  [KeyedList { at: ["ports"], key, defaults: [("protocol", :text("TCP"))] }]
}

fn Mix.sets(self) -> List<Place> {
  if @has_sets { [["tags"], ["ports", "tags"]] } else { [] }
}

fn Mix.whole_objects(self) -> List<Place> {
  var places = List<Place>()
  if @has_whole_ports { places.push(["ports"]) }
  if @has_whole_selector { places.push(["selector"]) }
  places
}

fn Mix.rules(self) -> Rules {
  Rules { keyed_lists: @keyed_lists(), sets: @sets(), whole_objects: @whole_objects() }
}

// Each writer declares some of the same two ports, so that their parts often overlap.
type Writer = zed | ann | bot
type Letter = a | b
type PortNumber = Int where 1 <= it <= 2
data Port { number: PortNumber, is_udp: Bool?, is_open: Bool, tags: List<Letter>? }
data Part { tags: List<Letter>?, ports: List<Port>, selector: List<Letter>? }
type Parts = [Part; 3]

fn tags_of(letters: [Letter]) -> Text {
  json.encode(Set.of(letters.map(letter => Text(letter.name))).keys())
}

fn Port.json(self) -> Text {
  var members = Map<Text, Text>()
  members["port"] = "{@number}"
  if @is_udp is some(is_udp) {
    members["protocol"] = if is_udp { `"UDP"` } else { `"TCP"` }
  }

  if @is_open { members["open"] = "true" }
  if @tags is some(letters) { members["tags"] = tags_of(letters) }
  object_of(members)
}

fn Part.json(self) -> Text {
  var members = Map<Text, Text>()
  if @tags is some(letters) { members["tags"] = tags_of(letters) }
  items = Map.of(@ports, port => (port.number, port.json())).values()
  members["ports"] = "[{items.join(",")}]"
  if @selector is some(letters) {
    members["selector"] = uniform_object(letters.map(letter => Text(letter.name)), "1")
  }

  object_of(members)
}

// Two ports may get the same key, so a part may be invalid. It's then left out.
fn Mix.record_of(self, parts: Parts) -> SharedRecord {
  var config = @rules().empty_record()
  for at, writer in Writer.all {
    config = config.submit(writer.name, parts[at].json(), force: true) catch json.Error(_) {
      expect @port_key == :protocol
      config
    }
  }

  config
}

// Returns the record with its members sorted, and without the protocols that may be defaults.
fn essence(config: SharedRecord) -> Text {
  json.normalize(config.record()).replace(`,"protocol":"TCP"`, "")
}

test "a move is refused, or leaves the same items, entries and values in the same order" (
  old_mix: Mix,
  parts: Parts,
) {
  before = old_mix.record_of(parts)
  after = each_mix().rules().moved(before) catch _ { return }
  expect essence(after) == essence(before)
}

test "a move to the same rules changes nothing" (mix: Mix, parts: Parts) {
  before = mix.record_of(parts)
  after = mix.rules().moved(before)
  expect after.record() == before.record() and after.ownership() == before.ownership()
}

fn sum_of_parts(before: SharedRecord, rules: Rules) -> SharedRecord {
  var sum = rules.empty_record()
  for writer in Writer.all { sum = sum.submit(writer.name, before.owned_by(writer.name)) }
  sum
}

// Returns the paths of the fields that only one of these has, or that have different values.
fn differences(a: SharedRecord, b: SharedRecord) -> List<Text> {
  (in_a, in_b) = (a.ownership(), b.ownership())
  var paths = (in_a.keys() + in_b.keys()).filter(path => in_a.has(path) != in_b.has(path))
  _ = a.submit("reader", b.record()) catch Conflicts(refusal) {
    paths += refusal.fields.map(field => field.path)
  }

  paths
}

test "a move gives the record as the new rules read it, just when its parts add up to that" (
  old_mix: Mix,
  parts: Parts,
) {
  before = old_mix.record_of(parts)
  rules = each_mix().rules()
  (sum, reread) = {
    (sum_of_parts(before, rules), rules.empty_record().submit("reader", before.record()))
  } catch _ {
    expect rules.moved(before) fails
    return
  }

  after = rules.moved(before) catch PartsDiffer(refusal) {
    expect differences(sum, reread).has(refusal.path)
    return
  }

  expect differences(sum, reread).is_empty()
  expect after.record() == reread.record() and after.ownership() == sum.ownership()

  restored = rules.restored(after)
  expect restored.record() == after.record() and restored.ownership() == after.ownership()
}
