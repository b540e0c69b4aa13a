// Tracks which writers manage each field of a shared JSON record.
//
//     var config = SharedRecord.new()
//     config = config.submit("ann", `{"image": "web:1", "replicas": 2}`)
//     config = config.submit("scaler", `{"replicas": 5}`, force: true)
//     config.record()     // {"image":"web:1","replicas":5}
//     config.ownership()  // image: [ann], replicas: [scaler]

pub module

part moving, proofs/fieldowners

import json
import ./declaration { Declaration }
import ./defaults
import ./fields { FieldPath, path_spelling, spell_path }
import ./json_text { is_declared_by }
import ./keys
import ./listing { is_ascending, list_owners, lists_owners }
import ./ownership {
  Blocked, Field, Table, entries_stay, nothing_is_blended, others_keep_their_order,
  unshared_lists_are_as_declared,
}
import ./places
import ./reading { read_declaration, read_with_margin }
import ./restoring { fits, read_record, restore_table }
import ./rules { Rules }
import ./writing { record_json, write_record }

// A JSON object, and the owners of each of its fields.
pub type SharedRecord { rules: Rules, table: Table }
  claim @table.obeys(@rules)

// Where a rule applies, as in ["containers", "ports"]. It has the names of the members that lead
// there, where "*" stands for any one, and passes through keyed items. It can't be empty.
pub type Place = places.Place

// Marks a list whose items are owned one by one, as in
// `KeyedList { at: ["containers", "ports"], key: ["port", "protocol"] }`. `at` is its Place, and
// `key` has the names of the members that identify an item. Any of those may have a default, as in
// `defaults: [("protocol", :text("TCP"))]`. An item that leaves that member out is read as though
// it ended with it.
pub type KeyedList = keys.KeyedList

// A default for a member of a key, such as `:text("TCP")`, `:number("80")` or `:bool(true)`.
pub type KeyDefault = defaults.KeyDefault

// A number in any of JSON's spellings.
pub type JsonNumber = defaults.JsonNumber

// A Map<Text, List<Text>> from each field's path, such as containers[name="web"].image, to its
// owners' names, sorted.
pub type Ownership = listing.Ownership

// A field that a submission would take from `owners`, who are its other writers, sorted.
pub data Conflict { path: Text, owners: List<Text> }

// Every field that stands in the way of a submission, sorted by path.
pub data Conflicts { fields: List<Conflict> }

// Values are left out, since a configuration may hold secrets.
Conflicts is Shown {
  fn text(self) -> Text {
    @fields.map(field => "{field.path} is owned by {field.owners.join(", ")}").join("; ")
  }
}

// An empty name is refused, since writers that all forgot theirs would remove each other's fields.
pub data UnnamedWriter {}

UnnamedWriter is Shown {
  fn text(self) -> Text { "a writer's name can't be empty" }
}

// Says at which `path` an ownership table doesn't fit its record, and what the `problem` is.
pub type Mismatch = restoring.Mismatch
pub type MismatchProblem = restoring.Problem

// A move's refusal, since under the new rules the writers' parts don't add up to the record. `path`
// is a field that they disagree on, as those rules spell it.
pub data PartsDiffer { path: Text }

PartsDiffer is Shown {
  fn text(self) -> Text {
    "under the new rules, the writers' parts differ from the record at {@path}"
  }
}

// Each field has its whole path, so a long name counts again for each field inside it, and 1 MB of
// JSON can have 25 GB of paths. This is enough for 320,000 fields with paths of 100 bytes.
pub const default_max_path_bytes = 32_000_000

// Returns an empty record. A list takes its key from the first of `keyed_lists` that matches it. If
// none does, it's a set if it's at one of `sets`, and is otherwise owned whole. A set's entries are
// strings, numbers or booleans, which are owned one by one.
//
// An object at one of `whole_objects` is one field, and no rule applies inside it. If a keyed list
// is there, that goes for each of its items.
pub fn SharedRecord.new(
  take keyed_lists: List<KeyedList> = [],
  take sets: List<Place> = [],
  take whole_objects: List<Place> = [],
) -> SharedRecord {
  claim result.table.fields.is_empty()
    and result.rules == old Rules { keyed_lists, sets, whole_objects }

  SharedRecord { rules: Rules { keyed_lists, sets, whole_objects }, table: Table.new() }
}

// Carries on from what `record` and `ownership` returned, given the same rules as before.
//
// It fails with Mismatch unless submissions could have led to this ownership of this record. To
// adopt a record that has no owners yet, submit it to a new one under some writer's name.
pub fn SharedRecord.restore(
  record: Str,
  ownership: Ownership,
  take keyed_lists: List<KeyedList> = [],
  take sets: List<Place> = [],
  take whole_objects: List<Place> = [],
) -> SharedRecord fails Mismatch | json.Error {
  spec given = old Rules { keyed_lists, sets, whole_objects }

  claim if succeeds { result.rules == given }
  claim (fails json.Error { .. }) == (read_record(record, ownership, given) fails)

  // The result has the record's fields and the owners that were given. That's refused only if no
  // sound table has both.
  claim if succeeds {
    read_record(record, ownership, given) returns declared
      and is_declared_by(declared, record, given)
      and fits(result.table, declared, ownership, given)
  }

  claim if fails and read_record(record, ownership, given) returns declared {
    every table: Table { not fits(table, declared, ownership, given) }
  }

  rules = Rules { keyed_lists, sets, whole_objects }
  table = restore_table(record, ownership, rules)
  SharedRecord { rules, table }
}

// Returns the record and its ownership once `declaration` has replaced the writer's last one.
//
// The declaration is a JSON object with all of the fields that the writer cares about. The writer
// lets go of any that it leaves out, and a field is removed when its last owner lets go.
//
// In each keyed list, the items that the writer alone owns trade positions to take its order.
// If the items that it shares are declared in the record's order, any of its own that's on the
// wrong side of one then moves just past it. Each new item then goes just ahead of the next one in
// the declaration, or as near there as the order of the writer's own allows. If it's declared last,
// it goes last.
//
// It fails with Conflicts if it would change another writer's field, unless `force` is set. Then
// the other writers lose just those fields. It fails with json.Error if the declaration is invalid,
// or if its fields' paths add up to more than `max_path_bytes`.
pub fn SharedRecord.submit(
  self,
  writer: Str,
  declaration: Str,
  force: Bool = false,
  max_path_bytes: Size = default_max_path_bytes,
) -> SharedRecord fails Conflicts | UnnamedWriter | json.Error {
  // Refusals (conflicts.stet). A submission needs a writer's name, and a readable declaration.
  claim (fails UnnamedWriter {}) == writer.is_empty()
  claim if not writer.is_empty() {
    (fails json.Error { .. }) == (read_declaration(declaration, @rules, max_path_bytes) fails)
  }

  // Given those, it's refused just when it's unforced and conflicts.
  claim if not writer.is_empty()
      and read_declaration(declaration, @rules, max_path_bytes) returns declared {
    if not force and @table.has_conflict(writer, declared) {
      fails Conflicts { .. }
    } else {
      succeeds
    }
  }

  // A refusal lists each field that's in the way, with its other owners, and nothing else.
  claim if fails Conflicts(refusal)
      and read_declaration(declaration, @rules, max_path_bytes) returns declared {
    (every path: FieldPath {
      if @table.is_in_the_way(path, writer, declared) {
        any conflict in refusal.fields { @reports(conflict, path, writer) }
      }
    })
      and every conflict in refusal.fields {
        any path, _ in @table.fields {
          @table.is_in_the_way(path, writer, declared) and @reports(conflict, path, writer)
        }
      }
  }

  claim if fails Conflicts(refusal) { is_ascending(refusal.fields.map(conflict => conflict.path)) }

  // Fields and owners (ownership.stet and sets_and_wholes.stet). The rules stay as they are, and
  // without force, no other writer loses a field or sees its value change.
  claim if succeeds { identical(result.rules, @rules) }
  claim if succeeds and not force { result.table.keeps_others_fields(@table, writer) }

  claim if succeeds {
    read_declaration(declaration, @rules, max_path_bytes) returns declared
      // The writer gets what it declared, which is within the limit.
      and is_declared_by(declared, declaration, @rules)
      and declared.path_bytes() <= max_path_bytes
      and result.table.follows(writer, declared)
      // Others lose only what that overwrites.
      and result.table.takes_only_overwritten(@table, writer, declared)
      // A field that's left out goes only with its last owner.
      and result.table.drops_only_abandoned(@table, writer, declared)
      // Another writer's entry stays in its set, unless another kind of value is forced around it.
      and result.table.keeps_others_entries(@table, writer, declared, force)
      // An object that's owned whole is never a blend.
      and result.table.blends_nothing_whole(@table, writer, declared, @rules)
  }

  // Order (ordering.stet, which says how these relate).
  claim if succeeds {
    read_declaration(declaration, @rules, max_path_bytes) returns declared
      // The items that the writer alone owns are in their declared order.
      and result.table.has_own_items_as_declared(writer, declared)
      // So a keyed list that has no other writer is just as it was declared.
      and result.table.has_unshared_lists_as_declared(writer, declared)
      // If a list's shared items are declared in the record's order, all take the declared order.
      and result.table.has_lists_as_declared_if_shared_were(@table, writer, declared)
      // All else that stays keeps its order, and new members and entries go last.
      and result.table.keeps_order_except_own_items(@table, writer, declared)
      // So the items that other writers still own keep theirs.
      and result.table.keeps_order_of_others_fields(@table, writer)
      // Nothing is left for the same declaration to move.
      and result.table.needs_no_reordering(writer, declared)
  }

  // Repeating (proved.stet draws the law from this). A declaration whose fields are in effect is
  // accepted, and changes at most their order. If that's in effect too, it changes nothing.
  claim if not writer.is_empty()
      and read_declaration(declaration, @rules, max_path_bytes) returns declared {
    if @table.follows(writer, declared) {
      succeeds
        and result.table.fields == @table.fields
        and if @table.needs_no_reordering(writer, declared) { result.is_same_as(self) }
    }
  }

  if writer.is_empty() { fail UnnamedWriter {} }

  declared = read_declaration(declaration, @rules, max_path_bytes)
  table = @table.submit(writer, declared, force) catch Blocked(blocked) {
    fail @describe(blocked, writer)
  }

  proof entries_stay(@table, table, writer, declared, force, @rules)
  proof nothing_is_blended(@table, table, writer, declared, @rules)
  proof unshared_lists_are_as_declared(table, writer, declared)
  proof others_keep_their_order(@table, table, writer, declared)
  SharedRecord { rules: copy @rules, table }
}

fn SharedRecord.describe(self, blocked: Blocked, writer: Str) -> Conflicts {
  proved require blocked.paths.all_distinct(path => path)
  claim every path in blocked.paths {
    any conflict in result.fields { @reports(conflict, path, writer) }
  }

  claim every conflict in result.fields {
    any path in blocked.paths { @reports(conflict, path, writer) }
  }

  claim is_ascending(result.fields.map(conflict => conflict.path))

  fields = blocked.paths.map(path => @conflict_at(path, writer))
  Conflicts { fields: fields.sorted_by(field => field.path[..]) }
}

fn SharedRecord.conflict_at(self, path: FieldPath, writer: Str) -> Conflict {
  claim @reports(result, path, writer)

  others = @table.fields[path].owners.keys().filter(owner => owner != writer)
  Conflict { path: spell_path(path), owners: others.sorted() }
}

// Returns the record as these rules read it. It has the same values in the same order, except that
// defaults are filled in, and members are sorted inside what's now owned whole. Each writer owns
// what its part, as `owned_by` returns it, declares under these rules.
//
// It fails with Conflicts if the parts conflict under these rules, and with PartsDiffer if they add
// up to another record. It fails with json.Error if a part or the record is invalid under them, or
// if one part's paths add up to more than `max_path_bytes`.
pub fn SharedRecord.move_to(
  self,
  take keyed_lists: List<KeyedList> = [],
  take sets: List<Place> = [],
  take whole_objects: List<Place> = [],
  max_path_bytes: Size = default_max_path_bytes,
) -> SharedRecord fails Conflicts | PartsDiffer | json.Error {
  spec given = old Rules { keyed_lists, sets, whole_objects }

  claim if succeeds { result.rules == given }

  // The result has just the fields that these rules find in the old record, in that order.
  claim if succeeds {
    any limit: Size {
      read_declaration(@record(), given, limit) returns reread
        and is_declared_by(reread, @record(), given)
        and is_laid_out_as(result.table, reread)
    }
  }

  // Each writer's part is all in the result, and it owns that and nothing else.
  claim if succeeds {
    every writer in @table.writers() {
      read_declaration(@owned_by(writer), given, max_path_bytes) returns part
        and result.table.follows(writer, part)
    }
  }

  // There are no new writers.
  claim if succeeds { result.table.has_only_writers(@table.writers()) }

  parts = @sum_of_parts(Rules { keyed_lists, sets, whole_objects }, max_path_bytes)
  reread = @reread_for(parts)
  table = lay_out_as(parts.table, reread)
  SharedRecord { rules: parts.rules, table }
}

// Returns the record as JSON. Members and entries are in the order that they were added, and keyed
// items are where `submit` put them.
pub fn SharedRecord.record(self) -> Text {
  claim result == record_json(@table.fields.entry_list(), none)

  write_record(@table, none)
}

// Returns the part of the record that a writer owns, as JSON. Submitting it changes nothing, so a
// writer can edit it to change one field and keep the rest.
pub fn SharedRecord.owned_by(self, writer: Str) -> Text {
  claim result == record_json(@table.fields.entry_list(), writer)

  write_record(@table, writer)
}

// Returns the owners of every field, sorted by path. An object, a keyed list, an item or a set is a
// field too, which is shared by everyone who declares it. What's owned whole has no rows inside it.
pub fn SharedRecord.ownership(self) -> Ownership {
  claim lists_owners(result, @table.fields)
  claim is_ascending(result.keys()) and every _, owners in result { is_ascending(owners) }

  list_owners(@table)
}

// The claims are written in terms of these definitions.

internal spec fn SharedRecord.is_same_as(self, other: SharedRecord) -> Bool {
  @rules == other.rules and @table.is_same_as(other.table)
}

// Whether this conflict names the field at `path`, and its owners other than `writer`.
spec fn SharedRecord.reports(self, conflict: Conflict, path: FieldPath, writer: Str) -> Bool {
  conflict.path == path_spelling(path) and is_ascending(conflict.owners) and every owner: Text {
    conflict.owners.has(owner) == (owner != writer and @table.owns(owner, path))
  }
}
