import fieldowners { Conflicts, SharedRecord }
import json

// Lists a field's owners, as in "ann bot".
pub fn owners(config: SharedRecord, path: Str) -> Text {
  (config.ownership().get(path) else []).join(" ")
}

// Lists the rows of the ownership, each as in "a: ann bot".
pub fn rows(config: SharedRecord) -> List<Text> {
  config.ownership().map((path, names) => "{path}: {names.join(" ")}")
}

// Lists a submission's conflicts, as in "a: ann bot; b: ann".
pub fn conflicts(config: SharedRecord, writer: Str, declaration: Str) -> Text {
  _ = config.submit(writer, declaration) catch Conflicts(refusal) {
    return refusal.fields.map(field => "{field.path}: {field.owners.join(" ")}").join("; ")
  }

  ""
}

// Returns what the writer of an invalid declaration is told.
pub fn complaint(config: SharedRecord, declaration: Str) -> Text {
  _ = config.submit("ann", declaration) catch json.Error(error) { return error.public_message() }
  ""
}

// Returns every text of up to `length` characters, from those that mean something in a path or in
// JSON, and a few that are easily confused.
pub fn awkward_texts(length: Size) -> List<Text> {
  if length == 0 { return [""] }
  shorter = awkward_texts(length - 1)
  [Text("")] + `aA1 é.[]=,"\`.char_list().flat_map(first => shorter.map(rest => "{first}{rest}"))
}
