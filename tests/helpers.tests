import fieldowners { Conflicts, SharedRecord }

// Lists a field's owners, as in "ann bot".
pub fn owners(config: SharedRecord, path: Str) -> Text {
  (config.ownership().get(path) else []).join(" ")
}

// Lists a submission's conflicts, as in "a: ann bot; b: ann".
pub fn conflicts(config: SharedRecord, writer: Str, declaration: Str) -> Text {
  _ = config.submit(writer, declaration) catch Conflicts(refusal) {
    return refusal.fields.map(field => "{field.path}: {field.owners.join(" ")}").join("; ")
  }

  ""
}
