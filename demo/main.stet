// A person and two tools maintain one configuration. Ann sets it up, a scaler takes over its number
// of replicas, and an injector adds a proxy beside her container.

import fieldowners { Conflicts, KeyedList, SharedRecord }

// Makes a submission, and prints what came of it.
fn submit(edit config: SharedRecord, writer: Str, declaration: Str, force: Bool = false) {
  Console.print("{writer} {if force { "forces" } else { "submits" }} {declaration}")
  config = config.submit(writer, declaration, force) catch Conflicts(conflicts) {
    Console.print("  refused: {conflicts}")
    return
  }

  Console.print("  record: {config.record()}")
}

fn main() {
  var config = SharedRecord.new([KeyedList { at: ["containers"], key: ["name"] }])
  submit(edit config, "ann", `{"replicas":2,"containers":[{"name":"web","image":"web:1"}]}`)
  submit(edit config, "scaler", `{"replicas":5}`)
  submit(edit config, "scaler", `{"replicas":5}`, force: true)
  submit(edit config, "injector", `{"containers":[{"name":"web","mesh":true},{"name":"proxy"}]}`)

  // Ann no longer declares the replicas, and they stay, because they're the scaler's.
  submit(edit config, "ann", `{"containers":[{"name":"web","image":"web:2"}]}`)
  Console.print("ownership:")
  for path, owners in config.ownership() { Console.print("  {path}: {owners.join(", ")}") }

  // The injector leaves, and only what it added goes with it.
  submit(edit config, "injector", `{}`)
}
