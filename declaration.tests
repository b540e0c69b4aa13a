const limits: FieldPath = [:member("limits")]
const cpu: FieldPath = [:member("limits"), :member("cpu")]

test "a field is declared only once" {
  var declaration = Declaration.new()
  expect declaration.add(limits, :whole("1"))
  expect not declaration.add(limits, :whole("2"))
  expect declaration.values.get(limits) == :whole("1")
}

test "a declaration rules out other values for its fields, and leaves the rest open" {
  var declaration = Declaration.new()
  expect declaration.add(limits, :object) and declaration.add(cpu, :whole("1"))
  expect declaration.rules_out(cpu, :whole("2"))
  expect declaration.rules_out(limits, :whole("null"))
  expect not declaration.rules_out(cpu, :whole("1"))
  expect not declaration.rules_out([:member("limits"), :member("memory")], :whole("2"))
}

test "a value that isn't an object rules out members at any depth" {
  var declaration = Declaration.new()
  expect declaration.add(limits, each(Value.whole("1"), Value.keyed_list))
  expect declaration.rules_out(cpu, :object)
  expect declaration.rules_out(cpu + [Step.member("max")], :whole("1"))
}
