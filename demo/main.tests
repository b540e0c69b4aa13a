import system { FakeLog, FakeStdout }

test "the demo prints each submission and what came of it" {
  var stdout = FakeStdout.new()
  code = with Console = edit stdout, Log = FakeLog.new() { main() }
  expect code == 0
  expect stdout.out.utf8_lossy().lines() == [
    `ann submits {"replicas":2,"containers":[{"name":"web","image":"web:1"}]}`,
    `  record: {"replicas":2,"containers":[{"name":"web","image":"web:1"}]}`,
    `scaler submits {"replicas":5}`,
    `  refused: replicas is owned by ann`,
    `scaler forces {"replicas":5}`,
    `  record: {"replicas":5,"containers":[{"name":"web","image":"web:1"}]}`,
    `injector submits {"containers":[{"name":"web","mesh":true},{"name":"proxy"}]}`,
    `  record: {"replicas":5,"containers":[{"name":"web","image":"web:1","mesh":true},{"name":"proxy"}]}`,
    `ann submits {"containers":[{"name":"web","image":"web:2"}]}`,
    `  record: {"replicas":5,"containers":[{"name":"web","image":"web:2","mesh":true},{"name":"proxy"}]}`,
    `ownership:`,
    `  containers: ann, injector`,
    `  containers[name="proxy"]: injector`,
    `  containers[name="proxy"].name: injector`,
    `  containers[name="web"]: ann, injector`,
    `  containers[name="web"].image: ann`,
    `  containers[name="web"].mesh: injector`,
    `  containers[name="web"].name: ann, injector`,
    `  replicas: scaler`,
    `injector submits {}`,
    `  record: {"replicas":5,"containers":[{"name":"web","image":"web:2"}]}`,
  ]
}
