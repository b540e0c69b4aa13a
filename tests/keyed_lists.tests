import fieldowners { KeyedList, SharedRecord }
import json
import ./helpers { awkward_texts, conflicts, owners }

fn empty() -> SharedRecord {
  SharedRecord.new([
    KeyedList { at: ["pods"], key: ["id"] },
    KeyedList { at: ["pods", "ports"], key: ["port", "protocol"] },
    KeyedList { at: ["sites", "main", "hosts"], key: ["ip"] },
    KeyedList { at: ["sites", "*", "hosts"], key: ["name"] },
  ])
}

test "items are matched by key, and their fields are owned one by one" {
  config = empty()
    .submit("ann", `{"pods": [{"id": 1, "image": "web"}, {"id": 2}]}`)
    .submit("bot", `{"pods": [{"id": 3}, {"cpu": 4, "id": 1.0}]}`)
  expect config.record() == `{"pods":[{"id":3},{"id":1,"image":"web","cpu":4},{"id":2}]}`
  expect owners(config, "pods[id=1]") == "ann bot" and owners(config, "pods[id=2]") == "ann"
  expect owners(config, "pods[id=1].cpu") == "bot"
  expect conflicts(config, "bot", `{"pods": [{"id": 1, "image": "db"}]}`) == "pods[id=1].image: ann"
}

test "an item and its key stay while anyone declares it" {
  config = empty()
    .submit("ann", `{"pods": [{"id": 1, "image": "web"}, {"id": 2}]}`)
    .submit("bot", `{"pods": [{"id": 1, "cpu": 4}]}`)
    .submit("ann", `{"pods": []}`)
  expect config.record() == `{"pods":[{"id":1,"cpu":4}]}`
  expect config.submit("bot", `{}`).record() == `{"pods":[]}`
}

test "listing another writer's items in another order changes nothing" {
  config = empty().submit("ann", `{"pods": [{"id": 1}, {"id": 2}]}`)
  reordered = config.submit("bot", `{"pods": [{"id": 2}, {"id": 1}]}`)
  expect reordered.record() == config.record()
}

test "a keyed list may be inside another, and have a key of several members" {
  config = empty()
    .submit("ann", `{"pods": [{"id": 1, "ports": [{"port": 53, "protocol": "tcp"}]}]}`)
    .submit("bot", `{"pods": [{"id": 1, "ports": [{"protocol": "udp", "port": 53}]}]}`)
  expect owners(config, `pods[id=1].ports[port=53,protocol="tcp"]`) == "ann"
  expect owners(config, `pods[id=1].ports[port=53,protocol="udp"]`) == "bot"
}

test "different keys never name the same item" {
  ports =
    `[{"port": "1\",protocol=\"a", "protocol": "b"}, {"port": "1", "protocol": "a\",protocol=\"b"}]`
  pods = `{"pods": [{"id": true}, {"id": "true"}, {"id": "1"}, {"id": 1, "ports": ` + ports + `}]}`
  expect json.equals(empty().submit("ann", pods).record(), pods)
}

test "a star matches any one member, and the first match decides the key" {
  hosts = `{"hosts": [{"name": "a", "ip": "b"}]}`
  sites = `{"sites": {"main": H, "eu": H, "us": {"west": H}, "hosts": [1]}}`.replace("H", hosts)
  config = empty().submit("ann", sites)
  expect config.ownership().keys().filter(path => path.ends_with("]"))
    == [`sites.eu.hosts[name="a"]`, `sites.main.hosts[ip="b"]`]
}

test "replacing a keyed list conflicts with its items" {
  config = empty().submit("ann", `{"pods": [{"id": 1}]}`)
  replacement = each(`{"pods":null}`, `{"pods":{"id":1}}`)
  expect conflicts(config, "bot", replacement) == "pods: ann; pods[id=1]: ann; pods[id=1].id: ann"
  expect config.submit("bot", replacement, force: true).record() == replacement
}

test "an item that can't be told from the others is refused, by its position" {
  (item, where_it_is) = each(
    (`7`, "pods[1]"),
    (`{"id": 1.0}`, "pods[1]"),
    (`{}`, "pods[1].id"),
    (`{"id": null}`, "pods[1].id"),
    (`{"id": {}}`, "pods[1].id"),
    (`{"id": [2]}`, "pods[1].id"),
  )

  expect empty().submit("ann", `{"pods": [{"id": 1}, ` + item + "]}") fails json.Error {
    path: where_it_is,
    ..,
  }
}

test "a writer can read back what it still owns" {
  config = empty()
    .submit("ann", `{"pods": [{"id": 1, "image": "web", "cpu": 1}]}`)
    .submit("bot", `{"pods": [{"id": 1, "cpu": 4}, {"id": 2}]}`, force: true)
  expect config.owned_by("ann") == `{"pods":[{"id":1,"image":"web"}]}`
  expect config.owned_by("stranger") == `{}`
  expect config.submit("ann", config.owned_by("ann")).ownership() == config.ownership()
}

test "keys that only look alike name different items" {
  (first, second) = each(
    (`"Web"`, `"web"`),
    (`"a b"`, `"ab"`),
    (`" a"`, `"a"`),
    (`"a "`, `"a"`),
    (`"é"`, `"É"`),
    (`"é"`, "\"e\u{301}\""),
    (`"a\u0000"`, `"a"`),
    (`"\n"`, `"\\n"`),
    (`"1.0"`, `"1"`),
    (`""`, `false`),
    (`true`, `false`),
    (`-1`, `1`),
    (`1.5`, `15`),
    (`9007199254740993`, `9007199254740992`),
  )

  config = empty().submit("ann", pods([first])).submit("bot", pods([second]))
  expect config.record() == pods([first, second])
  expect owners(config, "pods[id={first}]") == "ann"
  expect owners(config, "pods[id={second}]") == "bot"
}

test "a key names the same item however it's spelled" {
  (plain, other) = each((`"é/"`, `"\u00e9\/"`), (`100`, `1e2`), (`0`, `-0.0`), (`1e+30`, `10E29`))
  config = empty().submit("ann", pods([other])).submit("bot", pods([plain]))
  expect config.record() == pods([plain]) and owners(config, "pods[id={plain}]") == "ann bot"
}

test "any number can be a key" {
  number = each("-1.5E-7", "1E+400", "123456789012345678901234567890", "1e99999999999999999999999")
  config = empty().submit("ann", pods([number]))
  expect config.record() == pods([json.normalize(number)])
  expect config.submit("ann", config.record()).ownership() == config.ownership()
}

test "every short string is a key of its own" {
  keys = awkward_texts(3).map(text => json.quote(text))
  config = empty().submit("ann", pods(keys))
  expect config.record() == pods(keys)
  expect config.ownership().size == 1 + 2 * keys.size
}

test "a compound key's members don't run together" {
  texts = awkward_texts(1) + ["1,protocol=1", `",protocol="`]
  values = texts.map(text => json.quote(text)) + ["1", "11", "true"]
  ports = values.flat_map(a => values.map(b => "\{\"port\":{a},\"protocol\":{b}}"))
  declaration = `{"pods":[{"id":1,"ports":[` + ports.join(",") + "]}]}"
  expect empty().submit("ann", declaration).record() == declaration
}

// Returns a declaration of one item for each of these keys, which are JSON.
fn pods(keys: [Text]) -> Text {
  `{"pods":[` + keys.map(key => "\{\"id\":{key}}").join(",") + "]}"
}
