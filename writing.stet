// Puts a table's fields back together as a JSON object.

import json
import ./fields { Value }
import ./ownership { Field, Table }

// Writes the fields that `is_wanted` accepts, leaving out whatever is inside one that it doesn't.
pub fn write_record(table: Table, is_wanted: fn(Field) -> Bool) -> Text {
  var top = List<Size>(), inside = List.filled(table.fields.size, List<Size>())
  for position in 0..table.fields.size {
    if not is_wanted(table.fields.value_at(position)) { continue }
    path = table.fields.key_at(position)
    if path.size == 1 {
      top.push(position)
    } else {
      parent = table.fields.position(path[..path.size - 1]) else panic("a field has no parent")
      inside[parent].push(position)
    }
  }

  var out = ""
  Layout { table, inside }.write_value(:object, top, edit out)
  out
}

// `inside` has, for each position in the table, the positions of the fields directly inside it.
type Layout { table: read Table, inside: [List<Size>] }

fn Layout.write_value(self, value: Value, contents: [Size], edit out: Text) {
  match value {
    // allow(may-not-terminate): each call is for a longer path, and none has over 100 steps.
    :object => @write_contents('{', contents, '}', edit out)
    :keyed_list => @write_contents('[', contents, ']', edit out)
    :whole(text) => out.add(text)
  }
}

fn Layout.write_contents(self, open: Char, contents: [Size], close: Char, edit out: Text) {
  out.push_char(open)
  for index, position in contents {
    if index > 0 { out.push(',') }
    if @table.fields.key_at(position).last() is some(:member(name)) {
      json.quote_into(edit out, name)
      out.push(':')
    }

    @write_value(@table.fields.value_at(position).value, @inside[position], edit out)
  }

  out.push_char(close)
}
