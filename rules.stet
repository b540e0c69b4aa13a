// The rules that decide how a record is taken apart into fields.

import ./keys { KeyedList }

pub data Rules { keyed_lists: List<KeyedList> }
