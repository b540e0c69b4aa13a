// How a field is named, and what it can hold. A record is taken apart into one field for each
// member and each item of a keyed list, at any depth.

// An item is named by its key, which is spelled like name="web",port=80.
pub type Step = member(Text) | item(Text)

// The steps from the top of the record down to a field.
pub type FieldPath = List<Step>

// An object and a keyed list are fields too, but their contents are fields of their own. So two
// writers agree on an object whatever each puts in it. Anything else is owned whole, and is kept as
// normalized JSON, so that two values are equal exactly when their texts are.
pub type Value = object | keyed_list | whole(Text)

// Returns what a field has to hold for this step to lead into it.
pub fn Step.container(self) -> Value {
  match self {
    :member(_) => :object
    :item(_) => :keyed_list
  }
}
