// Why a value can't be marked as missing.

import ./values { Kind, Value }

pub type Refusal =
  | no_such_path
  | nested_record
  | collection_size
  | variant_case
  | different_kind
  | different_places
  | not_counted_in_full

Refusal is Shown {
  fn text(self) -> LogLine {
    match self {
      :no_such_path => "can't mark a value under a path that the type doesn't have"
      :nested_record => "can't mark a nested record as missing"
      :collection_size => "can't mark a collection's size as missing"
      :variant_case => "can't mark a variant's case as missing"
      :different_kind => "can't mark a value of another kind than the field's"
      :different_places => "can't mark a value with other decimal places than the field's"
      :not_counted_in_full =>
        "can't mark a value in a field that has had more different values than the common capacity"
    }
  }
}

// Says why no field of this kind can mark this value, or returns none if one can.
pub fn refusal_for(kind: Kind, value: Value) -> Refusal? {
  match (kind, value) {
    // Other fields count what these hold, and would have to change with them.
    (:record, _) => :nested_record
    (:collection, _) => :collection_size
    (:variant(_), _) => :variant_case

    (:decimal(places), :decimal(_, given)) => if given == places { none } else { :different_places }
    (:bool, :bool(_)) | (:integer, :integer(_)) | (:float, :float(_)) => none
    (:duration, :duration(_)) | (:moment, :moment(_)) => none
    (:character | :text | :number_as_text, :text(_)) => none
    else => :different_kind
  }
}
