// How rows are found other than by their keys.
part of state

// Two codes are one class if they have the same key, since a spreadsheet turns 0042 into 42.
pub fn class_key(code: Str) -> Text { code.trim_start_chars("0") }

pub data PayrollIndexes { class: store.Index<(Text, Int, Text)> }

// It isn't a unique index, since older data may have two rows of one class, and wouldn't open.
pub PayrollIndexes is store.Indexes<(Text, Int, Text), Exposure> {
  fn add_keys(edit self, key: (Text, Int, Text), _row: Exposure) {
    @class.add((key.0, key.1, class_key(key.2)))
  }
}

// Two carriers have the same name if they have the same key.
pub fn name_key(name: Str) -> Text { name.trim_chars(" ").lower_ascii() }

pub data CarrierIndexes { name: store.Index<Text> }

// It isn't a unique index, since older data may have two carriers with one name, and wouldn't open.
pub CarrierIndexes is store.Indexes<Text, Carrier> {
  fn add_keys(edit self, _id: Text, carrier: Carrier) { @name.add(name_key(carrier.name)) }
}

pub data ClaimIndexes {
  number: store.Index<(Text, Text)>,
  carrier_and_employer: store.Index<(Text, Text)>,
}

// A carrier's number names one claim, so it can't be counted twice and a revision can find it.
pub ClaimIndexes is store.Indexes<(Text, Text), Claim> {
  fn add_keys(edit self, key: (Text, Text), row: Claim) {
    @number.add_unique((row.carrier_id, row.number.upper_ascii()))
    @carrier_and_employer.add((row.carrier_id, key.0))
  }
}
