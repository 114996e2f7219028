// These tests break each rule in rules.stet on purpose. The mutations never do, so nothing else
// would notice if a rule were weakened or removed.

const buyers: [Str] = ["meg", "ida"]

fn sample_of(owner: Str, reference: Grade = :good) -> Private<Sample> {
  Private(owner, Sample { name: "Cartons", reference, reasons: "" })
}

// Meg keeps one sample.
fn mill() -> State {
  var db = State {}
  db.samples.insert(("meg", "cartons"), sample_of("meg"))
  db
}

fn is_allowed(user_id: Str, before: State = mill(), make_edit: fn(edit State)) -> Bool {
  role: Role = if buyers.has(user_id) { :buyer } else { :trainee }
  var after = copy before, tx = saved_state.fake_tx(user_id, Moment.epoch(), role.rank())
  make_edit(edit after)
  saved_state.run_rules(before, after, edit tx)
  tx.broken_rule is none
}

test "only a buyer can set someone else's name" {
  expect is_allowed(each("ann", "meg"), db => db.names.put("ann", "Ann"))
  expect not is_allowed("bo", db => db.names.put("ann", "Ann"))
}

test "only its buyer adds or edits a sample, and nobody removes one" {
  key = ("meg", "cartons")
  expect is_allowed("meg", db => db.samples.put(key, sample_of("meg", :poor)))
  expect not is_allowed("ida", db => db.samples.put(key, sample_of(each("meg", "ida"), :poor)))
  expect not is_allowed("meg", db => db.samples.put(key, sample_of("ida")))
  expect not is_allowed("ann", db => db.samples.put(("ann", "news"), sample_of("ann")))
  expect not is_allowed("meg", db => db.samples.remove(key))
}
