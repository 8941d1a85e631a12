// These tests break each rule in `State.rules` on purpose. The mutations never do, so nothing else
// would notice if a rule were weakened or removed.

fn project_of(owner_id: Str, name: ProjectName = "Cave bear") -> Private<Description> {
  Private(owner_id, Description { name })
}

// Ann has project 1.
fn sample_state() -> State {
  var sample = State {}
  sample.projects.insert(1, project_of("ann"))
  sample
}

// Returns the name of the rule that stops this edit, or "" if it's allowed. Tess is a technician.
fn broken_rule(user_id: Str, make_edit: fn(edit State)) -> Text {
  before = sample_state()
  role = if user_id == "tess" { Role.technician } else { Role.researcher }
  var after = copy before, tx = saved_state.fake_tx(user_id, Moment.epoch(), role.rank())
  make_edit(edit after)
  saved_state.run_rules(before, after, edit tx)
  if tx.broken_rule is some(error) { "{error.text()}" } else { "" }
}

test "only a technician can set someone else's name" {
  expect broken_rule(each("ann", "tess"), db => db.names.put("ann", "Ann")) == ""
  expect broken_rule("bo", db => db.names.put("ann", "Ann")).contains("someone else's name")
}

test "only its researcher can add, edit or remove a project" {
  expect broken_rule("ann", db => db.projects.put(1, project_of("ann", "Wolf"))) == ""
  (other, rule) = (each("bo", "tess"), "only its researcher can add")
  expect broken_rule(other, db => db.projects.put(1, project_of("ann", "Wolf"))).contains(rule)
  expect broken_rule(other, db => db.projects.put(1, project_of(other))).contains(rule)
  expect broken_rule(other, db => db.projects.put(2, project_of("ann"))).contains(rule)
  expect broken_rule(other, db => db.projects.remove(1)).contains(rule)
}
