import keys
import sql
import server/scenarios
import server/test_db
import ./scenes { admin, set_up_system, test_keys, with_server }

with scenarios
with Keys, keys.KeyChecks = test_keys()

// Returns whether the database saved a statement that didn't come from the server.
fn saves_by_hand(statement: Sql) -> Bool {
  with db.Pool = db.new_pool(), db.Db = test_db.of_scene() {
    db.transaction(tx => tx.execute(db.unchecked(statement))) catch _ { return false }
  }

  true
}

test "the database refuses an edit by hand that would put the sites out of step" {
  with_server(() => {
    path = set_up_system([1, 2])
    before = admin().get(path).body
    expect not saves_by_hand("update repeater set output_hz = 146820000")
    expect not saves_by_hand("update site set input_hz = input_hz + 1 where id = 2")
    expect not saves_by_hand("update site set offset_hz = 600000 where id = 2")
    expect not saves_by_hand("update site set tone_hz = 67.0 where id = 2")
    expect not saves_by_hand("update site set link_hz = 1 where id = 2")
    expect not saves_by_hand("update site set enabled = false")
    expect not saves_by_hand("delete from site")
    expect admin().get(path).body == before

    expect saves_by_hand("update site set enabled = false where id = 2")
  })
}
