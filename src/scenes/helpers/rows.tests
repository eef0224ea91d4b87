// Goes around the server, straight to its database.
import sql
import server/db
import server/test_db

// Sends a statement to the database, as another program might.
pub fn is_accepted(statement: sql.Statement) -> Bool {
  with db.Pool = db.new_pool(), db.Db = test_db.of_scene() {
    db.transaction(tx => tx.execute(statement)) catch _ { return false }
  }

  true
}

pub fn accepted_versions() -> List<Text> {
  test_db.rows("""
    select device || ' ' || layout_version || ' ' || units from accepted_layout
    order by device, layout_version
    """)
    .map(row => row[0] else "")
}
