// Who holds a ticket or a hauler's name, so that nobody new may have it. A row holds a name if it
// has the same one, or an older one that reads as it.
import sql { Row }
import server/db { Tx }
import ./access { Turn }
import ./label { PlainLabel }

data Holder is Row { id: Int, name: Text }

// The database's idea of case depends on its locale, and it can't tell which characters are blank.
// So it only looks for the same name, and the `suspects` among its rows are then compared here.
fn find(edit tx: Tx, name: Str, rows: sql.Rows<Holder>, suspects: sql.Rows<Holder>) -> Int? {
  same = tx.one<Int>("select id from {rows} holder where lower(name) = lower({name}) limit 1")
  if same is not none { return same }

  new = label.fold(name)
  tx.all<Holder>("select * from {suspects} holder")
    .first_where(holder => label.reads_as(holder.name, new))?.id
}

// Returns the id of a hauler who holds this name.
pub fn find_hauler(edit tx: Tx, _: Turn, name: PlainLabel) -> Int? {
  haulers: sql.Rows<Holder> = "select id, name from {access.haulers()}"
  find(edit tx, name, haulers, suspects: haulers)
}

// Returns the id of an unvoided load that holds this ticket.
pub fn find_load(edit tx: Tx, turn: Turn, ticket: PlainLabel) -> Int? {
  unvoided: sql.Rows<Holder> =
    "select id, ticket as name from {turn.loads()} where voided_at is null"

  // Blanks make a ticket longer, and leave its visible ASCII as it is. So the index unusual_tickets
  // usually narrows the search to a few.
  alike = unvoided.where("""
    name ~ '[^ -~]|  '
      and regexp_replace(lower(name), '[^!-~]', '', 'g')
        = regexp_replace(lower({ticket}), '[^!-~]', '', 'g')
      and octet_length(lower(name)) > octet_length(lower({ticket}))
    """)
  find(edit tx, ticket, unvoided, suspects: alike)
}
