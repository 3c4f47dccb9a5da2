// Who may see and do what. Queries and mutations get their rows from these functions, and don't
// test the user themselves.
import calls
import server/backend { User }
import server/private_rows { Private }
import ./register { Entry }
import ./roles { Role }
import ./state { State }

fn may_read(user: User, skipper_id: Str) -> Bool {
  user.id == skipper_id or user.role >= Role.assessor.rank()
}

// The only way for a query to look inside a private row.
pub fn open<T: Copy + Owned>(user: User, stored: Private<T>) -> T {
  // Any role above rank 0 is the mutual's staff.
  claim succeeds == (stored.owner == user.id or user.role > 0)

  if not may_read(user, stored.owner) { fail calls.not_found() }
  copy (stored.read(private_rows.read_as(stored.owner)) else panic("that's its owner's reader"))
}

// A skipper's whole register, oldest first. Another skipper can't tell whether it exists.
pub fn entries(db: State, user: User, skipper_id: Str) -> List<Entry> {
  if not may_read(user, skipper_id) or not db.names.has(skipper_id) { fail calls.not_found() }
  db.entries.all().under(skipper_id).values().map(stored => open(user, stored))
}

pub fn may_set_rates(rank: Int) -> Bool { rank >= Role.admin.rank() }
