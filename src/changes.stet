// Each derby's list of what its organizers have changed, which every angler can read.
import server/backend { Tx, User }
import ../share/lengths { Ruler }
import ./access
import ./account
import ./rows { Change, Deed }
import ./state { State }

// Until there's a catch, no change can favor anyone, so none is listed.
pub fn record(edit db: State, tx: Tx, derby_id: Str, deed: Deed) {
  if db.catches.count_under(derby_id) == 0 { return }
  change = Change {
    organizer_id: tx.user_id,
    organizer_name: account.name_of(db, tx.user_id),
    at: tx.now,
    ruler: access.derby(db, derby_id).details.ruler,
    deed,
  }

  db.changes.insert((derby_id, db.changes.count_under(derby_id)), change)
}

// With `present_name`, an organizer can't hide behind a name that they had for a moment.
pub data Line {
  key number: Int,
  organizer_name: Text,
  present_name: Text,
  at: Moment,
  ruler: Ruler,
  deed: Deed,
}

pub data ChangesPage { lines: List<Line>, page_count: Size }

// If the list came whole, an organizer could bury a line by making it too long to send.
const page_size = 50

// Gives the newest first, from page 1. A page that isn't there has no lines.
export query list(_user: User, db: State, derby_id: Text, page: Int) -> ChangesPage {
  claim succeeds == (db.derbies.row(derby_id) is not none)
  claim if succeeds {
    every line in result.lines { is_true(db, derby_id, line) }
  }

  _ = access.derby(db, derby_id)
  count = db.changes.count_under(derby_id)
  page_count = count.ceil_div(page_size)
  if not 1 <= page <= page_count { return ChangesPage { lines: [], page_count } }
  left = count - (page - 1) * page_size
  lines = List.filled_by(min(left, page_size), at => line_at(db, derby_id, left - 1 - at))
  ChangesPage { lines, page_count }
}

fn line_at(db: State, derby_id: Str, number: Int) -> Line {
  claim result.number == number and is_true(db, derby_id, result)

  change = db.changes.get((derby_id, number)) else panic("lines are numbered with no gaps")
  Line {
    number,
    organizer_name: change.organizer_name,
    present_name: account.name_of(db, change.organizer_id),
    at: change.at,
    ruler: change.ruler,
    deed: change.deed,
  }
}

// ## What the claims mean

spec fn is_true(db: State, derby_id: Str, line: Line) -> Bool {
  db.changes.row((derby_id, line.number)) is some(saved)
    and line.organizer_name == saved.organizer_name
    and line.at == saved.at
    and line.ruler == saved.ruler
    and line.deed == saved.deed
}
