// The draft of the next run, which everyone may look at.
import fields
import server/backend { User }
import ../share/reads { SomeReads }
import ./access
import ./access { Label }
import ./queue
import ./queue { Place, Slot }
import ./state { State }

// One entry in the queue. `planned` is how many of its reads fit in the run.
pub data Line { key position: Int, project: Label, place: Place, reads: Int, planned: Int }

pub Line is fields.Fields

pub data NextRun { capacity: SomeReads, lines: List<Line> }

// With no capacity, the run is of the usual size.
export query draft(user: User, db: State, capacity: SomeReads?) -> NextRun {
  size = capacity else db.usual_capacity()
  NextRun { capacity: size, lines: lines_of(db, user, queue.draft(db.waiting(), size)) }
}

fn lines_of(db: State, user: User, slots: [Slot]) -> List<Line> {
  var lines = List<Line>()
  for index, slot in slots {
    lines.push(Line {
      position: index + 1,
      project: access.label(db, user, slot.entry.project),
      place: slot.entry.place,
      reads: slot.entry.reads,
      planned: slot.planned,
    })
  }

  lines
}
