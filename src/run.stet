// A run of the sequencer, as it's saved. Each project's part in it is saved in its request.
import json { Json }
import ../share/billing { Terms }
import ../share/money { Cost }
import ../share/reads { Reads, SomeReads }
import ./pool { Settings }

pub type RunName = Text where it.char_count() <= 80, "Keep the name to 80 characters."

pub type Reason = Text
  where not it.is_blank() and it.char_count() <= 300, "Say why, in up to 300 characters."

// One figure that a correction changed. Everyone may read these. `rebilled` is a project's bill,
// which changed because its count in an earlier run did.
pub type Change =
  | cost(was: Cost, now: Cost)
  | count(project: Int, was: Reads, now: Reads)
  | unassigned(was: Reads, now: Reads)
  | lab_pays_missing(now: Bool)
  | rebilled(project: Int, corrected_run: Int)

pub Change is Json

pub data Correction { at: Moment, by: Text, reason: Reason, changes: List<Change> }

pub data Results {
  terms: Terms,
  recorded_at: Moment,
  recorded_by: Text,
  corrections: List<Correction> = [],
}

// How often these figures have been saved. A correction to an earlier run leaves them as they were.
pub fn Results.times_saved(self) -> Int {
  1 + @corrections.count(it => it.changes.any(change => change is not :rebilled(_, _)))
}

pub data Run {
  name: RunName,  // such as the flow cell's id, or ""
  capacity: SomeReads,
  projects: List<Int>,  // in the order of the queue
  placed_at: Moment,
  placed_by: Text,
  results: Results? = none,
  turn: Int = 0,  // tells apart two placings, which `placed_at` doesn't if the clock is set back
  settings: Settings = Settings {},
}

pub fn Run.is_on_machine(self) -> Bool { @results is none }
