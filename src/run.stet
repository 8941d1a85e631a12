// A run of the sequencer, as it's saved. Each project's part in it is saved in its request.
import ../share/billing { Terms }
import ../share/reads { SomeReads }

pub type RunName = Text where it.char_count() <= 80, "Keep the name to 80 characters."

pub data Results { terms: Terms, recorded_at: Moment, recorded_by: Text }

pub data Run {
  name: RunName,  // such as the flow cell's id, or ""
  capacity: SomeReads,
  projects: List<Int>,  // in the order of the queue
  placed_at: Moment,
  placed_by: Text,
  results: Results? = none,
}

pub fn Run.is_on_machine(self) -> Bool { @results is none }
