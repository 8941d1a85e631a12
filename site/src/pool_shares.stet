// How much of a run's pool each project is, for the run's screen and its pool sheet.
import ../../src/runs { RunOverview, Share }
import ./figures { percent }

// All that's mixed for a run, which leaves out only its spare room.
pub fn whole_pool(run: RunOverview) -> Int {
  run.shares.sum(pooled_reads) + (run.settings.controls else 0)
}

pub fn percent_of_pool(share: Share, whole: Int) -> F64 { percent(pooled_reads(share), whole) }

fn pooled_reads(share: Share) -> Int { share.planned + share.top_up }
