import ./debrief { Debrief }
import ./liquid { count_up }
import ./outcome { Findings }
import ./report { Report }
import ./run { Run }
import ./saved { SavedFinishedRun }

// A run that has been handed in. Everything in its debrief is worked out from this.
pub data FinishedRun { run: Run, report: Report }
  where run.current().bench.has_begun() and run.titrations.size == report.rows.size

pub FinishedRun is StandIn {
  fn stand_in(self) -> SavedFinishedRun { SavedFinishedRun(self) }

  fn from_stand_in(take saved: SavedFinishedRun) -> FinishedRun? { saved.restored() }
}

pub fn FinishedRun.debrief(self) -> Debrief {
  claim result.sample == @run.sample and result.report == @report
  claim every at, titration in @run.titrations { result.findings[at].are_of(titration) }

  // Every run that can be handed in has a debrief.
  claim never panics except [count_up]
  claim terminates

  var findings = List<Findings>()
  for done, titration in @run.titrations {
    invariant findings.size == done

    findings.push(Findings(titration))
  }

  Debrief { sample: @run.sample, findings, report: @report }
}
