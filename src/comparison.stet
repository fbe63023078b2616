// Runs the formulas on the same arrivals.
import ./checkpoint { Checkpoint }
import ./legacy { Advice, OldModule }
import ./plan { Step }
import ./schedule { Passengers }

pub data Period { index: Size, legacy: Advice, step: Step, staff: Int }

pub fn compare(checkpoint: Checkpoint, arrivals: [Passengers]) -> List<Period> {
  var periods = List<Period>()
  for index, step in plan.plan_day(checkpoint, arrivals) {
    advice = OldModule.advise(checkpoint, step.demand.arrivals)
    periods.push(Period {
      index,
      legacy: advice,
      step,
      staff: checkpoint.paired_staff(step.choice.lanes),
    })
  }

  periods
}
