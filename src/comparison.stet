// Runs the formulas on the same arrivals.
import ./checkpoint { Checkpoint }
import ./legacy { Advice, OldModule }
import ./schedule { Passengers }

pub data Period { index: Size, arrivals: Passengers, legacy: Advice }

pub fn compare(checkpoint: Checkpoint, arrivals: [Passengers]) -> List<Period> {
  List.filled_by(arrivals.size, index => Period {
    index,
    arrivals: arrivals[index],
    legacy: OldModule.advise(checkpoint, arrivals[index]),
  })
}
