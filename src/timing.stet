// Running time, in which each reading stands for one interval.
import ./average { Average }

// The minutes from one reading to the next.
pub type Interval = Int where 1 <= it <= 1440

pub fn in_minutes(average: Average, interval: Interval) -> Average {
  claim match (average, result) {
    (:finite(readings), :finite(minutes)) => minutes.numerator.value()
        * readings.denominator.value()
      == interval * readings.numerator.value() * minutes.denominator.value()
    (:endless, :endless) => true
    else => false
  }

  :finite(readings) = average else return :endless
  :finite(readings.times(u64(interval)))
}
