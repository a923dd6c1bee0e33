// The timeline's arithmetic.

const most_ticks = 9
const tick_steps = [10, 20, 50, 100, 150, 300, 600, 1200, 3000, 6000]

pub fn percent_of(time: Int, length: Int) -> F64 { 100.0 * F64(time) / F64(max(length, 1)) }

// The time that's this fraction of the way through a film, or its nearer end.
pub fn time_at(fraction: F64, length: Size) -> Int {
  (fraction * F64(length)).round().to_int_clamped(0, length)
}

// A round step between the ruler's labels, which leaves them room.
pub fn tick_step(in_view: Int) -> Int {
  tick_steps.first_where(step => step * most_ticks >= in_view) else 12_000
}

expect percent_of(25, 200) == 12.5 and percent_of(0, 0) == 0.0
expect [-0.5, 0.126, 1.5].map(fraction => time_at(fraction, 200)) == [0, 25, 200]
expect [90, 91, 730].map(tick_step) == [10, 20, 100]
