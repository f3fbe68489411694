// Finds which call was late, and by how much, by trying a run again with its calls moved.
import ./timeline { Call }
import ./trouble { Trouble }

// A call is moved by 100 ms, 200 ms and so on, up to 3,000 ms.
const move_step_ms = 100
const move_count = 30

// Moving a call `onward` moves all later calls equally.
pub type Way = alone | onward

// The smallest of the earlier moves that give the best trouble, and that trouble.
pub data Lateness { by_ms: Size, trouble: Trouble }

// `late` is none if no earlier move is better than the real run. `spare_ms` is the last of the
// later moves before one that's worse than the real run or isn't tried, or else 3,000.
// `is_worse_after` says whether a worse try ended that search.
pub data Timing { late: Lateness?, spare_ms: Size, is_worse_after: Bool }

pub type TimingError = no_such_call

// `call` is as it was really made. Moving it `late_ms` earlier, that `way`, gives `calls` and
// `trouble`.
pub data Lesson { call: Call, way: Way, late_ms: Size, trouble: Trouble, calls: List<Call> }

// `by_ms` is negative for an earlier move.
data Move { number: Int, way: Way, by_ms: Int }

// A move that was tried, and the calls and the trouble that it gave.
data Try { move: Move, calls: List<Call>, trouble: Trouble }

// `calls` and `trouble` are the real run's, and `retry` gives its trouble with other calls.
pub fn timing_of(
  calls: [Call],
  trouble: Trouble,
  number: Int,
  way: Way,
  retry: pure fn([Call]) -> Trouble,
) -> Timing fails TimingError {
  if not 0 <= number < calls.size { fail :no_such_call }

  earlier = List.filled_by(move_count, i => Move { number, way, by_ms: -(i + 1) * move_step_ms })
  best = best_try(calls, trouble, earlier, retry)
  late = best.map(found => Lateness { by_ms: -found.move.by_ms, trouble: found.trouble })

  for step in 0..move_count {
    spare_ms = step * move_step_ms
    later = moved(calls, Move { number, way, by_ms: spare_ms + move_step_ms })
      else return Timing { late, spare_ms, is_worse_after: false }
    if retry(later) > trouble { return Timing { late, spare_ms, is_worse_after: true } }
  }

  Timing { late, spare_ms: move_count * move_step_ms, is_worse_after: false }
}

// Of all the late calls, moved either way, the one that gives the best trouble.
pub fn lesson_of(calls: [Call], trouble: Trouble, retry: pure fn([Call]) -> Trouble) -> Lesson? {
  // These are in the order that settles a tie.
  var earlier = List<Move>()
  for step in 1..move_count + 1 {
    for number in 0..calls.size {
      for way in Way.all {
        earlier.push(Move { number, way, by_ms: -step * move_step_ms })
      }
    }
  }

  best = try best_try(calls, trouble, earlier, retry)
  Move { number, way, by_ms } = best.move
  Lesson { call: calls[number], way, late_ms: -by_ms, trouble: best.trouble, calls: best.calls }
}

// The first of the moves that give the best trouble, if that's better than the real run's.
fn best_try(
  calls: [Call],
  trouble: Trouble,
  moves: [Move],
  retry: pure fn([Call]) -> Trouble,
) -> Try? {
  var best: Try? = none
  for move in moves {
    to_beat = best?.trouble else trouble
    if to_beat == Trouble {} { break }

    new_calls = moved(calls, move) else continue
    new_trouble = retry(new_calls)
    if new_trouble < to_beat { best = Try { move, calls: new_calls, trouble: new_trouble } }
  }

  best
}

// The calls after a move, or none if it would put one before the launch, or past one that isn't
// moved.
fn moved(calls: [Call], move: Move) -> List<Call>? {
  require 0 <= move.number < calls.size

  // Only the times change, and only as the move says.
  claim if result is some(after) {
    after.size == calls.size and every i, call in after {
      call.number == calls[i].number
        and call.command == calls[i].command
        and call.at_ms == time_after(calls, move, i)
    }
  }

  // **Calls keep their order.** Any move that keeps it, and isn't before the launch, is tried.
  claim if every i in 1..calls.size { calls[i - 1].at_ms <= calls[i].at_ms } {
    (result is not none)
      == (time_after(calls, move, move.number) >= 0 and every i in 1..calls.size {
        time_after(calls, move, i - 1) <= time_after(calls, move, i)
      })
  }

  Move { number, way, by_ms } = move
  at_ms = calls[number].at_ms + by_ms
  if at_ms < if number == 0 { 0 } else { calls[number - 1].at_ms } { return none }

  end = if way == :alone { number + 1 } else { calls.size }
  if end < calls.size and at_ms > calls[end].at_ms { return none }

  var new_calls = copy calls
  for index in number..end { new_calls[index].at_ms += by_ms }
  new_calls
}

spec fn time_after(calls: [Call], move: Move, index: Int) -> Int {
  is_moved = index == move.number or (move.way == :onward and index > move.number)
  calls[index].at_ms + if is_moved { move.by_ms } else { 0 }
}
