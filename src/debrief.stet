// Finds which call was late, and by how much, by trying a run again with its calls moved.
import ./timeline { Call }
import ./trouble { Trouble }

// A call is moved by 100 ms, 200 ms and so on, up to 3,000 ms.
const move_step_ms = 100
const move_count = 30

// Moving a call `onward` moves all later calls equally.
pub type Way = alone | onward

// The smallest of the earlier moves that hold up and give the best trouble, and that trouble. A
// move holds up if its try is no worse than the real run once both are played on for 30 s.
pub data Lateness { by_ms: Size, trouble: Trouble }

// `late` is none if no earlier move that holds up is better than the real run. `spare_ms` is the
// last of the later moves before one that's worse than the real run or isn't tried, or else 3,000.
// `is_worse_after` says whether a worse try ended that search.
pub data Timing { late: Lateness?, spare_ms: Size, is_worse_after: Bool }

pub type TimingError = no_such_call

// `call` is as it was really made. Moving it `late_ms` earlier, that `way`, gives `calls` and
// `trouble`.
pub data Lesson { call: Call, way: Way, late_ms: Size, trouble: Trouble, calls: List<Call> }

// `by_ms` is negative for an earlier move.
data Move { number: Int, way: Way, by_ms: Int }

// A move that was tried, and the calls and the trouble that it gave.
data Try { move: Move, calls: List<Call>, trouble: Trouble }

// The part of a Timing that comes from later moves.
data Margin { spare_ms: Size, is_worse_after: Bool }

// A run that can be tried again with other calls.
pub trait Retriable {
  // The trouble that a try with these calls has at the run's clock.
  trouble_with(self, calls: [Call]) -> Trouble uses nothing

  // Whether that try is no worse than the run itself, once both are played on for 30 s. An earlier
  // move counts only if it holds up in this way.
  holds_up(self, calls: [Call]) -> Bool uses nothing
}

// The real run, with the calls that it made and the trouble that it had.
pub data Debrief<R: Retriable> { run: read R, calls: List<Call>, trouble: Trouble }

pub fn Debrief.timing(self, number: Int, way: Way) -> Timing fails TimingError {
  claim succeeds == (0 <= number < @calls.size)
  claim if succeeds {
    result.late == @lateness(number, way)
      and Margin { spare_ms: result.spare_ms, is_worse_after: result.is_worse_after }
        == @margin(number, way)
  }

  if not 0 <= number < @calls.size { fail :no_such_call }

  Margin { spare_ms, is_worse_after } = @margin(number, way)
  Timing { late: @lateness(number, way), spare_ms, is_worse_after }
}

// Tries a call earlier, to find whether it was late.
fn Debrief.lateness(self, number: Int, way: Way) -> Lateness? {
  require 0 <= number < @calls.size

  // **Late by.** The move holds up and gives just that trouble, which is better than the real
  // run's.
  claim if result is some(late) {
    is_move_size(late.by_ms)
      and late.trouble < @trouble
      and @outcome_that_holds_up(Move { number, way, by_ms: -late.by_ms }) == late.trouble
  }

  // No earlier move that holds up is better, and no smaller one is as good.
  claim every step in 1..=30 {
    if @outcome_that_holds_up(Move { number, way, by_ms: -100 * step }) is some(other) {
      match result {
        some(late) => late.trouble < other or (late.trouble == other and late.by_ms <= 100 * step)
        none => @trouble <= other
      }
    }
  }

  moves = List.filled_by(move_count, i => Move { number, way, by_ms: -(i + 1) * move_step_ms })

  // The smallest move is first, so the first of the best is also the smallest.
  prove every step in 1..=30 { moves[step - 1] == Move { number, way, by_ms: -100 * step } }

  best = try @best_try(moves)
  Lateness { by_ms: -best.move.by_ms, trouble: best.trouble }
}

// Tries a call later, to find how much time it had to spare.
fn Debrief.margin(self, number: Int, way: Way) -> Margin {
  require 0 <= number < @calls.size

  // **To spare.** Each later move up to there is tried, and none is worse than the real run.
  claim result.spare_ms == 0 or is_move_size(result.spare_ms)
  claim every step in 1..=result.spare_ms / 100 {
    @outcome(Move { number, way, by_ms: 100 * step }) is some(other) and other <= @trouble
  }

  // The next one is worse, or isn't tried, and the answer says which.
  claim if result.spare_ms == 3000 {
    not result.is_worse_after
  } else {
    match @outcome(Move { number, way, by_ms: result.spare_ms + 100 }) {
      some(other) => result.is_worse_after and other > @trouble
      none => not result.is_worse_after
    }
  }

  for step in 0..move_count {
    spare_ms = step * move_step_ms
    later = moved(@calls, Move { number, way, by_ms: spare_ms + move_step_ms })
      else return Margin { spare_ms, is_worse_after: false }
    if @run.trouble_with(later) > @trouble { return Margin { spare_ms, is_worse_after: true } }
  }

  Margin { spare_ms: move_count * move_step_ms, is_worse_after: false }
}

// Of all the late calls, moved either way, the one that gives the best trouble. A move that leaves
// its call at `last_trouble_ms` or later isn't tried. Its try would be the real run up to then, so
// it would have all of the same trouble.
pub fn Debrief.lesson(self, last_trouble_ms: Size) -> Lesson? {
  // **The lesson.** Its calls are those of its move. They hold up, and give just that trouble,
  // which is better.
  claim if result is some(lesson) {
    lesson.trouble < @trouble
      and @run.trouble_with(lesson.calls) == lesson.trouble
      and @run.holds_up(lesson.calls)
      and is_move_size(lesson.late_ms)
      and any number, call in @calls {
        call == lesson.call
          and moved(@calls, Move { number, way: lesson.way, by_ms: -lesson.late_ms })
            == lesson.calls
      }
  }

  // No earlier move of any call that comes in time and holds up is better, or is as good and wins
  // the tie.
  claim every move: Move {
    if is_timely_move(move, @calls, last_trouble_ms)
        and @outcome_that_holds_up(move) is some(other) {
      match result {
        some(lesson) => lesson.trouble < other
          or (lesson.trouble == other and any number, call in @calls {
            call == lesson.call
              and not wins_tie(
                move,
                Move { number, way: lesson.way, by_ms: -lesson.late_ms },
                @calls.size,
              )
          })
        none => @trouble <= other
      }
    }
  }

  best = try @best_try(earlier_moves(@calls, last_trouble_ms))
  Move { number, way, by_ms } = best.move
  Lesson { call: @calls[number], way, late_ms: -by_ms, trouble: best.trouble, calls: best.calls }
}

// The first of the moves that hold up and give the best trouble, if that's better than the real
// run's.
fn Debrief.best_try(self, moves: [Move]) -> Try? {
  require every move in moves { 0 <= move.number < @calls.size }

  claim @is_best_of(result, moves)

  var best: Try? = none
  for move in moves {
    to_beat = best?.trouble else @trouble
    if to_beat == Trouble {} { break }

    calls = moved(@calls, move) else continue
    trouble = @run.trouble_with(calls)
    if trouble < to_beat and @run.holds_up(calls) { best = Try { move, calls, trouble } }
  }

  best
}

// Each earlier move that puts a call before `last_trouble_ms`, in the order that settles a tie.
fn earlier_moves(calls: [Call], last_trouble_ms: Size) -> List<Move> {
  claim every move: Move {
    result.has(move) == is_timely_move(move, calls, last_trouble_ms)
  }

  claim is_in_tie_order(result, calls.size)

  var moves = List<Move>()
  for step in 1..move_count + 1 {
    invariant every move: Move {
      moves.has(move) == (is_timely_move(move, calls, last_trouble_ms) and -move.by_ms < 100 * step)
    }

    moves.append(moves_by(-step * move_step_ms, calls, last_trouble_ms))
  }

  moves
}

// Those of them that are of one size.
fn moves_by(by_ms: Int, calls: [Call], last_trouble_ms: Size) -> List<Move> {
  proved require is_move_size(-by_ms)

  claim every move: Move {
    result.has(move) == (move.by_ms == by_ms and is_timely_move(move, calls, last_trouble_ms))
  }

  claim is_in_tie_order(result, calls.size)

  // A move alone shifts just one call, so those come first.
  var moves = List<Move>()
  for number, call in calls {
    if call.at_ms + by_ms < last_trouble_ms { moves.push(Move { number, way: :alone, by_ms }) }
  }

  // The later the call, the fewer move onward with it.
  for number, call in reverse calls {
    invariant every move: Move {
      is_reached = move.by_ms == by_ms and (move.way == :alone or move.number >= number)
      moves.has(move) == (is_reached and is_timely_move(move, calls, last_trouble_ms))
    }

    if call.at_ms + by_ms < last_trouble_ms { moves.push(Move { number, way: :onward, by_ms }) }
  }

  moves
}

// The calls after a move, or none if it would put one before the launch, or past one that isn't
// moved.
fn moved(calls: [Call], move: Move) -> List<Call>? {
  require 0 <= move.number < calls.size

  // Only the times change, and only as the move says.
  claim if result is some(after) {
    after.size == calls.size and every i, call in after {
      call.number == calls[i].number
        and call.command == calls[i].command
        and call.at_ms == time_after(calls, move, i)
    }
  }

  // **Calls keep their order.** Any move that keeps it, and isn't before the launch, is tried.
  claim if every i in 1..calls.size { calls[i - 1].at_ms <= calls[i].at_ms } {
    (result is not none)
      == (time_after(calls, move, move.number) >= 0 and every i in 1..calls.size {
        time_after(calls, move, i - 1) <= time_after(calls, move, i)
      })
  }

  Move { number, way, by_ms } = move
  at_ms = calls[number].at_ms + by_ms
  if at_ms < if number == 0 { 0 } else { calls[number - 1].at_ms } { return none }

  end = if way == :alone { number + 1 } else { calls.size }
  if end < calls.size and at_ms > calls[end].at_ms { return none }

  var new_calls = copy calls
  for index in number..end { new_calls[index].at_ms += by_ms }
  new_calls
}

spec fn time_after(calls: [Call], move: Move, index: Int) -> Int {
  is_moved = index == move.number or (move.way == :onward and index > move.number)
  calls[index].at_ms + if is_moved { move.by_ms } else { 0 }
}

spec fn is_move_size(ms: Int) -> Bool { 100 <= ms <= 3000 and ms % 100 == 0 }

// The trouble that a move gives, or none if it isn't tried.
spec fn Debrief.outcome(self, move: Move) -> Trouble? { @run.trouble_with(try moved(@calls, move)) }

// The same, but it's also none if the move doesn't hold up.
spec fn Debrief.outcome_that_holds_up(self, move: Move) -> Trouble? {
  calls = try moved(@calls, move)
  if @run.holds_up(calls) { @run.trouble_with(calls) } else { none }
}

spec fn Debrief.is_best_of(self, best: Try?, moves: [Move]) -> Bool {
  (every move in moves {
    if @outcome_that_holds_up(move) is some(other) { (best?.trouble else @trouble) <= other }
  })
    and if best is some(found) {
      found.trouble < @trouble
        and moved(@calls, found.move) == found.calls
        and @run.trouble_with(found.calls) == found.trouble
        and @run.holds_up(found.calls)
        and any index, move in moves {
          move == found.move and every earlier in 0..index {
            if @outcome_that_holds_up(moves[earlier]) is some(other) { found.trouble < other }
          }
        }
    } else {
      true
    }
}

// An earlier move that puts its call before `last_trouble_ms`.
spec fn is_timely_move(move: Move, calls: [Call], last_trouble_ms: Int) -> Bool {
  0 <= move.number < calls.size
    and is_move_size(-move.by_ms)
    and time_after(calls, move, move.number) < last_trouble_ms
}

// A tie between earlier moves goes to the smaller, then the one that shifts the fewest calls, then
// the lower call number, then alone.
spec fn wins_tie(a: Move, b: Move, call_count: Int) -> Bool {
  (a_shifts, b_shifts) = (shifted_count(a, call_count), shifted_count(b, call_count))
  if a.by_ms != b.by_ms { return a.by_ms > b.by_ms }
  if a_shifts != b_shifts { return a_shifts < b_shifts }
  if a.number != b.number { return a.number < b.number }
  a.way == :alone and b.way == :onward
}

spec fn shifted_count(move: Move, call_count: Int) -> Int {
  if move.way == :alone { 1 } else { call_count - move.number }
}

spec fn is_in_tie_order(moves: [Move], call_count: Int) -> Bool {
  every j, later in moves {
    every i in 0..j { wins_tie(moves[i], later, call_count) }
  }
}
