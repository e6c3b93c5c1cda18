// Decides whether one move clears what stands on the deck.
import ./deck { Stack }
import ./geometry { Distance, Fraction, Move, Progress }
import ./lengths { Length }

// A stack that a move doesn't clear. `lowest` is where the move is lowest over it.
pub data Hit { stack: Stack, needed_height: Distance, lowest: Fraction }

// The rule: every point of the move that's over the stack is at least the margin above its top.
pub spec fn clears(move: Move, stack: Stack, margin: Int) -> Bool {
  every t: Progress {
    if move.is_over(stack.area, t) { not move.is_below(stack.top + margin, t) }
  }
}

fn hit_on(move: Move, stack: Stack, margin: Length) -> Hit? {
  claim (result is none) == clears(move, stack, margin)
  claim if result is some(hit) {
    hit.stack == stack and hit.needed_height == stack.top + margin
  }

  needed_height = stack.top + margin
  Hit { stack, needed_height, lowest: try move.dip_below(needed_height, stack.area) }
}

pub fn hits(move: Move, stacks: [Stack], margin: Length) -> List<Hit> {
  claim every stack in stacks {
    clears(move, stack, margin) or result.any(hit => hit.stack == stack)
  }

  claim every hit in result {
    stacks.has(hit.stack)
      and not clears(move, hit.stack, margin)
      and hit.needed_height == hit.stack.top + margin
  }

  stacks.filter_map(stack => hit_on(move, stack, margin))
}
