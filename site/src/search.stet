// The page's own play: an alpha-beta search over whole turns. It sees a push only through
// `Game.turn`, so it follows every wave to the end, and counts its own losses with the other
// side's.
import random
import ./game { Game, Turn }
import ./grid
import ./opening
import ./pile { Side }
import ./planet { Patch, Push }

part proofs/best_scores, proofs/pushes_followed, proofs/quickest_wins

const win_score = 100_000
const beyond_any_score = 1_000_000

// A search always looks this far ahead, if it's asked to. It looks further only until it has
// followed its allowance of pushes, which takes about two seconds.
const sure_depth = 3
const full_allowance = 600_000

const boulder_score = 100

// A boulder is worth this much less for each step from the axis, and this much more in a stack.
const step_cost = 8
const stack_bonus = 6

// How much less a boulder is worth, for each step from the axis, if the other side has it pinned.
const pin_cost = 5

// A push, how many pushes ahead it was the best, and its score there.
data Choice { push: Push, depth: Int, score: Int }

// How many more pushes a search may follow.
type Allowance { left: Size }
type OutOfAllowance {}

fn Allowance.spend(edit self, pushes: Size) { @left = max(@left - pushes, 0) }

fn Allowance.is_spent(self) -> Bool { @left == 0 }

// The best push for the side to move, looking up to `depth` turns ahead. The seed chooses among
// equals.
pub fn best_push(game: Game, depth: Int, seed: Int) -> Push? {
  require depth > 0

  // The page waits for this answer, so it would think forever without one.
  claim terminates
  claim never panics except ["deep recursion"]
  claim (result is none) == (game.mover() is none)
  claim if result is some(push) { game.allows(push) }

  // Its push scores as well as any, for as far as it looked. The 3 is `sure_depth`, spelled out so
  // that a slip there breaks the claim.
  spec looked = depth_looked(game, depth, seed)
  claim if result is some(push) {
    scores_as_well_as_any(game, push, looked) and min(depth, 3) <= looked <= depth
  }

  // It looks less far than it was asked only if it has found a win, or has used its allowance.
  claim if looked < depth and deepen(game, depth, seed, full_allowance) is some(choice) {
    is_win(game, choice) or Game.turn.calls.size >= 600_000
  }

  // A search's time goes on following pushes, and this many take a few seconds. It's the allowance
  // of 600,000 and the `most_overrun` of 75,894, rounded up.
  claim has_followed_at_most(game, 680_000)

  deepen(game, depth, seed, full_allowance)?.push
}

// Looks one push further each time, and keeps the last search that it finished.
fn deepen(game: Game, depth: Int, seed: Int, allowed: Size) -> Choice? {
  require depth > 0
  claim terminates
  claim never panics except ["deep recursion"]
  claim (result is none) == (game.mover() is none)
  claim has_followed_at_most(game, allowed + most_overrun)

  // As above, the 3 is `sure_depth`.
  claim if result is some(choice) {
    is_best(game, choice) and min(depth, 3) <= choice.depth <= depth
  }

  claim if result is some(choice) and choice.depth < depth {
    is_win(game, choice) or Game.turn.calls.size >= allowed
  }

  var allowance = Allowance { left: allowed }
  first_depth = min(depth, sure_depth)
  var choice = try (search_one_depth(game, first_depth, seed, edit allowance) catch _ {
    panic("a search this short never gives up")
  })

  while choice.depth < depth and not allowance.is_spent() and not is_win(game, choice) {
    invariant is_best(game, choice) and first_depth <= choice.depth <= depth
    invariant is_charged(allowed, allowance) and has_followed_at_most(game, allowed + most_overrun)
    decreases depth - choice.depth

    choice = try (search_one_depth(game, choice.depth + 1, seed, edit allowance) catch _ { break })
  }

  choice
}

fn is_win(game: Game, choice: Choice) -> Bool { choice.score >= score_of_win(game, choice.depth) }

// The best push at exactly this depth.
fn search_one_depth(game: Game, depth: Int, seed: Int, edit allowance: Allowance) -> Choice?
    fails OutOfAllowance {
  proved require depth > 0 and (depth <= sure_depth or not allowance.is_spent())
  claim terminates
  claim never panics except ["deep recursion"]
  claim if fails {
    depth > sure_depth and allowance.is_spent()
  } else {
    (result is none) == (game.mover() is none)
  }

  claim if succeeds and result is some(choice) { choice.depth == depth and is_best(game, choice) }
  claim is_charged(old allowance.left, allowance)
  claim has_followed_at_most(game, old allowance.left + most_overrun)

  var rng = random.new(seed)
  var pushes = game.pushes()
  rng.shuffle(edit pushes)
  var best: Push? = none, best_score = -beyond_any_score
  spec at_first = allowance.left
  turns = promising_first(game, pushes, edit allowance)
  prove if pushes.size > 0 { game.allows(pushes[0]) and game.turn(pushes[0]) is not none }
  prove has_every_turn(game, turns)
  prove turns.is_empty() == (game.mover() is none)
  for tried, turn in turns {
    invariant is_charged(at_first, allowance)
    invariant has_followed_at_most(game, most_pushes_to_try(tried, depth, at_first))

    // Any score beats the starting one, so the first push that's tried is always taken.
    invariant (best is none) == (tried == 0)
    invariant -beyond_any_score <= best_score < beyond_any_score
    invariant if best is some(push) { makes_sure_of(game, push, depth, best_score) }
    invariant none_beats(turns[..tried], depth - 1, best_score, beyond_any_score)

    score = score_turn(turn, depth - 1, best_score, beyond_any_score, edit allowance)
    proof every_lower_score_is_no_harder(turn.after, turn.side, depth - 1, score)
    if score > best_score { (best, best_score) = (turn.push, score) }
  }

  prove every goal: Score {
    if game.mover() is some(side) and goal > best_score { not can_secure(game, side, depth, goal) }
  }

  Choice { push: try best, depth, score: best_score }
}

// What a turn is worth to the side that takes it, with `depth` more turns of best play. The answer
// is exact only between `low` and `high`.
fn score_turn(turn: Turn, depth: Int, low: Int, high: Int, edit allowance: Allowance) -> Int
    fails OutOfAllowance {
  proved require -beyond_any_score <= low < high <= beyond_any_score
  claim if fails {
    depth >= sure_depth and allowance.is_spent()
  } else {
    -beyond_any_score < result < beyond_any_score
  }

  claim if succeeds {
    is_exact_between(turn.after, turn.side, depth, low, high, result)
  }

  claim is_charged(old allowance.left, allowance)
  claim has_followed_at_most(turn.after, most_pushes_to_score(depth, old allowance.left))
  decreases (max(depth, 0), 1)

  next = turn.after.mover()
  if depth <= 0 or next is none { return appraise(turn.after, turn.side) }
  if next == turn.side {
    return score_game(turn.after, depth, low, high, edit allowance)
  }

  proof every_gain_is_the_others_loss(turn.after, turn.side, depth)
  -score_game(turn.after, depth, -high, -low, edit allowance)
}

fn score_game(game: Game, depth: Int, low: Int, high: Int, edit allowance: Allowance) -> Int
    fails OutOfAllowance {
  proved require -beyond_any_score <= low < high <= beyond_any_score
  proved require depth > 0 and game.mover() is not none
  claim if fails {
    depth >= sure_depth and allowance.is_spent()
  } else {
    -beyond_any_score < result < beyond_any_score
  }

  claim if succeeds and game.mover() is some(side) {
    is_exact_between(game, side, depth, low, high, result)
  }

  claim is_charged(old allowance.left, allowance)
  claim has_followed_at_most(game, most_pushes_to_score(depth, old allowance.left))
  claim terminates
  decreases (depth, 0)

  // A search of `sure_depth` has fewer turns than that to go by here, so it always finishes.
  if depth >= sure_depth and allowance.is_spent() { fail OutOfAllowance {} }
  if depth == 1 { return score_last_push(game, low, high, edit allowance) }
  var best = low
  spec at_first = allowance.left
  turns = promising_first(game, game.pushes(), edit allowance)
  prove has_every_turn(game, turns)
  for tried, turn in turns {
    invariant is_charged(at_first, allowance)
    invariant has_followed_at_most(game, most_pushes_to_try(tried, depth, at_first))
    invariant mover_can_secure_all(game, depth, low, best)
    invariant none_beats(turns[..tried], depth - 1, best, high)

    best = max(best, score_turn(turn, depth - 1, best, high, edit allowance))
    if best >= high { break }
  }

  best
}

// Sorting the last pushes would mean following them all, when the first is often enough.
fn score_last_push(game: Game, low: Int, high: Int, edit allowance: Allowance) -> Int {
  proved require -beyond_any_score <= low < high <= beyond_any_score and game.mover() is not none
  claim -beyond_any_score < result < beyond_any_score
  claim if game.mover() is some(side) { is_exact_between(game, side, 1, low, high, result) }
  claim is_charged(old allowance.left, allowance)
  claim has_followed_at_most(game, most_pushes_to_score(1, old allowance.left))

  var best = low
  spec at_first = allowance.left
  pushes = game.pushes()
  for tried, push in pushes {
    invariant is_charged(at_first, allowance) and Game.turn.calls.size == tried
    invariant mover_can_secure_all(game, 1, low, best)
    invariant every other in pushes[..tried] {
      if game.turn(other) is some(turn) { appraise(turn.after, turn.side) <= best }
    }

    allowance.spend(1)
    turn = game.turn(push) else panic("a listed push is allowed")
    best = max(best, appraise(turn.after, turn.side))
    if best >= high { break }
  }

  best
}

// Trying good turns first lets the search skip more of the bad ones.
fn promising_first(game: Game, pushes: [Push], edit allowance: Allowance) -> List<Turn> {
  claim is_charged(old allowance.left, allowance)
    and result.size <= Game.turn.calls.size == pushes.size
  claim every turn in result { game.turn(turn.push) == turn }
  claim every push in pushes {
    if game.turn(push) is some(turn) { result.has(turn) }
  }

  allowance.spend(pushes.size)
  var turns = pushes.filter_map(push => game.turn(push))
  turns.sort_by(turn => -appraise(turn.after, turn.side))
  turns
}

fn appraise(game: Game, side: Side) -> Int {
  claim -beyond_any_score < result < beyond_any_score

  match game.standing {
    :won(winner) => sign(winner, side) * score_of_win(game, 0)
    :drawn => 0
    :to_push(_) => game.planet.patches.sum(patch => appraise_patch(patch, side))
  }
}

// What it scores to win after this many more pushes. More turns left means an earlier end, so the
// search hurries to a win and puts off a loss.
fn score_of_win(game: Game, pushes: Int) -> Int { win_score + game.turns_left - pushes }

fn appraise_patch(patch: Patch, side: Side) -> Int {
  distance = grid.distance(patch.cell)
  loose = boulder_score - step_cost * distance
  match patch.pile {
    :empty => 0
    :loose(boulder) => sign(boulder.side, side) * loose
    :stack(under, over) => {
      stacked = loose + stack_bonus
      pinned = if under.side == over.side { 0 } else { pin_cost * distance }
      sign(over.side, side) * stacked + sign(under.side, side) * (stacked - pinned)
    }
  }
}

fn sign(owner: Side, side: Side) -> Int {
  if owner == side { 1 } else { -1 }
}
