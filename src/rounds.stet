// Improves a draft a few groups at a time. Each round depends on those before it, but very few of
// them change the draft. So a batch of rounds is played at once as if none would, and any that come
// after one that does are thrown away. The result is that of playing them in order.
import parallel
import random
import ./branching { Placing }
import ./draft { Draft }
import ./market { Market }
import ./playout { Playout, TooLarge }
import ./trades { Scratch, Trades }

const groups_in_round = 16
const groups_from_ram = groups_in_round / 2
const steps_in_round = 20_000

type Round {
  rivals: [u32; groups_in_round + groups_from_ram],
  rival_count: Size,
  rng_after: random.Rng,
}

fn Round.groups(self) -> [u32] { @rivals[..@rival_count] }

// `rng` is at the start of the next round to be drawn, and the rest is scratch space.
type Picker { rng: random.Rng, is_picked: List<Bool>, holders: List<u32> }

// Picks groups that are in each other's way: one, then those that have a ram whom it wants, and so
// on.
inline fn Picker.pick(edit self, best: Draft) -> Round {
  var rng = copy @rng, rivals = [u32(0); groups_in_round + groups_from_ram], count: Size = 1
  rivals[0] = u32(rng.below(best.needs.size))
  @is_picked[rivals[0]] = true
  for _ in 0..2 * groups_in_round {
    if count >= groups_in_round { break }

    need = best.needs[rivals[count - 1 - rng.below(rng.below(count) + 1)]]
    wanted = need.rams[rng.below(rng.below(need.offer_count()) + 1)]  // Cheaper ones are likelier.
    edit holders = @holders[..best.holders[wanted].size]
    holders.copy_from(best.holders[wanted])
    rng.shuffle(edit holders)
    for group in holders.first_items(groups_from_ram) {
      rivals[count] = group
      count += Int(not @is_picked[group])
      @is_picked[group] = true
    }
  }

  for group in rivals { @is_picked[group] = false }
  @rng = rng
  Round { rivals, rival_count: count, rng_after: rng }
}

fn Picker.draw(edit self, best: Draft, count: Size) -> List<Round> {
  List.filled_by(count, _ => @pick(best))
}

// `round` is a position in its batch.
type Improvement { round: Size, placings: List<Placing> }

// Plays one part of each batch.
type Player {
  playout: Playout = Playout(),
  scratch: Scratch = Scratch(),
  found: Improvement? = none,
}

fn Player.play(edit self, best: Draft, screen: Trades?, groups: [u32]) -> List<Placing>? {
  if screen is some(known) and not known.may_improve(best, groups, edit @scratch) { return none }
  @playout.run(best, groups, steps_in_round) catch TooLarge(_) {
    best.better_placings(groups, steps_in_round)
  }
}

const player_count = 12

fn first_improvement(
  best: Draft,
  screen: Trades?,
  batch: [Round],
  edit players: [Player],
) -> Improvement? {
  parts = min(batch.size, players.size)
  players[..parts].parallel_each((part, edit player) => {
    player.found = none
    for round in part * batch.size / parts..(part + 1) * batch.size / parts {
      placings = player.play(best, screen, batch[round].groups()) else continue
      player.found = Improvement { round, placings }
      break
    }
  })

  (try players[..parts].first_where(player => player.found is not none)).found
}

// The longer that the draft has stood, the less likely a large batch is to be wasted.
fn batch_size(quiet_rounds: Size, rounds_left: Size) -> Size {
  min((quiet_rounds / 2).clamp(4, 512), rounds_left)
}

// Returns the prices that it worked out on the way, if any.
pub fn improve(edit best: Draft, round_count: Size) -> Market? {
  var picker = Picker {
    rng: random.new(0),
    is_picked: List.filled(best.needs.size, false),
    holders: List.filled(best.needs.size, u32(0)),
  }

  var left = round_count, quiet: Size = 0
  var screen = Trades.of(best), players = List.filled_by(player_count, _ => Player {})
  var batch = picker.draw(best, batch_size(quiet, left))
  while left > 0 {
    next_size = batch_size(quiet + batch.size, left - batch.size)
    (found, next) = parallel.both_complete(
      () => first_improvement(best, screen, batch, edit players),
      () => picker.draw(best, next_size),
    )

    if found is some(Improvement { round, placings }) {
      for placing in placings { best.place(placing) }
      if edit screen is some(known) { known.follow(best) } else { screen = Trades.of(best) }
      picker.rng = batch[round].rng_after
      (left, quiet) = (left - round - 1, 0)
      batch = picker.draw(best, batch_size(quiet, left))
    } else {
      (left, quiet) = (left - batch.size, quiet + batch.size)
      batch = next
    }
  }

  screen?.market
}
