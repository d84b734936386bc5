// Improves a draft a few groups at a time. Each round depends on those before it, but very few of
// them change the draft. So a batch of rounds is played at once as if none would, and any that come
// after one that does are thrown away. The result is that of playing them in order.
import parallel
import random
import ./branching { Placing }
import ./draft { Draft }
import ./group_set { max_groups }
import ./market { Market }
import ./playout { Playout, TooLarge }
import ./trades { Scratch, Trades }

// These five decide what each round tries, and so can change the plan that's printed. The numbers
// for batches and the screen, further down, only affect the speed.
const seed = 0
const groups_in_round = 16                   // A larger round finds more, but takes longer.
const groups_from_ram = groups_in_round / 2  // So that no one ram's groups fill a round.
const max_draws = 2 * groups_in_round        // A draw may find no new group.
const steps_in_round = 20_000

type Round {
  rivals: [u32; groups_in_round + groups_from_ram],
  rival_count: Size,
  rng_after: random.Rng,
}

fn Round.groups(self) -> [u32] { @rivals[..@rival_count] }

// `rng` is at the start of the next round to be drawn, and the rest is scratch space.
type Picker { rng: random.Rng, is_picked: List<Bool>, holders: List<u32> }

// Picks groups that are in each other's way: one, then those that have a ram whom it wants, and so
// on.
inline fn Picker.pick(edit self, best: Draft) -> Round {
  var rng = copy @rng, rivals = [u32(0); groups_in_round + groups_from_ram], count: Size = 1
  rivals[0] = u32(rng.below(best.needs.size))
  @is_picked[rivals[0]] = true
  for _ in 0..max_draws {
    if count >= groups_in_round { break }

    need = best.needs[rivals[count - 1 - rng.below(rng.below(count) + 1)]]
    wanted = need.rams[rng.below(rng.below(need.offer_count()) + 1)]  // Cheaper ones are likelier.
    edit holders = @holders[..best.holders[wanted].size]
    holders.copy_from(best.holders[wanted])
    rng.shuffle(edit holders)
    for group in holders.first_items(groups_from_ram) {
      rivals[count] = group
      count += Int(not @is_picked[group])
      @is_picked[group] = true
    }
  }

  for group in rivals { @is_picked[group] = false }
  @rng = rng
  Round { rivals, rival_count: count, rng_after: rng }
}

fn Picker.draw(edit self, best: Draft, count: Size) -> List<Round> {
  List.filled_by(count, _ => @pick(best))
}

// `round` is a position in its batch.
type Improvement { round: Size, placings: List<Placing> }

// Plays one part of each batch.
type Player {
  playout: Playout = Playout(),
  scratch: Scratch = Scratch(),
  found: Improvement? = none,
}

fn Player.play(edit self, best: Draft, screen: Trades?, groups: [u32]) -> List<Placing>? {
  if screen is some(known) and not known.may_improve(best, groups, edit @scratch) { return none }
  @playout.run(best, groups, steps_in_round) catch TooLarge(_) {
    best.better_placings(groups, steps_in_round)
  }
}

// Parts take unequal times, so there are a few for each core.
const player_count = 12

fn first_improvement(
  best: Draft,
  screen: Trades?,
  batch: [Round],
  edit players: [Player],
) -> Improvement? {
  parts = min(batch.size, players.size)
  players[..parts].parallel_each((part, edit player) => {
    player.found = none
    for round in part * batch.size / parts..(part + 1) * batch.size / parts {
      placings = player.play(best, screen, batch[round].groups()) else continue
      player.found = Improvement { round, placings }
      break
    }
  })

  (try players[..parts].first_where(player => player.found is not none)).found
}

// The smallest batch has a round for each of four cores. The largest limits what can be wasted.
const min_batch = 4
const max_batch = 512

// The longer that the draft has stood, the less likely a large batch is to be wasted.
fn batch_size(quiet_rounds: Size, rounds_left: Size) -> Size {
  min((quiet_rounds / 2).clamp(min_batch, max_batch), rounds_left)
}

// What's known about which rounds can't improve the draft.
type Screen {
  market: Market? = none,
  trades: Trades? = none,
  is_fresh: Bool = false,
  reach: Int = Int.max_value(),
}

// Listing trades takes about as long as playing this many rounds, so it waits for a draft that has
// stood for them.
const rounds_before_screen = 32

fn Screen.refresh(edit self, best: Draft) {
  @is_fresh = true
  prices = @market else return
  @trades = Trades.of(best, prices, min(@reach, prices.gap(best)))
  if @trades is some(listed) { @reach = listed.next_reach() }
}

fn Screen.forget_draft(edit self) { (@trades, @is_fresh) = (none, false) }

type Game {
  picker: Picker,
  players: List<Player>,
  screen: Screen = Screen {},
  quiet_rounds: Size = 0,
}

fn Game.play(edit self, edit best: Draft, round_count: Size) {
  var left = round_count
  var batch = @picker.draw(best, batch_size(@quiet_rounds, left))
  while left > 0 {
    if @quiet_rounds >= rounds_before_screen and not @screen.is_fresh { @screen.refresh(best) }

    next_size = batch_size(@quiet_rounds + batch.size, left - batch.size)
    (next, found) = parallel.both_complete(
      () => @picker.draw(best, next_size),
      () => first_improvement(best, @screen.trades, batch, edit @players),
    )

    if found is some(Improvement { round, placings }) {
      for placing in placings { best.place(placing) }
      @screen.forget_draft()
      @picker.rng = batch[round].rng_after
      (left, @quiet_rounds) = (left - round - 1, 0)
      batch = @picker.draw(best, batch_size(0, left))
    } else {
      (left, @quiet_rounds) = (left - batch.size, @quiet_rounds + batch.size)
      batch = next
    }
  }
}

// Another core works out prices while this many rounds are played.
const rounds_before_prices = 400

// Returns the prices that it worked out on the way, if any.
pub fn improve(edit best: Draft, round_count: Size) -> Market? {
  picker = Picker {
    rng: random.new(seed),
    is_picked: List.filled(best.needs.size, false),
    holders: List.filled(best.needs.size, u32(0)),
  }

  var game = Game { picker, players: List.filled_by(player_count, _ => Player {}) }
  var left = round_count
  while best.needs.size <= max_groups and game.screen.market is none and left > 0 {
    (before, count) = (copy best, min(left, rounds_before_prices))
    (_, market) = parallel.both_complete(() => game.play(edit best, count), () => Market.of(before))
    game.screen = Screen { market }
    left -= count
  }

  game.play(edit best, left)
  game.screen.market
}
