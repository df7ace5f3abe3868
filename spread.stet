// Judges a link by how its failed checks were spread over the packets.
//
// On a steady link, each packet's count for a group size is drawn from the same binomial. A fade or
// an inversion scatters the counts more than that, even where the totals pass for steady.

import ./evidence { Evidence }
import ./fit { failure_chance, farthest, noise_rate, rough_steps }

// A spread is only used where a packet has this many checks of each size, which takes a payload of
// 400 bytes. With fewer, one packet says too little about its own rate.
pub const checks_per_packet = 32

// Each size of a steady link has a packet that stands out this often, at most.
const false_alarm_chance = 1e-5

// A packet that's this unlikely stands out even in the largest tally, where a steady link has one
// about once in 100 times. At a usual rate of 1e-2, 97 inverted packets in 100 are this unlikely.
// Those false alarms would add up over the sizes, so only two counts are held to it: the one that
// shows a lost packet, and the one that shows an inverted packet.
const outlier_chance = 1e-17

// Each size of a steady link is too scattered about once in 100,000 readings.
const scatter_sigmas = 4.3

// Its groups have 13 bits, and are the smallest with an odd number, which an inversion fails.
const odd_level = 2

// An inverted packet fails at least this many of those, over 99 times in 100 at a usual rate of
// 1e-2.
const inverted_failures = 24

// A fade is suspected of inversions this often at most, until it has hundreds of millions of
// packets. That only raises its upper bound.
const suspicion_chance = 0.05

// A fade is ruled out if its packets would all stay within the worst counts less often than this,
// or if it would give this many standard deviations more scatter than there is.
const hiding_chance = 0.02
const hiding_sigmas = 2.33

// With fewer packets than this, one lucky packet moves the mean too far to rule out a fade.
const min_packets = 10.0

// Nor is one ruled out above this rate, where a packet of pure noise looks much like the rest.
const max_rate = 0.1

// This many doublings get from one faded packet to the largest tally.
const doublings = 50

// What one group size showed. `squares` is the sum of the square of each packet's count of failed
// checks, and `worst` is the largest of those counts.
pub data Spread { total: Evidence, squares: Int, worst: u8 }

fn Spread.packets(self) -> F64 { F64(@total.checks / checks_per_packet) }

fn Spread.failed_share(self) -> F64 { F64(@total.failed) / F64(@total.checks) }

fn Spread.mean(self) -> F64 { F64(@total.failed) / @packets() }

fn Spread.chance_at(self, rate: F64) -> F64 { failure_chance(@total.group_bits, rate) }

// The sum of the squared distances from each packet's count to the mean.
fn Spread.scatter(self) -> F64 { max(F64(@squares) - F64(@total.failed) * @mean(), 0.0) }

// How much more scatter there is than a steady link with the same total would have.
fn Spread.excess_scatter(self) -> F64 {
  @scatter() - (@packets() - 1.0) * count_variance(@failed_share())
}

// How much that varies on a steady link.
fn Spread.scatter_variance(self) -> F64 {
  2.0 * (@packets() - 1.0) * count_variance(@failed_share()).powi(2)
}

// Whether every packet could have had the same error rate. The sizes may include saturated ones.
// `worst_pair` is the largest count that any one packet had over the two smallest sizes.
pub fn is_steady(sizes: [Spread], worst_pair: u8) -> Bool {
  not sizes.any(size => size.has_outlier() or size.is_too_scattered())
    and not has_outlying_pair(sizes, worst_pair)
    and not (sizes.get(odd_level) is some(odd) and stands_out(odd.worst_chance(), odd.packets()))
}

// This finds one terrible packet among many good ones.
fn Spread.has_outlier(self) -> Bool { @packets() * @worst_chance() < false_alarm_chance }

// The chance that any one packet of a steady link does as badly as the worst did.
fn Spread.worst_chance(self) -> F64 { chance_of_at_least(@worst, @failed_share()) }

// Among billions of packets, a lost one only stands out in two sizes together. Giving all of their
// checks the mean chance can only make it seem more likely.
fn has_outlying_pair(sizes: [Spread], worst_pair: u8) -> Bool {
  [first, second, ..] = sizes else return false
  chance = (first.failed_share() + second.failed_share()) / 2.0
  stands_out(chance_of_at_least(worst_pair, chance, 2 * checks_per_packet), first.packets())
}

fn stands_out(chance: F64, packets: F64) -> Bool {
  packets * chance < false_alarm_chance or chance < outlier_chance
}

// This finds many packets that are each a little worse than the rest.
fn Spread.is_too_scattered(self) -> Bool {
  // With few packets or few failures, the scatter has a long tail. This is Cornish and Fisher's
  // allowance for it.
  skew = (scatter_sigmas.powi(2) - 1.0) / 3.0 * (1.0 + 2.0 * count_variance(@failed_share()))
  @excess_scatter() > scatter_sigmas * @scatter_variance().sqrt() + skew
}

// The largest share of the packets that may have been inverted, or 0 if there's no sign of any.
pub fn inverted_share(sizes: [Spread]) -> F64 {
  odd = sizes.get(odd_level) else return 0.0
  if odd.worst < inverted_failures { return 0.0 }

  // A packet in a deep fade can fail that many by luck. But it also fails a quarter or more of its
  // smallest groups, which limits how many such packets there were.
  faded = odd.packets() * min(4.0 * sizes[0].failed_share(), 1.0)
  could_be_luck = faded * chance_of_at_least(odd.worst, 0.5) > suspicion_chance

  // Once luck could fail every check, inverted packets have no higher count to show themselves by.
  if could_be_luck and odd.worst < checks_per_packet { return 0.0 }

  // By Cantelli's inequality, no more of the counts than this can be so far above their mean.
  distance = F64(inverted_failures) - odd.mean()
  if distance <= 0.0 { return 1.0 }
  odd.scatter() / (odd.scatter() + odd.packets() * distance.powi(2))
}

// An upper bound on the mean rate of a link that looks steady. The sizes mustn't be saturated.
//
// More of the flips cancel in a faded packet, so a fade has a higher mean rate than a steady link
// that fails as many checks. This tries fades of each length, each as deep as could go unseen, that
// fail as many as the worst steady link that fits.
pub fn highest_mean_rate(sizes: [Spread]) -> F64 {
  first = sizes.first() else return noise_rate
  steady = fit.estimate_steady(sizes.map(size => size.total)).high
  if first.packets() < min_packets or steady > max_rate { return noise_rate }

  allowed = failures_at(sizes, steady)
  var highest = steady, share = 1.0 / first.packets()
  for _ in 0..doublings {
    if share >= 1.0 { break }

    faded = farthest(steady, noise_rate, rate => {
      // The rest have at most this rate, since fewer of their flips cancel than at the steady one.
      rest = steady * failures_left(sizes, allowed, share, rate) / allowed
      rest >= 0.0 and could_hide(sizes, rest, share, rate)
    }, rough_steps)

    left = failures_left(sizes, allowed, share, faded)
    usual = farthest(0.0, steady, rate => failures_at(sizes, rate) <= left, rough_steps)
    highest = max(highest, share * faded + (1.0 - share) * usual)
    share *= 2.0
  }

  highest
}

// The failures that are expected from one check of each size.
fn failures_at(sizes: [Spread], rate: F64) -> F64 { sizes.sum(size => size.chance_at(rate)) }

// What the other packets must have, for a fade's failures to average `allowed`.
fn failures_left(sizes: [Spread], allowed: F64, share: F64, faded: F64) -> F64 {
  (allowed - share * failures_at(sizes, faded)) / (1.0 - share)
}

// Whether a share of these packets could have had the `faded` rate, and the rest the `usual` one.
fn could_hide(sizes: [Spread], usual: F64, share: F64, faded: F64) -> Bool {
  var chance = 1.0
  for size in sizes {
    if not size.has_scatter_for(usual, share, faded) { return false }

    // Even the packet that had the worst count would stay within it only half the time, so that
    // much isn't held against a fade.
    within = max(1.0 - chance_of_at_least(Int(size.worst) + 1, size.chance_at(faded)), 0.0)
    chance *= min(2.0 * within.pow(share * size.packets()), 1.0)
  }

  chance >= hiding_chance
}

fn Spread.has_scatter_for(self, usual: F64, share: F64, faded: F64) -> Bool {
  chance = @chance_at(faded)
  chance_variance = share * (1.0 - share) * (chance - @chance_at(usual)).powi(2)
  expected = @packets() * F64(checks_per_packet * (checks_per_packet - 1)) * chance_variance
  variance = @scatter_variance() + 4.0 * count_variance(chance) * expected
  expected <= max(@excess_scatter(), 0.0) + hiding_sigmas * variance.sqrt()
}

// The variance of a packet's count, if each check fails with this chance.
fn count_variance(chance: F64) -> F64 { F64(checks_per_packet) * chance * (1.0 - chance) }

// The chance that a packet has that many failures or more, if each check fails with this chance.
fn chance_of_at_least(failures: Size, chance: F64, checks: Size = checks_per_packet) -> F64 {
  var total = 0.0, ways = 1.0
  for count in reverse failures..checks + 1 {
    passed = checks - count
    total += ways * chance.powi(count) * (1.0 - chance).powi(passed)
    ways *= F64(count) / F64(passed + 1)
  }

  total
}
