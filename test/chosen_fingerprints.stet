// Times grouping when a font's author chooses every fingerprint, which is more than knowing the key
// allows. It fails if a font isn't grouped as it should be, or takes too long.

import random
import ../core/copies
import ../core/dedup
import ../core/identity { Identity }
import ../core/labeling { Label }
import ../core/pose { Level }
import ../core/shape { Glyph }
import ./sample_fonts { line, max_glyphs, on }
import ./timing { Trial, copies_time_limit, repeating, time_limit }

// At this size, even moving a list's items along for each glyph would take too long.
const font_size = 600_000

type Order = ascending | descending | up_and_down | from_both_ends | in_runs | shuffled
type Crowding = all_equal | a_few_crowds | in_pairs | consecutive | evenly_spaced | same_low_bits

// The numbers from 0 up to `count`.
fn numbers_in(order: Order, count: Size, edit rng: random.Rng) -> List<Int> {
  var numbers = List.filled_by(count, number => number)
  match order {
    :ascending => {}
    :descending => numbers.reverse()
    :up_and_down => numbers.sort_by_int(n => if n % 2 == 0 { n } else { 2 * count - n })
    :from_both_ends => numbers.sort_by_int(n => min(n, count - n))
    :in_runs => numbers.sort_by_int(n => n % 1000)
    :shuffled => rng.shuffle(edit numbers)
  }

  numbers
}

table fingerprint_for(crowding: Crowding, number: u64) -> u64 {
  :all_equal     | _ => 0
  :a_few_crowds  | _ => number % 3
  :in_pairs      | _ => number / 2
  :consecutive   | _ => number
  :evenly_spaced | _ => number *% u64(12 * font_size)
  :same_low_bits | _ => number <<% 32
}

// A drawn glyph has a number, which is in its label or else is the length of its one line.
fn number_of(identity: Identity) -> u64 {
  if identity.label is [number] { return u64.wrap(number) }
  [[a, b]] = identity.form else return 0
  u64((Int(a.x) - Int(b.x)).abs() + (Int(a.y) - Int(b.y)).abs())
}

// The public calls choose their own fingerprints, so this times the two that they're built on.
fn try_crowded(trial: Trial, level: Level, crowding: Crowding) {
  require if trial.labels is some(given) { given.size == trial.font.size }

  trial.time_groups_by(time_limit, () => {
    dedup.group_by_outline(
      trial.font,
      trial.labels,
      identity => fingerprint_for(crowding, number_of(identity)),
    )
  })

  _ = trial.time_copies_by(level, copies_time_limit, () => {
    copies.find(
      trial.font,
      trial.labels,
      level,
      identity => fingerprint_for(crowding, number_of(identity)),
    )
  })
}

// Draws how often the glyphs repeat, whether their outlines or their labels differ, and the level.
fn try_drawn_font(crowding: Crowding, order: Order, edit rng: random.Rng) {
  count = font_size / (1 + rng.below(3))
  numbers = numbers_in(order, count, edit rng)
  is_labeled = rng.below(2) == 0
  level = Level.all[rng.below(Level.all.size)]

  var font = List<Glyph>(), labels = List<Label>()
  for index in 0..font_size {
    number = numbers[index % count]
    font.push([[on(0, 0), on(if is_labeled { 0 } else { number }, 0)]])
    labels.push([number])
  }

  name = "{crowding.name}, {order.name}"
  trial = Trial {
    name,
    font,
    labels: if is_labeled { labels[..] } else { none },
    group_of: repeating(count, font_size),
  }

  try_crowded(trial, level, crowding)
}

// Here it's each comparison that could be slow.
fn try_costly_comparisons(edit rng: random.Rng) {
  numbers = numbers_in(:shuffled, max_glyphs, edit rng)
  alone = List.filled_by(max_glyphs, index => index)

  alike: List<Glyph> = numbers.map(number => [line(99) + [on(number, 1)]])
  by_point = Trial { name: "alike until the last point", font: alike, group_of: alone }
  try_crowded(by_point, :in_place, :all_equal)

  blanks = List.filled(max_glyphs, Glyph())
  labels = numbers.map(number => List.filled(99, 0) + [number])
  name = "alike until a label's last number"
  try_crowded(Trial { name, font: blanks, labels: labels[..], group_of: alone }, :moved, :all_equal)

  // Comparing two glyphs mustn't read all of the larger one.
  var uneven: List<Glyph> = numbers.map(number => [[on(0, 0), on(number, 1)]])
  uneven[0] = [[on(0, 0), on(numbers[0], 1)] + line(1_000_000)]
  uneven[1].append(List.filled(500_000, line(3)))
  by_size = Trial { name: "two huge among many small", font: uneven, group_of: alone }
  try_crowded(by_size, :in_place, :all_equal)
}

fn main() {
  var rng = random.new(1)
  for order in Order.all { try_drawn_font(:all_equal, order, edit rng) }
  for crowding in Crowding.all {
    for _ in 0..2 {
      try_drawn_font(crowding, Order.all[rng.below(Order.all.size)], edit rng)
    }
  }

  try_costly_comparisons(edit rng)
}
