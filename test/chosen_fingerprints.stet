// Times grouping when a font's author chooses every fingerprint, which is more than knowing the key
// allows. It fails if a font isn't grouped as it should be, or takes too long.

import random
import ../core/copies
import ../core/dedup
import ../core/identity { Identity }
import ../core/labeling { Label }
import ../core/pose { Level }
import ../core/shape { Glyph }
import ./timing { check_groups, copies_time_limit, line, max_glyphs, on, time_limit, timed }

// At this size, even moving a list's items along for each glyph would take too long.
const font_size = 600_000

type Order = ascending | descending | up_and_down | from_both_ends | in_runs | shuffled
type Crowding = all_equal | a_few_crowds | in_pairs | consecutive | evenly_spaced | same_low_bits

// The numbers from 0 up to `count`.
fn numbers_in(order: Order, count: Size, edit rng: random.Rng) -> List<Int> {
  var numbers = List.filled_by(count, number => number)
  match order {
    :ascending => {}
    :descending => numbers.reverse()
    :up_and_down => numbers.sort_by_int(n => if n % 2 == 0 { n } else { 2 * count - n })
    :from_both_ends => numbers.sort_by_int(n => min(n, count - n))
    :in_runs => numbers.sort_by_int(n => n % 1000)
    :shuffled => rng.shuffle(edit numbers)
  }

  numbers
}

table fingerprint_for(crowding: Crowding, number: u64) -> u64 {
  :all_equal     | _ => 0
  :a_few_crowds  | _ => number % 3
  :in_pairs      | _ => number / 2
  :consecutive   | _ => number
  :evenly_spaced | _ => number *% u64(12 * font_size)
  :same_low_bits | _ => number <<% 32
}

// A drawn glyph has a number, which is in its label or else is the length of its one line.
fn number_of(identity: Identity) -> u64 {
  if identity.label is [number] { return u64.wrap(number) }
  [[a, b]] = identity.form else return 0
  u64((Int(a.x) - Int(b.x)).abs() + (Int(a.y) - Int(b.y)).abs())
}

// Times both ways of grouping, on a font that repeats `count` different glyphs.
fn time_font(
  name: Str,
  font: [Glyph],
  labels: [Label]?,
  count: Size,
  level: Level,
  crowding: Crowding,
) {
  require if labels is some(given) { given.size == font.size }

  found = timed(name, font, time_limit, () => {
    dedup.group_by_outline(font, labels, identity => fingerprint_for(crowding, number_of(identity)))
  })

  check_groups(found.group_of, count)

  with_recipes = timed("{name}, finding {level.name} copies", font, copies_time_limit, () => {
    copies.find(font, labels, level, identity => fingerprint_for(crowding, number_of(identity)))
  })

  check_groups(with_recipes.grouping.group_of, count)
}

// Draws how often the glyphs repeat, whether their outlines or their labels differ, and the level.
fn time_drawn_font(crowding: Crowding, order: Order, edit rng: random.Rng) {
  count = font_size / (1 + rng.below(3))
  numbers = numbers_in(order, count, edit rng)
  is_labeled = rng.below(2) == 0
  level = Level.all[rng.below(Level.all.size)]

  var font = List<Glyph>(), labels = List<Label>()
  for index in 0..font_size {
    number = numbers[index % count]
    font.push([[on(0, 0), on(if is_labeled { 0 } else { number }, 0)]])
    labels.push([number])
  }

  time_font(
    "{crowding.name}, {order.name}",
    font,
    if is_labeled { labels[..] } else { none },
    count,
    level,
    crowding,
  )
}

// Here it's each comparison that could be slow.
fn time_costly_comparisons(edit rng: random.Rng) {
  numbers = numbers_in(:shuffled, max_glyphs, edit rng)

  alike: List<Glyph> = numbers.map(number => [line(99) + [on(number, 1)]])
  time_font("alike until the last point", alike, none, max_glyphs, :in_place, :all_equal)

  blanks = List.filled(max_glyphs, Glyph())
  labels = numbers.map(number => List.filled(99, 0) + [number])
  time_font("alike until a label's last number", blanks, labels, max_glyphs, :moved, :all_equal)

  // Comparing two glyphs mustn't read all of the larger one.
  var uneven: List<Glyph> = numbers.map(number => [[on(0, 0), on(number, 1)]])
  uneven[0] = [[on(0, 0), on(numbers[0], 1)] + line(1_000_000)]
  uneven[1].append(List.filled(500_000, line(3)))
  time_font("two huge among many small", uneven, none, max_glyphs, :in_place, :all_equal)
}

fn main() {
  var rng = random.new(1)
  for order in Order.all { time_drawn_font(:all_equal, order, edit rng) }
  for crowding in Crowding.all {
    for _ in 0..2 {
      time_drawn_font(crowding, Order.all[rng.below(Order.all.size)], edit rng)
    }
  }

  time_costly_comparisons(edit rng)
}
