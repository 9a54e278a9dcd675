import random
import ./lake

fn hippo_at(x: lake.Across) -> Hippo { Hippo { at: Spot { x, y: 0 } } }

// Prompts the first hippo, and counts each one's yawns until the lake is still.
fn yawn_counts(start: [Hippo]) -> List<Int> {
  var herd = next(start, 0), counts = List.filled(start.size, 0)
  while not is_still(herd) {
    for index, member in herd {
      if member.mood == :yawning(0) { counts[index] += 1 }
    }

    herd = next(herd, none)
  }

  counts
}

test "a yawn passes along a line of hippos, as far as the first gap that's too wide" {
  line = [hippo_at(0), hippo_at(100), hippo_at(275), hippo_at(451), hippo_at(551)]
  expect yawn_counts(line) == [1, 1, 1, 0, 0]
}

test "left alone, one yawn makes one ring that reaches every hippo once" {
  var rng = random.new(each(1, 2, 3))
  herd = lake.scatter(edit rng).map(at => Hippo { at })
  expect yawn_counts(herd).all(count => count == 1)
}

test "clean teeth carry a yawn over a wide gap, and only away from their owner" {
  cleaned = Hippo { ..hippo_at(1000), teeth: [500; 4] }
  expect yawn_counts([cleaned, hippo_at(1600), hippo_at(300)]) == [1, 1, 0]
  expect yawn_counts([hippo_at(1600), cleaned]) == [1, 0]
}

test "a gleam dazzles only the resting hippos that are beyond plain sight" {
  cleaned = Hippo { ..hippo_at(0), mood: :yawning(12), teeth: [500; 4] }
  resting = [175, 176, 675, 676].map(x => Hippo { ..hippo_at(x), mood: :resting(5) })
  moods = next([cleaned] + resting, none).map(member => member.mood)
  expect moods[1..] == [:resting(4), :resting(10), :resting(10), :resting(4)]
}

test "a dull yawn is caught sooner by nearer hippos, and never in its first four ticks" {
  (gap, earliest) =
    each((100, 4), (120, 4), (121, 5), (144, 5), (145, 6), (168, 6), (169, 7), (175, 7))
  for age in 0..16 {
    pair = next([Hippo { ..hippo_at(0), mood: :yawning(age) }, hippo_at(gap)], none)
    expect pair[1].is_yawning() == (earliest <= age <= 13)
  }
}
