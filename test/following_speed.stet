// Checks that following a path takes time in proportion to its length, if none of its names has
// changed hands. A deep chain of folders is put together and then changed, in each of several
// orders, and each name is only ever given to one of them.
import bilingual { Language, Volume }
import random

const depth = 2000

// Following may take this many times as long as walking the path once. Walking it again for each
// name would take a thousand times.
const most_walks = 40

type Order = top_down | bottom_up | shuffled
type Change = translate | rename | move_out | remove

fn Order.levels(self, edit rng: random.Rng) -> List<Int> {
  var levels = List.filled_by(depth, level => level)
  match self {
    :top_down => {}
    :bottom_up => levels.reverse()
    :shuffled => rng.shuffle(edit levels)
  }

  levels
}

fn path_of(names: [Text]) -> Text { "/{names.join("/")}" }

// Creates each folder in the root, and then puts each in the one above it, in the given order.
fn build(names: [Text], order: Order, edit rng: random.Rng) -> Volume {
  var volume = Volume.new(), is_joined = List.filled(depth, false)
  for name in names { volume.create_folder(:english, "/{name}") }
  for level in order.levels(edit rng) {
    if level == 0 { continue }
    top = is_joined[..level].find_last_where(joined => not joined) else 0
    volume.move(:english, "/{names[level]}", path_of(names[top..level]))
    is_joined[level] = true
  }

  volume
}

// Changes each of the chain's folders once.
fn change_all(edit volume: Volume, names: [Text], change: Change, levels: [Int]) {
  var current = copy names, is_in_root = List.filled_by(depth, level => level == 0)
  for level in levels {
    top = is_in_root[..=level].find_last_where(is_top => is_top) else 0
    path = path_of(current[top..=level])
    match change {
      :translate => volume.set_translation(:english, path, "f{level}")
      :rename => {
        current[level] = "r{level}"
        volume.rename(:english, path, current[level])
      }
      :move_out => {
        volume.move(:english, path, "/")
        is_in_root[level] = true
      }
      :remove => volume.remove(:english, path)
    }
  }
}

// Returns the best of a few times, so that a busy machine doesn't matter.
fn time<E>(call: fn() fails E) -> Duration {
  var best = 1h
  for _ in 0..3 {
    start = Clock.monotonic()
    call()
    best = min(best, Clock.monotonic() - start)
  }

  best
}

fn check(volume: Volume, path: Str, limit: Duration, what: Str) {
  for language in Language.all {
    for link in [path, "{path}/x"] {
      spent = time(() => {
        _ = volume.follow(language, link) catch _ { "" }
      })

      if spent > limit {
        panic("following took {spent}, and not under {limit}, after {what}")
      }
    }
  }
}

fn main() {
  var rng = random.new(1)
  names = List.filled_by(depth, level => "d{level}")
  path = path_of(names)
  for built in Order.all {
    whole = build(names, built, edit rng)
    limit = time(() => { _ = whole.spell(:english, path) }) * most_walks
    check(whole, path, limit, "building {built}")
    for change in Change.all {
      for order in Order.all {
        if change == :remove and order != :bottom_up { continue }
        var volume = copy whole
        change_all(edit volume, names, change, order.levels(edit rng))
        check(volume, path, limit, "building {built} and then {change}, {order}")
      }
    }
  }
}
