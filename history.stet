// Remembers what each name in each folder has stood for and when, so that old paths can be
// followed.
//
// No path is stored. A change only ends the stay of the one entry that it's about, however much is
// under it, and a path is followed a name at a time, as of one moment.
import ./folders { Folders, Place }
import ./known_paths { root }
import ./language { Language }
import ./record { Fields, Node, Serial }
import ./spelling

// A moment, as the number of changes that had been made by then.
pub type Time = Size

// `stays` has those that have ended, oldest first. `arrivals` has each thing that still exists and
// has been moved or renamed. Anything else has been where it is since it was created, and that time
// is its serial, so it takes no room here. All that came before `earliest` is forgotten.
pub type History {
  earliest: Time,
  now: Time,
  stays: Map<Spot, List<Stay>>,
  arrivals: Map<Serial, Arrival>,
}

// A name in one view of a folder, however it's spelled. A folder's number may be reused, but never
// while the stays in the earlier folder last.
data Spot { language: Language, folder: Size, key: List<u8> }

// A file or a folder. Only a folder has a number.
data Holder { serial: Serial, number: Size? }

// The holder had the spot from `start`, and no longer had it at `end`.
data Stay { holder: Holder, start: Time, end: Time }

// Where something is now, the name that it goes by in English, and by language when it got its
// spot.
data Arrival { folder: Size, name: Text, times: [Time; 2] }

// What had a spot at some moment, and how far back that had been so.
data Tenure { holder: Holder?, since: Time }

// What had a path at some moment and the folder that it was in, or else a time since which nothing
// had.
type Sighting = seen(Serial, Size) | none_since(Time)

// What has become of the last thing that had a path.
pub type Fate = at(Place) | removed | unknown

pub fn History.new() -> History {
  History { earliest: 0, now: 0, stays: Map(), arrivals: Map() }
}

// Returns the serial that a new file or folder has to be given.
pub fn History.next_serial(self) -> Serial {
  claim result == @coming_serial()

  @now + 1
}

// The same, for claims, which can't suppose that the clock never overflows.
pub spec fn History.coming_serial(self) -> Serial { min(@now + 1, 1 << 56) }

pub fn History.note_creation(edit self) { @now += 1 }

// Notes that an entry was moved from `source` to `target`, or had its fields replaced.
pub fn History.note_change(edit self, source: Size, before: Fields, target: Size, after: Fields) {
  @now += 1
  holder = holder_of(before.serial, before.node)
  var times = @arrival_times(holder.serial)
  for language in Language.all {
    name = before.name(language)
    if source == target and spelling.are_same(name, after.name(language)) { continue }
    spot = spot_of(language, source, name)
    has_stays = @stays.has(spot)
    @add_stay(spot, Stay { holder, start: times[Int(language)], end: @now }, has_stays)
    times[Int(language)] = @now
  }

  @arrivals[holder.serial] = Arrival { folder: target, name: after.name(:english), times }
}

pub fn History.note_removal(edit self, folder: Size, fields: Fields) {
  @now += 1
  holder = holder_of(fields.serial, fields.node)
  english = spot_of(:english, folder, fields.name(:english))
  french = spot_of(:french, folder, fields.name(:french))

  // A removal is otherwise quick, so these three are together, to wait for memory at the same time.
  has_stays = [@stays.has(english), @stays.has(french)]
  times = @arrivals.swap_remove(holder.serial)?.times else [holder.serial; 2]
  @add_stay(english, Stay { holder, start: times[0], end: @now }, has_stays[0])
  @add_stay(french, Stay { holder, start: times[1], end: @now }, has_stays[1])
}

// The clock runs on, since serials come from it.
pub fn History.forget(edit self) {
  @earliest = @now
  @stays = Map()
  @arrivals = Map()
}

// Most spots only ever have one stay, and pushing onto an empty list would make room for more.
inline fn History.add_stay(edit self, take spot: Spot, stay: Stay, has_stays: Bool) {
  proved require has_stays == @stays.has(spot)

  if has_stays { @stays[spot].push(stay) } else { @stays.put(spot, [stay]) }
}

fn History.arrival_times(self, serial: Serial) -> [Time; 2] {
  @arrivals.get(serial)?.times else [serial; 2]
}

// Finds the last thing that had a path, which has to be well formed and not the root's.
//
// It looks at today first. Each miss says how far back the same would happen, so it only looks
// again at a moment when one of the path's names stood for something else.
pub fn History.follow(self, folders: Folders, language: Language, path: Str) -> Fate {
  var time = @now
  loop {
    match @look_at(folders, language, path, time) {
      :seen(serial, folder) => {
        (_, some(name)) = path.cut_last('/') else panic("a path has a slash")
        return @fate_of(folders, language, serial, folder, name)
      }
      :none_since(since) => {
        if since <= @earliest { return :unknown }
        time = since - 1
      }
    }
  }
}

fn History.look_at(self, folders: Folders, language: Language, path: Str, time: Time) -> Sighting {
  var folder = root, start = 0, since: Time = 0
  loop {
    end = start + 1 + path[start + 1..].find_or_end('/')
    tenure = @tenure_at(folders, language, folder, path[start + 1..end], time)
    since = max(since, tenure.since)
    holder = tenure.holder else return :none_since(since)
    if end == path.size { return :seen(holder.serial, folder) }
    folder = holder.number else return :none_since(since)
    start = end
  }
}

fn History.tenure_at(
  self,
  folders: Folders,
  language: Language,
  folder: Size,
  name: Str,
  time: Time,
) -> Tenure {
  if name.size > spelling.max_name_size { return Tenure { holder: none, since: 0 } }
  if folders.find(folder, language, name) is some(place) {
    record = folders.record(place)
    since = @arrival_times(record.serial())[Int(language)]
    if since <= time {
      return Tenure { holder: holder_of(record.serial(), record.node()), since }
    }
  }

  stays = @stays.get(spot_of(language, folder, name)) else return Tenure { holder: none, since: 0 }
  tenure_in(stays, time)
}

fn tenure_in(stays: [Stay], time: Time) -> Tenure {
  begun = stays.partition_point(stay => stay.start <= time)
  if begun == 0 { return Tenure { holder: none, since: 0 } }
  last = stays[begun - 1]
  if time < last.end {
    Tenure { holder: last.holder, since: last.start }
  } else {
    Tenure { holder: none, since: last.end }
  }
}

// Finds something that once had this name in this folder.
fn History.fate_of(
  self,
  folders: Folders,
  language: Language,
  serial: Serial,
  folder: Size,
  name: Str,
) -> Fate {
  found = if @arrivals.get(serial) is some(arrival) {
    folders.find(arrival.folder, :english, arrival.name)
  } else {
    folders.find(folder, language, name)
  }

  if found is some(place) and folders.record(place).serial() == serial {
    :at(place)
  } else {
    :removed
  }
}

fn spot_of(language: Language, folder: Size, name: Str) -> Spot {
  require name.size <= spelling.max_name_size

  Spot { language, folder, key: spelling.with_key(name, key => copy key) }
}

fn holder_of(serial: Serial, node: Node) -> Holder {
  Holder { serial, number: if node is :folder(number) { number } else { none } }
}
