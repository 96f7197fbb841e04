// Remembers what each name in each folder has stood for and when, so that old paths can be
// followed.
//
// No path is stored. A change only ends the stay of the one entry that it's about, however much is
// under it, and a path is followed a name at a time, as of one moment.
import ./folders { Folders, Place }
import ./known_paths { root }
import ./language { Language }
import ./record { Fields, Node, Serial }
import ./spelling

// A moment, as the number of changes that had been made by then.
pub type Time = Size

// `stays` has those that have ended, oldest first. `arrivals` has each thing that still exists and
// has changed its spot. Anything else has been where it is since it was created, and that time is
// its serial, so it takes no room here. All that came before `earliest` is forgotten.
pub type History {
  earliest: Time,
  now: Time,
  stays: Map<Spot, List<Stay>>,
  arrivals: Map<(Serial, Language), Arrival>,
}

// A name in one view of a folder, however it's spelled. A folder's number may be reused, but never
// while the stays in the earlier folder last.
data Spot { language: Language, folder: Size, key: List<u8> }

// A file or a folder. Only a folder has a number.
data Holder { serial: Serial, number: Size? }

// The holder had the spot from `start`, and no longer had it at `end`.
data Stay { holder: Holder, start: Time, end: Time }

// Where something is now, and when it got there. `name` may be another spelling of its name.
data Arrival { folder: Size, name: Text, time: Time }

// What had a spot at some moment, and how far back that had been so.
data Tenure { holder: Holder?, since: Time }

// What had a path at some moment and the folder that it was in, or else a time since which nothing
// had.
type Sighting = seen(Serial, Size) | none_since(Time)

// What has become of the last thing that had a path.
pub type Fate = at(Place) | removed | unknown

pub fn History.new() -> History {
  History { earliest: 0, now: 0, stays: Map(), arrivals: Map() }
}

// Returns the serial that a new file or folder has to be given.
pub fn History.next_serial(self) -> Serial { @now + 1 }

pub fn History.note_creation(edit self) { @now += 1 }

// Notes that an entry was moved from `source` to `target`, or had its fields replaced.
pub fn History.note_change(edit self, source: Size, before: Fields, target: Size, after: Fields) {
  @now += 1
  for language in Language.all {
    name = after.name(language)
    if source == target and spelling.are_same(before.name(language), name) { continue }
    @end_stay(language, source, before)
    @arrivals[(after.serial, language)] = Arrival { folder: target, name, time: @now }
  }
}

pub fn History.note_removal(edit self, folder: Size, fields: Fields) {
  @now += 1
  for language in Language.all {
    @end_stay(language, folder, fields)
    @arrivals.swap_remove((fields.serial, language))
  }
}

// The clock runs on, since serials come from it.
pub fn History.forget(edit self) {
  @earliest = @now
  @stays = Map()
  @arrivals = Map()
}

fn History.end_stay(edit self, language: Language, folder: Size, fields: Fields) {
  holder = holder_of(fields.serial, fields.node)
  stay = Stay { holder, start: @arrival_time(fields.serial, language), end: @now }
  @stays.get_or_insert(spot_of(language, folder, fields.name(language)), []).push(stay)
}

fn History.arrival_time(self, serial: Serial, language: Language) -> Time {
  @arrivals.get((serial, language))?.time else serial
}

// Finds the last thing that had a path, which has to be well formed and not the root's.
//
// It looks at today first. Each miss says how far back the same would happen, so it only looks
// again at a moment when one of the path's names stood for something else.
pub fn History.follow(self, folders: Folders, language: Language, path: Str) -> Fate {
  var time = @now
  loop {
    match @look_at(folders, language, path, time) {
      :seen(serial, folder) => {
        (_, some(name)) = path.cut_last('/') else panic("a path has a slash")
        return @fate_of(folders, language, serial, folder, name)
      }
      :none_since(since) => {
        if since <= @earliest { return :unknown }
        time = since - 1
      }
    }
  }
}

fn History.look_at(self, folders: Folders, language: Language, path: Str, time: Time) -> Sighting {
  var folder = root, start = 0, since: Time = 0
  loop {
    end = start + 1 + path[start + 1..].find_or_end('/')
    tenure = @tenure_at(folders, language, folder, path[start + 1..end], time)
    since = max(since, tenure.since)
    holder = tenure.holder else return :none_since(since)
    if end == path.size { return :seen(holder.serial, folder) }
    folder = holder.number else return :none_since(since)
    start = end
  }
}

fn History.tenure_at(
  self,
  folders: Folders,
  language: Language,
  folder: Size,
  name: Str,
  time: Time,
) -> Tenure {
  if name.size > spelling.max_name_size { return Tenure { holder: none, since: 0 } }
  if folders.find(folder, language, name) is some(place) {
    record = folders.record(place)
    since = @arrival_time(record.serial(), language)
    if since <= time {
      return Tenure { holder: holder_of(record.serial(), record.node()), since }
    }
  }

  stays = @stays.get(spot_of(language, folder, name)) else return Tenure { holder: none, since: 0 }
  tenure_in(stays, time)
}

fn tenure_in(stays: [Stay], time: Time) -> Tenure {
  begun = stays.partition_point(stay => stay.start <= time)
  if begun == 0 { return Tenure { holder: none, since: 0 } }
  last = stays[begun - 1]
  if time < last.end {
    Tenure { holder: last.holder, since: last.start }
  } else {
    Tenure { holder: none, since: last.end }
  }
}

// Finds something that once had this name in this folder.
fn History.fate_of(
  self,
  folders: Folders,
  language: Language,
  serial: Serial,
  folder: Size,
  name: Str,
) -> Fate {
  found = if @arrivals.get((serial, language)) is some(arrival) {
    folders.find(arrival.folder, language, arrival.name)
  } else {
    folders.find(folder, language, name)
  }

  if found is some(place) and folders.record(place).serial() == serial {
    :at(place)
  } else {
    :removed
  }
}

fn spot_of(language: Language, folder: Size, name: Str) -> Spot {
  require name.size <= spelling.max_name_size

  Spot { language, folder, key: spelling.with_key(name, key => copy key) }
}

fn holder_of(serial: Serial, node: Node) -> Holder {
  Holder { serial, number: if node is :folder(number) { number } else { none } }
}
