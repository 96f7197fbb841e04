// Remembers what each name in each folder has stood for and when, so that old paths can be
// followed.
//
// No path is stored. A change only ends the stay of the one entry that it's about, however much is
// under it, and a path is followed a name at a time, as of one moment.
part proofs/history

import ./folders { Folders, Place }
import ./language { Language }
import ./record { Fields, Item, Node, Serial, root }
import ./spelling
import ./tree { Filing, Tree, is_well_formed, last_name, root_filing }

// A moment, as the number of changes that had been made by then.
pub type Time = Size

// All that came before `earliest` is forgotten. `stays` has those that have ended since, oldest
// first, and `arrivals` each thing that has been moved or renamed since and still exists. Anything
// else counts as having had its spot since it was created. That time is its serial, so it takes no
// room here.
pub type History {
  pub readonly earliest: Time,
  pub readonly now: Time,
  stays: Map<Spot, List<Stay>>,
  arrivals: Map<Serial, Arrival>,
  trees: ProofOnly<List<Tree>>,  // The volume as it was at each time.
}
  claim @earliest <= @now and @trees.size == @now + 1

History is Equal {
  fn equals(self, other: History) -> Bool {
    (@earliest == other.earliest and @now == other.now)
      and (@stays == other.stays and @arrivals == other.arrivals)
  }
}

// A name in one view of a folder, however it's spelled. A folder's number may be reused, but never
// while the stays in the earlier folder last.
data Spot { language: Language, folder: Size, key: List<u8> }

// A file or a folder. Only a folder has a number.
data Holder { serial: Serial, number: Size? }

// The holder had the spot from `start`, and no longer had it at `end`.
data Stay { holder: Holder, start: Time, end: Time }

// Where something is now, the name that it goes by in English, and by language when it got its
// spot.
data Arrival { folder: Size, name: Text, times: [Time; 2] }

// What had a spot at some moment, and how far back that had been so.
data Tenure { holder: Holder?, since: Time }

const vacant = Tenure { holder: none, since: 0 }

// What had a path at some moment and the folder that it was in, or else a time since which nothing
// had.
type Sighting = seen(Serial, Size) | none_since(Time)

// How far a path has been followed. The part before `start` had led to this folder ever since then.
data Waypoint { start: Size, folder: Size, since: Time }

const path_start = Waypoint { start: 0, folder: root, since: 0 }

// What has become of the last thing that had a path.
pub type Fate = at(Place) | removed | unknown

pub spec fn History.tree_at(self, time: Int) -> Tree {
  opaque
  @trees.get(time) else no_tree()
}

pub spec fn History.today(self) -> Tree { @tree_at(@now) }

// Whether what's stored tells the truth about each tree that hasn't been forgotten.
pub spec fn History.is_valid(self) -> Bool {
  opaque
  spelling.fast_keys_hold()
    and (every time in @earliest..=@now { @tree_at(time).is_valid() })
    and @has_serials()
    and @has_arrivals()
    and @has_ordered_stays()
    and @recalls_each_tree()
}

pub spec fn History.leads_up_to(self, tree: Tree) -> Bool {
  @is_valid() and identical(@today(), tree)
}

pub spec fn History.describes(self, folders: Folders) -> Bool {
  folders.is_a_tree() and @leads_up_to(folders.tree())
}

// Whether it has all of the trees that `before` had.
pub spec fn History.continues(self, before: History) -> Bool {
  @earliest == before.earliest
    and @now >= before.now
    and every time in 0..=before.now { identical(@tree_at(time), before.tree_at(time)) }
}

// Whether the only other tree that it has is this one.
pub spec fn History.adds(self, before: History, tree: Tree) -> Bool {
  @continues(before) and @now == before.now + 1 and identical(@today(), tree)
}

// Whether the trees from some time on have nothing that this one doesn't.
pub spec fn History.is_part_of(self, tree: Tree, start: Int) -> Bool {
  every time in start..=@now {
    every filing: Filing { not @tree_at(time).has(filing) or tree.has(filing) }
  }
}

// Whether the thing with this serial had a path at this time, in any spelling.
pub spec fn History.had(self, time: Int, language: Language, path: [u8], serial: Serial) -> Bool {
  any filing: Filing {
    @tree_at(time).finds(language, path, filing) and filing.item.serial == serial
  }
}

// Whether nothing had a path at any time from `first` to `last`.
pub spec fn History.had_nothing(
  self,
  language: Language,
  path: [u8],
  first: Int,
  last: Int,
) -> Bool {
  every time in first..=last { @tree_at(time).finds_nothing(language, path) }
}

// Whether the thing with this serial has had a path, and nothing else has had it since.
pub spec fn History.had_last(self, language: Language, path: [u8], serial: Serial) -> Bool {
  any time in @earliest..=@now {
    @had(time, language, path, serial) and @had_nothing(language, path, time + 1, @now)
  }
}

pub fn History.new(tree: ProofOnly<Tree>) -> History {
  claim result.now == 0 and identical(result.today(), tree)
  claim if spelling.fast_keys_hold()
      and tree.is_valid()
      and every filing: Filing { tree.has(filing) == (filing == root_filing()) } {
    result.is_valid()
  }

  history = History {
    earliest: 0,
    now: 0,
    stays: Map(),
    arrivals: Map(),
    trees: proof_only([tree]),
  }

  proof if spelling.fast_keys_hold()
      and tree.is_valid()
      and every filing: Filing { tree.has(filing) == (filing == root_filing()) } {
    one_tree_needs_nothing_stored(history)
  }

  history
}

// Whether a change to today's tree gives another that's valid, and keeps each thing's serial.
pub spec fn History.allows(self, lost: Filing?, gained: Filing?, tree: Tree) -> Bool {
  @is_valid()
    and tree.is_valid()
    and tree.differs_by(@today(), lost, gained)
    and if lost is some(was) {
      @today().has(was) and if gained is some(now) { holder_in(now) == holder_in(was) }
    } else {
      gained is some(now) and now.item.serial == @coming_serial()
    }
}

// Returns the serial that a new file or folder has to be given.
pub fn History.next_serial(self) -> Serial {
  claim result == @coming_serial()

  @now + 1
}

// The same, for claims, which can't suppose that the clock never overflows.
pub spec fn History.coming_serial(self) -> Serial { min(@now + 1, 1 << 56) }

// Each of these four is called after a change, with the tree that it left.
pub fn History.note_creation(edit self, added: ProofOnly<Filing>, tree: ProofOnly<Tree>) {
  spec was_valid = (old self).allows(none, added, tree)

  claim @adds(old self, tree)
  claim if was_valid { @is_valid() }

  @tick(tree)
  proof if was_valid { a_change_is_remembered(old self, self, none, added) }
}

// A file's first write replaces its entry, and changes no path.
pub fn History.note_write(edit self, file: ProofOnly<Filing>, node: Node, tree: ProofOnly<Tree>) {
  spec written = Filing { ..file, item: Item { ..file.item, node } }
  spec was_valid = (old self).allows(file, written, tree)

  claim @adds(old self, tree)
  claim if was_valid { @is_valid() }

  @tick(tree)
  proof if was_valid { a_change_is_remembered(old self, self, file, written) }
}

// An entry was moved from `source` to `target`, or had its names changed.
pub fn History.note_change(
  edit self,
  source: Size,
  before: Fields,
  target: Size,
  after: Fields,
  tree: ProofOnly<Tree>,
) {
  spec lost = Filing { folder: source, item: before.item() }
  spec gained = Filing { folder: target, item: after.item() }
  spec was_valid = (old self).allows(lost, gained, tree)

  claim @adds(old self, tree)
  claim if was_valid { @is_valid() }

  @tick(tree)
  times = [
    @change_spot(:english, source, before, target, after),
    @change_spot(:french, source, before, target, after),
  ]

  @arrivals[before.serial] = Arrival { folder: target, name: after.name(:english), times }
  proof if was_valid { a_change_is_remembered(old self, self, lost, gained) }
}

pub fn History.note_removal(edit self, folder: Size, fields: Fields, tree: ProofOnly<Tree>) {
  spec lost = Filing { folder, item: fields.item() }
  spec was_valid = (old self).allows(lost, none, tree)

  claim @adds(old self, tree)
  claim if was_valid { @is_valid() }

  @tick(tree)
  holder = holder_of(fields.serial, fields.node)
  english = spot_of(:english, folder, fields.name(:english))
  french = spot_of(:french, folder, fields.name(:french))

  // A removal is otherwise quick, so these three are together, to wait for memory at the same time.
  has_stays = [@stays.has(english), @stays.has(french)]
  times = @arrivals.swap_remove(holder.serial)?.times else [holder.serial; 2]
  @add_stay(english, Stay { holder, start: times[0], end: @now }, has_stays[0])
  @add_stay(french, Stay { holder, start: times[1], end: @now }, has_stays[1])
  proof if was_valid { a_change_is_remembered(old self, self, lost, none) }
}

// The clock runs on, since serials come from it.
pub fn History.forget(edit self) {
  claim @earliest == @now and identical(@today(), (old self).today())
  claim if (old self).is_valid() { @is_valid() }

  @earliest = @now
  @stays = Map()
  @arrivals = Map()
  proof if (old self).is_valid() { one_tree_needs_nothing_stored(self) }
}

inline fn History.tick(edit self, tree: ProofOnly<Tree>) {
  claim @adds(old self, tree)

  @now += 1
  @trees = proof_only(@trees + [tree])
}

// Ends an entry's stay if its spot has changed, and returns when it got the one that it has now.
inline fn History.change_spot(
  edit self,
  language: Language,
  source: Size,
  before: Fields,
  target: Size,
  after: Fields,
) -> Time {
  spec lost = Filing { folder: source, item: before.item() }
  spec gained = Filing { folder: target, item: after.item() }
  spec was = site_of(lost, language)
  spec start = (old self).since(before.serial, language)
  spec stay = Stay { holder: holder_in(lost), start, end: old @now }

  claim if spelling.shortcuts_hold() and spelling.fast_keys_hold() {
    if site_of(gained, language) == was {
      result == start and identical(@stays, old @stays)
    } else {
      result == @now and has_one_more(@stays, old @stays, was, stay)
    }
  }

  (name, since) = (before.name(language), @arrival_time(before.serial, language))
  if source == target and spelling.are_same(name, after.name(language)) { return since }
  spot = spot_of(language, source, name)
  has_stays = @stays.has(spot)
  holder = holder_of(before.serial, before.node)
  @add_stay(spot, Stay { holder, start: since, end: @now }, has_stays)
  @now
}

// Most spots only ever have one stay, and pushing onto an empty list would make room for more.
inline fn History.add_stay(edit self, take spot: Spot, stay: Stay, has_stays: Bool) {
  proved require has_stays == @stays.has(spot)
  claim has_one_more(@stays, old @stays, (old spot).site(), stay)
  claim every other: Spot {
    other == old spot or @stays.has(other) == (old @stays).has(other)
  }

  if has_stays { @stays[spot].push(stay) } else { @stays.put(spot, [stay]) }
}

fn History.arrival_time(self, serial: Serial, language: Language) -> Time {
  claim result == @since(serial, language)

  if @arrivals.get(serial) is some(arrival) { arrival.times[Int(language)] } else { serial }
}

// Finds the last thing that had a path, which has to be well formed.
//
// It looks at today first. Each miss says how far back the same would happen, so it only looks
// again at a moment when one of the path's names stood for something else, and only from that name
// on.
pub fn History.follow(self, folders: Folders, language: Language, path: Str) -> Fate {
  spec is_ready = @describes(folders) and is_well_formed(path)

  claim if is_ready {
    match result {
      :at(place) => folders.has_at(place)
        and @today().has(folders.filing(place))
        and @had_last(language, path, folders.filing(place).item.serial)
      :removed => any serial: Serial {
        @had_last(language, path, serial) and not @today().has_serial(serial)
      }
      :unknown => @had_nothing(language, path, @earliest, @now)
    }
  }

  var time = @now, waypoints = List<Waypoint>()
  loop {
    invariant if is_ready { @had_nothing(language, path, time + 1, @now) }

    // Going back never passes a waypoint that's left, so each of them still holds.
    invariant are_rising(waypoints, time + 1)
    invariant if is_ready { @are_on_the_way(waypoints, language, path, time) }
    decreases time

    match @look_at(folders, language, path, time, edit waypoints) {
      :seen(serial, folder) => {
        (_, some(name)) = path.cut_last('/') else panic("a path has a slash")
        return @fate_of(folders, language, serial, folder, name, proof_only(time))
      }
      :none_since(since) => {
        if since <= @earliest { return :unknown }
        time = since - 1
      }
    }
  }
}

// Follows a path as of one moment, from the last of the waypoints. It leaves one before each name
// that's newer than all before it, so the last is where an earlier moment would first differ.
fn History.look_at(
  self,
  folders: Folders,
  language: Language,
  path: Str,
  time: Time,
  edit waypoints: List<Waypoint>,
) -> Sighting {
  spec is_ready = @describes(folders)
    and is_well_formed(path)
    and @are_on_the_way(old waypoints, language, path, time)

  proved require @earliest <= time <= @now and are_rising(waypoints, time + 1)
  claim if result is :none_since(since) {
    since <= time
      and are_rising(waypoints, since)
      and if is_ready {
        @had_nothing(language, path, max(since, @earliest), time)
          and @are_on_the_way(waypoints, language, path, time)
      }
  }

  claim if is_ready and result is :seen(serial, folder) {
    @had(time, language, path, serial) and @had_in(time, language, folder, last_name(path), serial)
  }

  var at = waypoints.pop() else path_start
  loop {
    invariant at.since <= time and are_rising(waypoints, at.since)
    invariant if is_ready {
      @is_on_the_way(at, language, path, time) and @are_on_the_way(waypoints, language, path, time)
    }

    end = at.start + 1 + path[at.start + 1..].find_or_end('/')
    tenure = @tenure_at(folders, language, at.folder, path[at.start + 1..end], time)
    if tenure.since > at.since { waypoints.push(at) }
    since = max(at.since, tenure.since)
    proof if is_ready {
      a_tenure_takes_a_step(
        self,
        language,
        path,
        at.start,
        end,
        at.folder,
        tenure.holder,
        max(since, @earliest),
        time,
      )
    }

    holder = tenure.holder else return :none_since(since)
    if end == path.size { return :seen(holder.serial, at.folder) }
    at = Waypoint { start: end, folder: holder.number else return :none_since(since), since }
  }
}

fn History.tenure_at(
  self,
  folders: Folders,
  language: Language,
  folder: Size,
  name: Str,
  time: Time,
) -> Tenure {
  spec is_ready = @describes(folders)
  spec site = Site { language, folder, key: spelling.key(name) }

  proved require @earliest <= time <= @now
  claim result.since <= time
  claim if name.size > spelling.max_name_size {
    result.holder is none
  } else {
    if is_ready {
      @was_held_by(site, result.holder, max(result.since, @earliest), time)
    }
  }

  if name.size > spelling.max_name_size { return vacant }
  found = folders.find(folder, language, name)
  proof if is_ready {
    a_search_finds_the_holder(folders, language, folder, name, found)
  }

  if found is some(place) {
    record = folders.record(place)
    holder = holder_of(record.serial(), record.node())
    since = @arrival_time(holder.serial, language)
    if since <= time {
      proof if is_ready { a_holder_has_held_since_it_arrived(self, site, holder, time) }
      return Tenure { holder, since }
    }
  }

  spot = spot_of(language, folder, name)
  tenure = if @stays.get(spot) is some(stays) { tenure_in(stays, time) } else { vacant }
  proof if is_ready {
    prove @has_ordered_stays() and @is_ordered_at(site)
    prove are_in_order(stays_at(@stays, site), @now)
    prove tenure.is_told_by(stays_at(@stays, site), time)
    the_stays_tell_the_rest(self, site, tenure, time)
  }

  tenure
}

fn tenure_in(stays: [Stay], time: Time) -> Tenure {
  claim result.since <= time
  claim every end: Time {
    if are_in_order(stays, end) { result.is_told_by(stays, time) }
  }

  begun = stays.partition_point(stay => stay.start <= time)
  if begun == 0 { return vacant }
  last = stays[begun - 1]
  if time < last.end {
    Tenure { holder: last.holder, since: last.start }
  } else {
    Tenure { holder: none, since: last.end }
  }
}

// Finds something that had this name in this folder at some time.
fn History.fate_of(
  self,
  folders: Folders,
  language: Language,
  serial: Serial,
  folder: Size,
  name: Str,
  time: ProofOnly<Time>,
) -> Fate {
  spec is_ready = @describes(folders)
    and @earliest <= time <= @now
    and @had_in(time, language, folder, name, serial)

  claim result is not :unknown
  claim if is_ready and result is :at(place) {
    folders.has_at(place)
      and @today().has(folders.filing(place))
      and folders.filing(place).item.serial == serial
  }

  claim if is_ready and result is :removed { not @today().has_serial(serial) }

  found = if @arrivals.get(serial) is some(arrival) {
    folders.find(arrival.folder, :english, arrival.name)
  } else {
    folders.find(folder, language, name)
  }

  prove every filing: Filing {
    if is_ready and @today().has(filing) and filing.item.serial == serial {
      found is some(place) and folders.filing(place) == filing
    }
  } by {
    a_survivor_is_where_it_was_or_arrived(self, time, language, folder, name, filing)
    if found is some(place) {
      tree.no_two_filings_clash(@today(), filing, folders.filing(place))
    }
  }

  place = found else return :removed
  if folders.record(place).serial() == serial { :at(place) } else { :removed }
}

fn spot_of(language: Language, folder: Size, name: Str) -> Spot {
  require name.size <= spelling.max_name_size
  claim result.language == language
  claim if spelling.fast_keys_hold() {
    result.site() == Site { language, folder, key: spelling.key(name) }
  }

  Spot { language, folder, key: spelling.owned_key(name) }
}

fn holder_of(serial: Serial, node: Node) -> Holder {
  Holder { serial, number: if node is :folder(number) { number } else { none } }
}
