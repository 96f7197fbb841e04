// Why the stays and arrivals tell what each name stood for in each earlier tree.
part of history

// A spot, with a key that only claims have worked out.
spec data Site { language: Language, folder: Size, key: List<u8> }

spec fn no_tree() -> Tree { Tree { groups: [], own_filings: [], depths: [] } }

spec fn Spot.site(self) -> Site { Site { language: @language, folder: @folder, key: @key } }

spec fn site_of(filing: Filing, language: Language) -> Site {
  Site { language, folder: filing.folder, key: filing.item.key(language) }
}

spec fn holder_in(filing: Filing) -> Holder {
  Holder { serial: filing.item.serial, number: tree.number_of(filing) }
}

spec fn is_held_by(filing: Filing?, site: Site, holder: Holder) -> Bool {
  filing is some(given) and site_of(given, site.language) == site and holder_in(given) == holder
}

spec fn holds(tree: Tree, site: Site, holder: Holder) -> Bool {
  opaque
  any filing: Filing { tree.has(filing) and is_held_by(filing, site, holder) }
}

spec fn stays_at(stays: Map<Spot, List<Stay>>, site: Site) -> [Stay] {
  opaque
  if site.key.size > 1 << 48 { return [] }
  stays.get(Spot { language: site.language, folder: site.folder, key: site.key }) else []
}

spec fn has_one_more(
  after: Map<Spot, List<Stay>>,
  before: Map<Spot, List<Stay>>,
  site: Site,
  stay: Stay,
) -> Bool {
  every other: Site {
    stays_at(after, other)
      == if other == site { stays_at(before, other) + [stay] } else { stays_at(before, other) }
  }
}

spec fn has_stayed(stays: [Stay], holder: Holder, time: Int) -> Bool {
  opaque
  any i in 0..stays.size {
    stays[i].holder == holder and stays[i].start <= time < stays[i].end
  }
}

// Whether the stays come one after another, and were all over by `end`.
spec fn are_in_order(stays: [Stay], end: Int) -> Bool {
  opaque
  every j in 0..stays.size {
    stays[j].start <= stays[j].end <= end and every i in 0..j { stays[i].end <= stays[j].start }
  }
}

// When something that exists got its spot.
spec fn History.since(self, serial: Serial, language: Language) -> Time {
  opaque
  if @arrivals.get(serial) is some(arrival) { arrival.times[Int(language)] } else { serial }
}

spec fn History.has_serials(self) -> Bool {
  opaque
  every a: Filing {
    if @today().has(a) {
      a.item.serial <= @now and every b: Filing {
        not @today().has(b) or b.item.serial != a.item.serial or b == a
      }
    }
  }
}

spec fn Arrival.leads_to(self, filing: Filing) -> Bool {
  @folder == filing.folder and @name == filing.item.name(:english)
}

// Whether an arrival says where its thing is, and each thing that has left a spot has one, unless
// it's gone.
spec fn History.has_arrivals(self) -> Bool {
  opaque
  (every serial: Serial { serial <= @now or not @arrivals.has(serial) })
    and (every filing: Filing {
      if @today().has(filing) and @arrivals.get(filing.item.serial) is some(arrival) {
        arrival.leads_to(filing)
      }
    })
    and every site: Site {
      every stay in stays_at(@stays, site) { @is_traced(stay.holder.serial) }
    }
}

spec fn History.is_traced(self, serial: Serial) -> Bool {
  opaque
  serial <= @now and (@arrivals.has(serial) or not @today().has_serial(serial))
}

spec fn History.has_ordered_stays(self) -> Bool {
  opaque
  every site: Site { @is_ordered_at(site) }
}

// Whether a site's stays are in order, and were over when its holder of today arrived.
spec fn History.is_ordered_at(self, site: Site) -> Bool {
  opaque
  are_in_order(stays_at(@stays, site), @now) and every holder: Holder {
    if holds(@today(), site, holder) {
      @since(holder.serial, site.language) <= @now
        and are_in_order(stays_at(@stays, site), @since(holder.serial, site.language))
    }
  }
}

spec fn History.recalls(self, time: Int, site: Site, holder: Holder) -> Bool {
  holds(@tree_at(time), site, holder)
    == ((holds(@today(), site, holder) and @since(holder.serial, site.language) <= time)
      or has_stayed(stays_at(@stays, site), holder, time))
}

spec fn History.recalls_each_tree(self) -> Bool {
  opaque
  every time in @earliest..=@now {
    every site: Site {
      every holder: Holder { @recalls(time, site, holder) }
    }
  }
}

proof fn one_tree_needs_nothing_stored(history: History) {
  require spelling.fast_keys_hold(), history.today().is_valid(), history.has_serials()
  require history.earliest == history.now, history.stays.is_empty(), history.arrivals.is_empty()
  claim history.is_valid()
}

proof fn a_site_has_one_holder(volume: Tree, site: Site, a: Holder, b: Holder) {
  require volume.is_valid(), holds(volume, site, a), holds(volume, site, b)
  claim a == b

  prove every x: Filing {
    every y: Filing {
      if volume.has(x) and volume.has(y) and is_held_by(x, site, a) and is_held_by(y, site, b) {
        x == y
      }
    }
  } by {
    tree.no_two_filings_clash(volume, x, y)
  }
}

// Whether a change takes its subject out of this site.
spec fn leaves(lost: Filing?, gained: Filing?, site: Site) -> Bool {
  lost is some(was)
    and site_of(was, site.language) == site
    and not is_held_by(gained, site, holder_in(was))
}

// Whether `after` has stored just what a change calls for.
spec fn has_noted(before: History, after: History, lost: Filing?, gained: Filing?) -> Bool {
  subject = (lost else gained) else return false
  serial = subject.item.serial
  before.allows(lost, gained, after.today())
    and after.adds(before, after.today())
    and (every site: Site {
      stay = Stay {
        holder: holder_in(subject),
        start: before.since(serial, site.language),
        end: after.now,
      }

      stays_at(after.stays, site)
        == if leaves(lost, gained, site) {
          stays_at(before.stays, site) + [stay]
        } else {
          stays_at(before.stays, site)
        }
    })
    and (every other: Serial {
      other == serial or after.arrivals.get(other) == before.arrivals.get(other)
    })
    and if gained is some(now) {
      (if after.arrivals.get(serial) is some(arrival) {
        arrival.leads_to(now)
      } else {
        not before.arrivals.has(serial) and every site: Site { not leaves(lost, gained, site) }
      })
        and every language: Language {
          after.since(serial, language)
            == if is_held_by(lost, site_of(now, language), holder_in(now)) {
              before.since(serial, language)
            } else {
              after.now
            }
        }
    }
}

proof fn a_change_is_remembered(before: History, after: History, lost: Filing?, gained: Filing?) {
  require has_noted(before, after, lost, gained)
  claim after.is_valid()

  arrivals_follow_a_change(before, after, lost, gained)
  prove every site: Site {
    after.is_ordered_at(site) and every time in after.earliest..=after.now {
      every holder: Holder { after.recalls(time, site, holder) }
    }
  } by {
    a_site_follows_a_change(before, after, lost, gained, site)
  }
}

proof fn arrivals_follow_a_change(before: History, after: History, lost: Filing?, gained: Filing?) {
  require has_noted(before, after, lost, gained)
  claim after.has_arrivals()

  prove every serial: Serial {
    if before.is_traced(serial) { after.is_traced(serial) }
  }
}

proof fn a_change_moves_one_holder(
  before: Tree,
  after: Tree,
  lost: Filing?,
  gained: Filing?,
  site: Site,
  holder: Holder,
) {
  require before.is_valid(), after.differs_by(before, lost, gained)
  require if lost is some(was) { before.has(was) }
  claim holds(after, site, holder)
    == (is_held_by(gained, site, holder)
      or (holds(before, site, holder) and not is_held_by(lost, site, holder)))
  claim if is_held_by(lost, site, holder) { holds(before, site, holder) }

  if lost is some(was) {
    prove every other: Filing {
      if before.has(other) and is_held_by(other, site, holder) and is_held_by(was, site, holder) {
        other == was
      }
    } by {
      tree.no_two_filings_clash(before, other, was)
    }
  }
}

// What a change does to one holder of one site.
proof fn a_holder_follows_a_change(
  before: History,
  after: History,
  lost: Filing?,
  gained: Filing?,
  site: Site,
  holder: Holder,
) {
  spec did = holds(before.today(), site, holder)
  spec does = holds(after.today(), site, holder)
  spec was_since = before.since(holder.serial, site.language)
  spec stays = stays_at(before.stays, site)

  require has_noted(before, after, lost, gained)

  claim if does {
    after.since(holder.serial, site.language) == if did { was_since } else { after.now }
  }

  claim if did {
    stays_at(after.stays, site)
      == if does { stays } else { stays + [Stay { holder, start: was_since, end: after.now }] }
  }

  prove before.today().is_valid() and before.has_serials()
  if did and lost is some(was) and site_of(was, site.language) == site {
    a_site_has_one_holder(before.today(), site, holder, holder_in(was))
  }
}

proof fn a_site_follows_a_change(
  before: History,
  after: History,
  lost: Filing?,
  gained: Filing?,
  site: Site,
) {
  require has_noted(before, after, lost, gained)

  claim after.is_ordered_at(site)
  claim every time in after.earliest..=after.now {
    every holder: Holder { after.recalls(time, site, holder) }
  } by {
    a_holder_follows_a_change(before, after, lost, gained, site, holder)
    if time <= before.now { prove before.recalls(time, site, holder) }
  }

  prove before.is_ordered_at(site)

  if lost is some(was) and leaves(lost, gained, site) {
    a_change_moves_one_holder(before.today(), after.today(), lost, gained, site, holder_in(was))
  }

  prove are_in_order(stays_at(after.stays, site), after.now)
  prove every holder: Holder {
    if holds(after.today(), site, holder) {
      after.since(holder.serial, site.language) <= after.now
        and are_in_order(stays_at(after.stays, site), after.since(holder.serial, site.language))
    }
  } by {
    a_holder_follows_a_change(before, after, lost, gained, site, holder)
  }
}

// Whether this is what a site had at each time from `first` to `last`.
spec fn History.was_held_by(self, site: Site, holder: Holder?, first: Int, last: Int) -> Bool {
  opaque
  every time in first..=last {
    every each: Holder { holds(@tree_at(time), site, each) == (holder == each) }
  }
}

spec fn History.led_to(
  self,
  language: Language,
  path: [u8],
  folder: Size,
  first: Int,
  last: Int,
) -> Bool {
  every time in first..=last { @tree_at(time).leads_to_folder(language, path, folder) }
}

// Whether a waypoint is before one of the path's names, and was right at each time up to `last`.
spec fn History.is_on_the_way(
  self,
  at: Waypoint,
  language: Language,
  path: [u8],
  last: Int,
) -> Bool {
  at.start < path.size
    and path[at.start] == '/'
    and @led_to(language, path[..at.start], at.folder, max(at.since, @earliest), last)
}

spec fn History.are_on_the_way(
  self,
  waypoints: [Waypoint],
  language: Language,
  path: [u8],
  last: Int,
) -> Bool {
  every at in waypoints { @is_on_the_way(at, language, path, last) }
}

// Whether each waypoint is newer than the one before it, and all are from before `end`.
spec fn are_rising(waypoints: [Waypoint], end: Int) -> Bool {
  every j in 0..waypoints.size {
    waypoints[j].since < end and every i in 0..j { waypoints[i].since < waypoints[j].since }
  }
}

spec fn History.had_in(
  self,
  time: Int,
  language: Language,
  folder: Size,
  name: [u8],
  serial: Serial,
) -> Bool {
  any filing: Filing {
    @tree_at(time).has(filing)
      and filing.goes_by(folder, language, name)
      and filing.item.serial == serial
  }
}

spec fn Tenure.is_told_by(self, stays: [Stay], last: Time) -> Bool {
  every time in @since..=last {
    every each: Holder { has_stayed(stays, each, time) == (@holder == each) }
  }
}

proof fn a_search_finds_the_holder(
  folders: Folders,
  language: Language,
  folder: Size,
  name: [u8],
  found: Place?,
) {
  spec site = Site { language, folder, key: spelling.key(name) }

  require folders.is_a_tree(), folders.is_answer(folder, language, name, found)
  require name.size <= spelling.max_name_size

  claim every holder: Holder {
    holds(folders.tree(), site, holder)
      == (found is some(place) and holder == holder_in(folders.filing(place)))
  } by {
    if found is some(place) {
      if holds(folders.tree(), site, holder) {
        a_site_has_one_holder(folders.tree(), site, holder, holder_in(folders.filing(place)))
      }
    }
  }
}

proof fn a_holder_has_held_since_it_arrived(
  history: History,
  site: Site,
  holder: Holder,
  last: Time,
) {
  spec first = max(history.since(holder.serial, site.language), history.earliest)

  require history.is_valid(), holds(history.today(), site, holder), last <= history.now

  claim history.was_held_by(site, holder, first, last)

  prove every time in first..=last {
    every each: Holder { holds(history.tree_at(time), site, each) == (holder == each) }
  } by {
    if holds(history.tree_at(time), site, each) {
      a_site_has_one_holder(history.tree_at(time), site, holder, each)
    }
  }
}

proof fn the_stays_tell_the_rest(history: History, site: Site, tenure: Tenure, last: Time) {
  spec first = max(tenure.since, history.earliest)

  require history.is_valid(),
    tenure.is_told_by(stays_at(history.stays, site), last),
    last <= history.now
  require every holder: Holder {
    not holds(history.today(), site, holder) or history.since(holder.serial, site.language) > last
  }

  claim history.was_held_by(site, tenure.holder, first, last)
}

// Whether this is what comes of a path whose name between `start` and `end` has this holder.
spec fn is_step(
  volume: Tree,
  language: Language,
  path: [u8],
  end: Int,
  folder: Size,
  holder: Holder?,
) -> Bool {
  given = holder else return volume.finds_nothing(language, path)
  if end == path.size {
    any filing: Filing {
      volume.finds(language, path, filing)
        and volume.has(filing)
        and filing.goes_by(folder, language, last_name(path))
        and filing.item.serial == given.serial
    }
  } else if given.number is some(number) {
    volume.leads_to_folder(language, path[..end], number)
  } else {
    volume.finds_nothing(language, path)
  }
}

spec fn is_name_at(path: [u8], start: Int, end: Int) -> Bool {
  0 <= start < end <= path.size
    and is_well_formed(path)
    and path[start] == '/'
    and not path[start + 1..end].has('/')
    and (end == path.size or path[end] == '/')
}

proof fn a_holder_takes_a_step(
  volume: Tree,
  language: Language,
  path: [u8],
  start: Int,
  end: Int,
  folder: Size,
  holder: Holder?,
) {
  spec name = path[start + 1..end]
  spec site = Site { language, folder, key: spelling.key(name) }

  require is_name_at(path, start, end)
  require volume.is_valid(), volume.leads_to_folder(language, path[..start], folder)
  require if name.size > spelling.max_name_size {
    holder is none
  } else {
    every each: Holder { holds(volume, site, each) == (holder == each) }
  }

  claim is_step(volume, language, path, end, folder, holder)

  tree.the_last_name_decides(volume, language, path[..start], name, folder)
  if holder is some(given) {
    prove every filing: Filing {
      if volume.has(filing) and is_held_by(filing, site, given) {
        is_step(volume, language, path, end, folder, holder)
      }
    } by {
      if end < path.size and given.number is none {
        tree.a_dead_end_is_final(volume, language, path, end, filing)
      }
    }
  } else {
    prove every filing: Filing {
      if volume.has(filing) and filing.goes_by(folder, language, name) { false }
    } by {
      prove holds(volume, site, holder_in(filing))
    }

    if end < path.size { tree.a_dead_end_is_final(volume, language, path, end, none) }
  }
}

proof fn a_tenure_takes_a_step(
  history: History,
  language: Language,
  path: [u8],
  start: Int,
  end: Int,
  folder: Size,
  holder: Holder?,
  first: Int,
  last: Int,
) {
  spec name = path[start + 1..end]
  spec site = Site { language, folder, key: spelling.key(name) }

  require is_name_at(path, start, end), history.is_valid()
  require history.earliest <= first, last <= history.now
  require history.led_to(language, path[..start], folder, first, last)
  require if name.size > spelling.max_name_size {
    holder is none
  } else {
    history.was_held_by(site, holder, first, last)
  }

  claim every time in first..=last {
    is_step(history.tree_at(time), language, path, end, folder, holder)
  } by {
    a_holder_takes_a_step(history.tree_at(time), language, path, start, end, folder, holder)
  }
}

proof fn a_survivor_is_where_it_was_or_arrived(
  history: History,
  time: Time,
  language: Language,
  folder: Size,
  name: [u8],
  filing: Filing,
) {
  spec serial = filing.item.serial
  spec site = Site { language, folder, key: spelling.key(name) }

  require history.is_valid(), history.earliest <= time <= history.now
  require history.had_in(time, language, folder, name, serial), history.today().has(filing)

  claim history.today().is_valid()
  claim if history.arrivals.get(serial) is some(arrival) {
    filing.goes_by(arrival.folder, :english, arrival.name)
  } else {
    filing.goes_by(folder, language, name)
  }

  prove history.has_arrivals() and history.has_serials() and history.recalls_each_tree()
  prove every was: Filing {
    if history.tree_at(time).has(was)
        and was.goes_by(folder, language, name)
        and was.item.serial == serial {
      history.arrivals.has(serial) or filing.goes_by(folder, language, name)
    }
  } by {
    prove history.recalls(time, site, holder_in(was))
    if has_stayed(stays_at(history.stays, site), holder_in(was), time) {
      prove history.is_traced(serial)
    }
  }
}

pub proof fn a_path_has_one_last_holder(history: History, language: Language, path: [u8]) {
  require history.is_valid()
  claim every a: Serial {
    every b: Serial {
      if history.had_last(language, path, a) and history.had_last(language, path, b) { a == b }
    }
  }

  prove every time in history.earliest..=history.now {
    every filing: Filing {
      if history.tree_at(time).finds(language, path, filing) {
        history.tree_at(time).finds_only(language, path, filing)
      }
    }
  } by {
    tree.a_path_finds_one_filing(history.tree_at(time), language, path, filing)
  }
}
