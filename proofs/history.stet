// Why the stays and arrivals tell what each name stood for in each earlier tree.
part of history

// A spot, with a key that only claims have worked out.
spec data Site { language: Language, folder: Size, key: List<u8> }

spec fn no_tree() -> Tree { Tree { groups: [], own_filings: [], depths: [] } }

spec fn Spot.site(self) -> Site { Site { language: @language, folder: @folder, key: @key } }

spec fn site_of(filing: Filing, language: Language) -> Site {
  Site { language, folder: filing.folder, key: filing.item.key(language) }
}

spec fn holder_in(filing: Filing) -> Holder {
  Holder { serial: filing.item.serial, number: tree.number_of(filing) }
}

spec fn is_held_by(filing: Filing?, site: Site, holder: Holder) -> Bool {
  filing is some(given) and site_of(given, site.language) == site and holder_in(given) == holder
}

spec fn holds(tree: Tree, site: Site, holder: Holder) -> Bool {
  opaque
  any filing: Filing { tree.has(filing) and is_held_by(filing, site, holder) }
}

spec fn stays_at(stays: Map<Spot, List<Stay>>, site: Site) -> [Stay] {
  opaque
  if site.key.size > 1 << 48 { return [] }
  stays.get(Spot { language: site.language, folder: site.folder, key: site.key }) else []
}

spec fn has_one_more(
  after: Map<Spot, List<Stay>>,
  before: Map<Spot, List<Stay>>,
  site: Site,
  stay: Stay,
) -> Bool {
  every other: Site {
    stays_at(after, other)
      == if other == site { stays_at(before, other) + [stay] } else { stays_at(before, other) }
  }
}

spec fn has_stayed(stays: [Stay], holder: Holder, time: Int) -> Bool {
  opaque
  any i in 0..stays.size {
    stays[i].holder == holder and stays[i].start <= time < stays[i].end
  }
}

// Whether the stays come one after another, and were all over by `end`.
spec fn are_in_order(stays: [Stay], end: Int) -> Bool {
  opaque
  every j in 0..stays.size {
    stays[j].start <= stays[j].end <= end and every i in 0..j { stays[i].end <= stays[j].start }
  }
}

// When something that exists got its spot.
spec fn History.since(self, serial: Serial, language: Language) -> Time {
  opaque
  if @arrivals.get(serial) is some(arrival) { arrival.times[Int(language)] } else { serial }
}

spec fn History.has_serials(self) -> Bool {
  opaque
  every a: Filing {
    if @today().has(a) {
      a.item.serial <= @now and every b: Filing {
        not @today().has(b) or b.item.serial != a.item.serial or b == a
      }
    }
  }
}

spec fn Arrival.leads_to(self, filing: Filing) -> Bool {
  @folder == filing.folder and @name == filing.item.name(:english)
}

// Whether an arrival says where its thing is, and each thing that has left a spot has one, unless
// it's gone.
spec fn History.has_arrivals(self) -> Bool {
  opaque
  (every serial: Serial { serial <= @now or not @arrivals.has(serial) })
    and (every filing: Filing {
      if @today().has(filing) and @arrivals.get(filing.item.serial) is some(arrival) {
        arrival.leads_to(filing)
      }
    })
    and every site: Site {
      every stay in stays_at(@stays, site) { @is_traced(stay.holder.serial) }
    }
}

spec fn History.is_traced(self, serial: Serial) -> Bool {
  opaque
  serial <= @now and (@arrivals.has(serial) or not @today().has_serial(serial))
}

spec fn History.has_ordered_stays(self) -> Bool {
  opaque
  every site: Site { @is_ordered_at(site) }
}

// Whether a site's stays are in order, and were over when its holder of today arrived.
spec fn History.is_ordered_at(self, site: Site) -> Bool {
  opaque
  are_in_order(stays_at(@stays, site), @now) and every holder: Holder {
    if holds(@today(), site, holder) {
      @since(holder.serial, site.language) <= @now
        and are_in_order(stays_at(@stays, site), @since(holder.serial, site.language))
    }
  }
}

spec fn History.recalls(self, time: Int, site: Site, holder: Holder) -> Bool {
  holds(@tree_at(time), site, holder)
    == ((holds(@today(), site, holder) and @since(holder.serial, site.language) <= time)
      or has_stayed(stays_at(@stays, site), holder, time))
}

spec fn History.recalls_each_tree(self) -> Bool {
  opaque
  every time in @earliest..=@now {
    every site: Site {
      every holder: Holder { @recalls(time, site, holder) }
    }
  }
}

proof fn one_tree_needs_nothing_stored(history: History) {
  require spelling.fast_keys_hold(), history.today().is_valid(), history.has_serials()
  require history.earliest == history.now, history.stays.is_empty(), history.arrivals.is_empty()
  claim history.is_valid()

  prove every site: Site { stays_at(history.stays, site).is_empty() }
  prove every site: Site {
    every holder: Holder {
      if holds(history.today(), site, holder) {
        history.since(holder.serial, site.language) <= history.now
      }
    }
  }

  prove history.has_arrivals()
  prove history.has_ordered_stays()
  prove history.recalls_each_tree()
}

proof fn a_site_has_one_holder(volume: Tree, site: Site, a: Holder, b: Holder) {
  require volume.is_valid(), holds(volume, site, a), holds(volume, site, b)
  claim a == b

  prove every x: Filing {
    every y: Filing {
      if volume.has(x) and volume.has(y) and is_held_by(x, site, a) and is_held_by(y, site, b) {
        x == y
      }
    }
  } by {
    tree.no_two_filings_clash(volume, x, y)
  }
}

// Whether a change takes its subject out of this site.
spec fn leaves(lost: Filing?, gained: Filing?, site: Site) -> Bool {
  lost is some(was)
    and site_of(was, site.language) == site
    and not is_held_by(gained, site, holder_in(was))
}

// Whether `after` has stored just what a change calls for.
spec fn has_noted(before: History, after: History, lost: Filing?, gained: Filing?) -> Bool {
  subject = (lost else gained) else return false
  serial = subject.item.serial
  before.allows(lost, gained, after.today())
    and after.adds(before, after.today())
    and (every site: Site {
      stay = Stay {
        holder: holder_in(subject),
        start: before.since(serial, site.language),
        end: after.now,
      }

      stays_at(after.stays, site)
        == if leaves(lost, gained, site) {
          stays_at(before.stays, site) + [stay]
        } else {
          stays_at(before.stays, site)
        }
    })
    and (every other: Serial {
      other == serial or after.arrivals.get(other) == before.arrivals.get(other)
    })
    and if gained is some(now) {
      (if after.arrivals.get(serial) is some(arrival) {
        arrival.leads_to(now)
      } else {
        not before.arrivals.has(serial) and every site: Site { not leaves(lost, gained, site) }
      })
        and every language: Language {
          after.since(serial, language)
            == if is_held_by(lost, site_of(now, language), holder_in(now)) {
              before.since(serial, language)
            } else {
              after.now
            }
        }
    }
}

proof fn a_change_is_remembered(before: History, after: History, lost: Filing?, gained: Filing?) {
  require has_noted(before, after, lost, gained)
  claim after.is_valid()

  prove before.today().is_valid() and before.has_serials() and before.has_arrivals()
  prove after.has_serials()

  arrivals_follow_a_change(before, after, lost, gained)
  prove every site: Site {
    after.is_ordered_at(site) and every time in after.earliest..=after.now {
      every holder: Holder { after.recalls(time, site, holder) }
    }
  } by {
    a_site_follows_a_change(before, after, lost, gained, site)
  }
}

proof fn arrivals_follow_a_change(before: History, after: History, lost: Filing?, gained: Filing?) {
  require has_noted(before, after, lost, gained)
  claim after.has_arrivals()

  prove before.has_serials() and before.has_arrivals()
  prove every serial: Serial {
    if before.is_traced(serial) { after.is_traced(serial) }
  }

  prove every site: Site {
    if lost is some(was) and leaves(lost, gained, site) { after.is_traced(was.item.serial) }
  }
}

proof fn a_change_moves_one_holder(
  before: Tree,
  after: Tree,
  lost: Filing?,
  gained: Filing?,
  site: Site,
  holder: Holder,
) {
  require before.is_valid(), after.differs_by(before, lost, gained)
  require if lost is some(was) { before.has(was) }
  claim holds(after, site, holder)
    == (is_held_by(gained, site, holder)
      or (holds(before, site, holder) and not is_held_by(lost, site, holder)))
  claim if is_held_by(lost, site, holder) { holds(before, site, holder) }

  if lost is some(was) {
    prove every other: Filing {
      if before.has(other) and is_held_by(other, site, holder) and is_held_by(was, site, holder) {
        other == was
      }
    } by {
      tree.no_two_filings_clash(before, other, was)
    }
  }
}

proof fn one_more_stay(stays: [Stay], stay: Stay) {
  claim every holder: Holder {
    every time: Int {
      has_stayed(stays + [stay], holder, time)
        == (has_stayed(stays, holder, time)
          or (stay.holder == holder and stay.start <= time < stay.end))
    }
  }

  claim if are_in_order(stays, stay.start) and stay.start <= stay.end {
    are_in_order(stays + [stay], stay.end)
  }
}

// What a change does to one holder of one site.
proof fn a_holder_follows_a_change(
  before: History,
  after: History,
  lost: Filing?,
  gained: Filing?,
  site: Site,
  holder: Holder,
) {
  spec did = holds(before.today(), site, holder)
  spec does = holds(after.today(), site, holder)
  spec was_since = before.since(holder.serial, site.language)
  spec stays = stays_at(before.stays, site)

  require has_noted(before, after, lost, gained)

  claim if does {
    after.since(holder.serial, site.language) == if did { was_since } else { after.now }
  }

  claim if did {
    stays_at(after.stays, site)
      == if does { stays } else { stays + [Stay { holder, start: was_since, end: after.now }] }
  }

  prove before.today().is_valid() and before.has_serials()
  a_change_moves_one_holder(before.today(), after.today(), lost, gained, site, holder)
  if did and lost is some(was) and site_of(was, site.language) == site {
    a_change_moves_one_holder(before.today(), after.today(), lost, gained, site, holder_in(was))
    a_site_has_one_holder(before.today(), site, holder, holder_in(was))
  }

  if did and not is_held_by(lost, site, holder) and (lost else gained) is some(subject) {
    prove holder.serial != subject.item.serial
    prove after.since(holder.serial, site.language) == was_since
  }
}

proof fn a_site_follows_a_change(
  before: History,
  after: History,
  lost: Filing?,
  gained: Filing?,
  site: Site,
) {
  spec stays = stays_at(before.stays, site)

  require has_noted(before, after, lost, gained)

  claim after.is_ordered_at(site)
  claim every time in after.earliest..=after.now {
    every holder: Holder { after.recalls(time, site, holder) }
  } by {
    a_holder_follows_a_change(before, after, lost, gained, site, holder)
    if time <= before.now { prove before.recalls(time, site, holder) }
  }

  prove before.has_ordered_stays() and before.recalls_each_tree() and before.today().is_valid()
  prove before.is_ordered_at(site)
  if lost is some(was) and leaves(lost, gained, site) {
    spec start = before.since(was.item.serial, site.language)
    a_change_moves_one_holder(before.today(), after.today(), lost, gained, site, holder_in(was))
    one_more_stay(stays, Stay { holder: holder_in(was), start, end: after.now })
  }

  prove are_in_order(stays_at(after.stays, site), after.now)
  prove every holder: Holder {
    not has_stayed(stays_at(after.stays, site), holder, after.now)
  }

  prove every holder: Holder {
    if holds(after.today(), site, holder) {
      after.since(holder.serial, site.language) <= after.now
        and are_in_order(stays_at(after.stays, site), after.since(holder.serial, site.language))
    }
  } by {
    a_holder_follows_a_change(before, after, lost, gained, site, holder)
  }
}
