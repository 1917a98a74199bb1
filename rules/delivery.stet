// What the claims mean by a recipe that's ready, and by one that has been delivered.

part of thumbdrive

// Whether the entry at this place is a recipe's, and meets all of FORMAT.md's conditions.
internal spec fn Drive.is_ready(self, place: Place) -> Bool {
  recipe.is_ready(@layout, @written, place)
}

// Whether the meter has taken or rejected this entry's recipe since it was last saved.
internal spec fn Drive.was_delivered(self, place: Place) -> Bool {
  @inbox.was_delivered(@layout, @written, place)
}

// Whether `waiting_recipes` counts this entry.
internal spec fn Drive.is_waiting(self, place: Place) -> Bool {
  @inbox.is_waiting(@layout, @written, place)
}

internal spec fn Drive.is_due(self, place: Place) -> Bool {
  @is_ready(place) and not @was_delivered(place)
}

// Of two waiting recipes, the older has the lower turn.
internal spec fn Drive.turn(self, place: Place) -> Int { @inbox.turn(@written, place) }

internal spec fn Drive.has_handed_those_older(self, offered: Place) -> Bool {
  every place: Place {
    times_handed(place) == Int(@is_due(place) and @turn(place) < @turn(offered))
  }
}

internal spec fn Drive.has_same_file(self, before: Drive, place: Place) -> Bool {
  is_same_file(before.entry_bytes(place), @entry_bytes(place))
}

internal spec fn Drive.is_in_directory(self, place: Place) -> Bool {
  @layout.directory_start <= place.number < @layout.data_start
}

// The 64 bytes that the host would read at this place.
internal spec fn Drive.entry_bytes(self, place: Place) -> [u8] {
  claim result.size == 64

  if @read(place.number) returns sector {
    sector[64 * place.index..64 * place.index + 64]
  } else {
    repeated_byte(0, 64)
  }
}

// The drive only looks for recipes in the sectors that it has kept. This shows that it finds just
// the entries that the host would, apart from the computed files', whose names can't be a recipe's.
internal proof fn entries_are_as_shown(drive: Drive, place: Place) {
  require drive.is_in_directory(place)

  spec shown = Entry.decode(drive.entry_bytes(place))
  spec found = directory.entry_in(drive.layout, drive.written, place)
  claim found == shown
    or (found is none and shown is some(file) and not has_recipe_suffix(unpadded(file.name)))
}

// The chain that a recipe is checked against is the one that the host would read from the table.
pub proof fn links_are_the_tables(drive: Drive, cluster: u32) {
  require cluster <= drive.layout.cluster_count

  claim chain.link(drive.layout, drive.written, cluster)
    == drive.read(1 + cluster / 128).load_le32(4 * (cluster % 128))
}

// Whether two drives read the same everywhere, and have had the same data sectors written.
internal spec fn Drive.looks_like(self, other: Drive) -> Bool {
  @layout == other.layout
    and (every number in 0..@sector_count() {
      @read(number) returns sector and other.read(number) returns same and sector == same
    })
    and every number in @layout.data_start..@sector_count() {
      @has_slot_for(number) == other.has_slot_for(number)
    }
}

// Which recipes are ready depends on the sectors as they are now, and not on how they got that way.
internal proof fn history_is_ignored(one: Drive, other: Drive, place: Place) {
  require one.looks_like(other), one.is_ready(place)

  claim other.is_ready(place)

  prove every cluster: u32 {
    if cluster <= one.layout.cluster_count {
      chain.link(one.layout, one.written, cluster) == chain.link(one.layout, other.written, cluster)
    }
  } by {
    // Each drive's links are the ones in its table, and the two tables read the same.
    links_are_the_tables(one, cluster)
    links_are_the_tables(other, cluster)
  }

  if directory.entry_in(one.layout, one.written, place) is some(found) {
    chain.is_whole_in_both(one.layout, one.written, other.written, found)
    entries_are_as_shown(one, place)
    entries_are_as_shown(other, place)
    prove every elsewhere: Place {
      if directory.has_name(one.layout, other.written, elsewhere, found.name) {
        directory.has_name(one.layout, one.written, elsewhere, found.name)
      }
    } by {
      entries_are_as_shown(one, elsewhere)
      entries_are_as_shown(other, elsewhere)
      prove one.entry_bytes(elsewhere) == other.entry_bytes(elsewhere)
    }
  }
}
