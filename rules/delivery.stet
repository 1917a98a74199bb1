// What the claims mean by a recipe that's ready, and by one that has been delivered.

part of thumbdrive

// Whether the entry at this place is a recipe's, and meets all of FORMAT.md's conditions.
internal spec fn Drive.is_ready(self, place: Place) -> Bool {
  inbox.is_ready(@layout, @written, place)
}

// Whether the meter has been given this entry's recipe since the entry last changed.
internal spec fn Drive.was_delivered(self, place: Place) -> Bool {
  @inbox.was_delivered(@written, place)
}

internal spec fn Drive.is_due(self, place: Place) -> Bool {
  @is_ready(place) and not @was_delivered(place)
}

internal spec fn Drive.is_in_directory(self, place: Place) -> Bool {
  @layout.directory_start <= place.number < @layout.data_start
}

// The 64 bytes that the host would read at this place.
internal spec fn Drive.entry_bytes(self, place: Place) -> [u8] {
  claim result.size == 64

  if @read(place.number) returns sector {
    sector[64 * place.index..64 * place.index + 64]
  } else {
    repeated_byte(0, 64)
  }
}

// The drive only looks for recipes in the sectors that it has kept. This shows that it finds just
// the entries that the host would, apart from readings, whose names can't be a recipe's.
internal proof fn entries_are_as_shown(drive: Drive, place: Place) {
  require drive.is_in_directory(place)

  spec shown = Entry.decode(drive.entry_bytes(place))
  spec found = inbox.entry_in(drive.layout, drive.written, place)
  claim found == shown
    or (found is none and shown is some(file) and not has_recipe_suffix(unpadded(file.name)))
}
