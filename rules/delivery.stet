// What the claims mean by a recipe that's ready, and by one that has been delivered.

part of thumbdrive

// Whether the entry at this place is a recipe's, and meets all of FORMAT.md's conditions.
internal spec fn Drive.is_ready(self, place: Place) -> Bool {
  inbox.is_ready(@layout, @written, place)
}

// Whether the meter has been given this entry's recipe since the entry last changed.
internal spec fn Drive.was_delivered(self, place: Place) -> Bool {
  @inbox.was_delivered(@written, place)
}

internal spec fn Drive.is_due(self, place: Place) -> Bool {
  @is_ready(place) and not @was_delivered(place)
}
