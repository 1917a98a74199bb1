// Decides whether a recipe is ready, and lets the meter read one that is.
//
// It keeps no picture of a save in progress. Whether a recipe is whole depends on the sectors as
// they are now, and not on the order in which they arrived.

import xxh
import ./chain
import ./directory {
  EntryId, Place, entry_in, has_name_alone, is_named_elsewhere, is_recipe_id, place_for,
}
import ./entry { Entry, is_valid_name, name_size, valid_name }
import ./layout { Layout }
import ./overlay { Overlay }

// A file that the host has finished saving. It's read straight from the drive's memory.
pub type Recipe {
  pub readonly name: Str,
  entry: Entry,
  layout: Layout,
  written: read Overlay,
  place: Place,
}
  claim chain.is_whole(@layout, @written, @entry)
  claim entry_in(@layout, @written, @place) == @entry and valid_name(@entry.name) == @name
  claim is_ready(@layout, @written, @place)

pub fn Recipe.size(self) -> Size { @entry.size }

// Copies the recipe to the start of a buffer, without allocating. A buffer as large as a new
// connection's free space holds any recipe.
pub fn Recipe.copy_to(self, edit buffer: [u8]) {
  require buffer.size >= @size()

  claim buffer[..@size()] == chain.contents(@layout, @written, @entry)
  claim buffer[@size()..] == (old buffer)[@size()..]
  claim never allocates

  chain.copy_file(@layout, @written, @entry, edit buffer)
}

pub fn Recipe.contents(self) -> List<u8> {
  claim result == chain.contents(@layout, @written, @entry)
  claim result.size == @entry.size and xxh.xxh64(result) == @entry.checksum

  var contents = List.filled(@size(), u8(0))
  @copy_to(edit contents)
  contents
}

// The rest aren't methods, since the package's users have no need of them.

// Returns the recipe that has this entry, or none if it isn't ready. It's inline, since a call
// makes each asking a tenth slower.
pub inline fn ready_recipe(layout: Layout, written: Overlay, id: EntryId) -> Recipe? {
  proved require is_recipe_id(layout, written, id)

  spec place = place_for(written, id)
  claim (result is not none) == is_ready(layout, written, place)
  claim if result is some(recipe) {
    place_of(recipe) == place and is_read_from(recipe, layout, written)
  }

  entry = directory.recipe_entry(layout, written, id)

  // A host can use reserved clusters, but a meter's buffer only has to hold the free space.
  if entry.size > layout.free_bytes() { return none }
  if not chain.agrees(layout, written, entry) { return none }

  // The name is borrowed from the slot, since `entry` is a copy that ends with this call.
  name = try valid_name(directory.entry_bytes(written, id)[..name_size])

  // While a host replaces one file with another, both entries may be there. They can arrive in
  // either order, so delivering both could leave the meter with the older.
  if is_named_elsewhere(layout, written, id, entry.name) { return none }

  Recipe { name, entry, layout, written, place: place_for(written, id) }
}

pub fn place_of(recipe: Recipe) -> Place { recipe.place }

// Whether there's a recipe at this place that meets all the conditions for delivery.
pub spec fn is_ready(layout: Layout, written: Overlay, place: Place) -> Bool {
  entry_in(layout, written, place) is some(found)
    and found.is_recipe()
    and found.size <= 1024 * layout.free_clusters
    and is_valid_name(found.name)
    and has_name_alone(layout, written, place, found.name)
    and chain.is_whole(layout, written, found)
}

pub spec fn is_read_from(recipe: Recipe, layout: Layout, written: Overlay) -> Bool {
  recipe.layout == layout and identical(recipe.written, written)
}
