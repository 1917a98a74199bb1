// This file is only here for its proofs, and the package's users can't import it.

import ./thumbdrive { Drive }

// A meter's whole response to a write. A claim on `deliver_recipes` itself would have to hold for
// any closure, so this one passes a closure that doesn't allocate.
pub fn write_and_deliver(edit drive: Drive, number: Int, bytes: [u8; 512], edit buffer: [u8]) {
  claim never allocates
  claim never panics
  claim terminates

  drive.write(number, bytes)
  drive.deliver_recipes(recipe => if recipe.size() <= buffer.size { recipe.copy_to(edit buffer) })
}
