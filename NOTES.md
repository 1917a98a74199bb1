# Notes

## Open questions
None.

## Rules that must always hold
1. Until I unplug the meter, a sector that I haven't written always reads the same, even if the
   meter goes on measuring.
2. A sector that I wrote reads back as I wrote it. If the drive can't keep a write, it says so, and
   nothing changes.
3. The meter never gets a recipe that's incomplete, or a mix of two saves. Its entry, its chain and
   every one of its data sectors agree.
4. A recipe that I saved reaches the meter, in whatever order my computer wrote its sectors, unless
   it's larger than a new connection's free space. The meter takes each save once at most.
5. Nothing that my computer writes changes a measurement.
6. The drive takes the same small amount of memory, however large it looks and whatever I do to it.
7. If my computer keeps to the free space that a new connection shows, no write is refused, whichever
   clusters and entries it takes.
8. A recipe that the meter puts off stays waiting until the meter takes or rejects it, or my computer
   replaces or deletes it.
9. Saving or deleting one file with the simulated host never damages another, however an earlier save
   or deletion was cut short, and even if that host's own earlier writes were lost. That's with one host
   at a time: a host mustn't be used again once anything else has written to the drive.
10. When I ask for sheets, every reading that the meter had when I plugged it in is in exactly one row
    of one sheet, in order, with the values that its single file would give. There are no other rows.
11. Sheets cost me no free space, and no memory that grows with the readings.
12. A reading that I took back is in no file and no row the next time that I plug the meter in.
13. Taking one back removes just that one. Every other reading keeps its number and its values.
14. Each asking offers recipes oldest first.
15. A buffer as large as a new connection's free space holds any recipe that's offered, whatever my
    computer writes.

## Other rules
- A write that doesn't fit in the slots is refused. The drive never forgets one that it accepted.
- The entry's checksum decides whether a file's data agrees. It's no defense against a host that crafts
  a collision.
- An entry's size and checksum are the host's word that the file is complete. So part of a save that's
  flushed with a matching entry is delivered, and later the whole.
- A recipe is any file that isn't empty and whose name ends in `.rcp`. Its bytes go to the meter as
  they are.
- A drive may have up to 65,535 slots, with the costs that README.md gives.
- A recipe that the meter answers "later" for isn't delivered, and is offered again each time the meter
  asks. That isn't a failure, holds up no other recipe, takes no memory and changes no sector. One
  asking offers each recipe once at most.
- Once a write replaces or deletes the entry of a recipe that was put off, its old contents are never
  offered again, and the new ones are offered when they're whole. Until that write arrives, the old
  ones are offered only while their chain and data still agree.
- A failure rejects a recipe for good. It counts as delivered, and is no longer waiting.
- A rejection ends that asking, and the recipes that weren't reached wait for the next.
- A recipe that moves to another entry is delivered again.
- Saving a recipe again in the same entry, with the same name and bytes, doesn't deliver it again.
  Renaming it does. So does deleting it and then saving it, if the host flushes in between.
- A recipe that's replaced or deleted before the meter asks for recipes is never delivered.
- The simulated host refuses to save over or delete a name if any of its entries is read-only. It
  reads and renames just the first entry with a name.
- A flush of the simulated host repeats earlier writes only if a file has been saved, renamed or
  deleted since the last. Those come first, and leave out the data of clusters that are now free.
- Deleting a recipe on the drive tells the meter nothing.
- A recipe with an invalid name, or whose name another entry has, counts as waiting until that changes.
- Deleting a file frees no slots, since its sectors still have to read back. Its clusters can be
  written again at no cost.
- A write outside the free space, such as over a single file or a sheet, takes a slot too. So a host
  that makes some can be refused a later write, though the table still shows free space.
- A header, table or directory sector that's written just as the drive computes it takes no slot.
- Writing over the header changes what the host reads there, and doesn't move the drive's parts.
- A reading's number is its position in the meter's list, and its time is in UTC.
- The meter can take back the readings that it has added since it was plugged in, last first, with
  any view. It's told each one, and the next reading takes the lowest number that was given up.
- When none of those is left, it's told that none was taken back. That isn't a mistake, and nothing
  changes.
- Taking one back changes no sector, slot or recipe, and is as quick with a million readings as with one.
- A sheet that's full has the same name and contents at every later connection, if the meter has only
  added readings and taken them back. Its entry and its clusters may move.
- With a million readings, on a desktop, no sector may take over 50 ms, and all of the sheets' data
  sectors can be read in any order within two seconds. The time to connect doesn't grow with the
  readings.
