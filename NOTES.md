# Notes

## Open questions
None.

## Rules that must always hold
1. Until I unplug the meter, a sector that I haven't written always reads the same, even if the
   meter goes on measuring.
2. A sector that I wrote reads back as I wrote it. If the drive can't keep a write, it says so, and
   nothing changes.
3. Nothing that my computer writes changes a measurement.
4. The drive takes the same small amount of memory, however large it looks, however many readings it
   shows in single files or in sheets, and whatever I do to it.
5. If my computer keeps to the free space that a new connection shows, no write is refused, whichever
   clusters and entries it takes. Sheets cost me none of that space.
6. The meter never gets a recipe that's incomplete, or a mix of two saves. Its entry, its chain and
   every one of its data sectors agree.
7. A recipe that I saved reaches the meter, in whatever order my computer wrote its sectors, unless
   it's larger than a new connection's free space. So a buffer of that size holds any recipe that's
   offered, whatever my computer writes.
8. The meter takes each save once at most. A recipe that it puts off stays waiting until it takes or
   rejects it, or my computer replaces or deletes it.
9. Each asking offers recipes oldest first.
10. Saving or deleting one file with the simulated host never damages another, however an earlier save
    or deletion was cut short, and even if that host's own earlier writes were lost. That's with one host
    at a time: a host mustn't be used again once anything else has written to the drive.
11. When I ask for sheets, every reading that the meter had when I plugged it in is in exactly one row
    of one sheet, in order, with the values that its single file would give. There are no other rows.
12. A reading that I took back is in no file and no row the next time that I plug the meter in. Every
    other reading keeps its number and its values.

## Other rules
**Readings**
- A reading's number is its position in the meter's list, and its time is in UTC.
- A sheet that's full has the same name and contents at every later connection, if the meter has only
  added readings and taken them back. Its entry and its clusters may move.
- The time to connect doesn't grow with the readings.

**Sectors**
- A sector takes a slot when it's first written, unless it's a header, table or directory sector that's
  written just as the drive computes it. That goes for one outside the free space too, such as a single
  file's or a sheet's. So a host that writes those can be refused later, though the table shows free space.
- Deleting a file frees no slots, since its sectors still have to read back. Its clusters can be
  written again at no cost.
- Writing over the header changes what the host reads there, and doesn't move the drive's parts.

**Recipes**
- An entry's size and checksum are the host's word that the file is complete. So part of a save that's
  flushed with a matching entry is delivered, and later the whole. The checksum is no defense against a
  host that crafts a collision.
- A recipe with an invalid name, or whose name another entry has, counts as waiting until that changes.
- A recipe is delivered again if it's renamed, moved to another entry, or deleted and then saved with a
  flush in between. It isn't if it's saved again in the same entry, with the same name and bytes.
- Once a write replaces or deletes a waiting recipe's entry, the old contents are never offered, even if
  the meter hasn't asked yet or has put them off. Until that write arrives, they're offered only while
  their chain and data still agree. The meter isn't told of a deletion.

**The simulated host**
- It refuses to save over or delete a name if any of its entries is read-only. It reads and renames just
  the first entry with a name.
- A flush repeats earlier writes only if a file has been saved, renamed or deleted since the last. Those
  come first, and leave out the data of clusters that are now free.
