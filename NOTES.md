# Notes

## Open questions
- **What should give when the host writes more than a small memory holds?** The spec asks for small
  memory, and for every written sector to read back. Both can't hold without limit, so the drive
  refuses the write that doesn't fit, and never forgets one that it accepted. To spare an ordinary
  host that error, it shows only as much free space as its memory can hold, however large it looks.
- **What does it mean for a data sector to "agree"?** A recipe that's saved over another can have the
  same size and chain, so those can't tell an old sector from a new one. The format is ours to
  invent, so a file's entry has a 64-bit checksum of its contents. A mix of two saves passes it by
  accident about once in 2^64 times. It's no defense against a host that crafts a collision.
- **Should a recipe that moves to another entry be delivered again?** It is, with the same name and
  contents, since its writes look just like a deletion and a new save. So a host that compacts its
  directory repeats recipes. The alternative is to remember the last checksum that was delivered under
  each name, which takes more memory, and leaves a user no way to send the same recipe again.
- **Should a recipe that the meter fails on be offered again?** It counts as delivered, so that a bad
  one can't block the rest. But if the meter was only busy, the recipe is lost: nothing is waiting, and
  saving it unchanged doesn't send it again. The alternative is to let `receive` answer "later".
- **May a host flush part of a save?** If its entry has the size and checksum of the part so far, it
  agrees with its chain and data, so the meter gets that part and later the whole. The package's own
  host never does so. The alternative is a mark in the entry for a file that's still open.
- **Will a meter ever use thousands of slots?** Asking for recipes can then be slow, as README.md shows.
  A cure takes an index of names, and a checksum that can be updated a sector at a time, so it needs
  more memory and a change of format. The alternative is a lower limit on `slots`.
- **Should the simulated host repair a save that was cut short?** It doesn't. If a new host mounts after
  an entry arrived without its chain, it can't save over that file or delete it, so the recipe stays
  waiting. It may also give that cluster to another file, which a save of the first then damages.
- **What is a recipe?** The spec doesn't say what's in one. Here it's any file that isn't empty and
  whose name ends in `.rcp`. Its bytes go to the meter as they are.

## Rules that must always hold
1. Until I unplug the meter, a sector that I haven't written always reads the same, even if the
   meter goes on measuring.
2. A sector that I wrote reads back as I wrote it. If the drive can't keep a write, it says so, and
   nothing changes.
3. The meter never gets a recipe that's incomplete, or a mix of two saves. Its entry, its chain and
   every one of its data sectors agree.
4. A recipe that I saved reaches the meter once, in whatever order my computer wrote its sectors.
5. Nothing that my computer writes changes a measurement.
6. The drive takes the same small amount of memory, however large it looks and whatever I do to it.
7. If my computer keeps to the free space that a new connection shows, no write is refused, whichever
   clusters and entries it takes.

## Other rules
- Saving a recipe again in the same entry, with the same name and bytes, doesn't deliver it again.
  Renaming it does. So does deleting it and then saving it, if the host flushes in between.
- A recipe that's replaced or deleted before the meter asks for recipes is never delivered.
- Deleting a recipe on the drive tells the meter nothing.
- A recipe with an invalid name, or whose name another entry has, counts as waiting until that changes.
- Deleting a file frees no slots, since its sectors still have to read back. Its clusters can be
  written again at no cost.
- A write outside the free space, such as over a reading, takes a slot too. So a host that makes some
  can be refused a later write, though the table still shows free space.
- A header, table or directory sector that's written just as the drive computes it takes no slot.
- Writing over the header changes what the host reads there, and doesn't move the drive's parts.
- A reading's number is its position in the meter's list, and its time is in UTC.
