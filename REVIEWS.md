# Reviews

## 2027-01-08, at 554508d
**I found no bug.** The gaps below could hurt a user, and are for the owner to decide.

### What I tried
All of it went through callers outside the package.
- 42 whole drives, read by a separate program written from FORMAT.md, with its own XXH64 and dates.
  They had every view, 0 to 80,001 readings left after random take-backs, the edges of a sheet, the
  widest values, and the years 0 to 9999.
- 400 random sessions of raw writes, against that program's model of delivery. They had shuffled,
  repeated, lost and refused writes, odd and shared names, recipes that hold the drive's own sectors,
  take-backs, and a meter that takes, puts off and rejects.
- 180,000 flushes of saves, renames and deletions, about half of them cut short, with a new host for
  each. None harmed a file that it didn't name.
- Filling every free cluster and entry, with 5 to 699 slots and every view. No write was refused.
- A million readings on 2 TiB with 65,535 slots, a million take-backs, and a recipe of 30 MiB. I didn't
  try two billion readings, for lack of memory.
- README.md's first three examples, and what it says of callers that mustn't panic.

### For the owner to decide
I saw each of these. They use the default 64 slots.

1. **Undo doesn't reach a reading from before the meter was plugged in.** Add a good reading and a bad
   one, unplug, plug in again and take one back. The meter is told `none`, and keeps both. The ticket
   says "and so on", with no such limit. This is NOTES.md's open question.
2. **A host that carries on after its own flush was lost can damage another file.** Save `a.rcp` as
   "old". Save it as "new", and lose that whole flush, so that the drive still has "old". With the same
   host, save `b.rcp` and send every write. A new host now reads `a.rcp` as damaged, and it stays
   waiting. Rule 9 says "however an earlier save or deletion was cut short", but README.md only promises
   this of a new host, and `flush`'s comment asks for every write to be sent. Should rule 9 say so?
3. **Deleting a recipe can send the meter an older version of it.** The meter puts off `a.rcp` as
   "first", in the directory's second sector. The host saves "second" as `a.tmp` in the first sector,
   renames `a.rcp` to `a.bak` and `a.tmp` to `a.rcp`, and the second sector's write is lost. A new host
   reads "second", and deletes `a.rcp`. If the first sector arrives first and the meter asks, it gets
   "first". So it does if the host renames `a.rcp` to `z.txt` instead. NOTES.md's rules allow both.
4. **One interrupted save can leave no room to try it again.** Save 15 KiB, and send only the table's
   sector. A new host lists no files, yet the same save fails for lack of space until the meter is
   unplugged. README.md warns of this.
5. **A rejected recipe that's saved again unchanged is dropped without a sign.** Reject `a.rcp` as
   "blue", and save it again. It isn't offered, and `waiting_recipes` is 0. NOTES.md makes this a rule.
6. **A host that marks the readings' entries uses up the room for recipes.** With 400 single files, set
   one of the bytes "that the host may use as it likes" in each of their 50 directory sectors. A save of
   7 KiB then fails with `Full`, though the table showed 29 KiB free. NOTES.md makes this a rule.
7. **Reading every single file with the simulated host takes time that grows with the square of their
   number.** It took 24 ms for 400, 2 s for 4,000 and 13 s for 10,000. README.md says that each search
   reads the whole directory, but gives the cost only for sheets.

### What's called proved
- **The claims don't reach the meter's `receive`.** In a copy, I made `deliver_recipes` skip `receive`
  for a recipe of 777 bytes, and count it as delivered. In another it hid `receive`'s failure for that
  size, and in a third `offer_recipes` treated `:later` as `:taken`. All 200 claims were proved each
  time. The tests catch all three slips when they affect every recipe. The committed code has none.
- **"Nothing that a host sends can make the drive panic" said too much.** A write of 511 bytes panics,
  so a driver can't pass on a short transfer unchecked.

## 2027-01-08, a second review, at 0cf51d3
**I found no bug.** I looked where the first review didn't, and saw five more gaps.

### What I tried
All of it went through callers outside the package.
- 600,000 flushes of saves, renames and deletions, judged by what a busy meter ends up holding. Files
  were often alike, writes were shuffled and repeated, and a tenth of the flushes were cut short. No
  mix of two saves was offered. Where nothing was lost, the meter had the latest of each recipe, and
  deleting the files gave back all of their space. After a loss, a recipe that a host could read was
  only held back, and counted as waiting, if a sector of zeros hadn't arrived. That check left out
  names that had two entries.
- 1,000,000,001 readings, with each view. The last single file and the last sheet had the right name,
  chain, checksum and row, on drives of up to 1.05 TiB. A list of two billion didn't fit in memory.
- One caller, built against today's code and the code before each of the last three tickets. It got
  the same sectors and recipes from 50 drives, and reading took about as long.
- Development, ordinary and release builds of a program that added the package. They answered alike.
- Eight misuses that could change a reading or a recipe under the drive, such as editing
  `measurements`, copying the drive, and keeping a `Recipe` past a write. None compiles.
- Sixteen odd names, swapping two recipes' names, and emptying a recipe and then saving it again.
- The simulated host on 2 TiB. A save takes up to 4 s with ten million readings, and finding that
  there's no space takes 2 s.

### For the owner to decide
I saw each of these, with the default 64 slots. Their numbers follow the first review's.

8. **The "don't unplug" light stays off all through an ordinary save.** Save `a.rcp`, send its writes in
   the order that `flush` gives, and ask after each. `waiting_recipes` is 0 every time, since the entry
   comes last. So it is for a save over a recipe that was taken. Unplugging before that last write loses
   the save with no warning. README.md says that it counts entries, but suggests it for that light.
9. **Saving any file can send the meter a recipe that I tried to delete.** The meter puts off `a.rcp` as
   "wrong". The host deletes it, and only the table's sector arrives. It now reads as damaged, and
   isn't offered. A new host saves `notes.txt`, and after the first write the meter gets "wrong".
   FORMAT.md allows this, since the old entry, chain and data agree again for a moment.
10. **Recipes that were put off can arrive newest first.** Save `notes.txt` and `v1.rcp`, delete
    `notes.txt`, and save `v2.rcp`, while the meter puts each off. Once it's free, it gets `v2.rcp` and
    then `v1.rcp`, so a meter that holds one recipe at a time is left with the older. Neither README.md
    nor NOTES.md says what the order is.
11. **Two hosts that take turns erase each other's files, though no write is lost.** One host saves
    `a.rcp`. A second saves `b.rcp`, and the meter puts both off. The first saves `c.rcp`. Now `b.rcp`
    isn't listed, offered or waiting, and nothing failed. Real disks do the same, but README.md doesn't
    say that a host mustn't be used again once another has written. This is a relative of gap 2.
12. **A recipe can be larger than the free space.** On a drive of 1 GiB, mark the reserved clusters 30
    and 31 as free, and save a recipe of 31 KiB. It's offered, and a meter that calls `copy_to` with a
    buffer of 29 KiB panics. README.md calls a small buffer the caller's mistake, but doesn't say that
    one as large as the free space can be too small.
