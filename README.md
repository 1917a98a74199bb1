# thumbdrive
This package makes a color meter look like a thumb drive, though the meter has no memory for a disk. A
computer that's plugged in, called the host, finds the meter's readings as CSV files, and can send the
meter a recipe by saving a file.

The drive computes each sector from the meter's list of measurements when the host reads it. It pieces a
recipe together from raw writes that arrive in any order. By default it takes 37.25 KiB beside the
meter's list, even if it looks like 2 TiB. Its format is invented (FORMAT.md), so no real computer can
mount it, and the package includes a simulated host that can.

## Showing readings and receiving a recipe
Make a program, and add this package to it:

```sh
stet new meter tool empty
cd meter
stet add PATH/TO/THIS/FOLDER lab/thumbdrive
```

Put this in src/main.stet. It plugs in a meter that has one reading, and the host opens that reading's
file and saves a recipe. A recipe is any file that isn't empty and whose name ends in `.rcp`, and its
bytes go to the meter as they are.

```stet
import time
import lab/thumbdrive { Drive, Measurement }
import lab/thumbdrive/host { Host }

fn main() {
  // The color's three numbers are in hundredths.
  taken_at = time.UnixSeconds(1_799_314_200)
  sage = Measurement { sample: 1042, taken_at, lightness: 5231, a: -1240, b: 805 }
  var drive = Drive.connect([sage], min_sectors: 1 << 21)  // It looks like 1 GiB.

  var host = Host.mount(drive)
  Console.print(host.read(drive, "reading-0000000001.csv").utf8_lossy())
  host.save(drive, "sage.rcp", "add 5 ml of chrome green")

  // A meter's USB driver would do this for each sector that arrives, in whatever order.
  for write in host.flush().reversed() {
    drive.write(write.number, write.bytes)
    drive.deliver_recipes(recipe => {
      Console.print("{recipe.name}: {recipe.contents().utf8_lossy()}")
    })
  }
}
```

`stet run src/main.stet` then prints this:

```text
sample,taken_at,L*,a*,b*
1042,2027-01-07T09:30:00Z,52.31,-12.40,8.05

sage.rcp: add 5 ml of chrome green
```

In a real meter, the driver also answers each of the host's reads with `drive.read(number)`.
demo/main.stet is a longer example, which `stet run demo/main.stet` runs from this folder.

## Showing sheets, and taking a reading back
By default each reading has a small file of its own, called a single file. To see the readings together,
ask for sheets. `sheet-000001.csv` has a row for each of the first 10,000, `sheet-000002.csv` has the
next 10,000, and so on. Each is plain CSV for a spreadsheet.

The meter can go on measuring while it's plugged in, and the host sees the new readings at the next
connection. An undo button can take back one reading for each press. **It stops at the readings that the
meter had when it was plugged in,** since the host can see those, and their sectors mustn't change. To
drop one of them, remove it from the list that `disconnect` gives back.

```stet
import time
import lab/thumbdrive { Drive, Measurement }
import lab/thumbdrive/host { Host }

fn main() {
  taken_at = time.UnixSeconds(1_799_314_200)
  sage = Measurement { sample: 1042, taken_at, lightness: 5231, a: -1240, b: 805 }
  var drive = Drive.connect([sage], view: :sheets)
  drive.add_measurement(Measurement { ..sage, sample: 1043, lightness: 310 })

  for _ in 0..2 {
    if drive.take_back_measurement() is some(bad) {
      Console.print("took back sample {bad.sample}")
    } else {
      Console.print("nothing was taken back")
    }
  }

  replugged = Drive.connect(drive.disconnect(), view: :sheets)
  sheet = Host.mount(replugged).read(replugged, "sheet-000001.csv")
  Console.print(sheet.utf8_lossy().trim_end())
}
```

```text
took back sample 1043
nothing was taken back
reading,sample,taken_at,L*,a*,b*
         1,      1042,2027-01-07T09:30:00Z, 52.31, -12.40,   8.05
```

## Putting a recipe off
A meter that can't always take a recipe should put it off, and ask again when it's free, since no
further write may come.

```stet
import lab/thumbdrive { Drive }
import lab/thumbdrive/host { Host }

fn ask(edit drive: Drive, is_busy: Bool) {
  drive.offer_recipes(recipe => {
    if is_busy { return :later }
    Console.print("loaded {recipe.name}")
    :taken
  })

  Console.print("{drive.waiting_recipes()} waiting")
}

fn main() {
  var drive = Drive.connect([]), host = Host.mount(drive)
  host.save(drive, "sage.rcp", "add 5 ml of chrome green")
  for write in host.flush() { drive.write(write.number, write.bytes) }

  ask(edit drive, is_busy: true)
  ask(edit drive, is_busy: false)
}
```

```text
1 waiting
loaded sage.rcp
0 waiting
```

Each asking offers recipes oldest first:
- A recipe dates from the last write that put its entry in use, or changed the name, size or checksum
  there. Nothing else changes its turn.
- Recipes that date from one write go in the directory's order.
- One that isn't whole, or is put off, holds up no other. So a newer one can be taken before it.

**The drive only knows when entries arrive,** and not when their files were saved. If a host flushes
several saves together, or its writes are reordered or lost, a later save can count as the older.

## The calls
| Call | What it does |
|-|-|
| `Drive.connect(measurements, min_sectors, slots, view)` | Begins a connection, and holds the meter's list until it ends. `slots` is how many written sectors it can keep, from 5 to 65,535. The default of 64 gives the host 29 KiB of free space. `view` is `:single_files` (the default), `:sheets` or `:both`. |
| `read(number)` | Returns a sector's 512 bytes. |
| `write(number, bytes)` | Keeps a sector. If it fails with `Full`, report a write error to the host. |
| `deliver_recipes(receive)` | Calls `receive` with each recipe that has become whole, oldest first. A recipe has `name`, `size()`, `contents()` and `copy_to(buffer)`. |
| `offer_recipes(receive)` | The same, for a meter that may be busy. `receive` answers `:taken`, or `:later` to leave the recipe waiting and be offered it again at the next call. With either call, a `receive` that fails rejects its recipe for good. |
| `waiting_recipes()` | Counts the recipes that have an entry but haven't been taken or rejected. It misses a save whose entry hasn't arrived. |
| `add_measurement(measurement)` | Adds to `measurements`. The host sees it at the next connection. |
| `take_back_measurement()` | Removes the last reading that was added during this connection, and returns it. If none of those is left, it returns `none` and changes nothing. The next reading takes its number. |
| `sector_count()`, `free_slots()` | The drive's apparent size, and how many more sectors it can keep. |
| `disconnect()` | Gives back the list, and forgets all that the host wrote. |

A `Host` has `mount`, `list`, `read`, `save`, `rename`, `delete` and `flush`. It keeps its changes until
`flush` returns them as writes, which you then give to the drive.

## What's proved
Stet proves these for every input, as far as "Where the proofs stop" says.

**Readings**
- With single files, a new connection shows a file for every measurement.
- With sheets, it shows one for each 10,000 measurements, and one for any that remain. Each holds the
  heading, then one row for each of its measurements, in order, and nothing else.
- Each of those files has a read-only entry of its own, with its size and checksum, and a chain that's
  just long enough. A new connection lists no other files.
- `take_back_measurement` removes just the last reading and returns it, unless only those that the meter
  connected with are left. Then it returns `none`, and changes nothing. So if the meter adds some readings
  and takes some back, `disconnect` gives it all of the others, in order, for the next connection to show.

**Sectors**
- A write that's accepted reads back as written, and changes no other sector. One that's refused
  changes nothing. A write is only refused if it's off the drive, or needs a slot and none is left.
- A new connection shows exactly `(slots - 2) * 128 / 273` free clusters, rounded down, which is 29 KiB
  by default. It shows at least as many unused entries, and the same free clusters with sheets as without.
- While every write has been in the free space, none is refused. The free space is each cluster that a
  new connection shows as free, its link in the table, and each directory sector that it shows with an
  unused entry. The host may also flush any header, table or directory sector that it hasn't changed.
- Adding a measurement, taking one back, or delivering or putting off recipes, changes no sector. So until
  the meter is unplugged, an unwritten sector always reads the same.
- Taking a reading back changes no slot and no recipe.
- No write or delivery changes a measurement, and `disconnect` gives back the list as it stands.

**Recipes**

A recipe is *delivered* once the meter has taken or rejected it. One that has an entry and isn't
delivered is *waiting*.
- A recipe is *ready* just when it meets FORMAT.md's conditions. Its name is valid, and no other entry
  has it. It's no larger than a new connection's free space. Its chain, as the host would read it, ends
  just where the file does. Each of its data sectors has been written, and their bytes have the entry's
  size and checksum.
- `contents` and `copy_to` give exactly those bytes, and `copy_to` leaves the rest of its buffer alone.
- A buffer as large as that free space holds every recipe that's offered, whatever the host writes.
- Writes to different sectors leave the same recipes ready in any order, if all are accepted.
- `deliver_recipes` and `offer_recipes` offer each recipe that's ready and waiting, once in each call,
  and no other. A rejection fails the call, and the recipes that weren't reached are left for the next.
- Each call offers them oldest first. A write that puts a recipe's entry in use, or changes its name, size
  or checksum, makes it newer than all that were waiting. Several from one write go in the directory's
  order. No other write, and no answer from the meter, changes a waiting recipe's turn.
- A recipe that's put off is still ready and waiting afterward. Putting it off doesn't fail the call or
  stop the other offers.
- A recipe waits until the meter takes or rejects it, and is never offered after that. Both hold until
  a write deletes its entry, or changes the name, size or checksum there.
- So a recipe that's saved in an unused entry, and left there, is delivered once at most, whatever else
  is written. If it's ready and `deliver_recipes` succeeds, it has been delivered.
- `waiting_recipes` is 0 just when no recipe is waiting.

**Memory and panics**
- Apart from the meter's list, the memory that a new drive holds depends on `slots` alone, and not on the
  readings or the apparent size.
- Reading, writing, delivering, putting off, taking back, `copy_to` and `disconnect` never allocate.
- No sector number, and nothing in a sector's 512 bytes, can make the drive panic. A write of any other
  length does panic, so the meter's driver has to check that.

### Where the proofs stop
- The proofs say which recipes are offered, and what the drive does with each answer. That every offer
  reaches your `receive`, and that its answer or failure is the one that the drive acts on, is only tested.
- The proofs say which measurement each file and row is made from. That its text gives the right values
  is only tested, and so are the files' names.
- That a checksum rules out a mix of two saves isn't proved. It rests on 64 bits of XXH64.
- The rules about delivery are proved with the sample `receive` functions in proved.stet, one of which
  may take, put off or reject each recipe as it likes. They say nothing of what yours allocates, or
  whether it panics.
- A program that says `must not panic` can't yet be released with this package, since Stet doesn't use
  the package's claims for that line. Write `must only panic explicitly`, and put `claim never panics`
  on your function that calls the drive.
- The claim on `connect`'s memory is about what a drive holds, and doesn't count bytes. It leaves out
  a list's spare room, memory that's freed before `connect` returns, and the stack. The meter's list
  grows with `add_measurement`, and is copied if the caller goes on using it.

## What's only tested
- Tests check that the files' names, a single file's text and the rest of a new drive's bytes are what
  FORMAT.md says, and that no two files share a cluster.
- A row should have its reading's number and its single file's values, padded to their columns. Every
  `L*`, `a*` and `b*` is tried, and a million rows are compared with their single files.
- With a million readings, a test fails if any sector takes over 50 ms, or the sheets' data over 2 s.
- Taking a reading back shouldn't slow down with a million readings. Adding one and taking it back
  takes about 2 ns, with one reading or a million, and the test fails at ten times the time with one.
- Tests check that `connect` asks for exactly 596 bytes a slot, which is the 37.25 KiB above, and that a
  new measurement takes only its place in the list. The whole process's memory is measured on 2 TiB with
  a million readings.
- The exact count that `waiting_recipes` gives is only tested.
- Tests check that a host's saves do leave recipes ready, and that the meter ends up with the latest of
  each. Small saves are tried in every order, and random ones go to any free cluster and entry. Long
  random sessions, with scribbling hosts and with meters that put off or reject recipes, are compared
  with a plain version that keeps the whole disk.
- Nothing is proved of the simulated host. After random runs of hosts that lose any of their writes, with
  a new host mounted after each loss, tests check that it spares other files, and can save over or delete
  a damaged one. With random writes that are lost or late, they check that a whole flush mends all that
  one host lost.

## What's checked as it runs
These are a caller's mistakes, and panic: a write that isn't 512 bytes, a buffer that's too small for
`copy_to`, a size or a count of slots that's out of range, and over two billion measurements, or 1.8
billion with `:both`. A `View` gives its limit, as in `View.both.max_readings`.

## Limits
A buffer as large as a new connection's free space holds any recipe that's offered. That's
`(slots - 2) * 128 / 273` KiB, rounded down, or 29 KiB by default. A host that uses reserved clusters can
save a larger one, but it's never offered. It counts as waiting until it's replaced or deleted, and its
sectors read back as written.

**Don't drive a "don't unplug" light from `waiting_recipes` alone.** It misses a save whose entry hasn't
arrived, and a host usually writes that last. Keep the light on while any recipe is waiting, and for two
seconds after any write.

**A host mustn't be used again once anything else has written to the drive.** It would write from a stale
cache, and could erase other files with no warning. Mount a new one instead. With one host at a time,
saving or deleting one file never damages another.

If a flush is lost or cut short, the same host can carry on, and it needn't wait for writes that are on
their way. Once it saves, renames or deletes a file, and all of that flush arrives, a new host lists and
reads every file just as it does. Until then, only the files that it has changed since its last whole
flush can be damaged. To do that, a flush repeats the earlier writes that the host hasn't seen arrive.
Those always include its files' sectors of zeros, since no read can show that they were written.

After such a loss, a new host can also mount and carry on. Reading a damaged file fails, but the host
can delete it, or save over it if the free space has room. A save leaves one entry with the name, and a
deletion none. Neither harms another file that can be read. **Clusters that an interruption left marked
as used may stay lost until the meter is unplugged,** even if that's all of the free space.

## Timings
On a desktop, most sectors take 10 to 200 ns to read or write, and one with single files' entries takes
under 1 µs, as does a write that changes several entries. With sheets, as measured with a million readings:
- **The slowest sector takes about 10 ms,** and that doesn't grow with more readings. It's a directory
  sector that lists eight full sheets, whose checksums are computed from 80,000 rows each time it's read
  or written, until it takes a slot.
- A sheet's data sector takes about 1.5 µs, so all 129,000 take 0.2 s, in any order.
- The simulated host reads the whole directory to find a file, so the sheets add 0.13 s to each search.

For the same reason, reading every single file with the simulated host takes time that grows with the
square of their number. It took 24 ms for 400, 2 s for 4,000 and 13 s for 10,000.

Each asking looks again at the recipes that are waiting, including those put off, at up to 0.4 µs for
each KiB of them, and compares the name of each whole one with every other entry's. With 64 slots that
takes a few ms at worst, but it can grow with the square of the slots. With the most slots:
- Saving 30 MiB over another such recipe takes nine minutes if the meter asks after every write. So if
  recipes run to megabytes, ask when the host pauses.
- Delivering 30,000 small recipes takes 9 s. So does every call while they're all put off. If they
  share their names in pairs, every call takes 5 s.
- A hostile host can point all of its entries at one long chain, and make every call take minutes.

## Working on the package
Run `stet prove --thorough` to prove the claims, and `stet test --thorough --scripts` to run the tests.
NOTES.md has the rules that must always hold.

- thumbdrive.stet is the drive, with its claims, and disk/ has its parts. rules/ and
  disk/inbox_rules.stet define the claims' words, and proved.stet has the claims about several calls.
- host.stet has the simulated host's file operations, and host/ has its cache and its entries.
- tests/ has a file for each subject, and they share the helpers in tests/bench.tests. The scripts in test/
  run the drive at full size, and run this page's examples.
