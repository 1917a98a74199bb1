// Long random sessions, in which the drive has to do just what the plain version does.

import random
import ../host { Host, Write }
import ../thumbdrive { Drive, Measurement, View }
import ./bench { File, Rejected }
import ./plain { PlainDrive }
import ./samples

const names: List<Text> = ["a.rcp", "b.rcp", "C.RCP", "d.rcp", "a.tmp", "b.tmp"]

pub data Session {
  rng: random.Rng,
  drive: Drive,
  plain: PlainDrive,
  host: Host,
  connected_with: List<Measurement>,
  added: List<Measurement> = [],
  in_flight: List<Write> = [],
  delivered: List<File> = [],
}

pub fn Session.new(seed: Int, slots: thumbdrive.SlotCount, view: View) -> Session {
  var rng = random.new(seed)
  measurements = samples.measurements(rng.below(20))
  drive = Drive.connect(measurements, rng.below(300), slots, view)
  plain = PlainDrive(drive.read(0), measurements, slots, view)
  Session { rng, plain, host: Host.mount(drive), drive, connected_with: measurements }
}

fn Session.write(edit self, write: Write) {
  if @plain.write(write.number, write.bytes) {
    expect @drive.write(write.number, write.bytes) succeeds
  } else {
    expect @drive.write(write.number, write.bytes) fails thumbdrive.Full {}
  }

  expect @drive.read(write.number) == @plain.read(write.number)
}

fn Session.poll(edit self) {
  var recipes = List<File>()
  @drive.deliver_recipes(recipe => recipes.push((recipe.name, recipe.contents())))
  expect recipes == @plain.deliver()
  expect @drive.waiting_recipes() == @plain.waiting().size
  @delivered.append(recipes)
}

// Asks for recipes, and rejects the first or the second that comes.
fn Session.poll_and_reject(edit self) {
  most = @rng.between(1, 2)
  var recipes = List<File>(), has_failed = false
  @drive.deliver_recipes(recipe => {
    recipes.push((recipe.name, recipe.contents()))
    if recipes.size == most { fail Rejected { name: recipe.name } }
  }) catch _ {
    has_failed = true
  }

  expect recipes == @plain.deliver(most) and has_failed == (recipes.size == most)
  expect @drive.waiting_recipes() == @plain.waiting().size
  @delivered.append(recipes)
}

// Asks for recipes, puts off about this share of them, and may reject one of the others.
pub fn Session.poll_while_busy(edit self, share: F64 = 0.5) {
  put_off = names.filter(_ => @rng.chance(share))
  var offers = List<File>(), most = Int.max_value()
  @drive.offer_recipes(recipe => {
    offers.push((recipe.name, recipe.contents()))
    if put_off.has(recipe.name) { return :later }
    if @rng.chance(0.2) { fail Rejected { name: recipe.name } }
    :taken
  }) catch _ {
    most = offers.size
  }

  expect offers == @plain.deliver(most, put_off)
  expect @drive.waiting_recipes() == @plain.waiting().size
  @delivered.append(offers.filter(file => not put_off.has(file.0)))
}

// Sends one of the writes that are in flight. Only two writes of the same sector keep their order.
pub fn Session.send_one(edit self) {
  number = (@rng.choice(@in_flight) else return).number
  oldest =
    @in_flight.find_where(write => write.number == number) else panic("it was chosen from these")
  @write(@in_flight.remove(oldest))
}

// Has the host save, rename or delete a file. Returns the name of one that it has just made.
pub fn Session.change_a_file(edit self) -> Text? {
  name = names[@rng.below(names.size)]
  other = names[@rng.below(names.size)]
  size = @rng.below(6) * 512 + @rng.below(3)
  made = match @rng.below(5) {
    0 => {
      @host.delete(@drive, name) catch host.Problem(_) {}
      none
    }
    1 => {
      @host.rename(@drive, name, other) catch host.Problem(_) { return none }
      some(other)
    }
    else => {
      @host.save(@drive, name, samples.contents(size, u8(@rng.below(3)))) catch host.Problem(_) {
        return none
      }

      some(name)
    }
  }

  @in_flight.append(@host.flush())
  made
}

// Writes a sector with one small change, usually to a link or to a field of an entry.
fn Session.scribble(edit self) {
  number = if @rng.chance(0.7) { @rng.between(1, 4) } else { @rng.below(@drive.sector_count()) }
  var bytes = @drive.read(number)
  at = 4 * @rng.below(32)
  match @rng.below(4) {
    0 => bytes.store_le32(at, u32(@rng.below(12)))
    1 => bytes.store_le32(at, 0xffff_ffff)
    2 => bytes.copy_items(64 * @rng.below(3), 64 * @rng.below(8), 64)
    else => bytes[at + @rng.below(4)] ^= u8(1) << @rng.below(8)
  }

  @write(Write { number, bytes })
}

fn Session.measure(edit self) {
  measurement = samples.measurements(40)[@rng.below(40)]
  @drive.add_measurement(measurement)
  @added.push(measurement)
}

fn Session.take_back(edit self) { expect @drive.take_back_measurement() == @added.pop() }

fn Session.compare_everything(self) {
  for number in 0..@drive.sector_count() { expect @drive.read(number) == @plain.read(number) }
  expect @drive.measurements == @connected_with + @added
}

fn compare_new_drive(
  readings: Size,
  min_sectors: thumbdrive.SectorCount,
  slots: thumbdrive.SlotCount,
  view: View,
) {
  measurements = samples.measurements(readings)
  drive = Drive.connect(measurements, min_sectors, slots, view)
  plain = PlainDrive(drive.read(0), measurements, slots, view)
  for number in 0..drive.sector_count() { expect drive.read(number) == plain.read(number) }
}

test "a new drive has the plain version's bytes" {
  readings = each(0, 1, 8, 97, 98, 99, 300)
  slots = each(5, 19, 20, 64, 275)
  compare_new_drive(readings, each(0, 1025), slots, each(View.all))
}

test "so does one with several sheets" {
  readings = each(9_999, 10_000, 10_001, 20_000, 80_016)
  compare_new_drive(readings, 3000, 64, each(:sheets, :both))
}

fn honest_session(seed: Int, view: View, is_meter_busy: Bool) {
  var session = Session(seed, 40, view), saved = List<File>()
  for _ in 0..30 {
    if session.change_a_file() is some(name) {
      saved.push((name, session.host.read(session.drive, name)))
    }

    if session.rng.chance(0.2) { session.measure() }
    if session.rng.chance(0.1) { session.take_back() }
    for _ in 0..session.rng.below(10) {
      session.send_one()
      if not session.rng.chance(0.7) { continue }
      if is_meter_busy { session.poll_while_busy() } else { session.poll() }
    }
  }

  while not session.in_flight.is_empty() { session.send_one() }
  session.poll()
  session.compare_everything()

  // These don't depend on the plain version. The meter was only given files that the host saved,
  // and it ends up with the latest version of each.
  expect session.delivered.all(file => saved.has(file))
  expect session.drive.waiting_recipes() == 0
  for name in session.host.list(session.drive) {
    contents = session.host.read(session.drive, name)
    if name.lower_ascii().ends_with(".rcp") and not contents.is_empty() {
      expect session.delivered.last_where(file => file.0 == name)?.1 == contents
    }
  }
}

test "an honest host's recipes all arrive, and nothing else does" (seed: Int) {
  honest_session(seed, each(View.all), is_meter_busy: false)
}

test "they still do if the meter often puts them off" (seed: Int) {
  honest_session(seed, each(View.all), is_meter_busy: true)
}

test "a meter that asks seldom and rejects recipes gets the plain version's answers" (seed: Int) {
  var session = Session(seed, 64, each(View.all))
  for _ in 0..20 {
    for _ in 0..session.rng.between(1, 5) { _ = session.change_a_file() }
    for _ in 0..session.rng.below(40) { session.send_one() }
    session.poll_and_reject()
  }

  session.poll()
  session.compare_everything()
}

test "a host that scribbles and overfills the drive gets the plain version's answers" (seed: Int) {
  var session = Session(seed, 20, each(View.all))
  for _ in 0..200 {
    match session.rng.below(12) {
      0 | 1 => _ = session.change_a_file()
      2 | 3 => session.scribble()
      4 => session.measure()
      else => session.send_one()
    }

    if session.rng.chance(0.05) { session.take_back() }
    if session.rng.chance(0.5) { session.poll() }
  }

  session.compare_everything()
}

test "after any readings and take-backs, the next connection shows those that are left" (
  seed: Int,
) {
  view = each(View.all)
  var session = Session(seed, 20, view)
  for _ in 0..60 {
    if session.rng.chance(0.5) { session.measure() } else { session.take_back() }
  }

  session.compare_everything()

  left = session.connected_with + session.added
  drive = Drive.connect((take session.drive).disconnect(), view: view)
  plain = PlainDrive(drive.read(0), left, 64, view)
  for number in 0..drive.sector_count() { expect drive.read(number) == plain.read(number) }
}
