// The two stepping wheels. One carries the runners around the bases, and the other counts outs.
import ./baseball { Bases, Outs }

pub type Field {
  pub readonly is_at_plate: Bool = false,
  pub readonly bases: Bases = 0,
  pub readonly outs: Outs = 0,

  // Where the batters have gone. No wheel shows these, so they are right whatever is worn.
  pub readonly batters: Size = 0,
  pub readonly came_home: Size = 0,
  pub readonly put_out: Size = 0,
  pub readonly left_on_base: Size = 0,
}
  // Nobody vanishes, and nobody is in two places.
  claim @batters == Int(@is_at_plate) + @bases.count_ones() + @left_on_base + @put_out + @came_home

pub fn Field.new() -> Field { Field {} }

pub fn Field.at(bases: Bases, outs: Outs) -> Field {
  Field { bases, outs, batters: bases.count_ones() }
}

// Where some batters went.
pub data Fates { came_home: Size, put_out: Size, left_on_base: Size }

pub spec fn Fates.total(self) -> Int { @came_home + @put_out + @left_on_base }

pub fn Fates.since(self, earlier: Fates) -> Fates {
  Fates {
    came_home: @came_home - earlier.came_home,
    put_out: @put_out - earlier.put_out,
    left_on_base: @left_on_base - earlier.left_on_base,
  }
}

pub fn Field.fates(self) -> Fates {
  Fates { came_home: @came_home, put_out: @put_out, left_on_base: @left_on_base }
}

// Takes in the turns of some more batters at once.
pub fn Field.catch_up(edit self, batters: Size, fates: Fates, bases: Bases, outs: Outs) {
  proved require @bases.count_ones() + batters == bases.count_ones() + fates.total()
  proved require not @is_at_plate
  claim not @is_at_plate and @batters == old @batters + batters

  self = Field {
    bases,
    outs,
    batters: @batters + batters,
    came_home: @came_home + fates.came_home,
    put_out: @put_out + fates.put_out,
    left_on_base: @left_on_base + fates.left_on_base,
  }
}

pub fn Field.send_batter(edit self) {
  proved require not @is_at_plate
  claim @batters == old @batters + 1

  @is_at_plate = true
  @batters += 1
}

// Moves the batter and every runner on by one base. Returns whether one came home.
pub fn Field.step_runners(edit self) -> Bool {
  claim @came_home == old @came_home + Int(result) and result == (old @bases >= 4)
  claim @bases == old @bases % 4 * 2 + Int(old @is_at_plate) and not @is_at_plate

  is_home = @bases & 0b100 != 0
  @bases = ((@bases & 0b011) << 1) | u8(@is_at_plate)
  @is_at_plate = false
  @came_home += Int(is_home)
  is_home
}

// On its third step the out wheel comes back to zero, and sweeps the runners off their bases.
pub fn Field.step_outs(edit self) {
  if @outs < 2 {
    @outs += 1
  } else {
    @outs = 0
    @left_on_base += @bases.count_ones()
    @bases = 0
  }
}

// A batter who is still at the plate when the motor rests is out. Returns whether there was one.
pub fn Field.clear_plate(edit self) -> Bool {
  claim not @is_at_plate

  is_out = @is_at_plate
  @is_at_plate = false
  @put_out += Int(is_out)
  is_out
}
