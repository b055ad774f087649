// One sitter's visit, scene by scene, from arriving to going home bald.
import random
import ../rules/haircut { Fury }
import ../rules/level { judge }
import ../rules/sides { Both, Side }
import ../rules/zigzag { later_snips_move_nothing, lay }
import ./chin { Chin, Touch }
import ./clipping { Clipping, are_bound_for, are_tiles_of, scatter, sweep_seconds }
import ./dials { Dials, Notch }
import ./hairstyle { Style }
import ./head { Cut, Head, is_band_of }

// Time moves in equal steps, so that neither the pace nor the screen changes the pattern. A
// session turns seconds into steps.
pub const step_seconds = 1.0 / 256.0

pub type Scene =
  | arriving
  | settling
  | aiming(Side)
  | tugging(Side)
  | cutting(Cut)
  | agreeing
  | sneezing
  | bowing
  | leaving
  | gone

pub fn Scene.seconds(self) -> F64 {
  match self {
    :arriving => 1.5
    :settling => 0.6
    :aiming(_) => 0.5
    :tugging(_) => 1.2
    :cutting(_) => sweep_seconds
    :agreeing => 1.5
    :sneezing => 0.6
    :bowing => 3.2
    :leaving => 2.0
    :gone => F64.infinity()
  }
}

spec fn Scene.is_finale(self) -> Bool { self is :bowing | :leaving | :gone }

pub type Sitting {
  pub readonly head: Head,
  pub readonly scene: Scene = :arriving,
  pub readonly clippings: List<Clipping> = [],

  // A cutter whose temper reaches 1 overreacts at the next turn.
  pub readonly tempers: Both<F64> = Both { left: 0.0, right: 0.0 },
  pub readonly overreactions: Int = 0,
  pub readonly clock: F64 = 0.0,
  pub readonly scene_start: F64 = 0.0,
  dials_used: List<Dials> = [],

  // The tilt from a tug or a sneeze, which lasts until the next snip.
  lean: F64 = 0.0,

  // Whether there has been a truce since the last snip or sneeze.
  has_agreed: Bool = false,

  // A tug makes the next snip an overreaction, even if a nudge delays it or changes its cutter.
  fury: Fury? = none,
  pub readonly chin: Chin = Chin(),
  rng: random.Rng,
}
  // What sets in the floor is what the frieze will show, tile for tile and spot for spot.
  claim are_tiles_of(@clippings, @head.haircut.bands)
  claim are_bound_for(@clippings, @head.haircut.bands)
  // Nobody bows, and no floor slides away, while there's a tile on the head.
  claim if @scene.is_finale() { @head.haircut.is_bald() }

pub fn Sitting.new(style: Style, seed: Int) -> Sitting {
  Sitting { head: Head(style), rng: random.new(seed) }
}

// How far through its scene the sitting is, from 0 to 1.
pub fn Sitting.progress(self) -> F64 { (@clock - @scene_start) / @scene.seconds() }

// This is none if they were turned between one snip and another.
pub fn Sitting.steady_dials(self) -> Dials? {
  if @dials_used is [only] { only } else { none }
}

// Nothing that goes into a floor's picture or its caption has changed.
pub spec fn Sitting.has_floor_of(self, before: Sitting) -> Bool {
  @head.haircut == before.head.haircut
    and @overreactions == before.overreactions
    and @dials_used == before.dials_used
}

pub fn Sitting.touch(edit self, touch: Touch) {
  claim @has_floor_of(old self) and @fury == old @fury

  @chin.feel(touch)

  // A truce doesn't survive being jogged.
  if @scene == :agreeing and touch != :let_go { @begin(:settling) }
}

pub fn Sitting.step(edit self, dials: Dials) {
  spec snips = old @head.haircut.bands.size
  claim @head.haircut.goes_on_from(old @head.haircut)

  // A tug leaves a fury, at the Rivalry of that moment, which marks the next band and no other.
  claim if @scene is :tugging(_) and (old @scene) is not :tugging(_) {
    @fury == dials.rivalry and @head.haircut.bands.size == snips
  } else if @head.haircut.bands.size > snips {
    @head.haircut.bands.size == snips + 1
      and @head.haircut.bands[snips].fury == old @fury
      and @fury is none
  } else {
    @fury == old @fury
  }

  // Hair leaves the head only as the blades close, after an aim or a tug.
  spec were_blades_open = (old @scene) is :aiming(_) | :tugging(_)
  claim @head.haircut == old @head.haircut
    or (were_blades_open
      and @scene is :cutting(cut)
      and is_band_of(@head.haircut.bands[snips], cut))

  // Open blades go away with nothing only if the head looks level.
  claim if were_blades_open and @scene != old @scene and @head.haircut.bands.size == snips {
    judge(@head.sight()) is none
  }

  // The head stays as it was judged until the blades have crossed it.
  claim if (old @scene) is :cutting(_) { identical(@head, old @head) }

  // The floor that's saved at the last snip is the one that slides up.
  claim if (old @head.haircut).is_bald() { @has_floor_of(old self) }

  @clock += step_seconds

  // Nobody moves while there are blades in their hair.
  if @scene is not :cutting(_) {
    @head.move(step_seconds, F64(dials.curliness) / 10.0, @lean + @chin.tilt)
    @chin.recover_a_step()
  }

  if @progress() >= 1.0 {
    next = @next_scene(dials.rivalry)
    if next is :cutting(_) and not @dials_used.has(dials) { @dials_used.push(dials) }
    @begin(next)
  }
}

fn Sitting.begin(edit self, take scene: Scene) {
  proved require if scene.is_finale() { @head.haircut.is_bald() }

  @scene = scene
  @scene_start = @clock
}

fn Sitting.next_scene(edit self, rivalry: Notch) -> Scene {
  match @scene {
    :arriving | :cutting(_) | :sneezing => :settling
    :settling => @inspect(rivalry)
    :aiming(_) | :tugging(_) => @snip(rivalry)
    :agreeing => @sneeze()
    :bowing => :leaving
    :leaving | :gone => :gone
  }
}

fn Sitting.inspect(edit self, rivalry: Notch) -> Scene {
  if @head.haircut.tiles_left() == 0 { return :bowing }
  side = judge(@head.sight())?.cutter else return @agree()
  if @tempers.on(side) < 1.0 { return :aiming(side) }

  // Even an overreaction is cut perfectly level. The cutter just hauls the hair down first.
  @tempers = Both { left: 0.0, right: 0.0 }
  @tempers.on(side.other()) = 0.3
  @overreactions += 1
  @fury = rivalry
  @lean += side.sign * (0.12 + 0.007 * F64(rivalry) + 0.04 * @rng.float())
  :tugging(side)
}

// The head is judged afresh as the blades close, since it may have moved while they took aim.
fn Sitting.snip(edit self, rivalry: Notch) -> Scene {
  cut = @head.even_up(fury: @fury) else return @agree()
  stroke = lay(@head.haircut.bands).last() else panic("a cut always leaves a band")
  proof later_snips_move_nothing(@head.haircut.bands, @head.haircut.bands.size - 1)
  @clippings.append(scatter(cut, stroke, @clock))
  touchiness = F64(rivalry) / 10.0 * (0.35 + 0.3 * @rng.float())
  @tempers.on(cut.snip.cutter.other()) += touchiness * @sting_of(cut)
  @lean = 0.0
  @fury = none
  @has_agreed = false
  :cutting(cut)
}

// A big cut stings more, or curly hair would be gone before anyone lost their temper. An
// overreaction doesn't, or each would set off the next.
fn Sitting.sting_of(self, cut: Cut) -> F64 {
  if @fury is none { (F64(cut.tiles.size) / 45.0).clamp(1.0, 1.5) } else { 1.0 }
}

// If a jog has left the head level, the sneeze comes at once. A second truce could be jogged too,
// and so on for ever.
fn Sitting.agree(edit self) -> Scene {
  if @has_agreed { return @sneeze() }
  @has_agreed = true
  :agreeing
}

// If one sneeze doesn't end the truce, the next is bigger and goes the other way.
fn Sitting.sneeze(edit self) -> Scene {
  is_rightward = if @lean == 0.0 { @rng.chance(0.5) } else { @lean < 0.0 }
  size = @lean.abs() + 0.06 + 0.03 * @rng.float()
  @lean = if is_rightward { size } else { -size }
  @has_agreed = false
  :sneezing
}
