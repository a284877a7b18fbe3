// A crumb of bread, moving under gravity, drag and the force of the sound.
must not panic

import vectors { Vec3, vec3 }
import ./device { Phases }
import ./direct
import ./field { Field, Scratch }
import ./sound { Point }

// A mesh guards each board, this far from the center of the stage. The lower one is the floor.
pub const mesh_height = 110.0  // mm

const radius = 0.0005         // m
const density = 250.0         // kg/m³
const gravity = 9.81          // m/s²
const air_viscosity = 1.8e-5  // Pa s

// Drag is Stokes's law, plus a part that grows with the square of the speed. These are per unit of
// mass, in 1/s and 1/m.
const linear_drag = 9.0 * air_viscosity / (2.0 * density * radius * radius)
const square_drag = 3.0 * 0.44 * sound.air_density / (8.0 * density * radius)

// In the stiffest trap a crumb bobs about 170 times a second, so this is over 20 steps to a bob.
const steps_per_frame = 4
const step_seconds = 1.0 / F64(device.frames_per_second * steps_per_frame)

pub type Crumb {
  pub readonly position: Point,
  velocity: Vec3<F64>,  // m/s
}

pub fn Crumb.at_rest(position: Point) -> Crumb { Crumb { position, velocity: Vec3.zero() } }

pub fn Crumb.is_on_floor(self) -> Bool {
  // This is README.md's floor. flight.stet uses this function too, so can't notice a slip in it.
  claim result == (@position.z <= -110.0)

  @position.z <= -mesh_height
}

// Unlike `==`, this compares the numbers by their bits.
pub fn Crumb.is_exactly(self, other: Crumb) -> Bool {
  claim result == identical(self, other)

  bits(@position) == bits(other.position) and bits(@velocity) == bits(other.velocity)
}

fn bits(v: Vec3<F64>) -> (u64, u64, u64) { (v.x.bits(), v.y.bits(), v.z.bits()) }

// What a frame does to a crumb. Each step is pushed by the field of that frame's phases, at the
// place where the crumb is as the step begins.
pub spec fn Crumb.after_frame(self, phases: Phases) -> Crumb {
  opaque

  claim if @is_on_floor() { identical(result, self) }

  @after_steps(phases, steps_per_frame)
}

spec fn Crumb.after_steps(self, phases: Phases, count: Int) -> Crumb {
  claim if @is_on_floor() { identical(result, self) }

  if count <= 0 { return self }
  var crumb = @after_steps(phases, count - 1)
  if not crumb.is_on_floor() { crumb.step(direct.sample(phases, crumb.position).force) }
  crumb
}

// Moves the crumb through one frame.
pub fn Crumb.fly(edit self, field: Field, edit scratch: Scratch) {
  claim identical(self, (old self).after_frame(field.phases))

  // A crumb that has landed stays where it is.
  claim if (old self).is_on_floor() { identical(self, old self) }

  for done in 0..steps_per_frame {
    invariant identical(self, (old self).after_steps(field.phases, done))

    @step_in(field, edit scratch)
  }
}

// Does the same as flying each crumb by itself, in less time.
pub fn fly_both(edit first: Crumb, edit second: Crumb, field: Field, edit scratch: Scratch) {
  claim identical(first, (old first).after_frame(field.phases))
  claim identical(second, (old second).after_frame(field.phases))
  claim if (old first).is_on_floor() { identical(first, old first) }
  claim if (old second).is_on_floor() { identical(second, old second) }

  for done in 0..steps_per_frame {
    // Neither crumb's steps depend on the other's.
    invariant identical(first, (old first).after_steps(field.phases, done))
    invariant identical(second, (old second).after_steps(field.phases, done))

    if first.is_on_floor() or second.is_on_floor() {
      first.step_in(field, edit scratch)
      second.step_in(field, edit scratch)
    } else {
      samples = field.sample_both([first.position, second.position], edit scratch)
      first.step(samples[0].force)
      second.step(samples[1].force)
    }
  }
}

inline fn Crumb.step_in(edit self, field: Field, edit scratch: Scratch) {
  if not @is_on_floor() { @step(field.sample(@position, edit scratch).force) }
}

// Takes a step of semi-implicit Euler, which adds no energy of its own to a crumb that's bobbing.
inline fn Crumb.step(edit self, force: Vec3<F64>) {
  acceleration = force / density - vec3(0.0, 0.0, gravity)
  drag = linear_drag + square_drag * @velocity.length()
  @velocity = (@velocity + acceleration * step_seconds) / (1.0 + drag * step_seconds)
  @position += @velocity * (1000.0 * step_seconds)

  // A crumb doesn't bounce off either mesh.
  if @position.z.abs() > mesh_height {
    @position.z = mesh_height.copysign(@position.z)
    @velocity.z = 0.0
  }
}
