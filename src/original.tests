// The program's arithmetic as it was first written, one transducer, trap and crumb at a time.
//
// The fast code has to agree with this to the last bit. A flight is chaotic, so any other rounding
// would soon change a trace, and an old recording would no longer replay as it was performed.
// plain.tests checks that this is the right physics, but only to within a tolerance.
import math { pi, tau }
import vectors { Vec2, Vec3, vec2, vec3 }
import ./device { Phases, Phasors }

const wavelength = 1000.0 * 343.0 / 40_000.0
const wavenumber = tau / wavelength

pub data Wave { pressure: Vec2<F32>, along: Vec3<F32> }

fn offset(place: Int) -> F32 { F32((F64(place) - 7.5) * 10.5) }

pub fn wave(t: Int, point: Vec3<F64>) -> Wave {
  source = vec3(offset(t % 16), offset(t / 16 % 16), if t < 256 { F32(-120) } else { F32(120) })
  path = point.to_f32() - source
  off_axis_squared = path.x.mul_add(path.x, path.y * path.y)
  distance = path.z.mul_add(path.z, off_axis_squared).sqrt()
  inverse = 1.0 / distance
  amplitude = 3400.0 * inverse * directivity(off_axis_squared * inverse * inverse)
  Wave {
    pressure: cos_sin_of_cycles(distance * F32(1.0 / wavelength)) * amplitude,
    along: path * inverse,
  }
}

fn waves(point: Vec3<F64>) -> List<Wave> { List.filled_by(512, t => wave(t, point)) }

fn directivity(sin_squared: F32) -> F32 {
  u = sin_squared * F32(wavenumber * wavenumber * 4.5 * 4.5 / 4.0)
  u
    .mul_add(-1.0 / 203_212_800.0, 1.0 / 3_628_800.0)
    .mul_add(u, -1.0 / 86_400.0)
    .mul_add(u, 1.0 / 2880.0)
    .mul_add(u, -1.0 / 144.0)
    .mul_add(u, 1.0 / 12.0)
    .mul_add(u, -1.0 / 2.0)
    .mul_add(u, 1.0)
}

fn cos_sin_of_cycles(cycles: F32) -> Vec2<F32> {
  half = (cycles - cycles.round_half_even()) * F32(pi)
  u = half * half
  sin = half
    * u
      .mul_add(-1.0 / 39_916_800.0, 1.0 / 362_880.0)
      .mul_add(u, -1.0 / 5040.0)
      .mul_add(u, 1.0 / 120.0)
      .mul_add(u, -1.0 / 6.0)
      .mul_add(u, 1.0)
  cos = u
    .mul_add(-1.0 / 3_628_800.0, 1.0 / 40_320.0)
    .mul_add(u, -1.0 / 720.0)
    .mul_add(u, 1.0 / 24.0)
    .mul_add(u, -1.0 / 2.0)
    .mul_add(u, 1.0)

  twice_sin = sin + sin
  vec2(twice_sin.mul_add(-sin, 1.0), twice_sin * cos)
}

fn Wave.driven(self, re: F32, im: F32) -> Vec2<F32> {
  vec2(@pressure.x.mul_add(re, -(@pressure.y * im)), @pressure.x.mul_add(im, @pressure.y * re))
}

// Returns the pressure at a point, and the force on a crumb there.
pub fn sample(phases: Phases, point: Vec3<F64>) -> (Vec2<F64>, Vec3<F64>) {
  terms = waves(point)
  driven = List.filled_by(512, t => {
    angle = F64(phases[t]) * tau / 32.0
    terms[t].driven(F32(angle.cos()), F32(angle.sin()))
  })

  (p_re, g_re) = moments(driven.map(w => w.x), terms)
  (p_im, g_im) = moments(driven.map(w => w.y), terms)
  pushes = List.filled_by(512, t => {
    plus_along(p_re, g_re * -1.5, terms[t].along) * driven[t].y
      - plus_along(p_im, g_im * -1.5, terms[t].along) * driven[t].x
  })

  scale = 1000.0 * wavenumber / (2.0 * 1.2 * 343.0 * 343.0)
  (vec2(p_re, p_im).to_f64(), moments(pushes, terms).1.to_f64() * scale)
}

fn plus_along(start: F32, v: Vec3<F32>, n: Vec3<F32>) -> F32 {
  v.x.mul_add(n.x, v.y.mul_add(n.y, v.z.mul_add(n.z, start)))
}

// Returns the sum of the values, and of each times its wave's direction. They run in eight lanes.
fn moments(values: [F32], terms: [Wave]) -> (F32, Vec3<F32>) {
  var rows = [[F32(0); 8]; 4]
  for t, value in values {
    rows[0][t % 8] += value
    rows[1][t % 8] = value.mul_add(terms[t].along.x, rows[1][t % 8])
    rows[2][t % 8] = value.mul_add(terms[t].along.y, rows[2][t % 8])
    rows[3][t % 8] = value.mul_add(terms[t].along.z, rows[3][t % 8])
  }

  (total(rows[0]), vec3(total(rows[1]), total(rows[2]), total(rows[3])))
}

fn total(row: [F32; 8]) -> F32 {
  ((row[0] + row[4]) + (row[2] + row[6])) + ((row[1] + row[5]) + (row[3] + row[7]))
}

pub data Crumb { position: Vec3<F64>, velocity: Vec3<F64> = Vec3.zero() }

pub fn Crumb.fly(edit self, phases: Phases) {
  linear_drag = 9.0 * 1.8e-5 / (2.0 * 250.0 * 0.0005 * 0.0005)
  square_drag = 3.0 * 0.44 * 1.2 / (8.0 * 250.0 * 0.0005)
  seconds = 1.0 / 4000.0
  for _ in 0..4 {
    if @position.z <= -110.0 { return }
    acceleration = sample(phases, @position).1 / 250.0 - vec3(0.0, 0.0, 9.81)
    drag = linear_drag + square_drag * @velocity.length()
    @velocity = (@velocity + acceleration * seconds) / (1.0 + drag * seconds)
    @position += @velocity * (1000.0 * seconds)
    if @position.z.abs() > 110.0 {
      @position.z = F64(110).copysign(@position.z)
      @velocity.z = 0.0
    }
  }
}

type Complex = Vec2<F64>

type Beam {
  tilt: Vec2<F64> = Vec2.zero(),
  pressure: Complex = Vec2.zero(),
  miss: Vec2<F64> = Vec2.zero(),
}

type Trap {
  phase: F64,
  skew: F64 = 0.0,
  weight: F64 = 1.0,
  lower: Beam = Beam {},
  upper: Beam = Beam {},
}

pub type Solver { traps: List<Trap>, has_run: Bool = false }

pub fn Solver.new(trap_count: Size) -> Solver {
  golden_angle = pi * (3.0 - F64(5).sqrt())
  Solver { traps: List.filled_by(trap_count, i => Trap { phase: golden_angle * F64(i) * F64(i) }) }
}

pub fn Solver.solve(edit self, marks: [Vec3<F64>]) -> Phases {
  terms = marks.map(mark => waves(mark))
  var drive = Phasors {}
  for _ in 0..(if @has_run { 4 } else { 200 }) {
    drive = send_back(@traps, terms)
    for i, edit trap in @traps {
      trap.lower.listen(terms[i], 0, drive)
      trap.upper.listen(terms[i], 256, drive)
    }

    mean_strength = math.sum_of(@traps, trap => trap.strength()) / F64(@traps.size)
    for edit trap in @traps { trap.correct(mean_strength) }
  }

  @has_run = true
  device.round_phases(drive)
}

// Returns each trap's phase. It remembers every rounding so far, even those that changed no step.
pub fn Solver.trap_phases(self) -> List<F64> { @traps.map(trap => trap.phase) }

fn send_back(traps: [Trap], terms: [List<Wave>]) -> Phasors {
  var drive = Phasors {}
  for i, trap in traps {
    trap.lower.ask(polar(trap.weight, trap.phase + trap.skew), terms[i], 0, edit drive)
    trap.upper.ask(-polar(trap.weight, trap.phase - trap.skew), terms[i], 256, edit drive)
  }

  for t in 0..512 {
    (re, im) = (drive.re[t], drive.im[t])
    length = re.mul_add(re, im * im).sqrt()
    scale = 1.0 / length
    drive.re[t] = if length > 0.0 { re * scale } else { 1.0 }
    drive.im[t] = if length > 0.0 { im * scale } else { 0.0 }
  }

  drive
}

fn Beam.ask(self, wanted: Complex, terms: [Wave], first: Size, edit drive: Phasors) {
  (level, tilt) = (wanted.to_f32(), @tilt.to_f32())
  for t in first..first + 256 {
    Wave { pressure, along } = terms[t]
    turn = tilt.x.mul_add(along.x, tilt.y * along.y)
    (re, im) = (turn.mul_add(-level.y, level.x), turn.mul_add(level.x, level.y))
    drive.re[t] = re.mul_add(pressure.x, im.mul_add(pressure.y, drive.re[t]))
    drive.im[t] = im.mul_add(pressure.x, (-re).mul_add(pressure.y, drive.im[t]))
  }
}

fn Beam.listen(edit self, terms: [Wave], first: Size, drive: Phasors) {
  var re_rows = [[F32(0); 16]; 3], im_rows = [[F32(0); 16]; 3]
  for t in first..first + 256 {
    (heard, along, k) = (terms[t].driven(drive.re[t], drive.im[t]), terms[t].along, t % 16)
    re_rows[0][k] += heard.x
    im_rows[0][k] += heard.y
    re_rows[1][k] = heard.x.mul_add(along.x, re_rows[1][k])
    im_rows[1][k] = heard.y.mul_add(along.x, im_rows[1][k])
    re_rows[2][k] = heard.x.mul_add(along.y, re_rows[2][k])
    im_rows[2][k] = heard.y.mul_add(along.y, im_rows[2][k])
  }

  @pressure = complex_total(re_rows[0], im_rows[0])
  slope_x = @pressure.cross(complex_total(re_rows[1], im_rows[1]))
  slope_y = @pressure.cross(complex_total(re_rows[2], im_rows[2]))
  @miss = vec2(slope_x, slope_y) / (@pressure.length_squared() + 1.0)
}

fn complex_total(re: [F32; 16], im: [F32; 16]) -> Complex {
  vec2(math.sum(re), math.sum(im)).to_f64()
}

fn Trap.correct(edit self, mean_strength: F64) {
  shortfall = (mean_strength - @strength()) / (mean_strength + @strength() + 1.0)
  @weight = (@weight * (1.0 + 0.25 * shortfall)).clamp(1.0 / 3.0, 3.0)
  @phase += 0.06 * angle_between(polar(1.0, @phase), @lower.pressure - @upper.pressure)
  @skew = 0.98 * @skew + 0.25 * angle_between(@lower.pressure, -@upper.pressure)
  @lower.tilt = @lower.tilt * 0.98 - @lower.miss * 3.0
  @upper.tilt = @upper.tilt * 0.98 - @upper.miss * 3.0
}

fn Trap.strength(self) -> F64 { (@lower.pressure.length() * @upper.pressure.length()).sqrt() }

fn polar(length: F64, angle: F64) -> Complex { vec2(angle.cos(), angle.sin()) * length }

fn angle_between(from: Complex, to: Complex) -> F64 { from.cross(to).atan2(from.dot(to)) }
