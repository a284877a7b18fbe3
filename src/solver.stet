// Finds phases that put a trap at each mark, by a weighted Gerchberg-Saxton iteration.
//
// A trap is a node of a standing wave: each board focuses a beam on the mark, and the two arrive
// half a cycle apart. An iteration sends a wave back from every trap to the array, keeps only its
// phase at each transducer, and sends that forward to see what the traps get. Each trap then
// corrects what it asks for. The propagation terms are worked out once a frame, and both directions
// of every iteration reuse them.
import math { pi }
import vectors { Vec2, Vec3, vec2 }
import cpu/simd512
import ./dance { Dance }
import ./device { Board, Phases, Phasors, per_board, side }
import ./sound { BoardTerms, Point, Row, Sight, Terms, row_pairs }

// A frame starts from the last one's answer, so only the first needs many iterations.
const iterations = 4
const first_iterations = 200

// How much of each error an iteration corrects. These were tuned for the least wobble. The phase
// moves slowly, since a sudden change in one trap jolts its neighbors.
const phase_gain = 0.06
const skew_gain = 0.25
const tilt_gain = 3.0
const weight_gain = 0.25

// Two marks can be too close for both to have a trap. Corrections fade, and weights are limited, so
// that such a pair doesn't take ever more of the array from the rest.
const fade = 0.98
const max_weight = 3.0

// This is added to divisors, in case a trap gets no sound at all.
const faint = 1.0

// Traps are corrected a bank at a time, one in each lane of a vector. The last bank's spare lanes
// are worked on too, but no transducer is asked for anything on their behalf.
const bank_size = 8

type Lanes<T> = [T; bank_size]

// A complex number, with x as its real part.
type Complex = Vec2<F64>

type Bank {
  // The lower beam's phase at the mark. Any will do, so it drifts to what comes easiest.
  phase: Lanes<F64>,

  // Turns the beams against each other, which moves the node up or down.
  skew: Lanes<F64> = [0.0; bank_size],

  weight: Lanes<F64> = [1.0; bank_size],  // a trap's share of the array's effort
  beams: [Beams; 2] = [Beams {}; 2],      // the lower board's and the upper's
}

// One board's part in a bank of traps.
type Beams {
  // Steers a beam sideways. Without it, the other traps' sound pushes a trap a millimeter or two
  // off its mark, by an amount that keeps changing, and that shakes crumbs out.
  tilt_x: Lanes<F64> = [0.0; bank_size],
  tilt_y: Lanes<F64> = [0.0; bank_size],

  // What the next iteration asks for: the real and imaginary parts of the pressure, and the tilt.
  asked: [Lanes<F32>; 4] = [[0.0; bank_size]; 4],

  // What the last iteration gave at each mark. For the board's waves w, these are the real and
  // imaginary parts of Σ w, Σ n_x w and Σ n_y w.
  heard: [Lanes<F32>; 6] = [[0.0; bank_size]; 6],
}

// A sum runs down each of a board's 16 columns separately. This holds a bank's worth of them, cut
// into quarters of 4 columns a trap, so that all of its traps can be added up side by side.
type Quarters = [[F32; 4 * bank_size]; 4]

type Scratch { drive: Phasors = Phasors {}, heard: [Quarters; 6] = [[[0.0; 4 * bank_size]; 4]; 6] }

pub type Solver {
  banks: List<Bank>,
  aimed: List<Vec3<F32>>,        // the last frame's marks
  sights: List<Sight>,           // of those marks
  terms: [List<BoardTerms>; 2],  // for each board, and then each of those marks
  moved: List<Size> = [],        // the traps that need new terms in this frame
  strengths: List<F64>,          // one for each lane of each bank
  scratch: Box<Scratch> = Box.of(Scratch {}),
  pub readonly last_phases: Phases? = none,
}

pub fn Solver.new(trap_count: Size) -> Solver {
  bank_count = trap_count.ceil_div(bank_size)
  Solver {
    banks: List.filled_by(bank_count, number => Bank(number * bank_size)),
    aimed: List.filled(trap_count, Vec3.zero()),
    sights: List.filled(trap_count, Sight(Vec3.zero())),
    terms: [blank_terms(trap_count), blank_terms(trap_count)],
    strengths: List.filled(bank_count * bank_size, 0.0),
  }
}

fn blank_terms(trap_count: Size) -> List<BoardTerms> {
  List.filled(trap_count, [Terms {}; row_pairs])
}

fn Bank.new(first_trap: Int) -> Bank {
  // Traps that began in step would stay so in a symmetric dance, and crowd a few transducers.
  golden_angle = pi * (3.0 - F64(5).sqrt())
  var bank = Bank { phase: [0.0; bank_size] }
  for k in 0..bank_size {
    bank.phase[k] = golden_angle * F64(first_trap + k) * F64(first_trap + k)
  }

  bank.plan()
  bank
}

// Returns the phases for the next frame. If this were `simd` too, the big loops would be inlined
// into it, and their copies would overflow the processor's cache of decoded instructions.
pub fn Solver.solve(edit self, marks: [Point]) -> Phases {
  require marks.size == @aimed.size

  // However many iterations there are, each board's propagation terms are worked out only once.
  claim sound.aim.calls.size <= 2
  claim @last_phases == result

  is_first = @last_phases is none

  // A trap that stays where it was keeps its terms.
  @moved.clear()
  for trap, mark in marks {
    at = mark.to_f32()
    if is_first or at != @aimed[trap] {
      @aimed[trap] = at
      @sights[trap] = Sight(at)
      @moved.push(trap)
    }
  }

  edit scratch = @scratch.value
  rounds = if is_first { first_iterations } else { iterations }
  for round in 0..rounds {
    // One board's terms about fill the processor's nearest cache. So each board goes back and
    // forward before the other does, and a round begins with the board that ended the last one.
    for turn in 0..2 {
      board = (round + turn) % 2
      if round == 0 { sound.aim(edit @terms[board], board, @sights, @moved) }
      edit re = scratch.drive.re.chunk(board, per_board)
      edit im = scratch.drive.im.chunk(board, per_board)
      send_back(@banks, @terms[board], board, edit re, edit im)
      send_forward(re, im, @terms[board], board, edit scratch.heard, edit @banks)
    }

    for number, bank in @banks {
      @strengths.chunk(number, bank_size).copy_from(bank.strengths())
    }

    mean_strength = math.sum(@strengths[..marks.size]) / F64(marks.size)
    for edit bank in @banks { bank.correct(mean_strength) }
  }

  phases = device.round_phases(scratch.drive)
  @last_phases = phases
  phases
}

// Replaces `frames` with the phases for the next `count` frames of a dance, which follow the first
// `solved`.
pub fn Solver.solve_batch(
  edit self,
  dance: Dance,
  solved: Size,
  count: Size,
  edit frames: List<Phases>,
) {
  claim frames.size == count and @last_phases == (frames.last() else old @last_phases)
  claim repeat_in_pauses(frames, dance, solved, old @last_phases)

  frames.clear()
  frames.reserve(count)
  runs = dance.routes.map(route => route.marks(solved + 1, count))
  var marks = List.filled(dance.routes.size, Point.zero())
  for n in 0..count {
    invariant frames.size == n and @last_phases == (frames.last() else old @last_phases)

    for i, run in runs { marks[i] = run[n] }

    // The iteration needn't settle, so running it on still marks can shake their crumbs out.
    frames.push(
      if dance.pauses_in(solved + n + 1) {
        @last_phases else panic("the first frame wasn't solved")
      } else {
        @solve(marks)
      }
    )
  }
}

// Whether each frame of a pause repeats the phases before it. These frames follow the dance's
// first `earlier`, and `last` is the last of those.
pub spec fn repeat_in_pauses(frames: [Phases], dance: Dance, earlier: Int, last: Phases?) -> Bool {
  opaque
  every n, phases in frames {
    if dance.is_paused_at(earlier + n + 1) {
      if n == 0 { last == phases } else { frames[n - 1] == phases }
    }
  }
}

pub proof fn pauses_join(dance: Dance, first: [Phases], second: [Phases]) {
  require repeat_in_pauses(first, dance, 0, none),
    repeat_in_pauses(second, dance, first.size, first.last())

  claim repeat_in_pauses(first + second, dance, 0, none)
}

// This many rows of transducers are summed over all the traps while they stay in registers.
const block = 4
const block_size = block * side

type Block { re: [Row; block] = [[0.0; side]; block], im: [Row; block] = [[0.0; side]; block] }

// Drives each of a board's transducers with the sum of what the traps ask of it.
//
// This and send_forward take their length from the board's drive, `re` and `im`, because with a
// constant they'd be unrolled into half a megabyte of code that's no faster.
simd fn send_back(
  banks: [Bank],
  terms: [BoardTerms],
  board: Board,
  edit re: [F32],
  edit im: [F32],
) {
  require block_size <= re.size <= per_board, im.size == re.size

  simd512.enable()
  var last = Block {}
  blocks = re.size / block_size
  for number in 0..blocks {
    first = number * block
    var sums = Block {}
    for share in 0..block {
      // The divider only works alongside the sums if its work is spread out among them.
      if first > 0 { last.drive_row(share, first - block, edit re, edit im) }
      for trap in share * terms.size / block..(share + 1) * terms.size / block {
        sums.add(banks[trap / bank_size].beams[board], trap % bank_size, terms[trap], first)
      }
    }

    last = sums
  }

  for row in 0..block { last.drive_row(row, (blocks - 1) * block, edit re, edit im) }
}

// Adds asked × (1 + i tilt·n) × conj(wave) for one trap, to the block that begins at row `first`.
inline fn Block.add(edit self, beams: Beams, lane: Size, terms: BoardTerms, first: Size) {
  level = vec2(beams.asked[0][lane], beams.asked[1][lane])
  tilt = vec2(beams.asked[2][lane], beams.asked[3][lane])
  for row in 0..block {
    (wave, half) = (terms[first / 2 + row / 2], row % 2 * side)
    for k in 0..side {
      turn = tilt.x.mul_add(wave.along_x[half + k], tilt.y * wave.along_y[half + k])
      (re, im) = ((-turn).mul_add(level.y, level.x), turn.mul_add(level.x, level.y))
      @re[row][k] = re.mul_add(wave.re[half + k], im.mul_add(wave.im[half + k], @re[row][k]))
      @im[row][k] = im.mul_add(wave.re[half + k], (-re).mul_add(wave.im[half + k], @im[row][k]))
    }
  }
}

// A transducer can't be turned down, so only the angle counts. Where there's none, any will do.
inline fn Block.drive_row(
  self,
  row: Size,
  first: Size,
  edit drive_re: [F32],
  edit drive_im: [F32],
) {
  start = (first + row) * side
  for k in 0..side {
    (re, im) = (@re[row][k], @im[row][k])
    length = re.mul_add(re, im * im).sqrt()
    scale = 1.0 / length
    drive_re[start + k] = if length > 0.0 { re * scale } else { 1.0 }
    drive_im[start + k] = if length > 0.0 { im * scale } else { 0.0 }
  }
}

// Works out what each trap hears from a board.
simd fn send_forward(
  re: [F32],
  im: [F32],
  terms: [BoardTerms],
  board: Board,
  edit heard: [Quarters; 6],
  edit banks: [Bank],
) {
  require re.size <= per_board, im.size == re.size

  simd512.enable()
  for number, edit bank in banks {
    for trap in number * bank_size..min(terms.size, (number + 1) * bank_size) {
      columns = listen(terms[trap], re, im)
      start = trap % bank_size * 4
      for sum in 0..6 {
        for quarter in 0..4 {
          var part = [F32(0); 4]
          for k in 0..4 { part[k] = columns[sum][4 * quarter + k] }
          for k in 0..4 { heard[sum][quarter][start + k] = part[k] }
        }
      }
    }

    for sum in 0..6 { bank.beams[board].heard[sum] = totals(heard[sum]) }
  }
}

// Returns the six sums of Beams.heard, for each column.
inline fn listen(terms: BoardTerms, drive_re: [F32], drive_im: [F32]) -> [Row; 6] {
  var sums = [[F32(0); side]; 6]
  for number in 0..drive_re.size / block_size {
    for row in 0..block {
      (wave, half) = (terms[number * (block / 2) + row / 2], row % 2 * side)
      start = number * block_size + row * side
      for k in 0..side {
        (wave_re, wave_im) = (wave.re[half + k], wave.im[half + k])
        re = wave_re.mul_add(drive_re[start + k], -(wave_im * drive_im[start + k]))
        im = wave_re.mul_add(drive_im[start + k], wave_im * drive_re[start + k])
        sums[0][k] += re
        sums[1][k] += im
        sums[2][k] = re.mul_add(wave.along_x[half + k], sums[2][k])
        sums[3][k] = im.mul_add(wave.along_x[half + k], sums[3][k])
        sums[4][k] = re.mul_add(wave.along_y[half + k], sums[4][k])
        sums[5][k] = im.mul_add(wave.along_y[half + k], sums[5][k])
      }
    }
  }

  sums
}

// Adds up each trap's 16 columns, in the order that math.sum would.
inline fn totals(quarters: Quarters) -> Lanes<F32> {
  var fours = [F32(0); 4 * bank_size], twos = [F32(0); 2 * bank_size], ones = [F32(0); bank_size]
  for k in 0..4 * bank_size {
    fours[k] = quarters[0][k] + quarters[1][k] + quarters[2][k] + quarters[3][k]
  }

  for k in 0..2 * bank_size {
    twos[k] = fours[k / 2 * 4 + k % 2] + fours[k / 2 * 4 + k % 2 + 2]
  }

  for k in 0..bank_size { ones[k] = twos[2 * k] + twos[2 * k + 1] }
  ones
}

// Moves each trap toward being as strong as the rest, with its node on the mark.
simd fn Bank.correct(edit self, mean_strength: F64) {
  simd512.enable()
  strength = @strengths()
  for k in 0..bank_size {
    shortfall = (mean_strength - strength[k]) / (mean_strength + strength[k] + faint)
    @weight[k] = (@weight[k] * (1.0 + weight_gain * shortfall)).clamp(1.0 / max_weight, max_weight)
    (lower, upper) = (@beams[0].pressure(k), @beams[1].pressure(k))
    @phase[k] += phase_gain * angle_between(polar(1.0, @phase[k]), lower - upper)
    @skew[k] = fade * @skew[k] + skew_gain * angle_between(lower, -upper)
  }

  for board in 0..2 { @beams[board].center() }
  @plan()
}

// A beam is centered if it gets no louder to either side, and its slope along x is in proportion
// to Im(Σ n_x w / Σ w).
inline fn Beams.center(edit self) {
  for k in 0..bank_size {
    pressure = @pressure(k)
    loudness = pressure.length_squared() + faint
    @tilt_x[k] = @tilt_x[k] * fade - pressure.cross(@sum(2, k)) / loudness * tilt_gain
    @tilt_y[k] = @tilt_y[k] * fade - pressure.cross(@sum(4, k)) / loudness * tilt_gain
  }
}

// Works out what to ask of each board. The two beams are half a cycle apart.
inline fn Bank.plan(edit self) {
  for k in 0..bank_size {
    @beams[0].ask(k, polar(@weight[k], @phase[k] + @skew[k]))
    @beams[1].ask(k, -polar(@weight[k], @phase[k] - @skew[k]))
  }
}

inline fn Beams.ask(edit self, lane: Size, pressure: Complex) {
  @asked[0][lane] = F32(pressure.x)
  @asked[1][lane] = F32(pressure.y)
  @asked[2][lane] = F32(@tilt_x[lane])
  @asked[3][lane] = F32(@tilt_y[lane])
}

// A standing wave's force is in proportion to the product of its two beams.
simd fn Bank.strengths(self) -> Lanes<F64> {
  simd512.enable()
  var strengths = [0.0; bank_size]
  for k in 0..bank_size {
    strengths[k] = (@beams[0].pressure(k).length() * @beams[1].pressure(k).length()).sqrt()
  }

  strengths
}

inline fn Beams.pressure(self, lane: Size) -> Complex { @sum(0, lane) }

inline fn Beams.sum(self, first: Size, lane: Size) -> Complex {
  vec2(F64(@heard[first][lane]), F64(@heard[first + 1][lane]))
}

inline fn polar(length: F64, angle: F64) -> Complex { vec2(angle.cos(), angle.sin()) * length }

inline fn angle_between(from: Complex, to: Complex) -> F64 { from.cross(to).atan2(from.dot(to)) }
