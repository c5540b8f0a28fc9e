// Moisture inside one fruit, which is a sphere cut into concentric shells. Water diffuses between
// them by Fick's law. Moisture is in kg of water per kg of dry matter, and lengths are in radii.

const count = 32  // enough to stay within 0.1% of the exact solution

// The radius at which a shell begins. Shells get thinner toward the skin, where moisture is steep.
fn inner_radius(shell: Int) -> F64 { 1.0 - (1.0 - F64(shell) / F64(count)).powi(2) }

fn middle_radius(shell: Int) -> F64 { (inner_radius(shell) + inner_radius(shell + 1)) / 2.0 }

fn volume_share(shell: Int) -> F64 {
  inner_radius(shell + 1).powi(3) - inner_radius(shell).powi(3)
}

// The area of a shell's outer face, over the distance to the next shell's middle or to the skin.
fn outward_conductance(shell: Int) -> F64 {
  next = if shell + 1 == count { 1.0 } else { middle_radius(shell + 1) }
  3.0 * inner_radius(shell + 1).powi(2) / (next - middle_radius(shell))
}

const volumes: List<F64> = List.filled_by(count, volume_share)
const conductances: List<F64> = List.filled_by(count, outward_conductance)

pub type Shells { moisture: [F64; count] }  // from the core outward

pub fn Shells.uniform(moisture: F64) -> Shells { Shells { moisture: [moisture; count] } }

pub fn Shells.mean(self) -> F64 {
  var water = 0.0
  for shell in 0..count { water += volumes[shell] * @moisture[shell] }
  water
}

// How the moisture at the skin, at the end of a step, depends on the water lost in that step.
pub data Skin { if_sealed: F64, drop_per_loss: F64 }

pub fn Skin.moisture_after(self, loss: F64) -> F64 { @if_sealed - loss * @drop_per_loss }

// The loss that leaves the skin bone dry. No air can draw out more.
pub fn Skin.greatest_loss(self) -> F64 { @if_sealed / @drop_per_loss }

// Moves moisture for one step, and takes out through the skin what `choose_loss` decides, which is
// returned. `fourier` is the diffusivity times the step's length, over the radius squared.
//
// The step is implicit (backward Euler), so it's stable at any length. Its tridiagonal equations
// are solved in a form that never subtracts, which keeps rounding from losing water.
pub fn Shells.step(edit self, fourier: F64, choose_loss: fn(Skin) -> F64) -> F64 {
  // Going outward, fold each shell into the next, which feels a share of its room and its water.
  // That leaves each shell's new moisture as a part of its own, plus that share of the next one's.
  last = count - 1
  var own = [0.0; count], felt = [0.0; count]
  var room = volumes[0], water = volumes[0] * @moisture[0]
  for shell in 0..last {
    link = fourier * conductances[shell]
    own[shell] = water / (room + link)
    felt[shell] = link / (room + link)
    room = volumes[shell + 1] + felt[shell] * room
    water = volumes[shell + 1] * @moisture[shell + 1] + felt[shell] * water
  }

  loss = choose_loss(Skin {
    if_sealed: water / room,
    drop_per_loss: 1.0 / room + 1.0 / (fourier * conductances[last]),
  })

  @moisture[last] = (water - loss) / room
  for shell in reverse 0..last {
    @moisture[shell] = own[shell] + felt[shell] * @moisture[shell + 1]
  }

  loss
}
