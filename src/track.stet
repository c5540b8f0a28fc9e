// The rails through the tunnel: a fixed number of places, with carts that can't pass each other.

pub type Places = Int where it >= 1

// Carts are numbered from 0 as they go in.
pub data Cart<T> { number: Int, load: T }

pub type Track<T> {
  pub readonly places: Places,
  pub readonly carts: List<Cart<T>> = [],  // from the exit back to the entrance
  pub readonly entered: Int = 0,
  pub readonly departed: Int = 0,
}
  claim @carts.size <= @places

  // The carts inside are all those that went in and haven't left, in their order of entry.
  claim @entered == @departed + @carts.size
  claim every at in 0..@carts.size { @carts[at].number == @departed + at }

pub fn Track.new<T>(places: Places) -> Track<T> {
  claim result.places == places and result.entered == 0 and result.departed == 0

  Track { places }
}

// Pushes a cart in. If every place was taken, that pushes out the oldest cart, which is returned.
pub fn Track.push(edit self, take load: T) -> Cart<T>? {
  claim @places == old @places and @entered == old @entered + 1
  claim (result is not none) == (old @carts.size == @places)
  claim if result is some(cart) {
    cart.number == old @departed and @departed == old @departed + 1
  } else {
    @departed == old @departed
  }

  // Every load stays on its own cart.
  claim if result is some(cart) {
    identical([cart] + @carts, old @carts + [Cart { number: old @entered, load: old load }])
  } else {
    identical(@carts, old @carts + [Cart { number: old @entered, load: old load }])
  }

  var leaving: Cart<T>? = none
  if @carts.size == @places { leaving = @pull() }

  @carts.push(Cart { number: @entered, load })
  @entered += 1
  leaving
}

// Takes out the oldest cart, and leaves its place empty.
pub fn Track.pull(edit self) -> Cart<T> {
  proved require not @carts.is_empty()
  claim @places == old @places and @entered == old @entered and @departed == old @departed + 1
  claim result.number == old @departed and identical([result] + @carts, old @carts)

  leaving = @carts.remove(0)
  @departed += 1
  leaving
}

// The end of the tunnel that a pass over the carts begins at.
pub type End = entrance | exit

// Lets `change` work on each load in turn. It can't add, remove or reorder carts.
pub fn Track.edit_loads(edit self, start: End, change: fn(edit T)) {
  claim @places == old @places and @entered == old @entered and @departed == old @departed

  match start {
    :exit => for at in 0..@carts.size { change(edit @carts[at].load) }
    :entrance => for at in reverse 0..@carts.size { change(edit @carts[at].load) }
  }
}
