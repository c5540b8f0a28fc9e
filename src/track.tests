test "a cart leaves only when the next one needs its place, and in entry order" {
  places = each(1..=4)
  var track = Track.new<Text>(places)
  for number in 0..10 {
    leaving = track.push("load {number}")
    expect track.carts.size == min(number + 1, places)
    if number < places {
      expect leaving is none
    } else {
      expect leaving == Cart { number: number - places, load: "load {number - places}" }
    }
  }
}

test "pulling takes the oldest cart, and frees a place for the next push" {
  var track = Track.new<Text>(2)
  for name in ["a", "b"] { _ = track.push(name) }
  expect track.pull() == Cart { number: 0, load: "a" }
  expect track.push("c") is none
  expect track.pull() == Cart { number: 1, load: "b" }
  expect track.pull() == Cart { number: 2, load: "c" }
  expect track.carts.is_empty()
}

fn visiting_order(start: End) -> Text {
  var track = Track.new<Text>(3), order = ""
  for name in ["a", "b", "c", "d"] { _ = track.push(name) }
  track.edit_loads(start, (edit load) => order.add(load))
  order
}

expect visiting_order(:exit) == "bcd"
expect visiting_order(:entrance) == "dcb"

test "however long the track, a pass reaches each load once, and leaves it on its own cart" {
  places = each(1, 2, 1000)
  start = each(End.all)
  var track = Track.new<(Int, Int)>(places), visits = 0
  for number in 0..places + 5 { _ = track.push((number, 0)) }
  track.edit_loads(start, (edit load) => {
    visits += 1
    load.1 += visits
  })

  for at, cart in track.carts {
    expect cart.load == (cart.number, if start == :exit { at + 1 } else { places - at })
  }
}
