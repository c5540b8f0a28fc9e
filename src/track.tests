test "a cart leaves only when the next one needs its place, and in entry order" {
  places = each(1..=4)
  var track = Track.new<Text>(places)
  for number in 0..10 {
    leaving = track.push("load {number}")
    expect track.carts.size == min(number + 1, places)
    if number < places {
      expect leaving is none
    } else {
      expect leaving == Cart { number: number - places, load: "load {number - places}" }
    }
  }
}

fn visiting_order(start: End) -> Text {
  var track = Track.new<Text>(3), order = ""
  for name in ["a", "b", "c", "d"] { _ = track.push(name) }
  track.edit_loads(start, (edit load) => order.add(load))
  order
}

expect visiting_order(:exit) == "bcd"
expect visiting_order(:entrance) == "dcb"
