const a_to_b = Route { from: :a, to: :b }
const b_to_a = Route { from: :b, to: :a }

fn Network.drain(edit self, route: Route) -> ignorable List<Packet<M>> {
  var packets = List<Packet<M>>()
  while @receive(route) is some(packet) { packets.push(packet) }
  packets
}

// Both servers know of their connection, and a message is on its way in each direction.
fn busy() -> Network<Int> {
  var network = Network<Int>.new()
  for route in routes { network.drain(route) }
  network.send(a_to_b, 1)
  network.send(b_to_a, 2)
  network
}

test "each route has a channel of its own" {
  expect routes.map(route => route.channel()).sorted() == [0, 1, 2, 3, 4, 5]
}

test "messages arrive in order" {
  var network = busy()
  network.send(a_to_b, 3)
  expect network.drain(a_to_b) == [:message(1), :message(3)]
  expect not network.is_quiet()
  expect network.drain(b_to_a) == [:message(2)]
  expect network.is_quiet()
}

test "a cut loses what's on its way in both directions" {
  var network = busy()
  network.cut(a_to_b)
  network.send(a_to_b, 3)
  expect network.drain(a_to_b) == [:closed] and network.drain(b_to_a) == [:closed]
  network.heal(b_to_a)
  expect network.drain(a_to_b) == [:opened] and network.drain(b_to_a) == [:opened]
}

test "after a timeout, the other end still gets what was sent" {
  var network = busy()
  network.time_out(a_to_b)
  expect network.drain(b_to_a) == [:closed, :opened]
  expect network.drain(a_to_b) == [:message(1), :closed, :opened]
}

test "a message for an old connection never arrives on a new one" {
  var network = busy()
  network.time_out(a_to_b)
  network.send(b_to_a, 3)
  expect network.drain(b_to_a) == [:closed, :opened]
}

test "a machine that crashes hears nothing until it's back" {
  var network = busy()
  network.stop(:a)
  expect network.drain(a_to_b) == [:message(1), :closed]
  network.send(b_to_a, 3)
  expect network.drain(b_to_a) == []
  network.start(:a)
  expect network.drain(b_to_a) == [:opened]
}

type Fault = send | receive | cut | heal | time_out | stop | start

test "messages arrive in order, between an opening and a closing" (steps: List<(Fault, Side)>) {
  var network = Network<Int>.new(), is_open = [false, false], last = [0, 0], sent = 0
  for (fault, side) in steps {
    route = if side is :a { a_to_b } else { b_to_a }
    match fault {
      :send => if is_open[Int(side)] {
        sent += 1
        network.send(route, sent)
      }
      :receive => if network.receive(route.reversed()) is some(packet) {
        expect is_open[Int(side)] == (packet is not :opened)
        is_open[Int(side)] = packet is not :closed
        if packet is :message(number) {
          expect number > last[Int(side)]
          last[Int(side)] = number
        }
      }
      :cut => network.cut(route)
      :heal => network.heal(route)
      :time_out => network.time_out(route)
      :stop => {
        network.stop(route.from)
        is_open[Int(side)] = false
      }
      :start => network.start(route.from)
    }
  }
}
