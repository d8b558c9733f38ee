// Made-up page views, in the order in which they'd reach the worker.
import random { Rng }
import ./checkout { Step }
import ./views { Name, View }

const opening_time = Moment.from_seconds(1_704_067_200)  // the start of 2024
const sources: List<Text?> = [none, "search", "search", "ads", "email", "social"]

data Delivery { arrives: Moment, view: View }

fn Delivery.is_before(self, other: Delivery) -> Bool { @arrives < other.arrives }

// About one shopper turns up each second. The seed alone decides the views, and `max_delay` only
// changes their order.
pub fn generate<E>(shoppers: Size, seed: Int, max_delay: Duration, emit: fn(View) fails E) {
  var rng = random.stream(seed, 0), network = random.stream(seed, 1)
  var in_flight = Heap<Delivery>(), now = opening_time
  for shopper in 0..shoppers {
    now += up_to(2s, edit rng)
    for view in journey(shopper, now, edit rng) {
      arrives = view.at + up_to(max_delay, edit network)
      in_flight.push(Delivery { arrives, view }, Delivery.is_before)
    }

    while in_flight.peek() is some(next) and next.arrives <= now {
      emit(next.view)
      in_flight.pop(Delivery.is_before)
    }
  }

  while in_flight.pop(Delivery.is_before) is some(next) { emit(next.view) }
}

fn up_to(limit: Duration, edit rng: Rng) -> Duration { Duration.from_ms(rng.below(limit.ms() + 1)) }

// One shopper's views. Some take a long break, some sign in, and some move to a second device.
fn journey(shopper: Int, start: Moment, edit rng: Rng) -> List<View> {
  var views = List<View>(), at = start, device: Name = "phone-{shopper}", user: Name? = none
  for number, page in pages(edit rng) {
    if rng.chance(0.1) { (device, user) = ("laptop-{shopper}", none) }
    if rng.chance(0.2) { user = "user-{shopper}" }
    source = if number == 0 { sources[rng.below(sources.size)] } else { none }
    views.push(View { id: "v{shopper}-{number}", device, at, page, user, source })
    at += up_to(if rng.chance(0.1) { 45m } else { 3m }, edit rng)
  }

  views
}

// Some browsing, and then checkout, at each step of which a shopper may leave or jump ahead.
fn pages(edit rng: Rng) -> List<Name> {
  var viewed: List<Name> = ["/"]
  while rng.chance(0.7) { viewed.push("/products/{rng.below(500)}") }
  for step in Step.all {
    if rng.chance(0.35) { break }
    if rng.chance(0.95) { viewed.push(step.path) }
  }

  viewed
}
