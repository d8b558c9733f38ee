import ./samples { minute, view }

fn steps_at(steps: [(Step, u8)]) -> List<View> {
  steps.map(((step, at)) => view("a", at, page: step.path))
}

test "a page is a step whatever follows its path" {
  expect step_of(each("/cart", "/cart/", "/cart?x=1", "/cart#top", "/cart/?x#y")) == :cart
  expect step_of(each("/", "/carts", "/cart/1", "/?next=/cart", "?")) is none
}

test "a step before its turn doesn't count, but may count later" {
  expect progress(steps_at([(:payment, 1), (:complete, 2)])).is_empty()
  expect progress(steps_at([(:shipping, 1), (:cart, 2), (:payment, 3), (:shipping, 4)]))
    == [Reached { step: :cart, at: minute(2) }, Reached { step: :shipping, at: minute(4) }]
}

test "going back to the cart loses no progress" {
  expect progress(steps_at([(:cart, 1), (:shipping, 2), (:cart, 3), (:payment, 4)])).size == 3
}

test "steps at the same instant count" {
  expect progress(steps_at([(:complete, 1), (:payment, 1), (:shipping, 1), (:cart, 1)])).size == 4
}

test "the order of the list doesn't matter" (steps: List<(Step, u8)>) {
  expect progress(steps_at(steps)) == progress(steps_at(steps).sorted_by(each => each.at))
}
