import ./samples { minute, view }

fn sign_in(at: Int) -> Report { Report { sign_ins: [SignIn.of(view("a", at, "ann"))] } }

fn close(take only: View) -> Report { Report { closed: [Stretch.new(only)] } }

fn summary(visits: [Visit]) -> Text { visits.map(visit => visit.views.join(" ")).join(" | ") }

test "a visit waits for its user's stretch in another lane" {
  var joiner = Joiner.new(30m)
  expect joiner.advance([sign_in(20), sign_in(0)], :at(minute(21))).is_empty()
  expect joiner.advance([close(view("a", 0, "ann"))], :at(minute(31))).is_empty()
  expect summary(joiner.advance([close(view("b", 20, "ann"))], :at(minute(51)))) == "a0 b20"
  expect joiner.open.is_empty() and joiner.closed.is_empty()
}

test "a sign-in after the gap begins a new visit, even if both are reported at once" {
  var joiner = Joiner.new(30m)
  reports: List<Report> = [
    sign_in(31),
    close(view("b", 31, "ann")),
    sign_in(0),
    close(view("a", 0, "ann")),
  ]
  expect summary(joiner.advance(reports, :end)) == "a0 | b31"
}

test "anonymous stretches are never joined" {
  var joiner = Joiner.new(30m)
  expect summary(joiner.advance([close(view("b", 0)), close(view("a", 0))], :end)) == "a0 | b0"
}
