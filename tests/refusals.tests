import solids { Plane, Solid, max_coefficient }

fn plane_refusal(a: Int, d: Int) -> Text? {
  _ = Plane(a, 0, 0, d) catch reason { return "{reason}" }
  none
}

test "a plane that's refused says why" {
  expect plane_refusal(0, 1)
    == "a plane's a, b and c can't all be zero, and its points can't be in a line"
  expect plane_refusal(1, max_coefficient + 1)
    == "a plane's coefficients and points must be between -10^18 and 10^18"
}

test "a solid that's open says so" {
  planes = [Plane(1, 0, 0, 0)]
  _ = Solid(planes) catch reason {
    expect "{reason}" == "the planes leave the solid open on some side"
    return
  }

  panic("one plane bounds no solid")
}

test "a box that's flat says so" {
  _ = Solid.box([0, 0, 0], [1, 1, 0]) catch reason {
    expect "{reason}" == "the planes leave no volume below them all"
    return
  }

  panic("a flat box is no solid")
}
