import vectors { vec2, vec3 }
import ./plain { Spot }

fn terms_at(point: Point) -> List<Terms> {
  var all_terms = List<Terms>(), terms = [[Terms {}; row_pairs]]
  for board in 0..2 {
    aim(edit terms, board, [Sight(point.to_f32())], [0])
    all_terms.extend(terms[0])
  }

  all_terms
}

test "every wave agrees with the piston's formula" (spot: Spot) {
  all_terms = terms_at(spot.point())
  for t in 0..device.transducer_count {
    (terms, k) = (all_terms[t / width], t % width)
    expected = plain.contribution(t, 0, spot.point())
    actual = vec2(terms.re[k], terms.im[k]).to_f64()
    expect (actual - expected).length() <= 1e-4 * expected.length()

    path = spot.point() - plain.transducer_position(t)
    along = vec2(terms.along_x[k], terms.along_y[k]).to_f64()
    expect (along - path.xy() / path.length()).length() <= 1e-5
  }
}

test "ten wavelengths straight above a transducer, its wave is back in phase" {
  terms = terms_at(vec3(-78.75, -78.75, -120.0 + 85.75))[0]
  expect terms.re[0].is_near(3400.0 / 85.75, 0.001)
  expect terms.im[0].is_near(0.0, 0.001)
}
