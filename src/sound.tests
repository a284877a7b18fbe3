import vectors { vec2, vec3 }
import ./plain { Spot }

test "every wave agrees with the piston's formula" (spot: Spot) {
  var waves = Waves {}
  waves.aim_at(spot.point())
  for t in 0..transducer_count {
    expected = plain.contribution(t, 0, spot.point())
    actual = vec2(waves.pressure.re[t], waves.pressure.im[t]).to_f64()
    expect (actual - expected).length() <= 1e-4 * expected.length()

    path = spot.point() - plain.transducer_position(t)
    along = vec3(waves.along_x[t], waves.along_y[t], waves.along_z[t]).to_f64()
    expect (along - path / path.length()).length() <= 1e-5
  }
}

test "ten wavelengths straight above a transducer, its wave is back in phase" {
  var waves = Waves {}
  waves.aim_at(vec3(-78.75, -78.75, -120.0 + 85.75))
  expect waves.pressure.re[0].is_near(3400.0 / 85.75, 0.001)
  expect waves.pressure.im[0].is_near(0.0, 0.001)
}
