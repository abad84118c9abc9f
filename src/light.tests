test "middle gray stands for each profile's published share of the light" {
  shares = Encoding.all.map(encoding => ((encoding.to_light(0.0).value - black) / span).to_fixed(4))
  expect shares == ["0.5020", "0.2159", "0.2195", "0.2892"]
}

// The table is coarse where a gamma curve is steepest.
test "a tone's light gives the tone back, and the two slopes cancel" {
  encoding = each(Encoding.all)
  for sample in 0..256 {
    tone = black + F64(sample)
    decoded = encoding.to_light(tone)
    encoded = encoding.to_tone(decoded.value)
    expect (encoded.value - tone).abs() < (if sample < 12 { 1.0 } else { 0.01 })
    if sample >= 12 { expect (decoded.slope * encoded.slope - 1.0).abs() < 0.02 }
  }
}
