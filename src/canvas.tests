test "a picture is a PPM header and three bytes for each pixel" {
  file = picture(20, whole_lake, (edit canvas) => {
    canvas.paint_all((edit dab) => { dab.color = Rgb { r: 2, g: 0.5, b: -1 } })
  })

  expect file.starts_with("P6\n20 12\n255\n")
  expect file.size == 13 + 20 * 12 * 3
  for index in 13..file.size by 3 { expect file[index..index + 3] == [255, 128, 0] }
}

test "a disc lands where the view puts it, even across the seam between two bands" {
  // A pixel is 24 units wide, so the disc is 10 pixels right of the middle and 5 in radius.
  center = vec2(1240, 1000)
  file = picture(100, View { center: vec2(1000, 1000), zoom: 2 }, (edit canvas) => {
    canvas.paint(center, 120, (edit dab) => dab.fill(disc(dab.at, center, 120), white))
  })

  pixels = file.last_items(100 * 60 * 3)
  for row in 0..60 {
    for column in 0..100 {
      distance = (F64(column) - 59.5).hypot(F64(row) - 29.5)
      red = pixels[(row * 100 + column) * 3]
      if distance < 4.5 { expect red == 255 }
      if distance > 5.5 { expect red == 0 }
    }
  }
}
