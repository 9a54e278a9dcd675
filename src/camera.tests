fn yawners(night: Night) -> List<Vec2> {
  night.hippos.filter(member => member.is_yawning()).map(member => canvas.point_of(member.at))
}

test "the story leans in for her yawn, and shows every other yawn too" {
  var night = Night.new(each(1, 2, 3)), camera = Camera.new(:story, night)
  for _ in 0..800 {
    night.tick()
    camera.follow(night, yawners(night))
    view = camera.view()
    if night.her.task == :yawning(5) { expect view.zoom == 4 }
    for member in night.hippos.filter(other => other.is_yawning()) {
      expect (F32(member.at.x) - view.center.x).abs() < 2400 / view.zoom
      expect (F32(member.at.y) - view.center.y).abs() < 1440 / view.zoom
    }
  }
}

test "the wide camera never moves, and the close one never loses her" {
  var night = Night.new(1), wide = Camera.new(:wide, night), close = Camera.new(:close, night)
  for _ in 0..500 {
    night.tick()
    wide.follow(night, yawners(night))
    close.follow(night, yawners(night))
    expect wide.view() == canvas.whole_lake
    expect close.view().zoom == 4
    expect (close.view().center - canvas.point_of(night.her.at)).length() < 300
  }
}
