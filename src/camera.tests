import ./boat { her_gape }
import ./crowd { check_room }
import ./film { Film, film_at, picture_of }
import ./viewer { is_lantern, is_stone }

fn yawners(night: Night) -> List<Vec2> {
  night.hippos.filter(member => member.is_yawning()).map(member => canvas.point_of(member.at))
}

test "the story leans in for her yawn, and shows every other yawn too" {
  var night = Night.new(each(1, 2, 3), []), camera = Camera.new(:story, night)
  for _ in 0..800 {
    night.tick()
    camera.follow(night, yawners(night))
    view = camera.view()
    if night.her.task == :yawning(5) { expect view.zoom == 4 }
    for member in night.hippos.filter(other => other.is_yawning()) {
      expect (F32(member.at.x) - view.center.x).abs() < 2400 / view.zoom
      expect (F32(member.at.y) - view.center.y).abs() < 1440 / view.zoom
    }
  }
}

test "the wide camera never moves, and the close one never loses her" {
  var night = Night.new(1, []), wide = Camera.new(:wide, night), close = Camera.new(:close, night)
  for _ in 0..500 {
    night.tick()
    wide.follow(night, yawners(night))
    close.follow(night, yawners(night))
    expect wide.view() == canvas.whole_lake
    expect close.view().zoom == 4
    expect (close.view().center - canvas.point_of(night.her.at)).length() < 300
  }
}

// In whole films.

pub fn check_view(film: Film) {
  view = film.camera.view()
  if film.night.her.task is :yawning(_) {
    her_face = (film.boat.pose.center - view.center).abs() + 20
    expect her_face.x < 2400 / view.zoom and her_face.y < 1440 / view.zoom
  }

  for index, member in film.night.hippos {
    if not member.is_yawning() { continue }

    // A mouth extends 60 from the middle of its hippo.
    farthest = (film.crowd.centers[index] - view.center).abs() + 60
    expect farthest.x < 2400 / view.zoom and farthest.y < 1440 / view.zoom
  }
}

test "on any lake, the story shows the whole of every yawn, wherever it's drawn" (seed: Int) {
  set_time_limit(120s)
  var film = film_at(0, :story, seed)

  // That takes in two of her yawns, and the camera's drawing back from each.
  for _ in 0..290 {
    film.advance()
    check_view(film)
  }
}

test "the story shows the yawns that a gleam starts near the edge of its view" {
  film = film_at(699, :story)
  picture = picture_of(film)
  for index, member in film.night.hippos {
    if member.mood is not :yawning(0) { continue }
    expect picture.shows(hippo_art.tooth_point(member, film.crowd.pose(index), 0))
  }
}

test "at the shore, the boat doesn't push a yawning hippo out of the picture" {
  plan = """
    clean 171 0
    wake 161 22
    clean 192 16
    clean 959 372
    clean 954 365
    clean 945 348
    clean 928 375
    """
  var film = film_at(1168, each(Style.wide, :story), 126, plan)
  for _ in 0..12 {
    film.advance()
    check_view(film)
    check_room(film)
  }
}

test "the story shows her yawn, just before each round's first hippo opens" {
  var film = film_at(0, :story)
  for _ in 0..2 {
    film.advance()
    while film.night.her.task != :yawning(8) { film.advance() }
    expect her_gape(film, picture_of(film)) >= 10
  }
}

test "the story leans in at one pace, so a short drowse leaves it farther off when she yawns" {
  drowse = each(0, 6, 28, 120)
  film = film_at(22 + drowse, :story, drowse: drowse)
  expect film.night.her.task == :yawning(0)
  expect film.camera.view().zoom == film_at(22 + min(drowse, 30), :story).camera.view().zoom
  expect (film.camera.view().zoom < 4) == (drowse < 30)
}

test "in each corner and on each shore, the story shows her yawn and the close camera her boat" {
  (x, y) = each((0, 0), (480, 0), (959, 0), (0, 288), (959, 288), (0, 575), (480, 575), (959, 575))
  style = each(Style.story, :close)
  var film = film_at(0, style, plan: "wake {x} {y}")
  while film.night.her.task != :yawning(8) { film.advance() }
  picture = picture_of(film)
  expect picture.view.zoom == 4 and her_gape(film, picture) >= 10
  expect picture.shows(film.boat.keel().from)
}

test "each camera's frame shows her lantern, and every hippo where it lies, at its own scale" {
  (style, tick, zoom) = each(
    (Style.wide, 57, 1),
    (Style.close, 10, 4),
    (Style.close, 57, 4),
    (Style.story, 10, 1),
    (Style.story, 57, 4),
  )

  film = film_at(tick, style)
  picture = picture_of(film)
  expect picture.view.zoom == F32(zoom)

  seat = canvas.point_of(film.night.her.at)
  lantern = picture.points_of(is_lantern)
  expect lantern.size > 0 and lantern.all(point => 48 < (point - seat).length() < 68)

  var stones = 0
  for member in film.night.hippos {
    point = canvas.point_of(member.at)

    // Those that are near her have made room for the boat, or are drifting back.
    if not picture.shows(point) or (point - seat).length() < 400 { continue }
    expect is_stone(picture.color_at(point))
    expect not viewer.circle(point, 50)
      .all(beside => picture.shows(beside) and is_stone(picture.color_at(beside)))
    stones += 1
  }

  expect stones >= if zoom == 1 { 700 } else { 15 }
}
