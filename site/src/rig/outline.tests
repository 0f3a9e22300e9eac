import ./designs { Design }

fn outline_of(design: Design) -> (Tank, List<Point>) {
  rig = Rig(design)
  tank = rig.tank()
  (tank, trace(rig, tank))
}

test "each design's outline has every face once, in unbroken loops" {
  (tank, points) = outline_of(each(Design.all))
  faces = List.filled_by(face_count, face => face).filter(face => tank.is_outline(face))
  expect points.map(point => point.face).sorted() == faces
  expect points.all(point => (points[point.next].at - point.at).length() < 1.5)
}

test "every design is wired all over, apart from the moon's star" {
  design = each(Design.all)
  (tank, points) = outline_of(design)
  expect points.any(point => not tank.is_wired[grid.owner(point.face)]) == (design == :moon)
}

test "the faces' areas add up to the length of the smooth outline" {
  (tank, points) = outline_of(:heart)
  length = points.sum(point => (points[point.next].at - point.at).length())
  area = F32(points.sum(point => tank.areas[point.face])) / 100
  expect (area / length - 1).abs() < 0.03
}

test "normals point away from the metal" {
  (_, points) = outline_of(:star)
  expect points.min_by(point => point.at.y) is some(tip) and tip.normal.y < -0.8
}
