import ../rules/age { Month }
import ../rules/coil { Coil }
import ./framing { cutaway_camera }
import ./paint { at }

test "a mark stays by the lip of its age, and clear of the others" (coil: Coil, month: Month) {
  age = F64(month.abs())
  camera = cutaway_camera(coil, each(at(342.0, 304.0), at(882.0, 487.0)))
  lip = curve(200, share => camera.spot(1.5 + age / 72.0, share))
  for trouble in Trouble.all {
    place = mark_at(camera, trouble, age)
    expect lip.any(point => (point - place).length() < 7.0)
    for other in Trouble.all {
      expect other == trouble or (mark_at(camera, other, age) - place).length() > 4.0
    }
  }
}
