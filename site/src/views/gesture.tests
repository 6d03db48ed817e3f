fn finger_at(client_x: F64, client_y: F64) -> PointerEvent {
  PointerEvent { client_x, client_y, touch: true }
}

fn finger_down() -> Gesture {
  var gesture = Gesture()
  expect gesture.press(finger_at(0.0, 0.0)) is :nothing
  gesture
}

test "a finger takes hold where it came down, once it has gone 8 pixels sideways" {
  var gesture = finger_down()
  expect gesture.move(finger_at(-7.0, 7.0)) is :nothing and not gesture.is_held
  expect gesture.move(finger_at(-8.0, 7.0)) is :takes_hold(at) and at.client_x == 0.0
  expect gesture.move(finger_at(0.0, 90.0)) is :moves and gesture.is_held
  expect gesture.lift(finger_at(0.0, 90.0)) is :nothing and not gesture.is_held
}

test "a finger that sets off as far down as across never takes hold" {
  var gesture = finger_down()
  expect gesture.move(finger_at(8.0, 8.0)) is :nothing
  expect gesture.move(finger_at(90.0, 8.0)) is :moves and not gesture.is_held
  expect gesture.lift(finger_at(90.0, 8.0)) is :nothing
}

test "a tap takes hold, unless it was canceled" {
  is_canceled = each(false, true)
  var gesture = finger_down()
  if is_canceled { gesture.cancel() }
  expect (gesture.lift(finger_at(2.0, 2.0)) is :nothing) == is_canceled and not gesture.is_held
}
