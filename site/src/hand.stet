// The player's hold on the brush, by a pointer or by the keys.
import ./rules/brush { Brush }
import ./rules/floor { Plan }
import ./rules/orbit { tick_seconds }
import ./rules/vector { Vector }

const key_speed = 280.0
const brush_keys = ["ArrowLeft", "ArrowRight", "ArrowUp", "ArrowDown", " "]

var tip = Vector {}

// Where the player is pointing, until the pointer or the focus leaves the room.
pub var hovering: Vector? = none

var pressing_pointer: Int? = none
var held_keys = Set<Text>()

pub live brush = Brush { tip: @tip, is_down: @pressing_pointer is not none or @held_keys.has(" ") }

// There's one brush, so a second finger is ignored until the first has lifted.
pub fn move_to(pointer: Int, place: Vector) {
  if (@pressing_pointer else pointer) != pointer { return }
  @tip = place
  @hovering = place
}

pub fn leave() { @hovering = none }

pub fn press(pointer: Int, place: Vector) {
  if @pressing_pointer is none { @pressing_pointer = pointer }
  move_to(pointer, place)
}

pub fn lift(pointer: Int) {
  if @pressing_pointer == pointer { @pressing_pointer = none }
}

pub fn hold_key(event: KeyEvent) {
  if not brush_keys.has(event.key) or event.ctrl or event.alt or event.meta { return }
  event.prevent_default()
  @held_keys.add(event.key)
}

pub fn release_key(key: Str) { @held_keys.swap_remove(key) }
pub fn release_keys() { @held_keys = Set<Text>() }

pub fn let_go() {
  @pressing_pointer = none
  release_keys()
}

// Moves the brush as far as the arrow keys take it in a tick.
pub fn follow_keys(plan: Plan) {
  heading = Vector {
    x: held("ArrowRight") - held("ArrowLeft"),
    y: held("ArrowDown") - held("ArrowUp"),
  }

  if heading == Vector {} { return }
  @tip = plan.kept_on_floor(@tip + heading.with_length(key_speed * tick_seconds))
  @hovering = @tip
}

fn held(key: Str) -> F64 {
  if @held_keys.has(key) { 1.0 } else { 0.0 }
}
