// What the women say.
import ../rules/news { News }
import ../rules/roster { Woman }
import ./label
import ./room { Room }
import ./shapes { Pen, faded, ink }

const speaking_ticks = 160

// Only a slip may interrupt sooner than this.
const polite_ticks = 110

const on_slipping = [
  "Oh, I dropped a digit!",
  "Is that a 7 or a 1?",
  "I rounded the wrong way!",
  "Forgot to carry the two!",
]

const on_straying = ["Well. From the top.", "Where's the sharpener?", "That can't be right."]

const on_joining = [
  "That's just what I got!",
  "Scoot over!",
  "Is that cake?",
  "To six places!",
  "Room for us?",
]

data Remark { speaker: Woman, words: Text, is_slip: Bool, age: Int = 0 }

pub type Chatter { remarks: List<Remark> }

pub fn Chatter.new() -> Chatter { Chatter { remarks: [] } }

pub fn Chatter.hear(edit self, item: News) {
  remark = match item {
    :slipped(speaker) => Remark { speaker, words: pick(on_slipping, speaker), is_slip: true }
    :strayed(speaker) => Remark { speaker, words: pick(on_straying, speaker), is_slip: false }
    :joined(speaker, size) => Remark { speaker, words: pick(on_joining, size), is_slip: false }
  }

  if remark.is_slip or @remarks.all(other => other.age > polite_ticks) {
    @remarks.retain(other => other.speaker != remark.speaker)
    @remarks.push(remark)
  }
}

fn pick(lines: [Str], number: Int) -> Text { lines[number % lines.size] }

pub fn Chatter.tick(edit self) {
  for edit remark in @remarks { remark.age += 1 }
  @remarks.retain(remark => remark.age < speaking_ticks)
}

pub fn Chatter.is_owning_up(self, woman: Woman) -> Bool {
  @remarks.any(remark => remark.speaker == woman and remark.is_slip)
}

pub fn Chatter.draw(self, pen: Pen, room: Room, text_size: F64) {
  for remark in @remarks {
    opacity = F64(min(remark.age, speaking_ticks - remark.age)) / 12.0
    faded(
      pen,
      opacity,
      () => label.draw(pen, remark.words, room.beside(remark.speaker, text_size), text_size, ink),
    )
  }
}

test "they don't talk over each other, except to own up to a slip" {
  var chatter = Chatter()
  for item in [News.joined(1, 5), News.strayed(2), News.slipped(4)] { chatter.hear(item) }
  expect chatter.remarks.map(remark => remark.speaker) == [1, 4]
  expect chatter.is_owning_up(4) and not chatter.is_owning_up(1)
  for _ in 0..160 { chatter.tick() }
  expect chatter.remarks.is_empty()
}
