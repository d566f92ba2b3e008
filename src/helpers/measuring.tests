// For scenes that measure a screen in Chromium: a phone, boxes, and long texts to fill them with.
import test_tabs { BoundingBox, BrowserTab, open_blank_tab }
import server/scenarios { TestClient }
import ./game { Game }

// A page gives a finger larger controls than a mouse, so a narrow window isn't a phone.
pub fn touch_phone(
  person: TestClient,
  game: Game,
  width: Int = 390,
  height: Int = 800,
) -> BrowserTab {
  person.open_tab("/", browser: "phone").close()
  phone = open_blank_tab(browser: "phone")
  phone.add_touch_screen()
  phone.resize(width, height)
  phone.visit(game.address())
  phone
}

// Layout is in fractions of a pixel, so edges that meet may be rounded across each other.
pub fn inside_of(box: BoundingBox) -> BoundingBox {
  BoundingBox { x: box.x + 0.5, y: box.y + 0.5, width: box.width - 1.0, height: box.height - 1.0 }
}

pub fn is_within(part: BoundingBox, outer: BoundingBox) -> Bool {
  inner = inside_of(part)
  inner.x >= outer.x
    and inner.y >= outer.y
    and inner.x + inner.width <= outer.x + outer.width
    and inner.y + inner.height <= outer.y + outer.height
}

pub const long_reason =
  "He named the wrong king, and then changed his answer after the quizmaster had "
    + "begun to speak. The rules say that the first answer counts, and everyone on our bench heard "
    + "him say Saul at first."

pub const long_note =
  "I listened for that as well, and he was still reading back the question when he "
    + "said Saul. The first answer that he gave was David, and he gave it well within his thirty "
    + "seconds, so it counts."

pub const plain_words = "Mary-Elizabeth Thompson of "

// Has `length` characters, of which the last is a letter that `number` chooses.
pub fn spelled(pattern: Str, length: Size, number: Int) -> Text {
  var text = ""
  for character in pattern.repeat(length).chars {
    if text.char_count() < length - 1 { text.push_char(character) }
  }

  text + "ABCDEFGHIJKLMNOPQRSTUVWXYZ"[number..number + 1]
}
