import /src/driver { Driver, down, home, left, right, up }
import /src/entries { Entry }
import /src/fixtures { round_by, shares_for }

fn owners(count: Size, surname: Str = "") -> List<Entry> {
  List.filled_by(count, n => shares_for("<{n}>{surname}", 100))
    + [round_by("<{count}>", "2027-01-01", 8000, 2000)]
}

fn total_rows(screen: Str) -> List<Text> {
  screen.lines().filter(line => line.starts_with(" Total ")).map(line => "{line}")
}

test "the total is shown once, with the selected owner, wherever a table is scrolled to" {
  count = each(9, 10, 13, 14, 20)
  var user =
    Driver(owners(count, each("", " Evergreen".repeat(4))), size: each((80, 24), (130, 27)))
  _ = user.press(each("1", "p1m\r\r"))
  var selected = 0
  for step in [0] + List.filled(count, 1) + List.filled(count, -1) {
    selected += step
    frame = user.frame_after([up, "", down][step + 1])
    expect total_rows(frame.text()) is [row] and row.contains("100.00%")
    expect ui.highlighted_text(frame).contains("<{selected}>")
  }
}

test "a pinned total is in line with its columns" {
  var user = Driver(owners(20), size: (each(80, 130), 24))
  pinned = total_rows(user.frame_after(each("v", "p1m\r\r")).text())[0]
  listed = total_rows(user.frame_after(down.repeat(22)).text())[0]
  expect pinned == listed.replace("┃", "").trim_end()
}

type Step = press(u8) | resize(u8, u8)
type Steps = List<Step> where it.size <= 12

test "no keys or resizing hide the total" (count: u8, steps: Steps) {
  keys = [
    up,
    down,
    left,
    right,
    home,
    "\x1b[F",
    "\x1b[5~",
    "\x1b[6~",
    "1",
    "3",
    "v",
    "sZ\r1\r",
    "sY\r1\ru",
  ]
  var user = Driver(owners(1 + count % 30))
  _ = user.press("p1m\r\r")
  for step in steps {
    match step {
      :press(choice) => user.session.send_keys(keys[choice % keys.size])
      :resize(wider, taller) => user.session.resize((80 + wider % 60, 24 + taller % 12))
    }

    expect total_rows(user.frame_after("").text()).size == 1
  }
}
