import ./grid { Square }
import ./scenes { course_of, scene }

fn corner() -> Paddock {
  var paddock = Paddock(Square { x: 4, y: 2 }, Square { x: 1, y: 0 })
  paddock.add_sheep(Square { x: 0, y: 3 })
  paddock.add_sheep(Square { x: 35, y: 0 })
  paddock
}

test "the whole map shows everyone, inside a fence" {
  rows = whole(corner(), course_of(0)).lines().map(row => copy row)
  expect rows.size == 20 and rows[19] == rows[0]
  expect rows[..5].join("\n") == """
    ######################################
    #.D.................................o#
    #...===..............................#
    #...=H=..............................#
    #o..===..............................#
    """
}

test "the dog sees three steps each way, and only fence beyond the edge" {
  expect draw_nearby(near_dog(corner())).trim() == """
    #######
    #######
    #######
    ##.D...
    ##...==
    ##...=H
    ##o..==
    """
}

// The part of the whole map that a scene's gates are in.
fn around_gates(paddock: Paddock, course: Course) -> List<Text> {
  whole(paddock, course).lines()[5..8].map(row => copy row[11..22])
}

test "a gate is drawn as its number, under any animal" {
  field = scene(["o..........", "...o.D.....", "..........o"])
  expect around_gates(field, course_of(3)) == ["o11.222.333", "111o2D2.333", "111.222.33o"]
}

test "a gate is grass again once it's passed or missed" {
  var course = course_of(3)
  on_first = scene(["oo", "oo.D"])
  _ = course.judge(on_first)
  expect around_gates(on_first, course) == ["oo..222.333", "oo.D222.333", "....222.333"]

  penning = scene(["D"], penned: 1)
  _ = course.judge(penning)
  expect whole(penning, course) == whole(penning, course_of(0))
}
