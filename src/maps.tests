import ./grid { Square }

fn corner() -> Paddock {
  var paddock = Paddock(Square { x: 4, y: 2 }, Square { x: 1, y: 0 })
  paddock.add_sheep(Square { x: 0, y: 3 })
  paddock.add_sheep(Square { x: 35, y: 0 })
  paddock
}

test "the whole map shows everyone, inside a fence" {
  rows = whole(corner()).lines().map(row => copy row)
  expect rows.size == 20 and rows[19] == rows[0]
  expect rows[..5].join("\n") == """
    ######################################
    #.D.................................o#
    #...===..............................#
    #...=H=..............................#
    #o..===..............................#
    """
}

test "the dog sees three steps each way, and only fence beyond the edge" {
  expect draw_nearby(near_dog(corner())).trim() == """
    #######
    #######
    #######
    ##.D...
    ##...==
    ##...=H
    ##o..==
    """
}
