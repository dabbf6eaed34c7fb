// The layout of each level. The cat's area is 12,000, so it's about 124 across.
// Saved portraits are measured again as they're read, so moving or reshaping a container would
// change players' bests.
import ./container { Container, Rung }
import ./room { Furniture, Room, ceiling, floor }
import ./vector { Vector }

pub const parcel = Room {
  perch: Vector(200.0, floor),
  container: Container.turned(640.0, [(384.0, 128.0), (507.0, 128.0)]),
}

pub const bowl = Room {
  perch: Vector(180.0, floor),
  container: Container.turned(660.0, [(297.0, 160.0), (350.0, 150.0), (377.0, 70.0)]).rounded(),
  furniture: [Furniture(:table, 520.0, 800.0, top: 380.0)],
}

pub const mug = Room {
  perch: Vector(720.0, 400.0),
  container: Container.turned(190.0, [(182.0, 86.0), (278.0, 86.0), (287.0, 72.0)]).rounded(),
  furniture: [
    Furniture(:table, 600.0, 850.0, top: 400.0),
    Furniture(:shelf, 60.0, 320.0, top: 290.0),
  ],
}

pub const fishbowl = Room {
  perch: Vector(170.0, floor),
  container: Container.turned(650.0, [
    (262.0, 92.0), (274.0, 66.0), (296.0, 136.0), (336.0, 154.0), (372.0, 130.0), (387.0, 76.0),
  ]).rounded(),
  furniture: [Furniture(:cabinet, 540.0, 760.0, top: 390.0)],
}

pub const flowerpot = Room {
  perch: Vector(170.0, floor),
  container: Container.turned(715.0, [(387.0, 124.0), (507.0, 78.0)]),
  furniture: [
    Furniture(:bookcase, 470.0, 600.0, top: 236.0),
    Furniture(:shelf, 450.0, 690.0, top: 220.0),
  ],
}

pub const jar = Room {
  perch: Vector(170.0, 260.0),
  container: Container.turned(620.0, [(296.0, 92.0), (310.0, 76.0), (507.0, 76.0)]),
  furniture: [Furniture(:fridge, 90.0, 250.0, top: 260.0)],
}

pub const saucepan = Room {
  perch: Vector(170.0, 330.0),
  container: Container.turned(640.0, [(425.0, 136.0), (497.0, 136.0), (507.0, 120.0)]).rounded(),
  furniture: [
    Furniture(:cabinet, 0.0, 540.0, top: 330.0),
    Furniture(:cupboard, 420.0, 540.0, top: ceiling, bottom: 246.0),
  ],
}

pub const boot = Room {
  perch: Vector(740.0, 380.0),
  container: Container {
    rungs: [
      Rung { y: 345.0, left: 218.0, right: 312.0 },
      Rung { y: 436.0, left: 232.0, right: 300.0 },
      Rung { y: 456.0, left: 222.0, right: 302.0 },
      Rung { y: 466.0, left: 160.0, right: 304.0 },
      Rung { y: 490.0, left: 150.0, right: 304.0 },
      Rung { y: 503.0, left: 150.0, right: 302.0 },
    ],
  }.rounded(),
  furniture: [Furniture(:cabinet, 640.0, 840.0, top: 380.0)],
}

pub const carton = Room {
  perch: Vector(130.0, 250.0),
  container: Container.turned(730.0, [(334.0, 108.0), (356.0, 80.0), (507.0, 80.0)]),
  furniture: [
    Furniture(:fridge, 50.0, 210.0, top: 250.0),
    Furniture(:pouffe, 250.0, 520.0, top: 450.0),
    Furniture(:cupboard, 390.0, 500.0, top: ceiling, bottom: 150.0),
  ],
}

pub const glass = Room {
  perch: Vector(150.0, floor),
  container: Container.turned(680.0, [(216.0, 176.0), (320.0, 14.0)]),
  furniture: [
    Furniture(:table, 560.0, 800.0, top: 400.0),
    Furniture(:cupboard, 420.0, 900.0, top: ceiling, bottom: 70.0),
  ],
}

pub const vase = Room {
  perch: Vector(740.0, 230.0),
  container: Container.turned(280.0, [
    (236.0, 100.0), (268.0, 54.0), (292.0, 64.0), (336.0, 140.0), (390.0, 108.0), (427.0, 62.0),
  ]).rounded(),
  furniture: [
    Furniture(:bookcase, 660.0, 820.0, top: 230.0),
    Furniture(:table, 190.0, 370.0, top: 430.0),
  ],
}

pub const decanter = Room {
  perch: Vector(160.0, 200.0),
  container: Container.turned(640.0, [
    (312.0, 116.0), (352.0, 56.0), (404.0, 56.0), (456.0, 150.0), (492.0, 204.0), (507.0, 160.0),
  ]).rounded(),
  furniture: [Furniture(:shelf, 60.0, 260.0, top: 200.0)],
}
