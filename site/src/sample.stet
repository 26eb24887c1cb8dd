// The board that a first visit shows. Its prices and stock are made up.
import ./board { Board, Line, Part, PartNumber, Substitute }
import ./money { UnitPrice }
import ./offer { Offer, Pieces, PriceBreak, Quantity }

pub fn firefly_badge() -> Board {
  Board {
    name: "Firefly LED badge",
    lines: [
      leds(), resistors(), bulk_capacitors(), regulator(), transistors(),
      bypass_capacitors(), controller(), switches(), connector(),
    ],
  }
}

fn terms(multiple: Quantity, stock: Pieces, prices: [(Quantity, UnitPrice)]) -> Offer {
  Offer { multiple, stock, breaks: prices.map(((from, price)) => PriceBreak { from, price }) }
}

fn approved(part: Part) -> Substitute { Substitute { part, is_approved: true } }
fn proposed(part: Part) -> Substitute { Substitute { part, is_approved: false } }

fn leds() -> Line {
  Line {
    id: 1,
    reference: "D1-D28",
    description: "Amber LED, 0603",
    per_board: 28,
    waste: 30,
    part: Part {
      number: "LTST-C191KFKT",
      reel: terms(3000, 420_000, [(3000, 0.028), (9000, 0.0255), (30_000, 0.021)]),
      tape: terms(1, 18_000, [(1, 0.21), (10, 0.12), (100, 0.062), (500, 0.048), (1000, 0.041)]),
    },
  }
}

fn resistors() -> Line {
  Line {
    id: 2,
    reference: "R1-R14",
    description: "330 Ω resistor, 0603",
    per_board: 14,
    waste: 60,
    part: Part {
      number: "RC0603FR-07330RL",
      reel: terms(5000, 600_000, [(5000, 0.0031), (25_000, 0.0024)]),
      tape: terms(1, 42_000, [(1, 0.10), (10, 0.024), (100, 0.011), (1000, 0.0062)]),
    },
  }
}

fn bulk_capacitors() -> Line {
  Line {
    id: 3,
    reference: "C7-C9",
    description: "10 µF capacitor, 0805",
    per_board: 3,
    waste: 30,
    part: Part {
      number: "CL21A106KAYNNNE",
      reel: terms(2000, 180_000, [(2000, 0.036), (10_000, 0.029)]),
      tape: terms(1, 9500, [(1, 0.19), (10, 0.13), (100, 0.082), (1000, 0.049)]),
    },
  }
}

fn regulator() -> Line {
  Line {
    id: 4,
    reference: "U2",
    description: "3.3 V regulator, SOT-23",
    per_board: 1,
    waste: 5,
    part: Part { number: "AP2112K-3.3", tape: terms(1, 140, [(1, 0.35), (10, 0.24), (100, 0.15)]) },
    substitutes: [
      approved(Part {
        number: "TLV75533PDBVR",
        reel: terms(3000, 27_000, [(3000, 0.11)]),
        tape: terms(1, 5200, [(1, 0.42), (10, 0.31), (100, 0.22), (1000, 0.16)]),
      }),
    ],
  }
}

fn transistors() -> Line {
  Line {
    id: 5,
    reference: "Q1-Q4",
    description: "N-channel MOSFET, SOT-23",
    per_board: 4,
    waste: 20,
    part: Part {
      number: "BSS138LT1G",
      reel: terms(3000, 96_000, [(3000, 0.031), (15_000, 0.026)]),
      tape: terms(1, 12_000, [(1, 0.29), (10, 0.19), (100, 0.13), (500, 0.105)]),
    },
    substitutes: [
      proposed(Part {
        number: "BSS138-7-F",
        reel: terms(3000, 150_000, [(3000, 0.027), (15_000, 0.024)]),
        tape: terms(1, 8000, [(1, 0.24), (10, 0.15), (100, 0.09), (1000, 0.058)]),
      }),
    ],
  }
}

fn bypass_capacitors() -> Line {
  Line {
    id: 6,
    reference: "C1-C6",
    description: "100 nF capacitor, 0402",
    per_board: 6,
    waste: 100,
    part: Part {
      number: "GRM155R71C104KA88D",
      reel: terms(10_000, 900_000, [(10_000, 0.0026), (50_000, 0.0019)]),
      tape: terms(50, 30_000, [(50, 0.016), (500, 0.0095), (2500, 0.0052)]),
    },
  }
}

fn controller() -> Line {
  Line {
    id: 7,
    reference: "U1",
    description: "Microcontroller, QFN-20",
    per_board: 1,
    waste: 2,
    part: Part {
      number: "ATTINY1616-MNR",
      reel: terms(1500, 12_000, [(1500, 0.54)]),
      tape: terms(1, 2400, [(1, 1.08), (25, 0.94), (100, 0.86)]),
    },
  }
}

fn switches() -> Line {
  Line {
    id: 8,
    reference: "SW1, SW2",
    description: "Tactile switch",
    per_board: 2,
    waste: 8,
    part: Part {
      number: "PTS810SJM250",
      reel: terms(2500, 45_000, [(2500, 0.105)]),
      tape: terms(10, 6000, [(10, 0.29), (100, 0.23), (1000, 0.17)]),
    },
  }
}

fn connector() -> Line {
  Line {
    id: 9,
    reference: "J1",
    description: "USB-C receptacle",
    per_board: 1,
    waste: 3,
    part: Part {
      number: "USB4125-GF-A",
      reel: terms(400, 24_000, [(400, 0.29), (4000, 0.25)]),
      tape: terms(5, 1800, [(5, 0.68), (25, 0.59), (100, 0.51)]),
    },
  }
}
