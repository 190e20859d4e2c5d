// The three eggs that a new listener is given. They're wild ones, picked for being easy to tip.
import ./wiring { Inputs, Wiring }

// It grows a long phrase, and its crest is sensitive from beat 11 to beat 15.
pub const first = Wiring {
  genes: [
    Inputs { urge: 6, weights: [0, 1, -1, 0, 0, 0, -1, 0] },
    Inputs { urge: -9, weights: [1, 0, 0, 0, 2, 1, 0, 0] },
    Inputs { urge: 1, weights: [-2, 0, 0, 0, 0, 1, 2, 0] },
    Inputs { urge: 22, weights: [0, 0, -2, 0, 0, -2, 0, -1] },
    Inputs { urge: 7, weights: [0, 0, 0, 0, 0, -1, -1, 1] },
    Inputs { urge: -4, weights: [1, 1, 0, 0, 0, 0, 0, 0] },
    Inputs { urge: -3, weights: [0, 0, 2, -2, 0, 2, 0, 0] },
    Inputs { urge: -6, weights: [0, 0, 0, 2, 2, -1, 0, 0] },
  ],
}

// It grows quickly into a phrase, and has two chords in it.
pub const second = Wiring {
  genes: [
    Inputs { urge: 3, weights: [0, -1, 0, 0, 1, 0, 0, 0] },
    Inputs { urge: -14, weights: [0, 0, 0, 1, 2, 0, 2, 0] },
    Inputs { urge: 1, weights: [0, 1, 0, 0, -1, 0, 1, 0] },
    Inputs { urge: 6, weights: [0, 0, 0, 0, -1, 0, -1, 1] },
    Inputs { urge: 8, weights: [-1, 0, 1, -1, 0, 0, 0, 0] },
    Inputs { urge: 6, weights: [0, -2, 0, 0, 0, 0, 0, 1] },
    Inputs { urge: -1, weights: [0, 0, 2, 0, 0, 0, 0, -1] },
    Inputs { urge: 8, weights: [1, 0, 0, 0, 0, -2, 0, 0] },
  ],
}

// It settles into a chord, unless it's tipped into one of two phrases.
pub const third = Wiring {
  genes: [
    Inputs { urge: 14, weights: [0, -1, 0, 0, -1, 0, 0, -1] },
    Inputs { urge: -10, weights: [1, 0, 0, 0, 0, 2, 1, 0] },
    Inputs { urge: -2, weights: [1, 0, 0, 0, 0, 0, 1, 0] },
    Inputs { urge: 6, weights: [-2, 2, 0, 0, 0, 0, 0, -1] },
    Inputs { urge: -2, weights: [0, 1, 0, 0, 0, 1, 0, 0] },
    Inputs { urge: 0, weights: [0, 0, 1, 1, 0, 0, -1, 0] },
    Inputs { urge: -2, weights: [0, 0, -1, 1, 0, 2, 0, 0] },
    Inputs { urge: -10, weights: [0, 1, 2, 0, 0, 1, 0, 0] },
  ],
}
